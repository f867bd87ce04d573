// Steps towards the claims of best_dry_plan, that sunshine never raises the bill or adds a snag.
import ../day { Day, Stage }
import ../obstacle { snags_in }
import ../plan { Plan, bill, is_used }
import ../venue { Venue }

pub proof fn fewer_rooms_cost_no_more(venue: Venue, plan: Plan, booked: Plan, day: Day) {
  require every stage: Stage {
    if day.holds(stage) and plan.at(stage).fee > 0 { is_used(plan.at(stage), booked, day) }
  }

  require if plan.interval is some(interval) and interval.space.fee > 0 {
    is_used(interval.space, booked, day)
  }

  claim bill(venue, plan, day) <= bill(venue, booked, day)
}

pub proof fn sunshine_adds_no_snags(plan: Plan, day: Day) {
  claim snags_in(plan, day, :dry).size <= snags_in(plan, day, :wet).size
}
