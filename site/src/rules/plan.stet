// A plan gives each stage of the day one of a venue's spaces.
import ./day { ByStage, Day, Stage }
import ./venue { Hours, Pounds, Space, Venue }

pub type Plan = ByStage<Space>

// Whether the venue offers each of the plan's spaces for its stage.
pub spec fn is_offered(venue: Venue, plan: Plan) -> Bool {
  venue.spaces_for(:ceremony).has(plan.ceremony)
    and venue.spaces_for(:drinks).has(plan.drinks)
    and venue.spaces_for(:dinner).has(plan.dinner)
    and venue.spaces_for(:dancing).has(plan.dancing)
}

fn pairs<A: Equal + Copy, B: Equal + Copy>(firsts: [A], seconds: [B]) -> List<(A, B)> {
  claim every pair in result { firsts.has(pair.0) and seconds.has(pair.1) }
  claim every first in firsts {
    every second in seconds { result.has((first, second)) }
  }

  var found = List<(A, B)>()
  for first in firsts { found.append(seconds.map(second => (first, second))) }

  found
}

// Every way to spend a day at the venue, whether it works or not.
pub fn plans_at(venue: Venue) -> List<Plan> {
  claim every plan in result { is_offered(venue, plan) }
  claim every plan: Plan {
    if is_offered(venue, plan) { result.has(plan) }
  }

  claim not result.is_empty()

  afternoons = pairs(venue.spaces_for(:ceremony), venue.spaces_for(:drinks))
  evenings = pairs(venue.spaces_for(:dinner), venue.spaces_for(:dancing))
  days = pairs(afternoons, evenings)
  prove every plan: Plan {
    if is_offered(venue, plan) {
      days.has(((plan.ceremony, plan.drinks), (plan.dinner, plan.dancing)))
    }
  }

  days.map(((afternoon, evening)) => {
    Plan { ceremony: afternoon.0, drinks: afternoon.1, dinner: evening.0, dancing: evening.1 }
  })
}

// The last stage before this one to use the same space.
pub fn previous_use(plan: Plan, day: Day, stage: Stage) -> Stage? {
  Stage.all.last_where(earlier => {
    earlier.is_before(stage) and day.holds(earlier) and plan.at(earlier) == plan.at(stage)
  })
}

// How many minutes of resetting are still to do when the stage is due to start. A reset begins as
// soon as the guests leave, and a space is laid out for its first use before they arrive.
pub fn overrun(plan: Plan, day: Day, stage: Stage) -> Int {
  earlier = previous_use(plan, day, stage) else return 0
  ready_at = day.end(earlier) + plan.at(stage).reset.at(stage)
  max(0, ready_at - day.start(stage))
}

pub fn is_used(space: Space, plan: Plan, day: Day) -> Bool {
  Stage.all.any(stage => day.holds(stage) and plan.at(stage) == space)
}

// The hire, and one fee for each space that the plan uses.
pub spec fn bill(venue: Venue, plan: Plan, day: Day) -> Int {
  venue.hire + Stage.all.sum(stage => {
    is_paid_for = any earlier: Stage {
      Int(earlier) < Int(stage) and day.holds(earlier) and plan.at(earlier) == plan.at(stage)
    }

    if day.holds(stage) and not is_paid_for { plan.at(stage).fee } else { 0 }
  })
}

pub fn cost_of(venue: Venue, plan: Plan, day: Day) -> Int {
  claim result == bill(venue, plan, day)

  // No room that the guests go into is left off the bill.
  claim every stage: Stage {
    if day.holds(stage) { result >= venue.hire + plan.at(stage).fee }
  }

  venue.hire + Stage.all.sum(stage => fee_due(plan, day, stage))
}

pub proof fn fewer_rooms_cost_no_more(venue: Venue, plan: Plan, booked: Plan, day: Day) {
  require every stage: Stage {
    if day.holds(stage) and plan.at(stage).fee > 0 { is_used(plan.at(stage), booked, day) }
  }

  claim bill(venue, plan, day) <= bill(venue, booked, day)
}

// A space is paid for at its first use.
fn fee_due(plan: Plan, day: Day, stage: Stage) -> Pounds {
  if day.holds(stage) and previous_use(plan, day, stage) is none { plan.at(stage).fee } else { 0 }
}

// The weather call has to be made in time for the venue, and for each space that the plan uses.
pub fn notice_for(venue: Venue, plan: Plan, day: Day) -> Hours {
  claim result >= venue.notice
  claim every stage: Stage {
    if day.holds(stage) { result >= plan.at(stage).notice }
  }

  claim result == venue.notice
    or any stage: Stage { day.holds(stage) and result == plan.at(stage).notice }

  var notice = venue.notice
  for stage in Stage.all {
    if day.holds(stage) { notice = max(notice, plan.at(stage).notice) }
  }

  notice
}
