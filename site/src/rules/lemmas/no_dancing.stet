// Steps towards rule 8: with no dancing, the evening guests count for nothing. They leave the same
// plans to choose from, and each plan with the same snags and so the same rank, so the same one
// wins.
import ../day { Day, Stage }
import ../filters { Filters }
import ../interval { plans_for, with_interval_before, with_intervals }
import ../obstacle { Snag, Weather, obstacles_to, snags_at, snags_in }
import ../plan { Plan, cost_of, has_steps, notice_for, plans_at }
import ../venue { Venue }
import ../wet_day { best_wet_plan, wet_rank }

proof fn no_dancing_leaves_the_same_plans(venue: Venue, day: Day, weather: Weather) {
  spec without = Day { ..day, evening_guests: 0 }

  require day.lengths.dancing == 0
  require plans_for(venue, day, weather) returns _ and plans_for(venue, without, weather) returns _

  claim plans_for(venue, day, weather) == plans_for(venue, without, weather)

  if day.longest_interval > 0 {
    spec one = day.allowing(0)
    spec other = without.allowing(0)
    prove every plan in plans_at(venue) {
      every stage: Stage {
        with_interval_before(stage, plan, venue, one, weather)
          == with_interval_before(stage, plan, venue, other, weather)
      }
    }

    prove every plan in plans_at(venue) {
      with_intervals(plan, venue, one, weather) == with_intervals(plan, venue, other, weather)
    }
  }
}

proof fn no_dancing_leaves_the_same_snags(plan: Plan, day: Day, weather: Weather) {
  spec without = Day { ..day, evening_guests: 0 }

  require day.lengths.dancing == 0

  claim snags_in(plan, day, weather) == snags_in(plan, without, weather)

  prove every stage: Stage {
    snags_at(stage, plan, day, weather) == snags_at(stage, plan, without, weather)
  }
}

pub proof fn no_dancing_leaves_the_same_rank(plan: Plan, venue: Venue, day: Day, filters: Filters) {
  spec without = Day { ..day, evening_guests: 0 }

  require day.lengths.dancing == 0

  claim obstacles_to(plan, venue, day, filters) == obstacles_to(plan, venue, without, filters)
  claim wet_rank(plan, venue, day, filters) == wet_rank(plan, venue, without, filters)

  no_dancing_leaves_the_same_snags(plan, day, :wet)

  // The rest of the rank is the same too, part by part.
  prove cost_of(venue, plan, day) == cost_of(venue, plan, without)
    and notice_for(venue, plan, day) == notice_for(venue, plan, without)
    and has_steps(plan, day) == has_steps(plan, without)
  prove every snag: Snag { snag.disruption(plan, day) == snag.disruption(plan, without) }
}

pub proof fn no_dancing_leaves_the_same_wet_day(
  before: Plan,
  after: Plan,
  venue: Venue,
  day: Day,
  filters: Filters,
) {
  spec without = Day { ..day, evening_guests: 0 }

  require day.lengths.dancing == 0
  require best_wet_plan(venue, without, filters) == before
  require best_wet_plan(venue, day, filters) == after

  claim after == before

  spec plans = plans_for(venue, day, :wet)
  no_dancing_leaves_the_same_plans(venue, day, :wet)
  prove every plan in plans {
    wet_rank(plan, venue, day, filters) == wet_rank(plan, venue, without, filters)
  } by {
    no_dancing_leaves_the_same_rank(plan, venue, day, filters)
  }
}
