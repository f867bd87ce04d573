// Which intervals a day may have, and so which plans there are to choose from.
import ./day { Day, Minutes, Stage }
import ./obstacle { Weather }
import ./plan { Interval, Plan, is_offered, overrun, plans_at }
import ./rain { Visit, end_of, is_return }
import ./venue { Venue }

// The interval comes just before a stage whose reset would be late, and ends when that reset does.
spec fn waits_out_a_reset(interval: Interval, plan: Plan, day: Day) -> Bool {
  (due, unbroken) = (interval.before, Plan { ..plan, interval: none })
  interval.minutes > 0 and any left: Visit {
    ready_at = end_of(left, unbroken, day) + plan.at(due).reset.at(due)
    is_return(unbroken, day, left, due) and ready_at == day.start(due) + interval.minutes
  }
}

// Whether the plan has an interval that keeps to the rules, however long it is.
spec fn has_fair_interval(venue: Venue, plan: Plan, day: Day, weather: Weather) -> Bool {
  plan.interval is some(interval)
    and waits_out_a_reset(interval, plan, day)
    and venue.spaces.has(interval.space)
    and interval.space != plan.at(interval.before)
    and (weather == :dry or interval.space.cover != :open_air)
    and any use: Stage { interval.space.capacity.at(use) >= interval.guests(day) }
}

// Whether the venue offers the plan's spaces, and any interval keeps to the rules and to her limit.
pub spec fn is_allowed(venue: Venue, plan: Plan, day: Day, weather: Weather) -> Bool {
  is_offered(venue, plan)
    and (plan.interval is none or has_fair_interval(venue, plan, day, weather))
    and plan.delay() <= day.longest_interval
}

// Every way to spend her day at the venue, with or without an interval, whether it works or not.
pub fn plans_for(venue: Venue, day: Day, weather: Weather) -> List<Plan> {
  claim every plan in result { is_allowed(venue, plan, day, weather) }
  claim every plan: Plan {
    if is_allowed(venue, plan, day, weather) { result.has(plan) }
  }

  claim not result.is_empty()

  // This one gives their order, and only serves the proofs in lemmas/.
  claim if day.longest_interval == 0 {
    result == plans_at(venue)
  } else {
    paused = paused_plans(venue, day.allowing(0), weather)
    paused_plans(venue, day.allowing(0), weather) returns _
      and result == plans_at(venue) + within(paused, day.longest_interval)
  }

  unbroken = plans_at(venue)
  if day.longest_interval == 0 { return unbroken }

  // Her limit only picks from these, so it has no part in their order, which settles any tie.
  paused = paused_plans(venue, day.allowing(0), weather)
  prove every plan: Plan {
    has_fair_interval(venue, plan, day.allowing(0), weather)
      == has_fair_interval(venue, plan, day, weather)
  }

  unbroken + paused.filter(plan => plan.delay() <= day.longest_interval)
}

// Every plan that has an interval, of any length.
internal fn paused_plans(venue: Venue, day: Day, weather: Weather) -> List<Plan> {
  claim every plan: Plan {
    result.has(plan) == (is_offered(venue, plan) and has_fair_interval(venue, plan, day, weather))
  }

  claim result == plans_at(venue).flat_map(plan => with_intervals(plan, venue, day, weather))

  unbroken = plans_at(venue)
  paused = unbroken.flat_map(plan => with_intervals(plan, venue, day, weather))
  prove every plan: Plan {
    if is_offered(venue, plan) and has_fair_interval(venue, plan, day, weather) { paused.has(plan) }
  } by {
    prove unbroken.has(Plan { ..plan, interval: none })
    prove with_intervals(Plan { ..plan, interval: none }, venue, day, weather).has(plan)
  }

  paused
}

// The same rooms, with an interval of any length before one stage or another.
internal fn with_intervals(plan: Plan, venue: Venue, day: Day, weather: Weather) -> List<Plan> {
  require plan.interval is none
  claim every paused: Plan {
    result.has(paused)
      == (Plan { ..paused, interval: none } == plan
        and has_fair_interval(venue, paused, day, weather))
  }

  Stage.all.flat_map(stage => with_interval_before(stage, plan, venue, day, weather))
}

internal fn with_interval_before(
  stage: Stage,
  plan: Plan,
  venue: Venue,
  day: Day,
  weather: Weather,
) -> List<Plan> {
  require plan.interval is none
  claim every paused: Plan {
    result.has(paused)
      == (Plan { ..paused, interval: none } == plan
        and paused.interval?.before == stage
        and has_fair_interval(venue, paused, day, weather))
  }

  minutes: Minutes = overrun(plan, day, stage)
  if minutes == 0 or not day.holds(stage) { return [] }

  waiting = day.guests_before(day.start(stage) + minutes)
  shelters = venue.spaces.filter(space => {
    space != plan.at(stage)
      and space.largest_capacity() >= waiting
      and (weather == :dry or space.is_covered())
  })

  shelters.map(space => Plan { ..plan, interval: Interval { before: stage, minutes, space } })
}

internal spec fn within(plans: [Plan], limit: Int) -> [Plan] {
  plans.filter(plan => plan.delay() <= limit)
}
