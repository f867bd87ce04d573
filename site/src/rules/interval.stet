// Which intervals a day may have, and so which plans there are to choose from.
import ./day { Day, IntervalLimit, Minutes, Stage }
import ./obstacle { Weather }
import ./plan { Interval, Plan, is_offered, overrun, plans_at }
import ./rain { Visit, end_of, is_return }
import ./venue { Venue }

// The interval comes just before a stage whose reset would be late, and ends when that reset does.
spec fn waits_out_a_reset(interval: Interval, plan: Plan, day: Day) -> Bool {
  (due, unbroken) = (interval.before, Plan { ..plan, interval: none })
  interval.minutes > 0 and any left: Visit {
    ready_at = end_of(left, unbroken, day) + plan.at(due).reset.at(due)
    is_return(unbroken, day, left, due) and ready_at == day.start(due) + interval.minutes
  }
}

// Whether the plan has an interval that keeps to the rules, however long it is.
spec fn has_fair_interval(venue: Venue, plan: Plan, day: Day, weather: Weather) -> Bool {
  plan.interval is some(interval)
    and waits_out_a_reset(interval, plan, day)
    and venue.spaces.has(interval.space)
    and interval.space != plan.at(interval.before)
    and (weather == :dry or interval.space.cover != :open_air)
    and any use: Stage { interval.space.capacity.at(use) >= interval.guests(day) }
}

// Whether the venue offers the plan's spaces, and any interval keeps to the rules and to her limit.
pub spec fn is_allowed(venue: Venue, plan: Plan, day: Day, weather: Weather) -> Bool {
  is_offered(venue, plan)
    and (plan.interval is none or has_fair_interval(venue, plan, day, weather))
    and plan.delay() <= day.longest_interval
}

// Every way to spend her day at the venue, with or without an interval, whether it works or not.
pub fn plans_for(venue: Venue, day: Day, weather: Weather) -> List<Plan> {
  claim every plan in result { is_allowed(venue, plan, day, weather) }
  claim every plan: Plan {
    if is_allowed(venue, plan, day, weather) { result.has(plan) }
  }

  claim not result.is_empty()
  claim if day.longest_interval == 0 {
    result == plans_at(venue)
  } else {
    paused = paused_plans(venue, day.allowing(0), weather)
    paused_plans(venue, day.allowing(0), weather) returns _
      and result == plans_at(venue) + within(paused, day.longest_interval)
  }

  unbroken = plans_at(venue)
  if day.longest_interval == 0 { return unbroken }

  // Her limit only picks from these, so it has no part in their order, which settles any tie.
  paused = paused_plans(venue, day.allowing(0), weather)
  prove every plan: Plan {
    has_fair_interval(venue, plan, day.allowing(0), weather)
      == has_fair_interval(venue, plan, day, weather)
  }

  unbroken + paused.filter(plan => plan.delay() <= day.longest_interval)
}

// Every plan that has an interval, of any length.
fn paused_plans(venue: Venue, day: Day, weather: Weather) -> List<Plan> {
  claim every plan: Plan {
    result.has(plan) == (is_offered(venue, plan) and has_fair_interval(venue, plan, day, weather))
  }

  claim result == plans_at(venue).flat_map(plan => with_intervals(plan, venue, day, weather))

  unbroken = plans_at(venue)
  paused = unbroken.flat_map(plan => with_intervals(plan, venue, day, weather))
  prove every plan: Plan {
    if is_offered(venue, plan) and has_fair_interval(venue, plan, day, weather) { paused.has(plan) }
  } by {
    prove unbroken.has(Plan { ..plan, interval: none })
    prove with_intervals(Plan { ..plan, interval: none }, venue, day, weather).has(plan)
  }

  paused
}

// The same rooms, with an interval of any length before one stage or another.
fn with_intervals(plan: Plan, venue: Venue, day: Day, weather: Weather) -> List<Plan> {
  require plan.interval is none
  claim every paused: Plan {
    result.has(paused)
      == (Plan { ..paused, interval: none } == plan
        and has_fair_interval(venue, paused, day, weather))
  }

  Stage.all.flat_map(stage => with_interval_before(stage, plan, venue, day, weather))
}

fn with_interval_before(
  stage: Stage,
  plan: Plan,
  venue: Venue,
  day: Day,
  weather: Weather,
) -> List<Plan> {
  require plan.interval is none
  claim every paused: Plan {
    result.has(paused)
      == (Plan { ..paused, interval: none } == plan
        and paused.interval?.before == stage
        and has_fair_interval(venue, paused, day, weather))
  }

  minutes: Minutes = overrun(plan, day, stage)
  if minutes == 0 or not day.holds(stage) { return [] }

  waiting = day.guests_before(day.start(stage) + minutes)
  shelters = venue.spaces.filter(space => {
    space != plan.at(stage)
      and space.largest_capacity() >= waiting
      and (weather == :dry or space.is_covered())
  })

  shelters.map(space => Plan { ..plan, interval: Interval { before: stage, minutes, space } })
}

pub proof fn no_dancing_leaves_the_same_plans(venue: Venue, day: Day, weather: Weather) {
  spec without = Day { ..day, evening_guests: 0 }

  require day.lengths.dancing == 0
  require plans_for(venue, day, weather) returns _ and plans_for(venue, without, weather) returns _

  claim plans_for(venue, day, weather) == plans_for(venue, without, weather)

  if day.longest_interval > 0 {
    spec one = day.allowing(0)
    spec other = without.allowing(0)
    prove every plan in plans_at(venue) {
      every stage: Stage {
        with_interval_before(stage, plan, venue, one, weather)
          == with_interval_before(stage, plan, venue, other, weather)
      }
    }

    prove every plan in plans_at(venue) {
      with_intervals(plan, venue, one, weather) == with_intervals(plan, venue, other, weather)
    }
  }
}

pub proof fn a_longer_limit_only_adds_plans(venue: Venue, day: Day, limit: IntervalLimit) {
  require limit >= day.longest_interval
  require plans_for(venue, day, :wet) returns _
    and plans_for(venue, day.allowing(limit), :wet) returns _

  claim plans_for(venue, day, :wet)
    == within(plans_for(venue, day.allowing(limit), :wet), day.longest_interval)

  if limit > 0 {
    spec unbroken = plans_at(venue)
    spec paused = paused_plans(venue, day.allowing(limit).allowing(0), :wet)
    a_shorter_limit_picks_from_a_longer(unbroken, paused, day.longest_interval, limit)
  }
}

proof fn a_shorter_limit_picks_from_a_longer(
  unbroken: [Plan],
  paused: [Plan],
  shorter: Int,
  longer: Int,
) {
  require 0 <= shorter <= longer
  require every plan in unbroken { plan.delay() == 0 }
  require every plan in paused { plan.delay() > 0 }

  claim within(unbroken + within(paused, longer), shorter) == unbroken + within(paused, shorter)
  claim within(paused, 0).is_empty()

  two_limits_come_to_the_shorter(paused, shorter, longer)
}

proof fn two_limits_come_to_the_shorter(plans: [Plan], shorter: Int, longer: Int) {
  require shorter <= longer

  claim within(within(plans, longer), shorter) == within(plans, shorter)

  if plans.size > 0 {
    two_limits_come_to_the_shorter(plans[..plans.size - 1], shorter, longer)
  }
}

spec fn within(plans: [Plan], limit: Int) -> [Plan] { plans.filter(plan => plan.delay() <= limit) }
