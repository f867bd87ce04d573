// Which intervals a day may have, and so which plans there are to choose from.
import ./day { Day, Minutes, Stage }
import ./obstacle { Weather }
import ./plan { Interval, Plan, is_offered, overrun, plans_at }
import ./rain { is_return }
import ./venue { Venue }

// The interval comes just before a stage whose reset would be late, and ends when that reset does.
spec fn waits_out_a_reset(interval: Interval, plan: Plan, day: Day) -> Bool {
  due = interval.before
  interval.minutes > 0 and any left: Stage {
    is_return(Plan { ..plan, interval: none }, day, :stage(left), due)
      and day.end(left) + plan.at(due).reset.at(due) == day.start(due) + interval.minutes
  }
}

// Whether the venue offers the plan's spaces, and any interval keeps to the rules and to her limit.
pub spec fn is_allowed(venue: Venue, plan: Plan, day: Day, weather: Weather) -> Bool {
  is_offered(venue, plan)
    and if plan.interval is some(interval) {
      waits_out_a_reset(interval, plan, day)
        and interval.minutes <= day.longest_interval
        and venue.spaces.has(interval.space)
        and interval.space != plan.at(interval.before)
        and (weather == :dry or interval.space.cover != :open_air)
        and any use: Stage { interval.space.capacity.at(use) >= day.guests }
    } else {
      true
    }
}

// Every way to spend her day at the venue, with or without an interval, whether it works or not.
pub fn plans_for(venue: Venue, day: Day, weather: Weather) -> List<Plan> {
  claim every plan in result { is_allowed(venue, plan, day, weather) }
  claim every plan: Plan {
    if is_allowed(venue, plan, day, weather) { result.has(plan) }
  }

  claim not result.is_empty()

  unbroken = plans_at(venue)
  if day.longest_interval == 0 { return unbroken }

  paused = unbroken.flat_map(plan => with_intervals(plan, venue, day, weather))
  unbroken + paused.filter(plan => plan.delay() <= day.longest_interval)
}

// The same rooms, with an interval of any length before one stage or another.
fn with_intervals(plan: Plan, venue: Venue, day: Day, weather: Weather) -> List<Plan> {
  Stage.all.flat_map(stage => with_interval_before(stage, plan, venue, day, weather))
}

fn with_interval_before(
  stage: Stage,
  plan: Plan,
  venue: Venue,
  day: Day,
  weather: Weather,
) -> List<Plan> {
  minutes: Minutes = overrun(plan, day, stage)
  if minutes == 0 or not day.holds(stage) { return [] }

  shelters = venue.spaces.filter(space => {
    space != plan.at(stage)
      and space.largest_capacity() >= day.guests
      and (weather == :dry or space.is_covered())
  })

  shelters.map(space => Plan { ..plan, interval: Interval { before: stage, minutes, space } })
}
