// The reasons why a plan won't do.
import ./day { Day, Stage }
import ./filters { Filters }
import ./plan { Plan, cost_of, has_steps, kept_waiting, notice_for, overrun }
import ./rain { interval_works, is_late, is_reset_during, works_in_rain }
import ./venue { Venue }

pub type Fault = resetting | too_small | no_cover

// Something that goes wrong at one stage of the day.
pub data Snag { stage: Stage, fault: Fault }

pub type Obstacle = snag(Snag) | steps | over_budget | early_call

pub table Weather | title: Str {
  dry             | "Dry day"
  wet             | "Wet day"
}

spec fn is_real(snag: Snag, plan: Plan, day: Day) -> Bool {
  day.holds(snag.stage) and match snag.fault {
    :resetting => is_reset_during(plan, day, snag.stage)
    :too_small => plan.at(snag.stage).capacity.at(snag.stage) < plan.guests_for(day, snag.stage)
    :no_cover => plan.at(snag.stage).cover == :open_air
  }
}

// A reset that overruns counts once, against the stage that it's for, even if it outlasts that.
pub spec fn happens(snag: Snag, plan: Plan, day: Day, weather: Weather) -> Bool {
  day.holds(snag.stage) and match snag.fault {
    :resetting => is_late(plan, day, snag.stage)
    :too_small => plan.at(snag.stage).capacity.at(snag.stage) < plan.guests_for(day, snag.stage)
    :no_cover => weather == :wet and plan.at(snag.stage).cover == :open_air
  }
}

pub spec fn is_in_the_way(
  obstacle: Obstacle,
  plan: Plan,
  venue: Venue,
  day: Day,
  filters: Filters,
) -> Bool {
  match obstacle {
    :snag(snag) => happens(snag, plan, day, :wet)
    :steps => not filters.is_accessible(plan, day)
    :over_budget => not filters.is_affordable(venue, plan, day)
    :early_call => not filters.is_in_time(venue, plan, day)
  }
}

pub spec fn has_two_obstacles(plan: Plan, venue: Venue, day: Day, filters: Filters) -> Bool {
  any one: Obstacle {
    any other: Obstacle {
      one != other
        and is_in_the_way(one, plan, venue, day, filters)
        and is_in_the_way(other, plan, venue, day, filters)
    }
  }
}

spec fn has_no_repeats<T: Equal>(items: [T]) -> Bool {
  every later in 0..items.size {
    every earlier in 0..later { items[earlier] != items[later] }
  }
}

internal fn snags_at(stage: Stage, plan: Plan, day: Day, weather: Weather) -> List<Snag> {
  claim result.is_empty()
    == (not day.holds(stage)
      or (overrun(plan, day, stage) == 0
        and plan.at(stage).capacity.at(stage) >= plan.guests_for(day, stage)
        and (weather == :dry or plan.at(stage).is_covered())))

  claim every snag in result { is_real(snag, plan, day) }
  claim every snag: Snag {
    result.has(snag) == (snag.stage == stage and happens(snag, plan, day, weather))
  }

  claim has_no_repeats(result)
  claim result.size == Fault.all.count(fault => happens(Snag { stage, fault }, plan, day, weather))

  var snags = List<Snag>()
  if not day.holds(stage) { return snags }

  space = plan.at(stage)
  if overrun(plan, day, stage) > 0 { snags.push(Snag { stage, fault: :resetting }) }
  if space.capacity.at(stage) < plan.guests_for(day, stage) {
    snags.push(Snag { stage, fault: :too_small })
  }

  if weather == :wet and not space.is_covered() { snags.push(Snag { stage, fault: :no_cover }) }
  snags
}

pub fn snags_in(plan: Plan, day: Day, weather: Weather) -> List<Snag> {
  claim if weather == :wet {
    (result.is_empty() and interval_works(plan, day)) == works_in_rain(plan, day)
  }

  claim if works_in_rain(plan, day) { result.is_empty() }

  // No venue is blamed for something that doesn't happen.
  claim every snag in result { is_real(snag, plan, day) }

  claim every snag: Snag { result.has(snag) == happens(snag, plan, day, weather) }
  claim has_no_repeats(result)

  Stage.all.flat_map(stage => snags_at(stage, plan, day, weather))
}

// All that stands between a wet plan and a pass.
pub fn obstacles_to(plan: Plan, venue: Venue, day: Day, filters: Filters) -> List<Obstacle> {
  // An interval is never an obstacle. Without a space to wait in, the plan isn't allowed at all.
  claim (result.is_empty() and interval_works(plan, day))
    == (works_in_rain(plan, day) and filters.allow(venue, plan, day))

  // The verdict goes by this list's length, so it has every obstacle, once, and nothing else.
  claim every obstacle: Obstacle {
    result.has(obstacle) == is_in_the_way(obstacle, plan, venue, day, filters)
  }

  claim has_no_repeats(result)
  claim (result.size > 1) == has_two_obstacles(plan, venue, day, filters)

  var found = snags_in(plan, day, :wet).map(snag => Obstacle.snag(snag))
  if filters.is_step_free and has_steps(plan, day) { found.push(:steps) }
  if filters.budget is some(budget) and cost_of(venue, plan, day) > budget {
    found.push(:over_budget)
  }

  if filters.notice is some(notice) and notice_for(venue, plan, day) > notice {
    found.push(:early_call)
  }

  prove if found.size > 1 {
    found.has(found[0]) and found.has(found[1]) and found[0] != found[1]
  }

  found
}

// A space that holds the day list isn't too small until the evening guests arrive.
pub fn Snag.start(self, plan: Plan, day: Day) -> Int {
  due = plan.start(day, @stage)
  fits_at_first = @fault == :too_small and plan.at(@stage).capacity.at(@stage) >= day.guests
  if fits_at_first { max(due, day.evening_arrival()) } else { due }
}

// How bad a snag is, as the guests that it affects times the minutes that it lasts.
pub fn Snag.disruption(self, plan: Plan, day: Day) -> Int {
  if @fault == :resetting {
    return kept_waiting(plan, day, @stage) * overrun(plan, day, @stage)
  }

  unaffected = if @fault == :too_small { plan.at(@stage).capacity.at(@stage) } else { 0 }
  length = day.lengths.at(@stage)
  with_both_lists = (plan.end(day, @stage) - day.evening_arrival()).clamp(0, length)
  max(0, day.guests - unaffected) * (length - with_both_lists)
    + (plan.guests_for(day, @stage) - unaffected) * with_both_lists
}

pub fn disruption(plan: Plan, day: Day, weather: Weather) -> Int {
  snags_in(plan, day, weather).sum(snag => snag.disruption(plan, day))
}
