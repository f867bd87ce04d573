// Looks for one change to the day that would get a venue through.
import ./assessment { Assessment }
import ./capacity { holds_in_rain }
import ./day { Day, Guests, IntervalLimit, Minutes, Stage, interval_limits }
import ./filters { is_match }
import ./interval { is_allowed, plans_for }
import ./plan { Plan }
import ./rain { keeps_everyone_dry, works_in_rain }
import ./venue { Space }

pub type IntervalLength = Int where 1 <= it <= 90
pub type Remedy = lengthen(stage: Stage, to: Minutes) | pause(IntervalLength) | invite(Guests)

pub fn smallest_limit_for(minutes: IntervalLength) -> IntervalLimit {
  claim every limit: IntervalLimit { (limit >= minutes) == (limit >= result) }

  interval_limits.first_where(limit => limit >= minutes)
    else panic("the last option allows any interval")
}

pub fn Remedy.applied_to(self, day: Day) -> Day {
  // It changes the one number that the suggestion names.
  claim result.starts_at == day.starts_at and result.evening_guests == day.evening_guests
  claim result.guests == if self is :invite(guests) { guests } else { day.guests }
  claim result.longest_interval
    == if self is :pause(minutes) { smallest_limit_for(minutes) } else { day.longest_interval }
  claim every stage: Stage {
    result.lengths.at(stage)
      == if self is :lengthen(longer, minutes) and longer == stage {
        minutes
      } else {
        day.lengths.at(stage)
      }
  }

  match self {
    :lengthen(stage, minutes) => day.with_length(stage, minutes)
    :pause(minutes) => day.allowing(smallest_limit_for(minutes))
    :invite(guests) => Day { ..day, guests }
  }
}

// Takes back a change that was made to the day `before`, which she may have edited since.
pub fn Remedy.undone(self, before: Day, now: Day) -> Day {
  // The one number goes back, and everything else stays as she has it now.
  claim result.starts_at == now.starts_at and result.evening_guests == now.evening_guests
  claim result.guests == if self is :invite(_) { before.guests } else { now.guests }
  claim result.longest_interval
    == if self is :pause(_) { before.longest_interval } else { now.longest_interval }
  claim every stage: Stage {
    was_changed = self is :lengthen(longer, _) and longer == stage
    result.lengths.at(stage)
      == if was_changed { before.lengths.at(stage) } else { now.lengths.at(stage) }
  }

  // Trying a suggestion and undoing it loses nothing that she'd entered.
  claim if now == @applied_to(before) { result == before }

  match self {
    :lengthen(stage, _) => now.with_length(stage, before.lengths.at(stage))
    :pause(_) => now.allowing(before.longest_interval)
    :invite(_) => Day { ..now, guests: before.guests }
  }
}

// Whether the plan would pass, if she allowed the longest interval that she can.
spec fn could_pass(plan: Plan, found: Assessment) -> Bool {
  day = Day { ..found.day, longest_interval: 90 }
  is_allowed(found.venue, plan, day, :wet)
    and keeps_everyone_dry(plan, day)
    and found.filters.are_met(found.venue, plan, day)
}

spec fn is_shortest_interval(minutes: Int, found: Assessment) -> Bool {
  (any plan: Plan { could_pass(plan, found) and plan.delay() == minutes })
    and every plan: Plan { not could_pass(plan, found) or plan.delay() >= minutes }
}

pub fn remedy_for(found: Assessment) -> Remedy? {
  claim if result is some(remedy) {
    is_match(found.venue, remedy.applied_to(found.day), found.filters)
  }

  // It never gets a venue through by cutting a stage short, or by adding or dropping one.
  claim if result is some(:lengthen(stage, minutes)) { 0 < found.day.lengths.at(stage) < minutes }
  claim if result is some(:invite(guests)) { guests < found.day.guests }

  // A shorter list is the longest that works.
  claim if result is some(:invite(guests)) { guests == holds_in_rain(found) }

  // An interval is the shortest that works.
  claim if result is some(:pause(minutes)) { is_shortest_interval(minutes, found) }

  if found.obstacles.is_empty() { return none }
  ideas = longer_stages(found) + shortest_interval(found) + shorter_list(found)
  ideas.first_where(idea => is_match(found.venue, idea.applied_to(found.day), found.filters))
}

// The least extra time that helps has to let some reset finish exactly, or get the guests out of
// some space just as the evening guests arrive. That needn't be in the plan that she's shown, which
// may have gone outdoors to avoid a reset.
fn longer_stages(found: Assessment) -> List<Remedy> {
  claim every idea in result {
    idea is :lengthen(stage, minutes) and 0 < found.day.lengths.at(stage) < minutes
  }

  (day, stages, spaces) = (found.day, found.day.stages(), found.venue.spaces[..])
  waits = waits_to_try(found)
  var extras = List<(Int, Stage)>()
  for at, left in stages {
    invariant only_lengthen(extras, day)

    for back in stages[at + 1..] {
      invariant only_lengthen(extras, day)

      between = stages.filter(stage => left.is_before(stage) and stage.is_before(back))
      for extra in spaces.flat_map(space => time_wanted(space, left, back, day, waits)) {
        invariant only_lengthen(extras, day)

        for stage in reverse between { extras.push((extra, stage)) }
      }

      before_evening = stages.filter(stage => left.is_before(stage) and stage != :dancing)
      for extra in spaces.flat_map(space => time_to_move_on(space, left, back, day)) {
        invariant only_lengthen(extras, day)

        for stage in reverse before_evening { extras.push((extra, stage)) }
      }
    }
  }

  extras.sorted_by(((extra, _)) => extra).filter_map(((extra, stage)) => {
    some(Remedy.lengthen(stage, try Minutes.of(day.lengths.at(stage) + extra)))
  })
}

spec fn only_lengthen(extras: [(Int, Stage)], day: Day) -> Bool {
  every extra in extras { extra.0 > 0 and day.holds(extra.1) }
}

// How much of a reset an interval might cover: none, or the most that she allows. Another room's
// interval helps only if its waiting space can't just take over a stage, as when that space is too
// small for the evening guests.
fn waits_to_try(found: Assessment) -> List<Int> {
  var waits: List<Int> = [0]
  if found.day.longest_interval == 0 { return waits }

  waits.push(found.day.longest_interval)
  if found.day.evening_guests_coming() == 0 { return waits }

  for plan in plans_for(found.venue, Day { ..found.day, evening_guests: 0 }, :wet) {
    if not waits.has(plan.delay()) { waits.push(plan.delay()) }
  }

  waits
}

// How much longer the guests must stay away for the space's reset to finish exactly, after an
// interval of each length.
fn time_wanted(space: Space, left: Stage, back: Stage, day: Day, waits: [Int]) -> List<Int> {
  claim every extra in result { extra > 0 }

  // They may wait in a space that isn't offered for the stage before.
  if not (space.offers(left) or day.longest_interval > 0) { return [] }
  waits.map(wait => lateness(space, left, back, day) - wait).filter(extra => extra > 0)
}

// An interval for the space's reset puts back each later stage. This is how much more time would
// have one of them start just as the evening guests arrive, so that they miss the space before it.
fn time_to_move_on(space: Space, left: Stage, back: Stage, day: Day) -> List<Int> {
  claim every extra in result { extra > 0 }

  if day.evening_guests_coming() == 0 or day.longest_interval == 0 { return [] }
  day.stages()
    .filter(stage => not stage.is_before(back) and stage != :dancing)
    .map(stage => day.start(stage) + lateness(space, left, back, day) - day.evening_arrival())
    .filter(extra => extra > 0)
}

fn lateness(space: Space, left: Stage, back: Stage, day: Day) -> Int {
  day.end(left) + space.reset.at(back) - day.start(back)
}

// There's one idea at most.
fn shortest_interval(found: Assessment) -> List<Remedy> {
  claim every idea in result {
    idea is :pause(minutes) and is_shortest_interval(minutes, found)
  }

  (venue, day) = (found.venue, found.day.allowing(90))
  working = plans_for(venue, day, :wet)
    .filter(plan => works_in_rain(plan, day) and found.filters.allow(venue, plan, day))
  best = working.min_by(plan => plan.delay()) else return []
  minutes = IntervalLength.of(best.delay()) else return []
  [:pause(minutes)]
}

// There's one idea at most.
fn shorter_list(found: Assessment) -> List<Remedy> {
  claim every idea in result {
    idea is :invite(guests) and guests < found.day.guests and guests == holds_in_rain(found)
  }

  guests = Guests.of(holds_in_rain(found)) else return []
  if guests < found.day.guests { [:invite(guests)] } else { [] }
}
