// Looks for one change to the day that would get a venue through.
import ./assessment { Assessment }
import ./capacity { holds_in_rain }
import ./day { Day, Guests, IntervalLimit, Minutes, Stage, interval_limits, max_interval }
import ./extra_time { extra_times_to_try }
import ./filters { is_match }
import ./interval { is_allowed, plans_for }
import ./plan { Plan }
import ./rain { keeps_everyone_dry, works_in_rain }

pub type IntervalLength = Int where 1 <= it <= max_interval
pub type Remedy = lengthen(stage: Stage, to: Minutes) | pause(IntervalLength) | invite(Guests)

pub fn smallest_limit_for(minutes: IntervalLength) -> IntervalLimit {
  claim every limit: IntervalLimit { (limit >= minutes) == (limit >= result) }

  interval_limits.first_where(limit => limit >= minutes)
    else panic("the last option allows any interval")
}

pub fn Remedy.applied_to(self, day: Day) -> Day {
  // It changes the one number that the suggestion names.
  claim result.starts_at == day.starts_at and result.evening_guests == day.evening_guests
  claim result.guests == if self is :invite(guests) { guests } else { day.guests }
  claim result.longest_interval
    == if self is :pause(minutes) { smallest_limit_for(minutes) } else { day.longest_interval }
  claim every stage: Stage {
    result.lengths.at(stage)
      == if self is :lengthen(longer, minutes) and longer == stage {
        minutes
      } else {
        day.lengths.at(stage)
      }
  }

  match self {
    :lengthen(stage, minutes) => day.with_length(stage, minutes)
    :pause(minutes) => day.allowing(smallest_limit_for(minutes))
    :invite(guests) => Day { ..day, guests }
  }
}

// Takes back a change that was made to the day `before`, which she may have edited since.
pub fn Remedy.undone(self, before: Day, now: Day) -> Day {
  // The one number goes back, and everything else stays as she has it now.
  claim result.starts_at == now.starts_at and result.evening_guests == now.evening_guests
  claim result.guests == if self is :invite(_) { before.guests } else { now.guests }
  claim result.longest_interval
    == if self is :pause(_) { before.longest_interval } else { now.longest_interval }
  claim every stage: Stage {
    was_changed = self is :lengthen(longer, _) and longer == stage
    result.lengths.at(stage)
      == if was_changed { before.lengths.at(stage) } else { now.lengths.at(stage) }
  }

  // Trying a suggestion and undoing it loses nothing that she'd entered.
  claim if now == @applied_to(before) { result == before }

  match self {
    :lengthen(stage, _) => now.with_length(stage, before.lengths.at(stage))
    :pause(_) => now.allowing(before.longest_interval)
    :invite(_) => Day { ..now, guests: before.guests }
  }
}

// Whether the plan would pass, if she allowed the longest interval that she can.
spec fn could_pass(plan: Plan, found: Assessment) -> Bool {
  day = Day { ..found.day, longest_interval: max_interval }
  is_allowed(found.venue, plan, day, :wet)
    and keeps_everyone_dry(plan, day)
    and found.filters.are_met(found.venue, plan, day)
}

spec fn is_shortest_interval(minutes: Int, found: Assessment) -> Bool {
  (any plan: Plan { could_pass(plan, found) and plan.delay() == minutes })
    and every plan: Plan { not could_pass(plan, found) or plan.delay() >= minutes }
}

pub fn remedy_for(found: Assessment) -> Remedy? {
  claim if result is some(remedy) {
    is_match(found.venue, remedy.applied_to(found.day), found.filters)
  }

  // It never gets a venue through by cutting a stage short, or by adding or dropping one.
  claim if result is some(:lengthen(stage, minutes)) { 0 < found.day.lengths.at(stage) < minutes }
  claim if result is some(:invite(guests)) { guests < found.day.guests }

  // A shorter list is the longest that works.
  claim if result is some(:invite(guests)) { guests == holds_in_rain(found) }

  // An interval is the shortest that works.
  claim if result is some(:pause(minutes)) { is_shortest_interval(minutes, found) }

  if found.obstacles.is_empty() { return none }
  if longer_stages(found).first_where(idea => idea.works_for(found)) is some(idea) { return idea }
  if shortest_interval(found) is some(idea) and idea.works_for(found) { return idea }
  if shorter_list(found) is some(idea) and idea.works_for(found) { return idea }
  none
}

fn Remedy.works_for(self, found: Assessment) -> Bool {
  is_match(found.venue, @applied_to(found.day), found.filters)
}

// The least extra time comes first.
fn longer_stages(found: Assessment) -> List<Remedy> {
  claim every idea in result {
    idea is :lengthen(stage, minutes) and 0 < found.day.lengths.at(stage) < minutes
  }

  extra_times_to_try(found).sorted_by(extra => extra.minutes).filter_map(extra => {
    minutes = try Minutes.of(found.day.lengths.at(extra.stage) + extra.minutes)
    some(Remedy.lengthen(extra.stage, minutes))
  })
}

fn shortest_interval(found: Assessment) -> Remedy? {
  claim if result is some(idea) {
    idea is :pause(minutes) and is_shortest_interval(minutes, found)
  }

  (venue, day) = (found.venue, found.day.allowing(max_interval))
  working = plans_for(venue, day, :wet)
    .filter(plan => works_in_rain(plan, day) and found.filters.allow(venue, plan, day))
  best = try working.min_by(plan => plan.delay())
  Remedy.pause(try IntervalLength.of(best.delay()))
}

fn shorter_list(found: Assessment) -> Remedy? {
  claim if result is some(idea) {
    idea is :invite(guests) and guests < found.day.guests and guests == holds_in_rain(found)
  }

  guests = try Guests.of(holds_in_rain(found))
  if guests < found.day.guests { Remedy.invite(guests) } else { none }
}
