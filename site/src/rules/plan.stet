// A plan gives each stage of the day one of a venue's spaces, and may have an interval.
import ./day { Day, Minutes, Stage }
import ./venue { Hours, Pounds, Space, Venue }

// The guests wait in `space` for `minutes`, just before a stage.
pub data Interval { before: Stage, minutes: Minutes, space: Space }

pub fn Interval.end(self, day: Day) -> Int { day.start(@before) + @minutes }

// How many its space has to hold.
pub fn Interval.guests(self, day: Day) -> Size { day.guests_before(@end(day)) }

pub data Plan {
  ceremony: Space,
  drinks: Space,
  dinner: Space,
  dancing: Space,
  interval: Interval? = none,
}

pub fn Plan.at(self, stage: Stage) -> read Space {
  match stage {
    :ceremony => @ceremony
    :drinks => @drinks
    :dinner => @dinner
    :dancing => @dancing
  }
}

pub fn Plan.interval_before(self, stage: Stage) -> Interval? {
  if @interval?.before == stage { @interval } else { none }
}

fn Plan.waits_in(self, space: Space) -> Bool {
  @interval is some(interval) and interval.space == space
}

// How much later the day finishes than it would with no interval.
pub fn Plan.delay(self) -> Minutes { @interval?.minutes else 0 }

// These are the day's times as the interval leaves them.
pub fn Plan.start(self, day: Day, stage: Stage) -> Int {
  is_delayed = @interval is some(interval) and not stage.is_before(interval.before)
  day.start(stage) + if is_delayed { @delay() } else { 0 }
}

pub fn Plan.end(self, day: Day, stage: Stage) -> Int { @start(day, stage) + day.lengths.at(stage) }

pub fn Plan.length(self, day: Day) -> Int { @end(day, :dancing) }

// How many the stage's space has to hold. An interval can make any stage run on into the evening.
pub fn Plan.guests_for(self, day: Day, stage: Stage) -> Size { day.guests_before(@end(day, stage)) }

// There's none during the interval, or once the day is over.
pub fn Plan.stage_at(self, day: Day, minute: Int) -> Stage? {
  claim every stage: Stage {
    (result == stage) == (@start(day, stage) <= minute < @end(day, stage))
  }

  Stage.all.first_where(stage => @start(day, stage) <= minute < @end(day, stage))
}

// Whether the venue offers each of the plan's spaces for its stage.
pub spec fn is_offered(venue: Venue, plan: Plan) -> Bool {
  venue.spaces_for(:ceremony).has(plan.ceremony)
    and venue.spaces_for(:drinks).has(plan.drinks)
    and venue.spaces_for(:dinner).has(plan.dinner)
    and venue.spaces_for(:dancing).has(plan.dancing)
}

fn pairs<A: Equal + Copy, B: Equal + Copy>(firsts: [A], seconds: [B]) -> List<(A, B)> {
  claim every pair in result { firsts.has(pair.0) and seconds.has(pair.1) }
  claim every first in firsts {
    every second in seconds { result.has((first, second)) }
  }

  var found = List<(A, B)>()
  for first in firsts { found.append(seconds.map(second => (first, second))) }

  found
}

// Every way to spend a day at the venue with no interval, whether it works or not.
pub fn plans_at(venue: Venue) -> List<Plan> {
  claim every plan in result { is_offered(venue, plan) and plan.interval is none }
  claim every plan: Plan {
    if is_offered(venue, plan) and plan.interval is none { result.has(plan) }
  }

  claim not result.is_empty()

  afternoons = pairs(venue.spaces_for(:ceremony), venue.spaces_for(:drinks))
  evenings = pairs(venue.spaces_for(:dinner), venue.spaces_for(:dancing))
  days = pairs(afternoons, evenings)
  prove every plan: Plan {
    if is_offered(venue, plan) {
      days.has(((plan.ceremony, plan.drinks), (plan.dinner, plan.dancing)))
    }
  }

  days.map(((afternoon, evening)) => {
    Plan { ceremony: afternoon.0, drinks: afternoon.1, dinner: evening.0, dancing: evening.1 }
  })
}

// The last stage before this one to use the same space.
fn previous_use(plan: Plan, day: Day, stage: Stage) -> Stage? {
  Stage.all.last_where(earlier => {
    earlier.is_before(stage) and day.holds(earlier) and plan.at(earlier) == plan.at(stage)
  })
}

// When the guests last left the stage's space, after an earlier stage or the interval.
pub fn last_left(plan: Plan, day: Day, stage: Stage) -> Int? {
  after_stage = previous_use(plan, day, stage).map(earlier => plan.end(day, earlier))
  interval = plan.interval else return after_stage
  if stage.is_before(interval.before) or interval.space != plan.at(stage) { return after_stage }
  max(plan.start(day, interval.before), after_stage else 0)
}

// How many minutes of resetting are still to do when the stage is due to start. A reset begins as
// soon as the guests leave, and a space is laid out for its first use before they arrive.
pub fn overrun(plan: Plan, day: Day, stage: Stage) -> Int {
  left_at = last_left(plan, day, stage) else return 0
  max(0, left_at + plan.at(stage).reset.at(stage) - plan.start(day, stage))
}

// How many guests a late reset holds up. Their wait ends with the stage, if not before.
pub fn kept_waiting(plan: Plan, day: Day, stage: Stage) -> Size {
  day.guests_before(min(plan.start(day, stage) + overrun(plan, day, stage), plan.end(day, stage)))
}

pub fn is_used(space: Space, plan: Plan, day: Day) -> Bool {
  plan.waits_in(space) or has_a_stage(space, plan, day)
}

fn has_a_stage(space: Space, plan: Plan, day: Day) -> Bool {
  Stage.all.any(stage => day.holds(stage) and plan.at(stage) == space)
}

// The claims' own wording of is_used.
pub spec fn goes_into(space: Space, plan: Plan, day: Day) -> Bool {
  (plan.interval is some(interval) and interval.space == space)
    or any stage: Stage { day.holds(stage) and plan.at(stage) == space }
}

// The hire, and one fee for each space that the plan uses.
pub spec fn bill(venue: Venue, plan: Plan, day: Day) -> Int {
  for_waiting = if plan.interval is some(interval)
      and every stage: Stage { not day.holds(stage) or plan.at(stage) != interval.space } {
    interval.space.fee
  } else {
    0
  }

  venue.hire + for_waiting + Stage.all.sum(stage => {
    is_paid_for = any earlier: Stage {
      Int(earlier) < Int(stage) and day.holds(earlier) and plan.at(earlier) == plan.at(stage)
    }

    if day.holds(stage) and not is_paid_for { plan.at(stage).fee } else { 0 }
  })
}

pub fn cost_of(venue: Venue, plan: Plan, day: Day) -> Int {
  claim result == bill(venue, plan, day)

  // No room that the guests go into is left off the bill.
  claim every stage: Stage {
    if day.holds(stage) { result >= venue.hire + plan.at(stage).fee }
  }

  claim if plan.interval is some(interval) { result >= venue.hire + interval.space.fee }

  venue.hire + Stage.all.sum(stage => fee_due(plan, day, stage)) + waiting_fee(plan, day)
}

// A space is paid for at its first use.
fn fee_due(plan: Plan, day: Day, stage: Stage) -> Pounds {
  if day.holds(stage) and previous_use(plan, day, stage) is none { plan.at(stage).fee } else { 0 }
}

// A waiting space adds its fee only if it's booked just for that.
fn waiting_fee(plan: Plan, day: Day) -> Pounds {
  interval = plan.interval else return 0
  if has_a_stage(interval.space, plan, day) { 0 } else { interval.space.fee }
}

// The weather call has to be made in time for the venue, and for each space that the plan uses.
pub fn notice_for(venue: Venue, plan: Plan, day: Day) -> Hours {
  claim result >= venue.notice
  claim every stage: Stage {
    if day.holds(stage) { result >= plan.at(stage).notice }
  }

  claim if plan.interval is some(interval) { result >= interval.space.notice }
  claim result == venue.notice
    or (plan.interval is some(interval) and result == interval.space.notice)
    or any stage: Stage { day.holds(stage) and result == plan.at(stage).notice }

  var notice = venue.notice
  if plan.interval is some(interval) { notice = max(notice, interval.space.notice) }
  for stage in Stage.all {
    if day.holds(stage) { notice = max(notice, plan.at(stage).notice) }
  }

  notice
}

pub fn has_steps(plan: Plan, day: Day) -> Bool {
  if plan.interval is some(interval) and interval.space.steps > 0 { return true }
  Stage.all.any(stage => day.holds(stage) and plan.at(stage).steps > 0)
}

// A day's access is the most steps that lead to any one of its spaces.
pub fn longest_flight(plan: Plan, day: Day) -> Size {
  claim (result > 0) == has_steps(plan, day)
  claim every space: Space {
    if goes_into(space, plan, day) { space.steps <= result }
  }

  claim result == 0 or any space: Space { goes_into(space, plan, day) and space.steps == result }

  var most: Size = plan.interval?.space.steps else 0
  for stage in Stage.all {
    if day.holds(stage) { most = max(most, plan.at(stage).steps) }
  }

  most
}

pub fn uncovered_stages(plan: Plan, day: Day) -> Int {
  Stage.all.count(stage => day.holds(stage) and not plan.at(stage).is_covered())
}

// The claims' own wording of uncovered_stages.
pub spec fn stages_outdoors(plan: Plan, day: Day) -> Int {
  Stage.all.count(stage => day.holds(stage) and plan.at(stage).cover == :open_air)
}
