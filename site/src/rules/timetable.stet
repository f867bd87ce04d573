// A plan laid out in time, for drawing. Times are in minutes from the start of the day.
import ./day { Day, Stage }
import ./plan { Interval, Plan, last_left, overrun }
import ./rain { Visit, end_of, is_late, is_return, works_in_rain }
import ./venue { Space }

pub data Span { from: Int, to: Int }

pub fn Span.has(self, minute: Int) -> Bool { @from <= minute < @to }

pub fn Span.is_empty(self) -> Bool { @from >= @to }

// One stage's part of the day. The guests `wait` while a reset overruns, and then `stay`. Unlike an
// interval, such a wait comes out of the stage's own time.
pub data Slot { key stage: Stage, space: Space, reset: Span, wait: Span, stay: Span }

// The staff give up on a reset once the stage that it's for is over.
spec fn is_being_reset_for(stage: Stage, minute: Int, plan: Plan, day: Day) -> Bool {
  minute < plan.end(day, stage) and any left: Visit {
    is_return(plan, day, left, stage)
      and 0 <= minute - end_of(left, plan, day) < plan.at(stage).reset.at(stage)
  }
}

pub spec fn is_being_reset(space: Space, minute: Int, plan: Plan, day: Day) -> Bool {
  any stage: Stage {
    plan.at(stage) == space and is_being_reset_for(stage, minute, plan, day)
  }
}

pub fn slot_for(plan: Plan, day: Day, stage: Stage) -> Slot {
  claim result.wait.from == plan.start(day, stage)
    and result.wait.to == result.stay.from
    and result.stay.to == plan.end(day, stage)
  claim result.reset.to <= result.stay.from
  claim if works_in_rain(plan, day) { result.wait.is_empty() }
  claim result.wait.is_empty() == not is_late(plan, day, stage)
  claim result.stage == stage and result.space == plan.at(stage)
  claim every minute: Int {
    if day.holds(stage) {
      result.reset.has(minute) == is_being_reset_for(stage, minute, plan, day)
    }
  }

  (start, end, space) = (plan.start(day, stage), plan.end(day, stage), plan.at(stage))
  let_in = min(start + overrun(plan, day, stage), end)
  reset = match last_left(plan, day, stage) {
    some(from) => Span { from, to: min(from + space.reset.at(stage), end) }
    none => Span { from: 0, to: 0 }
  }

  Slot {
    stage,
    space,
    reset,
    wait: Span { from: start, to: let_in },
    stay: Span { from: let_in, to: end },
  }
}

pub fn slots(plan: Plan, day: Day) -> List<Slot> {
  claim every slot in result {
    day.holds(slot.stage) and slot == slot_for(plan, day, slot.stage)
  }

  claim every stage: Stage {
    if day.holds(stage) { result.has(slot_for(plan, day, stage)) }
  }

  day.stages().map(stage => slot_for(plan, day, stage))
}

pub fn span_of(interval: Interval, day: Day) -> Span {
  from = day.start(interval.before)
  Span { from, to: from + interval.minutes }
}

// The guests are due in `space` at `minute`.
pub data Stop { minute: Int, space: Space }

// There's one for each stage and for the interval, in order.
pub fn stops(plan: Plan, day: Day) -> List<Stop> {
  var found = List<Stop>()
  for stage in day.stages() {
    if plan.interval_before(stage) is some(interval) {
      found.push(Stop { minute: span_of(interval, day).from, space: interval.space })
    }

    found.push(Stop { minute: plan.start(day, stage), space: plan.at(stage) })
  }

  found
}

pub type Phase = stage(Slot) | interval(Interval) | over

// How things stand at one minute. Until the day is over, those who have `arrived` and aren't
// `inside` have no space.
pub data Scene { phase: Phase, arrived: Size, inside: Size, being_reset: List<Space> }

// Where the guests are meant to be.
pub fn Scene.space(self) -> Space? {
  match @phase {
    :stage(slot) => slot.space
    :interval(interval) => interval.space
    :over => none
  }
}

pub fn scene_at(minute: Int, plan: Plan, day: Day) -> Scene {
  claim result.arrived == day.guests_before(minute + 1) and result.inside <= result.arrived
  claim if result.phase is :stage(slot) { result.inside <= slot.space.capacity.at(slot.stage) }
  claim if works_in_rain(plan, day) and 0 <= minute < plan.length(day) {
    result.inside == result.arrived
  }

  // It's the stage that's on, and nobody is drawn outside who's been let in and would fit.
  claim every stage: Stage {
    if plan.start(day, stage) <= minute < plan.end(day, stage) {
      is_closed = is_being_reset_for(stage, minute, plan, day)
      fit = min(result.arrived, plan.at(stage).capacity.at(stage))
      result.phase == :stage(slot_for(plan, day, stage))
        and result.inside == if is_closed { 0 } else { fit }
    }
  }

  claim if plan.interval is some(interval) {
    (result.phase == :interval(interval))
      == (0 <= minute - day.start(interval.before) < interval.minutes)
  }

  claim if minute >= 0 {
    (result.phase == :over) == (minute >= day.length() + plan.delay())
  }

  claim every space: Space {
    result.being_reset.has(space) == is_being_reset(space, minute, plan, day)
  }

  arrived = day.guests_before(minute + 1)
  being_reset = slots(plan, day).filter(slot => slot.reset.has(minute)).map(slot => slot.space)
  if plan.interval is some(interval) and span_of(interval, day).has(minute) {
    inside = min(arrived, interval.space.largest_capacity())
    return Scene { phase: :interval(interval), arrived, inside, being_reset }
  }

  stage = plan.stage_at(day, minute)
    else return Scene { phase: :over, arrived, inside: 0, being_reset }
  slot = slot_for(plan, day, stage)
  inside = if slot.wait.has(minute) { 0 } else { min(arrived, slot.space.capacity.at(stage)) }
  Scene { phase: :stage(slot), arrived, inside, being_reset }
}
