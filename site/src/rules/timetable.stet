// A plan laid out in time, for drawing. Times are in minutes from the start of the day.
import ./day { Day, Stage }
import ./plan { Plan, last_left, overrun }
import ./rain { Visit, end_of, is_late, is_return, works_in_rain }
import ./venue { Space }

pub data Span { from: Int, to: Int }

pub fn Span.has(self, minute: Int) -> Bool { @from <= minute < @to }

pub fn Span.is_empty(self) -> Bool { @from >= @to }

// One stage's part of the day. The guests `wait` while a reset overruns, and then `stay`. Unlike an
// interval, such a wait comes out of the stage's own time.
pub data Slot { key stage: Stage, space: Space, reset: Span, wait: Span, stay: Span }

// The staff give up on a reset once the stage that it's for is over.
spec fn is_being_reset_for(stage: Stage, minute: Int, plan: Plan, day: Day) -> Bool {
  minute < plan.end(day, stage) and any left: Visit {
    is_return(plan, day, left, stage)
      and 0 <= minute - end_of(left, plan, day) < plan.at(stage).reset.at(stage)
  }
}

pub spec fn is_being_reset(space: Space, minute: Int, plan: Plan, day: Day) -> Bool {
  any stage: Stage {
    plan.at(stage) == space and is_being_reset_for(stage, minute, plan, day)
  }
}

pub fn slot_for(plan: Plan, day: Day, stage: Stage) -> Slot {
  claim result.wait.from == plan.start(day, stage)
    and result.wait.to == result.stay.from
    and result.stay.to == plan.end(day, stage)
  claim result.reset.to <= result.stay.from
  claim if works_in_rain(plan, day) { result.wait.is_empty() }
  claim result.wait.is_empty() == not is_late(plan, day, stage)
  claim result.stage == stage and result.space == plan.at(stage)
  claim every minute: Int {
    if day.holds(stage) {
      result.reset.has(minute) == is_being_reset_for(stage, minute, plan, day)
    }
  }

  (start, end, space) = (plan.start(day, stage), plan.end(day, stage), plan.at(stage))
  let_in = min(start + overrun(plan, day, stage), end)
  reset = match last_left(plan, day, stage) {
    some(from) => Span { from, to: min(from + space.reset.at(stage), end) }
    none => Span { from: 0, to: 0 }
  }

  Slot {
    stage,
    space,
    reset,
    wait: Span { from: start, to: let_in },
    stay: Span { from: let_in, to: end },
  }
}

pub fn slots(plan: Plan, day: Day) -> List<Slot> {
  claim every slot in result {
    day.holds(slot.stage) and slot == slot_for(plan, day, slot.stage)
  }

  claim every stage: Stage {
    if day.holds(stage) { result.has(slot_for(plan, day, stage)) }
  }

  day.stages().map(stage => slot_for(plan, day, stage))
}

// How things stand at one minute of the day. The guests who aren't `inside` have no space.
pub data Scene { slot: Slot, inside: Size, being_reset: List<Space> }

pub fn scene_at(minute: Int, plan: Plan, day: Day) -> Scene {
  claim result.inside <= day.guests
    and result.inside <= result.slot.space.capacity.at(result.slot.stage)
  claim if works_in_rain(plan, day) and 0 <= minute < day.length() { result.inside == day.guests }

  // It's the stage that's on, and nobody is drawn outside who's been let in and would fit.
  claim every stage: Stage {
    if day.start(stage) <= minute < day.end(stage) {
      is_closed = is_being_reset_for(stage, minute, plan, day)
      fit = min(day.guests, plan.at(stage).capacity.at(stage))
      result.slot == slot_for(plan, day, stage) and result.inside == if is_closed { 0 } else { fit }
    }
  }

  claim every space: Space {
    result.being_reset.has(space) == is_being_reset(space, minute, plan, day)
  }

  slot = slot_for(plan, day, day.stage_at(minute))
  Scene {
    slot,
    inside: if slot.wait.has(minute) {
      0
    } else {
      min(day.guests, slot.space.capacity.at(slot.stage))
    },
    being_reset: slots(plan, day)
      .filter(other => other.reset.has(minute))
      .map(other => other.space),
  }
}
