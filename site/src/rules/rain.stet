// The rain test: every stage has a big enough covered space that isn't being reset at the time.
// So does the interval, if there is one.
import ./day { Day, Stage }
import ./interval { is_allowed, plans_for }
import ./plan { Plan, overrun }
import ./venue { Space, Venue }

// What the guests can be in a space for.
pub table Visit | stage: Stage? {
  ceremony      | :ceremony
  drinks        | :drinks
  dinner        | :dinner
  dancing       | :dancing
  interval      | none
}

// The minute at which the guests leave.
pub spec fn end_of(visit: Visit, plan: Plan, day: Day) -> Int {
  match visit.stage {
    some(stage) => plan.end(day, stage)
    none => if plan.interval is some(interval) {
      day.start(interval.before) + interval.minutes
    } else {
      0
    }
  }
}

// Whether a visit comes before the stage, and is to the same space.
spec fn is_earlier_visit(plan: Plan, day: Day, visit: Visit, back: Stage) -> Bool {
  match visit.stage {
    some(stage) => stage.is_before(back) and day.holds(stage) and plan.at(stage) == plan.at(back)
    none => plan.interval is some(interval)
      and not back.is_before(interval.before)
      and interval.space == plan.at(back)
  }
}

// Whether the guests leave a space after one visit, and next come back to it for a stage.
pub spec fn is_return(plan: Plan, day: Day, left: Visit, back: Stage) -> Bool {
  day.holds(back) and is_earlier_visit(plan, day, left, back) and every other: Visit {
    if is_earlier_visit(plan, day, other, back) {
      end_of(other, plan, day) <= end_of(left, plan, day)
    }
  }
}

// Whether any reset of the space overlaps the time between two minutes.
spec fn is_reset_between(plan: Plan, day: Day, space: Space, from: Int, to: Int) -> Bool {
  any left: Visit {
    any back: Stage {
      starts = end_of(left, plan, day)
      is_return(plan, day, left, back)
        and plan.at(back) == space
        and max(starts, from) < min(starts + space.reset.at(back), to)
    }
  }
}

// Whether any reset of the stage's space overlaps the stage.
pub spec fn is_reset_during(plan: Plan, day: Day, stage: Stage) -> Bool {
  is_reset_between(plan, day, plan.at(stage), plan.start(day, stage), plan.end(day, stage))
}

// Whether the reset that's meant for this stage is still going on when the stage is due.
pub spec fn is_late(plan: Plan, day: Day, stage: Stage) -> Bool {
  any left: Visit {
    is_return(plan, day, left, stage)
      and end_of(left, plan, day) + plan.at(stage).reset.at(stage) > plan.start(day, stage)
  }
}

// The rule as the brief words it. The code below is proved to agree with it.
pub spec fn keeps_everyone_dry(plan: Plan, day: Day) -> Bool {
  waits_in_the_dry(plan, day) and every stage: Stage {
    if day.holds(stage) {
      plan.at(stage).capacity.at(stage) >= plan.guests_for(day, stage)
        and plan.at(stage).cover != :open_air
        and not is_reset_during(plan, day, stage)
    }
  }
}

spec fn waits_in_the_dry(plan: Plan, day: Day) -> Bool {
  if plan.interval is some(interval) {
    from = day.start(interval.before)
    interval.space.cover != :open_air
      and not is_reset_between(plan, day, interval.space, from, from + interval.minutes)
      and any use: Stage { interval.space.capacity.at(use) >= interval.guests(day) }
  }
}

pub fn works_in_rain(plan: Plan, day: Day) -> Bool {
  claim result == keeps_everyone_dry(plan, day)

  interval_works(plan, day)
    and Stage.all.all(stage => not day.holds(stage) or stage_works(plan, day, stage))
}

pub fn interval_works(plan: Plan, day: Day) -> Bool {
  interval = plan.interval else return true
  interval.space.is_covered() and interval.space.largest_capacity() >= interval.guests(day)
}

fn stage_works(plan: Plan, day: Day, stage: Stage) -> Bool {
  space = plan.at(stage)
  space.is_covered()
    and space.capacity.at(stage) >= plan.guests_for(day, stage)
    and overrun(plan, day, stage) == 0
}

pub fn passes(venue: Venue, day: Day) -> Bool {
  claim result == any plan: Plan {
    is_allowed(venue, plan, day, :wet) and keeps_everyone_dry(plan, day)
  }

  plans_for(venue, day, :wet).any(plan => works_in_rain(plan, day))
}
