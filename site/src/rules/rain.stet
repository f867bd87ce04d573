// The rain test: every stage has a big enough covered space that isn't being reset at the time.
import ./day { Day, Stage }
import ./plan { Plan, is_offered, overrun, plans_at }
import ./venue { Venue }

// Whether the guests leave a space after one stage, and next come back to it for another.
pub spec fn is_return(plan: Plan, day: Day, left: Stage, back: Stage) -> Bool {
  left.is_before(back)
    and day.holds(left)
    and day.holds(back)
    and plan.at(left) == plan.at(back)
    and every between: Stage {
      if left.is_before(between) and between.is_before(back) and day.holds(between) {
        plan.at(between) != plan.at(back)
      }
    }
}

// Whether any reset of the stage's space overlaps the stage.
pub spec fn is_reset_during(plan: Plan, day: Day, stage: Stage) -> Bool {
  any left: Stage {
    any back: Stage {
      is_return(plan, day, left, back)
        and plan.at(back) == plan.at(stage)
        and max(day.end(left), day.start(stage))
          < min(day.end(left) + plan.at(back).reset.at(back), day.end(stage))
    }
  }
}

// Whether the reset that's meant for this stage is still going on when the stage is due.
pub spec fn is_late(plan: Plan, day: Day, stage: Stage) -> Bool {
  any left: Stage {
    is_return(plan, day, left, stage)
      and day.end(left) + plan.at(stage).reset.at(stage) > day.start(stage)
  }
}

// The rule as the brief words it. The code below is proved to agree with it.
pub spec fn keeps_everyone_dry(plan: Plan, day: Day) -> Bool {
  every stage: Stage {
    if day.holds(stage) {
      plan.at(stage).capacity.at(stage) >= day.guests
        and plan.at(stage).cover != :open_air
        and not is_reset_during(plan, day, stage)
    }
  }
}

pub fn works_in_rain(plan: Plan, day: Day) -> Bool {
  claim result == keeps_everyone_dry(plan, day)

  Stage.all.all(stage => not day.holds(stage) or stage_works(plan, day, stage))
}

fn stage_works(plan: Plan, day: Day, stage: Stage) -> Bool {
  space = plan.at(stage)
  space.is_covered() and space.capacity.at(stage) >= day.guests and overrun(plan, day, stage) == 0
}

pub fn passes(venue: Venue, day: Day) -> Bool {
  claim result == any plan: Plan { is_offered(venue, plan) and keeps_everyone_dry(plan, day) }

  plans_at(venue).any(plan => works_in_rain(plan, day))
}

// The brief's barn, in the planner's own numbers and with none of the helpers above: guests never
// arrive for dinner in a room that there hasn't been time to lay.
pub proof fn dinner_is_laid_in_time(plan: Plan, day: Day) {
  require works_in_rain(plan, day) and day.lengths.dinner > 0

  claim if day.lengths.drinks > 0 and plan.drinks == plan.dinner { plan.dinner.reset.dinner == 0 }
  claim if day.lengths.ceremony > 0 and plan.ceremony == plan.dinner {
    plan.dinner.reset.dinner <= day.lengths.drinks
  }
}
