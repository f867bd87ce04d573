// What she can rely on about when each stage is, and who's there. The other claims share these
// helpers with the code, so a slip in one would change both. These promises pin the helpers down.
import ../day { ByStage, Day, Stage }
import ../plan { Plan, kept_waiting }
import ../timetable { slot_for }

pub proof fn stages_run_end_to_end(day: Day) {
  claim Stage.ceremony.is_before(:drinks)
    and Stage.drinks.is_before(:dinner)
    and Stage.dinner.is_before(:dancing)
  claim day.start(:ceremony) == 0
    and day.start(:drinks) == day.end(:ceremony)
    and day.start(:dinner) == day.end(:drinks)
    and day.start(:dancing) == day.end(:dinner)
    and day.length() == day.end(:dancing)
  claim every stage: Stage { day.end(stage) - day.start(stage) == day.lengths.at(stage) }
  claim every stage: Stage { day.holds(stage) == (day.start(stage) != day.end(stage)) }
  claim every stage: Stage { day.stages().has(stage) == day.holds(stage) }
  claim every one: Stage {
    every other: Stage {
      if day.holds(one) { one.is_before(other) == (day.end(one) <= day.start(other)) }
    }
  }
}

pub proof fn each_stage_has_its_own_value(values: ByStage<Int>) {
  claim values.at(:ceremony) == values.ceremony
    and values.at(:drinks) == values.drinks
    and values.at(:dinner) == values.dinner
    and values.at(:dancing) == values.dancing
}

pub spec fn gap_before(stage: Stage, plan: Plan) -> Int {
  if plan.interval is some(interval) and interval.before == stage { interval.minutes } else { 0 }
}

pub proof fn an_interval_is_the_only_gap(plan: Plan, day: Day) {
  claim plan.at(:ceremony) == plan.ceremony
    and plan.at(:drinks) == plan.drinks
    and plan.at(:dinner) == plan.dinner
    and plan.at(:dancing) == plan.dancing
  claim plan.start(day, :ceremony) == gap_before(:ceremony, plan)
    and plan.start(day, :drinks) == plan.end(day, :ceremony) + gap_before(:drinks, plan)
    and plan.start(day, :dinner) == plan.end(day, :drinks) + gap_before(:dinner, plan)
    and plan.start(day, :dancing) == plan.end(day, :dinner) + gap_before(:dancing, plan)
    and plan.length(day) == day.length() + plan.delay()

  // No stage is cut short to make room for it.
  claim every stage: Stage {
    plan.end(day, stage) - plan.start(day, stage) == day.lengths.at(stage)
  }
}

// Who's at the venue during a minute, in her own numbers.
pub spec fn present_at(minute: Int, day: Day) -> Int {
  invited_for = day.lengths.ceremony + day.lengths.drinks + day.lengths.dinner
  day.guests
    + if day.lengths.dancing > 0 and minute >= invited_for { day.evening_guests } else { 0 }
}

pub proof fn a_space_needs_room_for_whoever_is_there(plan: Plan, day: Day, stage: Stage) {
  require day.holds(stage)

  claim every minute: Int { day.guests_before(minute) == present_at(minute - 1, day) }
  claim plan.guests_for(day, stage) == present_at(plan.end(day, stage) - 1, day)
  claim kept_waiting(plan, day, stage) == present_at(slot_for(plan, day, stage).wait.to - 1, day)
  claim if plan.interval is some(interval) {
    interval.guests(day) == present_at(day.start(interval.before) + interval.minutes - 1, day)
  }

  // The dancing always needs room for both lists, and with no interval nothing else does.
  claim if stage == :dancing {
    plan.guests_for(day, stage) == day.guests + day.evening_guests
  }

  claim if stage != :dancing and plan.interval is none { plan.guests_for(day, stage) == day.guests }
}
