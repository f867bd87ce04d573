// Chooses the dry day, which has no part in the verdict. It keeps to the wet day's booking and
// access, even if going beyond them would avoid a snag.
import ./assessment { Assessment }
import ./day { Stage }
import ./interval { is_allowed, plans_for }
import ./lemmas/sunshine { fewer_rooms_cost_no_more, sunshine_adds_no_snags }
import ./obstacle { disruption, snags_in }
import ./plan { Plan, bill, goes_into, has_steps, notice_for, stages_outdoors, uncovered_stages }
import ./rain { keeps_everyone_dry }
import ./venue { Space }

// The order of preference. Less is better, and the first field that differs decides.
data DryRank {
  exceeds_the_wet_day: Bool,
  snags: Int,
  has_an_interval: Bool,
  has_unwanted_steps: Bool,
  disruption: Int,
  stages_under_cover: Int,
  interval_minutes: Int,
  stages_moved_from_the_wet_day: Int,
  changes_the_wet_interval: Bool,
}

DryRank is Ordered

// `stages` are those that are held.
fn dry_rank(plan: Plan, found: Assessment, stages: [Stage]) -> DryRank {
  (day, wet) = (found.day, found.wet)
  DryRank {
    exceeds_the_wet_day: exceeds_bounds(plan, found),
    snags: snags_in(plan, day, :dry).size,
    has_an_interval: plan.interval is not none,
    has_unwanted_steps: found.filters.is_step_free and has_steps(plan, day),
    disruption: disruption(plan, day, :dry),
    stages_under_cover: stages.size - uncovered_stages(plan, day),
    interval_minutes: plan.delay(),
    stages_moved_from_the_wet_day: stages.count(stage => plan.at(stage) != wet.at(stage)),
    changes_the_wet_interval: plan.interval != wet.interval,
  }
}

// Of plans that rank the same, it's the first.
pub fn best_dry_plan(found: Assessment) -> Plan {
  spec venue = found.venue
  spec day = found.day
  spec filters = found.filters
  spec snags = snags_in(result, day, :dry).size

  claim is_allowed(venue, result, day, :dry) and is_within_bounds(result, found)
  claim every plan in plans_for(venue, day, :dry) {
    if is_within_bounds(plan, found) { snags <= snags_in(plan, day, :dry).size }
  }

  // It takes an interval only if that leaves fewer snags.
  claim every plan in plans_for(venue, day, :dry) {
    if is_within_bounds(plan, found) and plan.interval is none and result.interval is not none {
      snags < snags_in(plan, day, :dry).size
    }
  }

  claim every plan in plans_for(venue, day, :dry) {
    if is_within_bounds(plan, found)
        and (plan.interval is none or result.interval is not none)
        and filters.is_accessible(plan, day)
        and snags_in(plan, day, :dry).is_empty() {
      filters.is_accessible(result, day)
        and stages_outdoors(result, day) >= stages_outdoors(plan, day)
    }
  }

  // Whatever the verdict, sunshine never raises the bill, breaks a filter that the wet day keeps,
  // or makes more go wrong.
  claim bill(venue, result, day) <= bill(venue, found.wet, day)
  claim if filters.is_accessible(found.wet, day) { filters.is_accessible(result, day) }
  claim notice_for(venue, result, day) <= found.notice()
  claim snags <= snags_in(found.wet, day, :wet).size
  claim if keeps_everyone_dry(found.wet, day) { snags == 0 }

  stages = found.day.stages()
  best = plans_for(found.venue, found.day, :dry).min_by(plan => dry_rank(plan, found, stages))
  prove best is not none  // So every venue gets a dry day.
  dry = best else panic("every venue offers a space for each stage")
  prove is_within_bounds(found.wet, found) and plans_for(venue, day, :dry).has(found.wet)

  // The wet plan was among the choices, and keeps within itself.
  prove is_within_bounds(dry, found)
  proof fewer_rooms_cost_no_more(venue, dry, found.wet, day)
  proof sunshine_adds_no_snags(found.wet, day)
  dry
}

// Whether she could use a plan without paying for or calling for a space that the wet day lacks,
// and, if she asked for no steps, without meeting any at a stage that the wet day keeps level.
// Its interval is held to the wet day's in the same way, and having none counts as level.
spec fn is_within_bounds(plan: Plan, found: Assessment) -> Bool {
  may_wait = match plan.interval {
    some(interval) => may_use(interval.space, found.wet.interval?.space.steps else 0, found)
    none => true
  }

  may_wait and every stage: Stage {
    if found.day.holds(stage) { may_use(plan.at(stage), found.wet.at(stage).steps, found) }
  }
}

spec fn may_use(space: Space, steps_if_wet: Int, found: Assessment) -> Bool {
  must_be_level = found.filters.is_step_free and steps_if_wet == 0
  (goes_into(space, found.wet, found.day) or (space.fee == 0 and space.notice == 0))
    and (space.steps == 0 or not must_be_level)
}

fn exceeds_bounds(plan: Plan, found: Assessment) -> Bool {
  claim result == not is_within_bounds(plan, found)

  if plan.interval is some(interval)
      and is_off_limits(interval.space, found.wet.interval?.space.steps else 0, found) {
    return true
  }

  Stage.all.any(stage => {
    found.day.holds(stage) and is_off_limits(plan.at(stage), found.wet.at(stage).steps, found)
  })
}

fn is_off_limits(space: Space, steps_if_wet: Int, found: Assessment) -> Bool {
  found.needs_booking(space)
    or (found.filters.is_step_free and space.steps > 0 and steps_if_wet == 0)
}
