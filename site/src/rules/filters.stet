// The planner's filters. They're applied to a plan and not just to its venue, so that they cover
// the backup rooms, and so that the plan which meets them is also the one that works in the rain.
// The district is the exception. It says which venues to list, and has no part in their verdicts.
import json { Json }
import ./day { Day, Stage }
import ./interval { is_allowed, plans_for }
import ./plan { Plan, bill, cost_of, has_steps, notice_for }
import ./rain { keeps_everyone_dry, works_in_rain }
import ./venue { District, Hours, Pounds, Venue }

pub data Filters {
  district: District? = none,
  budget: Pounds? = none,
  is_step_free: Bool = false,
  // The most notice of the weather call that she's willing to give.
  notice: Hours? = none,
}

pub Filters is Json

// One option of one filter.
pub type Choice = district(District?) | budget(Pounds?) | step_free(Bool) | notice(Hours?)

pub fn Filters.choosing(self, choice: Choice) -> Filters {
  // An option sets its own filter, and leaves the others alone.
  claim result.district == if choice is :district(chosen) { chosen } else { @district }
  claim result.budget == if choice is :budget(chosen) { chosen } else { @budget }
  claim result.is_step_free == if choice is :step_free(chosen) { chosen } else { @is_step_free }
  claim result.notice == if choice is :notice(chosen) { chosen } else { @notice }

  match choice {
    :district(district) => Filters { ..self, district }
    :budget(budget) => Filters { ..self, budget }
    :step_free(is_step_free) => Filters { ..self, is_step_free }
    :notice(notice) => Filters { ..self, notice }
  }
}

pub fn Filters.has(self, choice: Choice) -> Bool {
  claim result == match choice {
    :district(district) => @district == district
    :budget(budget) => @budget == budget
    :step_free(is_step_free) => @is_step_free == is_step_free
    :notice(notice) => @notice == notice
  }

  @choosing(choice) == self
}

// The options that narrow the results.
pub fn Filters.chosen(self) -> List<Choice> {
  claim every choice: Choice {
    is_open = choice is :district(none) | :budget(none) | :step_free(false) | :notice(none)
    result.has(choice) == (@has(choice) and not is_open)
  }

  all: List<Choice> = [
    :district(@district),
    :budget(@budget),
    :step_free(@is_step_free),
    :notice(@notice),
  ]
  all.filter(choice => not Filters {}.has(choice))
}

pub fn Filters.is_in_district(self, venue: Venue) -> Bool {
  claim result == (@has(:district(none)) or @has(:district(venue.district)))

  @district.map(district => venue.district == district) else true
}

// What the filters promise of a plan, said without the code that checks them.
pub spec fn Filters.are_met(self, venue: Venue, plan: Plan, day: Day) -> Bool {
  @is_affordable(venue, plan, day) and @is_accessible(plan, day) and @is_in_time(venue, plan, day)
}

pub spec fn Filters.is_affordable(self, venue: Venue, plan: Plan, day: Day) -> Bool {
  if @budget is some(budget) { bill(venue, plan, day) <= budget }
}

pub spec fn Filters.is_accessible(self, plan: Plan, day: Day) -> Bool {
  if @is_step_free {
    (plan.interval?.space.steps else 0) == 0 and every stage: Stage {
      if day.holds(stage) { plan.at(stage).steps == 0 }
    }
  }
}

pub spec fn Filters.is_in_time(self, venue: Venue, plan: Plan, day: Day) -> Bool {
  if @notice is some(notice) {
    venue.notice <= notice
      and (plan.interval?.space.notice else 0) <= notice
      and every stage: Stage {
        if day.holds(stage) { plan.at(stage).notice <= notice }
      }
  }
}

pub fn Filters.allow(self, venue: Venue, plan: Plan, day: Day) -> Bool {
  claim result == @are_met(venue, plan, day)

  if @is_step_free and has_steps(plan, day) { return false }
  if @notice is some(notice) and notice_for(venue, plan, day) > notice { return false }
  if @budget is some(budget) and cost_of(venue, plan, day) > budget { return false }
  true
}

// Whether the venue passes, whichever district it's in.
pub fn is_match(venue: Venue, day: Day, filters: Filters) -> Bool {
  claim result == any plan: Plan {
    is_allowed(venue, plan, day, :wet)
      and keeps_everyone_dry(plan, day)
      and filters.are_met(venue, plan, day)
  }

  plans_for(venue, day, :wet)
    .any(plan => works_in_rain(plan, day) and filters.allow(venue, plan, day))
}
