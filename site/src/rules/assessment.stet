// Chooses the plans that a venue's entry shows.
import ./day { Day, Stage }
import ./filters { Filters, is_match }
import ./interval { is_allowed, plans_for }
import ./obstacle {
  Obstacle, Weather, disruption, has_two_obstacles, obstacles_to, snags_in, sunshine_adds_no_snags,
}
import ./plan {
  Plan, bill, cost_of, fewer_rooms_cost_no_more, goes_into, has_steps, is_used, notice_for,
  stages_outdoors, uncovered_stages,
}
import ./rain { keeps_everyone_dry }
import ./venue { Hours, Space, Venue }
import ./wet_day { best_wet_plan }

pub table Verdict | title: Str {
  passes          | "Passes"
  near_miss       | "Near miss"
  ruled_out       | "Ruled out"
}

// Only this file can make or change one, so no screen can pair a plan with another's verdict.
pub type Assessment {
  pub readonly venue: Venue,
  pub readonly day: Day,
  pub readonly filters: Filters,
  pub readonly wet: Plan,
  pub readonly obstacles: List<Obstacle>,
}
  claim is_allowed(@venue, @wet, @day, :wet)

pub fn Assessment.verdict(self) -> Verdict {
  claim (result == :passes) == @obstacles.is_empty()
  claim (result == :near_miss) == (@obstacles.size == 1)

  match @obstacles.size {
    0 => :passes
    1 => :near_miss
    else => :ruled_out
  }
}

pub fn Assessment.cost(self) -> Int {
  claim result == bill(@venue, @wet, @day)

  cost_of(@venue, @wet, @day)
}

pub fn Assessment.notice(self) -> Hours {
  // A call made this far ahead is in time for every room, and a later one isn't.
  claim every hours: Hours {
    Filters { notice: hours }.is_in_time(@venue, @wet, @day) == (hours >= result)
  }

  notice_for(@venue, @wet, @day)
}

pub fn Assessment.wet_spaces(self) -> List<Space> {
  claim every space: Space { result.has(space) == goes_into(space, @wet, @day) }

  @venue.spaces.filter(space => is_used(space, @wet, @day))
}

// The line between the two ways to fail, drawn without counting any list.
pub spec fn is_ruled_out(venue: Venue, day: Day, filters: Filters) -> Bool {
  every plan: Plan {
    if is_allowed(venue, plan, day, :wet) { has_two_obstacles(plan, venue, day, filters) }
  }
}

pub spec fn is_near_miss(venue: Venue, day: Day, filters: Filters) -> Bool {
  not is_match(venue, day, filters) and not is_ruled_out(venue, day, filters)
}

pub fn assess(venue: Venue, day: Day, filters: Filters) -> Assessment {
  // What she relies on. The wet day's own claims are with best_wet_plan.
  claim (result.verdict() == :passes) == is_match(venue, day, filters)
  claim (result.verdict() == :near_miss) == is_near_miss(venue, day, filters)
  claim (result.verdict() == :ruled_out) == is_ruled_out(venue, day, filters)
  claim result.wet == best_wet_plan(venue, day, filters)
  claim result.obstacles == obstacles_to(result.wet, venue, day, filters)

  // This one only serves other proofs.
  claim result.venue == venue and result.day == day and result.filters == filters

  wet = best_wet_plan(venue, day, filters)
  Assessment { venue, day, filters, wet, obstacles: obstacles_to(wet, venue, day, filters) }
}

// Whether she could use a plan without paying for or calling for a space that the wet day lacks,
// and, if she asked for no steps, without meeting any at a stage that the wet day keeps level.
// Its interval is held to the wet day's in the same way, and having none counts as level.
spec fn Assessment.covers(self, plan: Plan) -> Bool {
  covers_the_wait = match plan.interval {
    some(interval) => @covers_space(interval.space, @wet.interval?.space.steps else 0)
    none => true
  }

  covers_the_wait and every stage: Stage {
    if @day.holds(stage) { @covers_space(plan.at(stage), @wet.at(stage).steps) }
  }
}

spec fn Assessment.covers_space(self, space: Space, steps_if_wet: Int) -> Bool {
  must_be_level = @filters.is_step_free and steps_if_wet == 0
  (goes_into(space, @wet, @day) or (space.fee == 0 and space.notice == 0))
    and (space.steps == 0 or not must_be_level)
}

// Whether she'd have to pay for or call for the space, on top of what she's quoted.
pub fn Assessment.needs_booking(self, space: Space) -> Bool {
  (space.fee > 0 or space.notice > 0) and not is_used(space, @wet, @day)
}

fn Assessment.is_exceeded_by(self, plan: Plan) -> Bool {
  claim result == not @covers(plan)

  if plan.interval is some(interval)
      and @is_out_of_bounds(interval.space, @wet.interval?.space.steps else 0) {
    return true
  }

  Stage.all.any(stage => {
    @day.holds(stage) and @is_out_of_bounds(plan.at(stage), @wet.at(stage).steps)
  })
}

fn Assessment.is_out_of_bounds(self, space: Space, steps_if_wet: Int) -> Bool {
  @needs_booking(space) or (@filters.is_step_free and space.steps > 0 and steps_if_wet == 0)
}

// The dry day keeps to the wet day's booking and access, even if going beyond them would avoid a
// snag. Within those, it takes the fewest snags, with no interval if it can. Then it takes the
// mildest, the most stages outdoors and the shortest interval, and otherwise keeps close to the wet
// day.
pub fn Assessment.dry(self) -> Plan {
  spec snags = snags_in(result, @day, :dry).size

  claim is_allowed(@venue, result, @day, :dry) and @covers(result)
  claim every plan in plans_for(@venue, @day, :dry) {
    if @covers(plan) { snags <= snags_in(plan, @day, :dry).size }
  }

  // It takes an interval only if that leaves fewer snags.
  claim every plan in plans_for(@venue, @day, :dry) {
    if @covers(plan) and plan.interval is none and result.interval is not none {
      snags < snags_in(plan, @day, :dry).size
    }
  }

  claim every plan in plans_for(@venue, @day, :dry) {
    if @covers(plan)
        and (plan.interval is none or result.interval is not none)
        and @filters.is_accessible(plan, @day)
        and snags_in(plan, @day, :dry).is_empty() {
      @filters.is_accessible(result, @day)
        and stages_outdoors(result, @day) >= stages_outdoors(plan, @day)
    }
  }

  // Whatever the verdict, sunshine never raises the bill, breaks a filter that the wet day keeps,
  // or makes more go wrong.
  claim bill(@venue, result, @day) <= bill(@venue, @wet, @day)
  claim if @filters.is_accessible(@wet, @day) { @filters.is_accessible(result, @day) }
  claim notice_for(@venue, result, @day) <= @notice()
  claim snags <= snags_in(@wet, @day, :wet).size
  claim if keeps_everyone_dry(@wet, @day) { snags == 0 }

  stages = @day.stages()
  best = plans_for(@venue, @day, :dry).min_by(plan => {
    moved = stages.count(stage => plan.at(stage) != @wet.at(stage))
    preference = (
      @filters.is_step_free and has_steps(plan, @day),
      disruption(plan, @day, :dry),
      -uncovered_stages(plan, @day),
      (plan.delay(), moved, plan.interval != @wet.interval),
    )

    (@is_exceeded_by(plan), snags_in(plan, @day, :dry).size, plan.interval is not none, preference)
  })

  prove best is not none  // So every venue gets a dry day.
  dry = best else panic("every venue offers a space for each stage")
  prove @covers(@wet) and plans_for(@venue, @day, :dry).has(@wet)
  prove @covers(dry)  // The wet plan was among the choices, and keeps within itself.
  proof fewer_rooms_cost_no_more(@venue, dry, @wet, @day)
  proof sunshine_adds_no_snags(@wet, @day)
  dry
}

pub fn Assessment.plan(self, weather: Weather) -> Plan {
  if weather == :dry { @dry() } else { @wet }
}
