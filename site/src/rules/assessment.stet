// Chooses the plans that a venue's entry shows.
import ./day { Day, Stage }
import ./filters { Filters, is_match }
import ./interval { is_allowed, plans_for }
import ./obstacle {
  Obstacle, Snag, Weather, has_two_obstacles, obstacles_to, snags_in, sunshine_adds_no_snags,
}
import ./plan {
  Plan, bill, cost_of, fewer_rooms_cost_no_more, goes_into, has_steps, is_used, notice_for,
}
import ./rain { keeps_everyone_dry }
import ./venue { Hours, Space, Venue }

pub table Verdict | title: Str {
  passes          | "Passes"
  near_miss       | "Near miss"
  ruled_out       | "Ruled out"
}

// Only this file can make or change one, so no screen can pair a plan with another's verdict.
pub type Assessment {
  pub readonly venue: Venue,
  pub readonly day: Day,
  pub readonly filters: Filters,
  pub readonly wet: Plan,
  pub readonly obstacles: List<Obstacle>,
}
  claim is_allowed(@venue, @wet, @day, :wet)

pub fn Assessment.verdict(self) -> Verdict {
  claim (result == :passes) == @obstacles.is_empty()
  claim (result == :near_miss) == (@obstacles.size == 1)

  match @obstacles.size {
    0 => :passes
    1 => :near_miss
    else => :ruled_out
  }
}

pub fn Assessment.cost(self) -> Int {
  claim result == bill(@venue, @wet, @day)

  cost_of(@venue, @wet, @day)
}

pub fn Assessment.notice(self) -> Hours {
  // A call made this far ahead is in time for every room, and a later one isn't.
  claim every hours: Hours {
    Filters { notice: hours }.is_in_time(@venue, @wet, @day) == (hours >= result)
  }

  notice_for(@venue, @wet, @day)
}

pub fn Assessment.wet_spaces(self) -> List<Space> {
  claim every space: Space { result.has(space) == goes_into(space, @wet, @day) }

  @venue.spaces.filter(space => is_used(space, @wet, @day))
}

fn disruption(plan: Plan, day: Day, weather: Weather) -> Int {
  snags_in(plan, day, weather).sum(snag => snag.disruption(plan, day))
}

fn uncovered_stages(plan: Plan, day: Day) -> Int {
  Stage.all.count(stage => day.holds(stage) and not plan.at(stage).is_covered())
}

// The line between the two ways to fail, drawn without counting any list.
pub spec fn is_ruled_out(venue: Venue, day: Day, filters: Filters) -> Bool {
  every plan: Plan {
    if is_allowed(venue, plan, day, :wet) { has_two_obstacles(plan, venue, day, filters) }
  }
}

pub spec fn is_near_miss(venue: Venue, day: Day, filters: Filters) -> Bool {
  not is_match(venue, day, filters) and not is_ruled_out(venue, day, filters)
}

spec fn stages_outdoors(plan: Plan, day: Day) -> Int {
  Stage.all.count(stage => day.holds(stage) and plan.at(stage).cover == :open_air)
}

pub type Rank = (Int, Int, Int, (Int, Int, Int, Bool))

// The best wet plan has the fewest obstacles. Of those, it's the one that's most under cover, then
// the mildest, then the one with the shortest interval, and then the cheapest.
pub fn rank(plan: Plan, venue: Venue, day: Day, filters: Filters) -> Rank {
  (
    obstacles_to(plan, venue, day, filters).size,
    uncovered_stages(plan, day),
    disruption(plan, day, :wet),
    (plan.delay(), cost_of(venue, plan, day), notice_for(venue, plan, day), has_steps(plan, day)),
  )
}

pub proof fn no_longer_interval_outranks_a_pass(
  plan: Plan,
  passing: Plan,
  venue: Venue,
  day: Day,
  filters: Filters,
) {
  require obstacles_to(passing, venue, day, filters).is_empty()
  require rank(plan, venue, day, filters) <= rank(passing, venue, day, filters)

  claim plan.delay() <= passing.delay()
}

// Of plans that rank the same, it's the first.
pub fn best_plan(venue: Venue, day: Day, filters: Filters) -> Plan? {
  plans_for(venue, day, :wet).min_by(plan => rank(plan, venue, day, filters))
}

pub fn assess(venue: Venue, day: Day, filters: Filters) -> Assessment {
  claim result.venue == venue and result.day == day and result.filters == filters
  claim result.obstacles.is_empty() == is_match(venue, day, filters)
  claim (result.verdict() == :near_miss) == is_near_miss(venue, day, filters)
  claim (result.verdict() == :ruled_out) == is_ruled_out(venue, day, filters)
  claim is_allowed(venue, result.wet, day, :wet)
    and result.obstacles == obstacles_to(result.wet, venue, day, filters)
  claim every plan in plans_for(venue, day, :wet) {
    obstacles_to(plan, venue, day, filters).size >= result.obstacles.size
  }

  // The plan that she's shown for a venue that passes leaves nobody in the rain, and keeps to her
  // filters.
  claim if result.obstacles.is_empty() {
    keeps_everyone_dry(result.wet, day) and filters.are_met(venue, result.wet, day)
  }

  // Her guests never wait longer than they have to.
  claim every plan in plans_for(venue, day, :wet) {
    if obstacles_to(plan, venue, day, filters).is_empty() { result.wet.delay() <= plan.delay() }
  }

  // She's never quoted more than she has to pay, unless paying less would take a longer interval.
  claim every plan in plans_for(venue, day, :wet) {
    if obstacles_to(plan, venue, day, filters).is_empty() and plan.delay() <= result.wet.delay() {
      cost_of(venue, result.wet, day) <= cost_of(venue, plan, day)
    }
  }

  // The wet day spends no more stages in the rain than any other way to miss by as few obstacles.
  claim every plan in plans_for(venue, day, :wet) {
    if obstacles_to(plan, venue, day, filters).size == result.obstacles.size {
      stages_outdoors(result.wet, day) <= stages_outdoors(plan, day)
    }
  }

  // So a missing roof is never blamed at a venue that's within one obstacle of a day under cover.
  claim every plan in plans_for(venue, day, :wet) {
    if stages_outdoors(plan, day) == 0 and not has_two_obstacles(plan, venue, day, filters) {
      every stage: Stage {
        not result.obstacles.has(:snag(Snag { stage, fault: :no_cover }))
      }
    }
  }

  // Of the ways to miss by as few obstacles with as much cover, she's told the mildest.
  claim every plan in plans_for(venue, day, :wet) {
    if obstacles_to(plan, venue, day, filters).size == result.obstacles.size
        and stages_outdoors(plan, day) == stages_outdoors(result.wet, day) {
      disruption(result.wet, day, :wet) <= disruption(plan, day, :wet)
    }
  }

  // Of those that are as mild, hers has the shortest interval.
  claim every plan in plans_for(venue, day, :wet) {
    if obstacles_to(plan, venue, day, filters).size == result.obstacles.size
        and stages_outdoors(plan, day) == stages_outdoors(result.wet, day)
        and disruption(plan, day, :wet) == disruption(result.wet, day, :wet) {
      result.wet.delay() <= plan.delay()
    }
  }

  claim best_plan(venue, day, filters) == result.wet

  best = best_plan(venue, day, filters)
  prove best is not none  // So every venue gets a verdict.
  wet = best else panic("every venue offers a space for each stage")
  prove every plan: Plan {
    if obstacles_to(plan, venue, day, filters).is_empty() {
      uncovered_stages(plan, day) == 0 and disruption(plan, day, :wet) == 0
    }
  }

  Assessment { venue, day, filters, wet, obstacles: obstacles_to(wet, venue, day, filters) }
}

// Whether she could use a plan without paying for or calling for a space that the wet day lacks,
// and, if she asked for no steps, without meeting any at a stage that the wet day keeps level.
// Its interval is held to the wet day's in the same way, and having none counts as level.
spec fn Assessment.covers(self, plan: Plan) -> Bool {
  covers_the_wait = match plan.interval {
    some(interval) => @covers_space(interval.space, @wet.interval?.space.steps else 0)
    none => true
  }

  covers_the_wait and every stage: Stage {
    if @day.holds(stage) { @covers_space(plan.at(stage), @wet.at(stage).steps) }
  }
}

spec fn Assessment.covers_space(self, space: Space, steps_if_wet: Int) -> Bool {
  must_be_level = @filters.is_step_free and steps_if_wet == 0
  (goes_into(space, @wet, @day) or (space.fee == 0 and space.notice == 0))
    and (space.steps == 0 or not must_be_level)
}

// Whether she'd have to pay for or call for the space, on top of what she's quoted.
pub fn Assessment.needs_booking(self, space: Space) -> Bool {
  (space.fee > 0 or space.notice > 0) and not is_used(space, @wet, @day)
}

fn Assessment.is_exceeded_by(self, plan: Plan) -> Bool {
  claim result == not @covers(plan)

  if plan.interval is some(interval)
      and @is_out_of_bounds(interval.space, @wet.interval?.space.steps else 0) {
    return true
  }

  Stage.all.any(stage => {
    @day.holds(stage) and @is_out_of_bounds(plan.at(stage), @wet.at(stage).steps)
  })
}

fn Assessment.is_out_of_bounds(self, space: Space, steps_if_wet: Int) -> Bool {
  @needs_booking(space) or (@filters.is_step_free and space.steps > 0 and steps_if_wet == 0)
}

// The dry day keeps to the wet day's booking and access, even if going beyond them would avoid a
// snag. Within those, it takes the fewest snags, with no interval if it can. Then it takes the
// mildest, the most stages outdoors and the shortest interval, and otherwise keeps close to the wet
// day.
pub fn Assessment.dry(self) -> Plan {
  spec snags = snags_in(result, @day, :dry).size

  claim is_allowed(@venue, result, @day, :dry) and @covers(result)
  claim every plan in plans_for(@venue, @day, :dry) {
    if @covers(plan) { snags <= snags_in(plan, @day, :dry).size }
  }

  // It takes an interval only if that leaves fewer snags.
  claim every plan in plans_for(@venue, @day, :dry) {
    if @covers(plan) and plan.interval is none and result.interval is not none {
      snags < snags_in(plan, @day, :dry).size
    }
  }

  claim every plan in plans_for(@venue, @day, :dry) {
    if @covers(plan)
        and (plan.interval is none or result.interval is not none)
        and @filters.is_accessible(plan, @day)
        and snags_in(plan, @day, :dry).is_empty() {
      @filters.is_accessible(result, @day)
        and stages_outdoors(result, @day) >= stages_outdoors(plan, @day)
    }
  }

  // Whatever the verdict, sunshine never raises the bill, breaks a filter that the wet day keeps,
  // or makes more go wrong.
  claim bill(@venue, result, @day) <= bill(@venue, @wet, @day)
  claim if @filters.is_accessible(@wet, @day) { @filters.is_accessible(result, @day) }
  claim notice_for(@venue, result, @day) <= @notice()
  claim snags <= snags_in(@wet, @day, :wet).size
  claim if keeps_everyone_dry(@wet, @day) { snags == 0 }

  stages = @day.stages()
  best = plans_for(@venue, @day, :dry).min_by(plan => {
    moved = stages.count(stage => plan.at(stage) != @wet.at(stage))
    preference = (
      @filters.is_step_free and has_steps(plan, @day),
      disruption(plan, @day, :dry),
      -uncovered_stages(plan, @day),
      (plan.delay(), moved, plan.interval != @wet.interval),
    )

    (@is_exceeded_by(plan), snags_in(plan, @day, :dry).size, plan.interval is not none, preference)
  })

  prove best is not none  // So every venue gets a dry day.
  dry = best else panic("every venue offers a space for each stage")
  prove @covers(@wet) and plans_for(@venue, @day, :dry).has(@wet)
  prove @covers(dry)  // The wet plan was among the choices, and keeps within itself.
  proof fewer_rooms_cost_no_more(@venue, dry, @wet, @day)
  proof sunshine_adds_no_snags(@wet, @day)
  dry
}

pub fn Assessment.plan(self, weather: Weather) -> Plan {
  if weather == :dry { @dry() } else { @wet }
}
