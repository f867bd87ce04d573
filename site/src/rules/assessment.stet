// Chooses the plans that a venue's entry shows.
import ./day { Day, Stage }
import ./filters { Filters, has_steps, is_match }
import ./obstacle { Obstacle, Weather, has_two_obstacles, obstacles_to, snags_in }
import ./plan { Plan, bill, cost_of, is_offered, is_used, notice_for, plans_at }
import ./rain { keeps_everyone_dry }
import ./venue { Hours, Space, Venue }

pub table Verdict | title: Str {
  passes          | "Passes"
  near_miss       | "Near miss"
  ruled_out       | "Ruled out"
}

// Only this file can make or change one, so no screen can pair a plan with another's verdict.
pub type Assessment {
  pub readonly venue: Venue,
  pub readonly day: Day,
  pub readonly filters: Filters,
  pub readonly wet: Plan,
  pub readonly obstacles: List<Obstacle>,
}
  claim is_offered(@venue, @wet)

pub fn Assessment.verdict(self) -> Verdict {
  claim (result == :passes) == @obstacles.is_empty()
  claim (result == :near_miss) == (@obstacles.size == 1)

  match @obstacles.size {
    0 => :passes
    1 => :near_miss
    else => :ruled_out
  }
}

pub fn Assessment.cost(self) -> Int {
  claim result == bill(@venue, @wet, @day)

  cost_of(@venue, @wet, @day)
}

pub fn Assessment.notice(self) -> Hours {
  // A call made this far ahead is in time for every room, and a later one isn't.
  claim every hours: Hours {
    Filters { notice: hours }.is_in_time(@venue, @wet, @day) == (hours >= result)
  }

  notice_for(@venue, @wet, @day)
}

pub fn Assessment.wet_spaces(self) -> List<Space> {
  claim every space: Space {
    result.has(space) == any stage: Stage { @day.holds(stage) and @wet.at(stage) == space }
  }

  @venue.spaces.filter(space => is_used(space, @wet, @day))
}

fn disruption(plan: Plan, day: Day, weather: Weather) -> Int {
  snags_in(plan, day, weather).sum(snag => snag.disruption(plan, day))
}

// The line between the two ways to fail, drawn without counting any list.
pub spec fn is_ruled_out(venue: Venue, day: Day, filters: Filters) -> Bool {
  every plan: Plan {
    if is_offered(venue, plan) { has_two_obstacles(plan, venue, day, filters) }
  }
}

pub spec fn is_near_miss(venue: Venue, day: Day, filters: Filters) -> Bool {
  not is_match(venue, day, filters) and not is_ruled_out(venue, day, filters)
}

// Finds the wet plan with the fewest obstacles. Of those, it takes the mildest and then the
// cheapest.
pub fn assess(venue: Venue, day: Day, filters: Filters) -> Assessment {
  claim result.venue == venue and result.day == day and result.filters == filters
  claim result.obstacles.is_empty() == is_match(venue, day, filters)
  claim (result.verdict() == :near_miss) == is_near_miss(venue, day, filters)
  claim (result.verdict() == :ruled_out) == is_ruled_out(venue, day, filters)
  claim is_offered(venue, result.wet)
    and result.obstacles == obstacles_to(result.wet, venue, day, filters)
  claim every plan in plans_at(venue) {
    obstacles_to(plan, venue, day, filters).size >= result.obstacles.size
  }

  // The plan that she's shown for a venue that passes leaves nobody in the rain, and keeps to her
  // filters.
  claim if result.obstacles.is_empty() {
    keeps_everyone_dry(result.wet, day) and filters.are_met(venue, result.wet, day)
  }

  // She's never quoted more than she has to pay.
  claim every plan in plans_at(venue) {
    if obstacles_to(plan, venue, day, filters).is_empty() {
      cost_of(venue, result.wet, day) <= cost_of(venue, plan, day)
    }
  }

  // Of the ways to miss by as few obstacles, she's told the mildest.
  claim every plan in plans_at(venue) {
    if obstacles_to(plan, venue, day, filters).size == result.obstacles.size {
      disruption(result.wet, day, :wet) <= disruption(plan, day, :wet)
    }
  }

  best = plans_at(venue).min_by(
    plan => (
      obstacles_to(plan, venue, day, filters).size,
      disruption(plan, day, :wet),
      cost_of(venue, plan, day),
      (notice_for(venue, plan, day), has_steps(plan, day)),
    )
  )

  prove best is not none  // So every venue gets a verdict.
  wet = best else panic("every venue offers a space for each stage")
  Assessment { venue, day, filters, wet, obstacles: obstacles_to(wet, venue, day, filters) }
}

// Whether a plan has a space that has to be paid for or called for, and that `booked` doesn't use.
fn needs_more_than(booked: Plan, plan: Plan, day: Day) -> Bool {
  Stage.all.any(stage => {
    space = plan.at(stage)
    day.holds(stage) and (space.fee > 0 or space.notice > 0) and not is_used(space, booked, day)
  })
}

// The dry day spends as many stages outdoors as it can, and otherwise keeps close to the wet one.
pub fn Assessment.dry(self) -> Plan {
  spec is_sound =
    plans_at(@venue).has(@wet) and obstacles_to(@wet, @venue, @day, @filters).is_empty()

  claim is_offered(@venue, result)

  // Sunshine never spoils the day, adds a room to the bill, or brings steps that she ruled out.
  claim if is_sound { snags_in(result, @day, :dry).is_empty() }
  claim every stage: Stage {
    if is_sound
        and @day.holds(stage)
        and (result.at(stage).fee > 0 or result.at(stage).notice > 0) {
      any other: Stage { @day.holds(other) and @wet.at(other) == result.at(stage) }
    }
  }

  claim every stage: Stage {
    if is_sound and @day.holds(stage) and @filters.is_step_free { result.at(stage).steps == 0 }
  }

  stages = @day.stages()
  best = plans_at(@venue).min_by(plan => {
    preference = (
      disruption(plan, @day, :dry),
      stages.count(stage => plan.at(stage).is_covered()),
      stages.count(stage => plan.at(stage) != @wet.at(stage)),
    )

    (
      snags_in(plan, @day, :dry).size,
      needs_more_than(@wet, plan, @day),
      @filters.is_step_free and has_steps(plan, @day),
      preference,
    )
  })

  best else panic("every venue offers a space for each stage")
}
