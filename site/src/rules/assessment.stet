// A venue's verdict, with the wet day and the obstacles that it rests on.
import ./day { Day }
import ./dry_day { best_dry_plan }
import ./filters { Filters, is_match }
import ./interval { is_allowed }
import ./obstacle { Obstacle, Weather, has_two_obstacles, obstacles_to }
import ./plan { Plan, bill, cost_of, goes_into, is_used, notice_for }
import ./venue { Hours, Space, Venue }
import ./wet_day { best_wet_plan }

pub table Verdict | title: Str {
  passes          | "Passes"
  near_miss       | "Near miss"
  ruled_out       | "Ruled out"
}

// Only this file can make or change one, so no screen can pair a plan with another's verdict.
pub type Assessment {
  pub readonly venue: Venue,
  pub readonly day: Day,
  pub readonly filters: Filters,
  pub readonly wet: Plan,
  pub readonly obstacles: List<Obstacle>,
}
  claim is_allowed(@venue, @wet, @day, :wet)

pub fn Assessment.verdict(self) -> Verdict {
  claim (result == :passes) == @obstacles.is_empty()
  claim (result == :near_miss) == (@obstacles.size == 1)

  match @obstacles.size {
    0 => :passes
    1 => :near_miss
    else => :ruled_out
  }
}

pub fn Assessment.cost(self) -> Int {
  claim result == bill(@venue, @wet, @day)

  cost_of(@venue, @wet, @day)
}

pub fn Assessment.notice(self) -> Hours {
  // A call made this far ahead is in time for every room, and a later one isn't.
  claim every hours: Hours {
    Filters { notice: hours }.is_in_time(@venue, @wet, @day) == (hours >= result)
  }

  notice_for(@venue, @wet, @day)
}

pub fn Assessment.wet_spaces(self) -> List<Space> {
  claim every space: Space { result.has(space) == goes_into(space, @wet, @day) }

  @venue.spaces.filter(space => is_used(space, @wet, @day))
}

// The line between the two ways to fail, drawn without counting any list.
pub spec fn is_ruled_out(venue: Venue, day: Day, filters: Filters) -> Bool {
  every plan: Plan {
    if is_allowed(venue, plan, day, :wet) { has_two_obstacles(plan, venue, day, filters) }
  }
}

pub spec fn is_near_miss(venue: Venue, day: Day, filters: Filters) -> Bool {
  not is_match(venue, day, filters) and not is_ruled_out(venue, day, filters)
}

pub fn assess(venue: Venue, day: Day, filters: Filters) -> Assessment {
  // What she relies on. The wet day's own claims are with best_wet_plan.
  claim (result.verdict() == :passes) == is_match(venue, day, filters)
  claim (result.verdict() == :near_miss) == is_near_miss(venue, day, filters)
  claim (result.verdict() == :ruled_out) == is_ruled_out(venue, day, filters)
  claim result.wet == best_wet_plan(venue, day, filters)
  claim result.obstacles == obstacles_to(result.wet, venue, day, filters)

  // This one only serves other proofs.
  claim result.venue == venue and result.day == day and result.filters == filters

  wet = best_wet_plan(venue, day, filters)
  Assessment { venue, day, filters, wet, obstacles: obstacles_to(wet, venue, day, filters) }
}

// Whether she'd have to pay for or call for the space, on top of what she's quoted.
pub fn Assessment.needs_booking(self, space: Space) -> Bool {
  (space.fee > 0 or space.notice > 0) and not is_used(space, @wet, @day)
}

pub fn Assessment.dry(self) -> Plan {
  claim result == best_dry_plan(self)  // So that function's claims cover what the screens get.

  best_dry_plan(self)
}

pub fn Assessment.plan(self, weather: Weather) -> Plan {
  if weather == :dry { @dry() } else { @wet }
}
