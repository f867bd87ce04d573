// Chooses the wet day, which is the plan that a venue's verdict and quote are about.
import ./day { Day, Stage }
import ./filters { Filters }
import ./interval { is_allowed, plans_for }
import ./obstacle { Snag, disruption, has_two_obstacles, obstacles_to }
import ./plan { Plan, cost_of, has_steps, notice_for, stages_outdoors, uncovered_stages }
import ./rain { keeps_everyone_dry }
import ./venue { Venue }

// The order of preference. Less is better, and the first field that differs decides.
pub data WetRank {
  obstacles: Int,
  stages_in_the_rain: Int,
  disruption: Int,
  interval_minutes: Int,
  cost: Int,
  notice: Int,
  has_steps: Bool,
}

WetRank is Ordered

pub fn wet_rank(plan: Plan, venue: Venue, day: Day, filters: Filters) -> WetRank {
  WetRank {
    obstacles: obstacles_to(plan, venue, day, filters).size,
    stages_in_the_rain: uncovered_stages(plan, day),
    disruption: disruption(plan, day, :wet),
    interval_minutes: plan.delay(),
    cost: cost_of(venue, plan, day),
    notice: notice_for(venue, plan, day),
    has_steps: has_steps(plan, day),
  }
}

// Of plans that rank the same, it's the first.
pub fn best_wet_plan(venue: Venue, day: Day, filters: Filters) -> Plan {
  spec obstacles = obstacles_to(result, venue, day, filters)

  claim is_allowed(venue, result, day, :wet)
  claim every plan in plans_for(venue, day, :wet) {
    obstacles_to(plan, venue, day, filters).size >= obstacles.size
  }

  // The plan that she's shown for a venue that passes leaves nobody in the rain, and keeps to her
  // filters.
  claim if obstacles.is_empty() {
    keeps_everyone_dry(result, day) and filters.are_met(venue, result, day)
  }

  // Her guests never wait longer than they have to.
  claim every plan in plans_for(venue, day, :wet) {
    if obstacles_to(plan, venue, day, filters).is_empty() { result.delay() <= plan.delay() }
  }

  // She's never quoted more than she has to pay, unless paying less would take a longer interval.
  claim every plan in plans_for(venue, day, :wet) {
    if obstacles_to(plan, venue, day, filters).is_empty() and plan.delay() <= result.delay() {
      cost_of(venue, result, day) <= cost_of(venue, plan, day)
    }
  }

  // The wet day spends no more stages in the rain than any other way to miss by as few obstacles.
  claim every plan in plans_for(venue, day, :wet) {
    if obstacles_to(plan, venue, day, filters).size == obstacles.size {
      stages_outdoors(result, day) <= stages_outdoors(plan, day)
    }
  }

  // So a missing roof is never blamed at a venue that's within one obstacle of a day under cover.
  claim every plan in plans_for(venue, day, :wet) {
    if stages_outdoors(plan, day) == 0 and not has_two_obstacles(plan, venue, day, filters) {
      every stage: Stage { not obstacles.has(:snag(Snag { stage, fault: :no_cover })) }
    }
  }

  // Of the ways to miss by as few obstacles with as much cover, she's told the mildest.
  claim every plan in plans_for(venue, day, :wet) {
    if obstacles_to(plan, venue, day, filters).size == obstacles.size
        and stages_outdoors(plan, day) == stages_outdoors(result, day) {
      disruption(result, day, :wet) <= disruption(plan, day, :wet)
    }
  }

  // Of those that are as mild, hers has the shortest interval.
  claim every plan in plans_for(venue, day, :wet) {
    if obstacles_to(plan, venue, day, filters).size == obstacles.size
        and stages_outdoors(plan, day) == stages_outdoors(result, day)
        and disruption(plan, day, :wet) == disruption(result, day, :wet) {
      result.delay() <= plan.delay()
    }
  }

  best = plans_for(venue, day, :wet).min_by(plan => wet_rank(plan, venue, day, filters))
  prove best is not none  // So every venue gets a verdict.
  prove every plan: Plan {
    if obstacles_to(plan, venue, day, filters).is_empty() {
      uncovered_stages(plan, day) == 0 and disruption(plan, day, :wet) == 0
    }
  }

  best else panic("every venue offers a space for each stage")
}
