// Steps towards rule 7: a longer limit only adds plans, which have longer intervals. It changes no
// plan's rank, and none of the new ones outranks a plan that already passed.
import ../day { Day, IntervalLimit }
import ../filters { Filters }
import ../interval { paused_plans, plans_for, within }
import ../obstacle { obstacles_to }
import ../plan { Plan, plans_at }
import ../venue { Venue }
import ../wet_day { WetRank, best_wet_plan, wet_rank }

pub proof fn the_best_plan_stays_best(
  before: Plan,
  after: Plan,
  venue: Venue,
  day: Day,
  filters: Filters,
  limit: IntervalLimit,
) {
  spec longer = day.allowing(limit)

  require limit >= day.longest_interval and obstacles_to(before, venue, day, filters).is_empty()
  require best_wet_plan(venue, day, filters) == before
  require best_wet_plan(venue, longer, filters) == after

  claim after == before

  spec plans = plans_for(venue, longer, :wet)
  a_longer_limit_only_adds_plans(venue, day, limit)
  prove every plan in plans {
    wet_rank(plan, venue, longer, filters) == wet_rank(plan, venue, day, filters)
  } by {
    the_limit_changes_no_rank(plan, venue, day, filters, limit)
  }

  // The old plan still passes, so the new one's interval is no longer.
  prove plans.has(before)
  prove plans.min_by(plan => wet_rank(plan, venue, day, filters)) == after
  prove wet_rank(after, venue, day, filters) <= wet_rank(before, venue, day, filters)
  no_longer_interval_outranks_a_pass(after, before, venue, day, filters)
  prove after.delay() <= day.longest_interval
  the_best_is_still_best_among_fewer(
    plans,
    plan => wet_rank(plan, venue, day, filters),
    plan => plan.delay() <= day.longest_interval,
  )
}

proof fn a_longer_limit_only_adds_plans(venue: Venue, day: Day, limit: IntervalLimit) {
  require limit >= day.longest_interval
  require plans_for(venue, day, :wet) returns _
    and plans_for(venue, day.allowing(limit), :wet) returns _

  claim plans_for(venue, day, :wet)
    == within(plans_for(venue, day.allowing(limit), :wet), day.longest_interval)

  if limit > 0 {
    spec unbroken = plans_at(venue)
    spec paused = paused_plans(venue, day.allowing(limit).allowing(0), :wet)
    a_shorter_limit_picks_from_a_longer(unbroken, paused, day.longest_interval, limit)
  }
}

proof fn a_shorter_limit_picks_from_a_longer(
  unbroken: [Plan],
  paused: [Plan],
  shorter: Int,
  longer: Int,
) {
  require 0 <= shorter <= longer
  require every plan in unbroken { plan.delay() == 0 }
  require every plan in paused { plan.delay() > 0 }

  claim within(unbroken + within(paused, longer), shorter) == unbroken + within(paused, shorter)
  claim within(paused, 0).is_empty()
}

proof fn the_limit_changes_no_rank(
  plan: Plan,
  venue: Venue,
  day: Day,
  filters: Filters,
  limit: IntervalLimit,
) {
  claim wet_rank(plan, venue, day.allowing(limit), filters) == wet_rank(plan, venue, day, filters)
}

proof fn no_longer_interval_outranks_a_pass(
  plan: Plan,
  passing: Plan,
  venue: Venue,
  day: Day,
  filters: Filters,
) {
  require obstacles_to(passing, venue, day, filters).is_empty()
  require wet_rank(plan, venue, day, filters) <= wet_rank(passing, venue, day, filters)

  claim plan.delay() <= passing.delay()
}

proof fn the_best_is_still_best_among_fewer(
  plans: [Plan],
  key: fn(Plan) -> WetRank,
  is_kept: fn(Plan) -> Bool,
) {
  claim if plans.min_by(key) is some(best) and is_kept(best) {
    plans.filter(is_kept).min_by(key) == best
  }
}
