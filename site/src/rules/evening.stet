// What she can rely on when she invites evening guests.
import ./assessment { assess }
import ./capacity { paper_capacity, tightest_fit }
import ./day { Day, EveningGuests, Stage }
import ./filters { Filters, is_match }
import ./interval { is_allowed, no_dancing_leaves_the_same_plans, plans_for }
import ./obstacle { Snag, no_dancing_leaves_the_same_snags, obstacles_to }
import ./plan { Plan, cost_of, has_steps, kept_waiting, notice_for }
import ./rain { works_in_rain }
import ./timetable { slot_for }
import ./venue { Venue }
import ./wet_day { best_wet_plan, wet_rank }

// Who's at the venue during a minute, in her own numbers.
pub spec fn present_at(minute: Int, day: Day) -> Int {
  invited_for = day.lengths.ceremony + day.lengths.drinks + day.lengths.dinner
  day.guests
    + if day.lengths.dancing > 0 and minute >= invited_for { day.evening_guests } else { 0 }
}

// The other rules' claims share these helpers with their code, so this lemma pins them down.
pub proof fn a_space_needs_room_for_whoever_is_there(plan: Plan, day: Day, stage: Stage) {
  require day.holds(stage)

  claim every minute: Int { day.guests_before(minute) == present_at(minute - 1, day) }
  claim plan.guests_for(day, stage) == present_at(plan.end(day, stage) - 1, day)
  claim kept_waiting(plan, day, stage) == present_at(slot_for(plan, day, stage).wait.to - 1, day)
  claim if plan.interval is some(interval) {
    interval.guests(day) == present_at(day.start(interval.before) + interval.minutes - 1, day)
  }

  // The dancing always needs room for both lists, and with no interval nothing else does.
  claim if stage == :dancing {
    plan.guests_for(day, stage) == day.guests + day.evening_guests
  }

  claim if stage != :dancing and plan.interval is none { plan.guests_for(day, stage) == day.guests }
}

pub proof fn more_evening_guests_bring_no_venue_in(
  venue: Venue,
  day: Day,
  filters: Filters,
  more: EveningGuests,
) {
  require more >= day.evening_guests

  spec before = assess(venue, day, filters)
  spec after = assess(venue, Day { ..day, evening_guests: more }, filters)
  claim if after.verdict() == :passes { before.verdict() == :passes }

  if after.verdict() == :passes {
    the_same_rooms_do_for_fewer(after.wet, venue, day, filters, more)
  }
}

proof fn the_same_rooms_do_for_fewer(
  plan: Plan,
  venue: Venue,
  day: Day,
  filters: Filters,
  more: EveningGuests,
) {
  spec fuller = Day { ..day, evening_guests: more }

  require more >= day.evening_guests

  claim if is_allowed(venue, plan, fuller, :wet) { is_allowed(venue, plan, day, :wet) }
  claim if works_in_rain(plan, fuller) { works_in_rain(plan, day) }
  claim filters.allow(venue, plan, fuller) == filters.allow(venue, plan, day)
}

pub proof fn with_no_dancing_they_count_for_nothing(venue: Venue, day: Day, filters: Filters) {
  require day.lengths.dancing == 0

  spec without = Day { ..day, evening_guests: 0 }
  spec before = assess(venue, without, filters)
  spec after = assess(venue, day, filters)
  claim after.wet == before.wet and after.obstacles == before.obstacles
  claim after.verdict() == before.verdict()

  no_dancing_leaves_the_best_plan(before.wet, after.wet, venue, day, filters)
  no_dancing_changes_no_rank(after.wet, venue, day, filters)
}

pub proof fn with_no_dancing_they_take_no_room(venue: Venue, day: Day) {
  require day.lengths.dancing == 0

  spec without = Day { ..day, evening_guests: 0 }
  claim paper_capacity(venue, day) == paper_capacity(venue, without)
  claim every plan: Plan { tightest_fit(plan, day) == tightest_fit(plan, without) }
}

proof fn no_dancing_leaves_the_best_plan(
  before: Plan,
  after: Plan,
  venue: Venue,
  day: Day,
  filters: Filters,
) {
  spec without = Day { ..day, evening_guests: 0 }

  require day.lengths.dancing == 0
  require best_wet_plan(venue, without, filters) == before
  require best_wet_plan(venue, day, filters) == after

  claim after == before

  spec plans = plans_for(venue, day, :wet)
  no_dancing_leaves_the_same_plans(venue, day, :wet)
  prove every plan in plans {
    wet_rank(plan, venue, day, filters) == wet_rank(plan, venue, without, filters)
  } by {
    no_dancing_changes_no_rank(plan, venue, day, filters)
  }
}

proof fn no_dancing_changes_no_rank(plan: Plan, venue: Venue, day: Day, filters: Filters) {
  spec without = Day { ..day, evening_guests: 0 }

  require day.lengths.dancing == 0

  claim obstacles_to(plan, venue, day, filters) == obstacles_to(plan, venue, without, filters)
  claim wet_rank(plan, venue, day, filters) == wet_rank(plan, venue, without, filters)

  no_dancing_leaves_the_same_snags(plan, day, :wet)
  prove cost_of(venue, plan, day) == cost_of(venue, plan, without)
  prove notice_for(venue, plan, day) == notice_for(venue, plan, without)
  prove has_steps(plan, day) == has_steps(plan, without)
  prove every snag: Snag { snag.disruption(plan, day) == snag.disruption(plan, without) }
}
