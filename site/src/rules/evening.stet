// What she can rely on when she invites evening guests.
import ./assessment { assess }
import ./capacity { paper_capacity, tightest_fit }
import ./day { Day, EveningGuests, Stage }
import ./filters { Filters }
import ./lemmas/fewer_evening_guests { the_same_rooms_do_for_fewer }
import ./lemmas/no_dancing { no_dancing_leaves_the_same_rank, no_dancing_leaves_the_same_wet_day }
import ./plan { Plan, kept_waiting }
import ./timetable { slot_for }
import ./venue { Venue }

// Who's at the venue during a minute, in her own numbers.
pub spec fn present_at(minute: Int, day: Day) -> Int {
  invited_for = day.lengths.ceremony + day.lengths.drinks + day.lengths.dinner
  day.guests
    + if day.lengths.dancing > 0 and minute >= invited_for { day.evening_guests } else { 0 }
}

// The other rules' claims share these helpers with their code, so this lemma pins them down.
pub proof fn a_space_needs_room_for_whoever_is_there(plan: Plan, day: Day, stage: Stage) {
  require day.holds(stage)

  claim every minute: Int { day.guests_before(minute) == present_at(minute - 1, day) }
  claim plan.guests_for(day, stage) == present_at(plan.end(day, stage) - 1, day)
  claim kept_waiting(plan, day, stage) == present_at(slot_for(plan, day, stage).wait.to - 1, day)
  claim if plan.interval is some(interval) {
    interval.guests(day) == present_at(day.start(interval.before) + interval.minutes - 1, day)
  }

  // The dancing always needs room for both lists, and with no interval nothing else does.
  claim if stage == :dancing {
    plan.guests_for(day, stage) == day.guests + day.evening_guests
  }

  claim if stage != :dancing and plan.interval is none { plan.guests_for(day, stage) == day.guests }
}

pub proof fn more_evening_guests_bring_no_venue_in(
  venue: Venue,
  day: Day,
  filters: Filters,
  more: EveningGuests,
) {
  require more >= day.evening_guests

  spec before = assess(venue, day, filters)
  spec after = assess(venue, Day { ..day, evening_guests: more }, filters)
  claim if after.verdict() == :passes { before.verdict() == :passes }

  if after.verdict() == :passes {
    the_same_rooms_do_for_fewer(after.wet, venue, day, filters, more)
  }
}

pub proof fn with_no_dancing_they_count_for_nothing(venue: Venue, day: Day, filters: Filters) {
  require day.lengths.dancing == 0

  spec without = Day { ..day, evening_guests: 0 }
  spec before = assess(venue, without, filters)
  spec after = assess(venue, day, filters)
  claim after.wet == before.wet and after.obstacles == before.obstacles
  claim after.verdict() == before.verdict()

  no_dancing_leaves_the_same_wet_day(before.wet, after.wet, venue, day, filters)
  no_dancing_leaves_the_same_rank(after.wet, venue, day, filters)
}

pub proof fn with_no_dancing_they_take_no_room(venue: Venue, day: Day) {
  require day.lengths.dancing == 0

  spec without = Day { ..day, evening_guests: 0 }
  claim paper_capacity(venue, day) == paper_capacity(venue, without)
  claim every plan: Plan { tightest_fit(plan, day) == tightest_fit(plan, without) }
}
