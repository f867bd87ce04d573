// The README's numbered rules, in order. Every claim here is a promise to the planner. The steps
// towards them are in ../lemmas, and in the claims of the functions that they call.
import ../../wording { venue_access }
import ../assessment { Assessment, assess, is_near_miss, is_ruled_out }
import ../capacity { capacities_of, holds_in_rain, paper_capacity, tightest_fit }
import ../day { Day, EveningGuests, Guests, IntervalLimit, Stage }
import ../filters { Choice, Filters, is_match }
import ../interval { is_allowed }
import ../lemmas/fewer_evening_guests { the_same_rooms_do_for_fewer }
import ../lemmas/longer_interval { the_best_plan_stays_best }
import ../lemmas/no_dancing { no_dancing_leaves_the_same_rank, no_dancing_leaves_the_same_wet_day }
import ../plan { Plan, goes_into }
import ../rain { keeps_everyone_dry, works_in_rain }
import ../remedy { remedy_for }
import ../results { count_allowing, count_for, search }
import ../timetable { is_being_reset, scene_at }
import ../venue { District, Space, Venue }
import ./times_and_guests { gap_before, present_at }

// Rule 1. A venue passes exactly when every stage has a big enough covered space that isn't being
// reset at the time.
pub proof fn rule_1_a_venue_passes_the_rain_test(venue: Venue, day: Day) {
  claim (assess(venue, day, Filters {}).verdict() == :passes) == any plan: Plan {
    is_allowed(venue, plan, day, :wet) and keeps_everyone_dry(plan, day)
  }
}

// The brief's barn, in the planner's own numbers and with none of rain.stet's spec functions:
// guests never arrive for dinner in a room that there hasn't been time to lay.
pub proof fn rule_1_dinner_is_laid_in_time(plan: Plan, day: Day) {
  require works_in_rain(plan, day) and day.lengths.dinner > 0

  claim if day.lengths.drinks > 0 and plan.drinks == plan.dinner {
    plan.dinner.reset.dinner <= gap_before(:dinner, plan)
  }

  claim if day.lengths.ceremony > 0 and plan.ceremony == plan.dinner {
    plan.dinner.reset.dinner
      <= gap_before(:drinks, plan) + day.lengths.drinks + gap_before(:dinner, plan)
  }
}

// Rule 2. One choice of rooms has to pass the rain test and meet all the filters at once.
pub proof fn rule_2_the_filters_cover_the_backup_rooms(venue: Venue, day: Day, filters: Filters) {
  spec found = assess(venue, day, filters)
  claim (found.verdict() == :passes) == any plan: Plan {
    is_allowed(venue, plan, day, :wet)
      and keeps_everyone_dry(plan, day)
      and filters.are_met(venue, plan, day)
  }

  claim if found.verdict() == :passes {
    keeps_everyone_dry(found.wet, day) and filters.are_met(venue, found.wet, day)
  }
}

// Rule 3. The count beside each option is the number of results that choosing it gives.
pub proof fn rule_3_each_count_is_kept(
  venues: [Venue],
  day: Day,
  filters: Filters,
  choice: Choice,
  limit: IntervalLimit,
) {
  claim count_for(choice, venues, day, filters)
    == search(venues, day, filters.choosing(choice)).passes.size
  claim count_allowing(limit, venues, day, filters)
    == search(venues, day.allowing(limit), filters).passes.size
}

// Rule 4. Each venue in the chosen district is in exactly one of the three lists, and no other
// venue is in any. Choosing a district never changes a venue's verdict.
pub proof fn rule_4_each_venue_is_in_one_list(venues: [Venue], day: Day, filters: Filters) {
  spec results = search(venues, day, filters)
  spec listed = venues.filter(venue => filters.is_in_district(venue))
  claim results.passes.map(found => found.venue)
    == listed.filter(venue => is_match(venue, day, filters))
  claim results.near_misses.map(found => found.venue)
    == listed.filter(venue => is_near_miss(venue, day, filters))
  claim results.ruled_out.map(found => found.venue)
    == listed.filter(venue => is_ruled_out(venue, day, filters))
  claim results.total() == listed.size
}

pub proof fn rule_4_a_district_changes_no_verdict(
  venue: Venue,
  day: Day,
  filters: Filters,
  district: District?,
) {
  spec before = assess(venue, day, filters)
  spec after = assess(venue, day, filters.choosing(:district(district)))
  claim after.verdict() == before.verdict()
  claim after.wet == before.wet and after.obstacles == before.obstacles
  claim after.dry() == before.dry()
  claim remedy_for(after) == remedy_for(before)
  claim holds_in_rain(after) == holds_in_rain(before)
}

// Rule 5. A venue passes for a guest list exactly when that's no longer than its "Holds in rain".
pub proof fn rule_5_it_passes_for_what_it_holds_in_rain(found: Assessment, guests: Guests) {
  spec tried = assess(found.venue, Day { ..found.day, guests }, found.filters)
  claim (tried.verdict() == :passes) == (guests <= capacities_of(found).in_rain)
}

// Rule 6. At a venue that passes, at every minute of the wet day, all the guests are in a big
// enough covered space that isn't being reset.
pub proof fn rule_6_the_guests_are_sheltered_at_every_minute(
  venue: Venue,
  day: Day,
  filters: Filters,
  minute: Int,
) {
  spec found = assess(venue, day, filters)

  require found.verdict() == :passes and 0 <= minute < day.length() + found.wet.delay()

  spec scene = scene_at(minute, found.wet, day)
  spec present = present_at(minute, day)
  claim scene.arrived == present and scene.inside == present
  claim match scene.phase {
    :stage(slot) => slot.space.capacity.at(slot.stage) >= present
    :interval(interval) => any use: Stage { interval.space.capacity.at(use) >= present }
    :over => false
  }

  claim scene.space() is some(space)
    and space.cover != :open_air
    and not is_being_reset(space, minute, found.wet, day)

  // The space is in the quote, and meets her filters.
  claim scene.space() is some(space)
    and found.wet_spaces().has(space)
    and found.cost() >= venue.hire + space.fee
    and found.notice() >= space.notice
    and (space.steps == 0 or not filters.is_step_free)
  claim if filters.budget is some(budget) { found.cost() <= budget }
  claim if filters.notice is some(notice) { found.notice() <= notice }

  // No stage is cut short.
  claim every stage: Stage {
    found.wet.end(day, stage) - found.wet.start(day, stage) == day.lengths.at(stage)
  }
}

// Rule 7. Allowing a longer interval never takes a venue out of the results, or changes the wet day
// of one that already passed. With "None", no day has an interval.
pub proof fn rule_7_a_longer_limit_keeps_a_pass_as_it_is(
  venue: Venue,
  day: Day,
  filters: Filters,
  limit: IntervalLimit,
) {
  spec before = assess(venue, day, filters)

  require before.verdict() == :passes and limit >= day.longest_interval

  spec longer = day.allowing(limit)
  spec after = assess(venue, longer, filters)
  claim after.verdict() == :passes
  claim after.wet == before.wet and after.cost() == before.cost()
  claim every stage: Stage {
    after.wet.start(longer, stage) == before.wet.start(day, stage)
      and after.wet.end(longer, stage) == before.wet.end(day, stage)
  }

  the_best_plan_stays_best(before.wet, after.wet, venue, day, filters, limit)
}

pub proof fn rule_7_no_interval_is_longer_than_she_allows(found: Assessment) {
  claim if found.wet.interval is some(interval) {
    0 < interval.minutes <= found.day.longest_interval
  }

  claim if found.dry().interval is some(interval) {
    0 < interval.minutes <= found.day.longest_interval
  }
}

// Rule 8. Inviting more evening guests never brings a venue into the results. If none are coming,
// they have no part in any verdict, room or figure. For the dry day and the suggestion, that's only
// tested.
pub proof fn rule_8_more_evening_guests_bring_no_venue_in(
  venue: Venue,
  day: Day,
  filters: Filters,
  more: EveningGuests,
) {
  require more >= day.evening_guests

  spec before = assess(venue, day, filters)
  spec after = assess(venue, Day { ..day, evening_guests: more }, filters)
  claim if after.verdict() == :passes { before.verdict() == :passes }

  if after.verdict() == :passes {
    the_same_rooms_do_for_fewer(after.wet, venue, day, filters, more)
  }
}

pub proof fn rule_8_with_no_dancing_they_count_for_nothing(
  venue: Venue,
  day: Day,
  filters: Filters,
) {
  require day.lengths.dancing == 0

  spec without = Day { ..day, evening_guests: 0 }
  spec before = assess(venue, without, filters)
  spec after = assess(venue, day, filters)
  claim after.wet == before.wet and after.obstacles == before.obstacles
  claim after.verdict() == before.verdict()

  no_dancing_leaves_the_same_wet_day(before.wet, after.wet, venue, day, filters)
  no_dancing_leaves_the_same_rank(after.wet, venue, day, filters)
}

pub proof fn rule_8_with_no_dancing_they_take_no_room(venue: Venue, day: Day) {
  require day.lengths.dancing == 0

  spec without = Day { ..day, evening_guests: 0 }
  claim paper_capacity(venue, day) == paper_capacity(venue, without)
  claim every plan: Plan { tightest_fit(plan, day) == tightest_fit(plan, without) }
}

// Rule 9. A venue isn't called just "Step-free" if either of its days has steps. That each screen
// uses these words is only tested.
pub proof fn rule_9_step_free_means_both_days(found: Assessment) {
  spec words = venue_access(found.wet, found.dry(), found.day)
  claim (words == "Step-free") == every space: Space {
    if goes_into(space, found.wet, found.day) or goes_into(space, found.dry(), found.day) {
      space.steps == 0
    }
  }
}
