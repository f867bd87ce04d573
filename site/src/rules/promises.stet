// What she can rely on, whatever interval she allows. These lemmas each span several of the rules.
import ./assessment { Assessment, assess }
import ./day { Day, IntervalLimit, Stage }
import ./evening { present_at }
import ./filters { Filters }
import ./lemmas/longer_interval { the_best_plan_stays_best }
import ./timetable { is_being_reset, scene_at }
import ./venue { Venue }

pub proof fn the_guests_are_sheltered_at_every_minute(
  venue: Venue,
  day: Day,
  filters: Filters,
  minute: Int,
) {
  spec found = assess(venue, day, filters)

  require found.verdict() == :passes and 0 <= minute < day.length() + found.wet.delay()

  spec scene = scene_at(minute, found.wet, day)
  spec present = present_at(minute, day)
  claim scene.arrived == present and scene.inside == present
  claim match scene.phase {
    :stage(slot) => slot.space.capacity.at(slot.stage) >= present
    :interval(interval) => any use: Stage { interval.space.capacity.at(use) >= present }
    :over => false
  }

  claim scene.space() is some(space)
    and space.cover != :open_air
    and not is_being_reset(space, minute, found.wet, day)

  // The space is in the quote, and meets her filters.
  claim scene.space() is some(space)
    and found.wet_spaces().has(space)
    and found.cost() >= venue.hire + space.fee
    and found.notice() >= space.notice
    and (space.steps == 0 or not filters.is_step_free)
  claim if filters.budget is some(budget) { found.cost() <= budget }
  claim if filters.notice is some(notice) { found.notice() <= notice }
}

// So with "None", neither day has an interval.
pub proof fn no_interval_is_longer_than_she_allows(found: Assessment) {
  claim if found.wet.interval is some(interval) {
    0 < interval.minutes <= found.day.longest_interval
  }

  claim if found.dry().interval is some(interval) {
    0 < interval.minutes <= found.day.longest_interval
  }
}

pub proof fn a_longer_limit_keeps_a_pass_as_it_is(
  venue: Venue,
  day: Day,
  filters: Filters,
  limit: IntervalLimit,
) {
  spec before = assess(venue, day, filters)

  require before.verdict() == :passes and limit >= day.longest_interval

  spec longer = day.allowing(limit)
  spec after = assess(venue, longer, filters)
  claim after.verdict() == :passes
  claim after.wet == before.wet and after.cost() == before.cost()
  claim every stage: Stage {
    after.wet.start(longer, stage) == before.wet.start(day, stage)
      and after.wet.end(longer, stage) == before.wet.end(day, stage)
  }

  the_best_plan_stays_best(before.wet, after.wet, venue, day, filters, limit)
}
