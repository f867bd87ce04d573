import ../catalog/catalog
import ../catalog/spaces { room }
import ./assessment { assess }
import ./filters { Filters }
import ./samples { World, barn, sample_day, lawn, porch, venue_of }
import ./venue { Venue }

fn remedy(day: Day, filters: Filters = Filters {}) -> Remedy? {
  remedy_for(assess(venue_of([barn, porch]), day, filters))
}

test "the smallest change that works is suggested" {
  expect remedy(sample_day(80, drinks: 45)) == some(:lengthen(:drinks, 60))
  expect remedy(sample_day(130)) == some(:invite(80))
}

test "nothing is suggested if no change is needed, or if one isn't enough" {
  expect remedy(sample_day(80)) is none
  expect remedy(sample_day(90, drinks: 45)) is none
  expect remedy(sample_day(90), Filters { budget: 10 }) is none
}

test "a longer stage is suggested even if the plan that's shown goes elsewhere to avoid the reset" {
  chapel = room("Chapel", (70, 0, 0, 0))
  found = assess(venue_of([barn, porch, lawn, chapel]), sample_day(80, drinks: 20), Filters {})
  expect found.wet.ceremony == chapel
  expect remedy_for(found) == some(:lengthen(:drinks, 60))
}

// Tries every change, from the smallest up, and returns the minutes added, the interval that's
// needed if that's the change, and the guests invited.
fn smallest_change(venue: Venue, day: Day, filters: Filters) -> (Int, Int, Int)? {
  if is_match(venue, day, filters) { return none }

  longest_reset =
    venue.spaces.flat_map(space => Stage.all.map(stage => space.reset.at(stage))).max() else 0
  for extra in 1..=longest_reset {
    for stage in day.stages() {
      longer = day.with_length(stage, day.lengths.at(stage) + extra)
      if is_match(venue, longer, filters) { return (extra, 0, day.guests) }
    }
  }

  for longest_interval in interval_limits {
    found = assess(venue, Day { ..day, longest_interval }, filters)
    if found.verdict() == :passes { return (0, found.wet.delay(), day.guests) }
  }

  for guests in reverse 1..day.guests {
    if is_match(venue, Day { ..day, guests }, filters) { return (0, 0, guests) }
  }

  none
}

fn suggested_change(venue: Venue, day: Day, filters: Filters) -> (Int, Int, Int)? {
  change = try remedy_for(assess(venue, day, filters))
  changed = change.applied_to(day)
  interval = if change is :pause(minutes) { Int(minutes) } else { 0 }
  (changed.length() - day.length(), interval, changed.guests)
}

test "the suggestion agrees with trying every change" (world: World, is_step_free: Bool) {
  (venue, day, filters) = (world.venue(), world.day(evening: each(0, 1)), Filters { is_step_free })
  expect suggested_change(venue, day, filters) == smallest_change(venue, day, filters)
}

test "the suggestion for a hurried day agrees with trying every change, all through the register" {
  set_time_limit(120s)
  hurried = each(
    sample_day(120, drinks: 20),
    sample_day(40, drinks: 10, dinner: 20),
    sample_day(130, drinks: 0),
    sample_day(70, drinks: 10, dinner: 20, evening: 60),
  )
  day = hurried.allowing(each(0, 15, 45, 90))
  filters = each(Filters {}, Filters { is_step_free: true, budget: 5000 })
  for venue in catalog.venues {
    expect (venue.number, suggested_change(venue, day, filters))
      == (venue.number, smallest_change(venue, day, filters))
  }
}

test "the suggestion agrees with trying every change, whatever interval she allows" (world: World) {
  set_time_limit(120s)
  (venue, day) = (world.venue(35), world.day(11, interval: each(0, 15, 60), evening: each(0, 1)))
  expect suggested_change(venue, day, Filters {}) == smallest_change(venue, day, Filters {})
}

test "a longer stage has only to make up what her interval can't" {
  expect remedy(sample_day(80, drinks: 10, interval: 15)) == some(:lengthen(:drinks, 45))
}

test "a longer stage makes time to reset a room that the guests have only waited in" {
  hall = room("Hall", (80, 80, 80, 0), reset: (0, 20, 0))
  venue = venue_of([hall, room("Loft", (0, 0, 0, 80), reset: (0, 0, 137))])
  found = assess(venue, sample_day(80, dinner: 100, interval: 30), Filters {})
  expect remedy_for(found) == some(:lengthen(:dinner, 137))
}

test "a shorter list leaves room for the evening guests, and doesn't cut them" {
  expect remedy(sample_day(80, evening: 50)) == some(:invite(70))
  expect remedy(sample_day(80, evening: 120)) is none
}

// The porch has no room for the evening guests, so the interval has to be over when they arrive.
test "a longer stage can keep the evening guests out of an interval" {
  day = sample_day(80, drinks: 0, dinner: 45, interval: 60, evening: 10)
  expect remedy(day) == some(:lengthen(:dinner, 60))

  hall = room("Hall", (100, 100, 100, 100), reset: (50, 0, 0))
  venue = venue_of([hall, room("Lobby", (0, 0, 0, 80))])
  hurried = sample_day(80, drinks: 10, dinner: 15, interval: 60, evening: 10)
  expect remedy_for(assess(venue, hurried, Filters {})) == some(:lengthen(:dinner, 40))
}

// The snug is too small for the dancing, but will do for 13 minutes while the hall is laid.
test "a longer stage has only to make up what another room's interval doesn't" {
  venue = venue_of([
    room("Hall", (80, 0, 100, 0), reset: (0, 23, 0)),
    room("Loft", (0, 80, 0, 100), reset: (0, 0, 58)),
    room("Snug", (0, 0, 0, 80)),
  ])
  day = sample_day(80, drinks: 10, dinner: 10, interval: 15, evening: 20)
  expect remedy_for(assess(venue, day, Filters {})) == some(:lengthen(:dinner, 58 - 13))
}

test "of two stages that could take the extra time, the later one gets it" {
  hall = room("Hall", (80, 0, 0, 80), reset: (0, 0, 220))
  venue = venue_of([hall, room("Dining Room", (0, 80, 80, 0))])
  expect remedy_for(assess(venue, sample_day(80), Filters {})) == some(:lengthen(:dinner, 130))
}
