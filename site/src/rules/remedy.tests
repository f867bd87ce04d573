import ../catalog/catalog
import ../catalog/spaces { room }
import ./assessment { assess }
import ./filters { Filters }
import ./samples { World, barn, day_for, lawn, porch, venue_of }
import ./venue { Venue }

fn remedy(day: Day, filters: Filters = Filters {}) -> Remedy? {
  remedy_for(assess(venue_of([barn, porch]), day, filters))
}

test "the smallest change that works is suggested" {
  expect remedy(day_for(80, drinks: 45)) == some(:lengthen(:drinks, 60))
  expect remedy(day_for(130)) == some(:invite(80))
}

test "nothing is suggested if no change is needed, or if one isn't enough" {
  expect remedy(day_for(80)) is none
  expect remedy(day_for(90, drinks: 45)) is none
  expect remedy(day_for(90), Filters { budget: 10 }) is none
}

test "a longer stage is suggested even if the plan that's shown goes elsewhere to avoid the reset" {
  chapel = room("Chapel", (70, 0, 0, 0))
  found = assess(venue_of([barn, porch, lawn, chapel]), day_for(80, drinks: 20), Filters {})
  expect found.wet.ceremony == chapel
  expect remedy_for(found) == some(:lengthen(:drinks, 60))
}

// Tries every change, from the smallest up, and returns the minutes added and the guests invited.
fn smallest_change(venue: Venue, day: Day, filters: Filters) -> (Int, Int)? {
  if is_match(venue, day, filters) { return none }

  longest_reset =
    venue.spaces.flat_map(space => Stage.all.map(stage => space.reset.at(stage))).max() else 0
  for extra in 1..=longest_reset {
    for stage in day.stages() {
      longer = day.with_length(stage, day.lengths.at(stage) + extra)
      if is_match(venue, longer, filters) { return (extra, day.guests) }
    }
  }

  for guests in reverse 1..day.guests {
    if is_match(venue, Day { ..day, guests }, filters) { return (0, guests) }
  }

  none
}

fn suggested_change(venue: Venue, day: Day, filters: Filters) -> (Int, Int)? {
  changed = (try remedy_for(assess(venue, day, filters))).applied_to(day)
  (changed.length() - day.length(), changed.guests)
}

test "the suggestion agrees with trying every change" (world: World, is_step_free: Bool) {
  (venue, day, filters) = (world.venue(), world.day(), Filters { is_step_free })
  expect suggested_change(venue, day, filters) == smallest_change(venue, day, filters)
}

test "the suggestion for a hurried day agrees with trying every change, all through the register" {
  day = each(day_for(120, drinks: 20), day_for(40, drinks: 10, dinner: 20), day_for(130, drinks: 0))
  filters = each(Filters {}, Filters { is_step_free: true, budget: 5000 })
  for venue in catalog.venues {
    expect (venue.number, suggested_change(venue, day, filters))
      == (venue.number, smallest_change(venue, day, filters))
  }
}
