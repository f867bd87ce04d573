import ../samples { World }

// This is the part of rule 8 that isn't proved.
test "with no dancing, evening guests change no dry day, figure or suggestion" (world: World) {
  venue = world.venue(15)
  without = world.day(7, interval: each(0, 30)).with_length(:dancing, 0)
  before = assess(venue, without, Filters {})
  after = assess(venue, Day { ..without, evening_guests: 2 }, Filters {})
  expect after.dry() == before.dry()
  expect holds_in_rain(after) == holds_in_rain(before)
  expect remedy_for(after) == remedy_for(before)
}
