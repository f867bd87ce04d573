import ../catalog/spaces { room, tent }
import ./samples { World, barn, sample_day, lawn, porch, venue_of }

test "a barn that's reset for dinner fails unless the guests can wait under cover" {
  expect not passes(venue_of([barn, lawn]), sample_day(80))
  expect passes(venue_of([barn, lawn, porch]), sample_day(80))
  expect not passes(venue_of([barn, lawn, porch]), sample_day(81))
  expect passes(venue_of([barn, tent("Marquee", (0, 90, 0, 0))]), sample_day(81))
}

test "a reset may finish at the very minute that the stage starts" {
  expect passes(venue_of([barn, porch]), sample_day(80, drinks: 60))
  expect not passes(venue_of([barn, porch]), sample_day(80, drinks: 59))
}

test "a reset can run through two stages" {
  hall = room("Hall", (80, 0, 0, 80), reset: (0, 0, 200))
  venue = venue_of([hall, room("Dining Room", (0, 80, 80, 0))])
  expect passes(venue, sample_day(80, drinks: 80, dinner: 120))
  expect not passes(venue, sample_day(80, drinks: 80, dinner: 119))
}

test "a stage that isn't held needs no space and causes no reset" {
  expect passes(venue_of([barn]), sample_day(100, ceremony: 0, drinks: 0))
  expect not passes(venue_of([barn, porch]), sample_day(80, drinks: 0))
}

test "the space for dancing has to hold both lists, unless there's no dancing" {
  venue = venue_of([barn, porch])
  expect passes(venue, sample_day(80, evening: 40))
  expect not passes(venue, sample_day(80, evening: 41))
  expect passes(venue, sample_day(80, dancing: 0, evening: 999))
}

test "evening guests who arrive in an interval need room in the waiting space" {
  venue = venue_of([room("Hall", (200, 200, 200, 200), reset: (0, 0, 30)), porch])
  expect passes(venue, sample_day(60, interval: 30, evening: 20))
  expect not passes(venue, sample_day(60, interval: 30, evening: 21))
}

test "evening guests who arrive while dinner runs late need room at dinner" {
  venue = venue_of([barn, room("Porch", (0, 200, 0, 0))])
  expect passes(venue, sample_day(80, drinks: 59, interval: 15, evening: 20))
  expect not passes(venue, sample_day(80, drinks: 59, interval: 15, evening: 21))
  expect passes(venue, sample_day(80, drinks: 60, interval: 15, evening: 40))
}

test "an earlier interval has to take the evening guests only if it's still on when they arrive" {
  venue = venue_of([barn, porch])
  expect passes(venue, sample_day(80, drinks: 0, dinner: 60, interval: 60, evening: 1))
  expect not passes(venue, sample_day(80, drinks: 0, dinner: 59, interval: 60, evening: 1))
}

// Plays the day a minute at a time, keeping count of how long each space has stood empty.
fn plays_through(venue: Venue, day: Day, picks: [Int]) -> Bool {
  var empty_for = List.filled(venue.spaces.size, 10_000)
  for i, stage in Stage.all {
    space = venue.spaces[picks[i]]
    present = day.guests + if stage == :dancing { day.evening_guests } else { 0 }
    for minute in 0..day.lengths.at(stage) {
      if space.cover == :open_air or space.capacity.at(stage) < present { return false }
      if minute == 0 and empty_for[picks[i]] < space.reset.at(stage) { return false }
      for edit minutes in empty_for { minutes += 1 }
      empty_for[picks[i]] = 0
    }
  }

  true
}

test "the rain test agrees with playing through every choice of spaces" (world: World) {
  (venue, day) = (world.venue(), world.day(evening: each(0, 1)))
  var found = false
  for n in 0..256 {
    if plays_through(venue, day, [n % 4, n / 4 % 4, n / 16 % 4, n / 64]) { found = true }
  }

  expect passes(venue, day) == found
}
