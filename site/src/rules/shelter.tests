import ../catalog/spaces { room }
import ./samples { barn, day_for, lawn, porch, venue_of }

const in_the_barn = Plan { ceremony: barn, drinks: barn, dinner: barn, dancing: barn }

test "a lawn is somewhere to stand only if it's dry" {
  venue = venue_of([barn, lawn])
  expect has_nowhere_to_stand(:dinner, venue, in_the_barn, day_for(100), :wet)
  expect not has_nowhere_to_stand(:dinner, venue, in_the_barn, day_for(100), :dry)
}

test "another room has to hold everyone, even if only part of the reset is left" {
  (venue, plan) = (venue_of([barn, porch]), Plan { ..in_the_barn, drinks: each(barn, porch) })
  expect not has_nowhere_to_stand(:dinner, venue, plan, day_for(80, drinks: 59), :wet)
  expect has_nowhere_to_stand(:dinner, venue, plan, day_for(81, drinks: 59), :wet)
}

test "nobody waits for a stage that's on time, or isn't held" {
  venue = venue_of([barn])
  expect not has_nowhere_to_stand(:dancing, venue, in_the_barn, day_for(100), :wet)
  expect not has_nowhere_to_stand(:dinner, venue, in_the_barn, day_for(100, dinner: 0), :wet)
}

test "guests can't wait in a room that's being reset, but can stay on in the one that they're in" {
  hall = room("Hall", (100, 100, 0, 100), reset: (0, 0, 90))
  venue = venue_of([barn, hall])
  left_early = Plan { ceremony: hall, drinks: barn, dinner: barn, dancing: hall }
  expect has_nowhere_to_stand(:dinner, venue, left_early, day_for(100, drinks: 89), :wet)
  expect not has_nowhere_to_stand(:dinner, venue, left_early, day_for(100, drinks: 90), :wet)
  still_there = Plan { ceremony: barn, drinks: hall, dinner: barn, dancing: hall }
  expect not has_nowhere_to_stand(:dinner, venue, still_there, day_for(100, drinks: 45), :wet)
}
