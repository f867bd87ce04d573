import ../catalog/spaces { room }
import ./plan { Interval }
import ./samples { barn, sample_day, lawn, porch }

const in_the_barn = Plan { ceremony: barn, drinks: barn, dinner: barn, dancing: barn }

test "a lawn is somewhere to stand only if it's dry" {
  spaces = [barn, lawn]
  expect are_stranded(:dinner, spaces, in_the_barn, sample_day(100), :wet)
  expect not are_stranded(:dinner, spaces, in_the_barn, sample_day(100), :dry)
}

test "another room has to hold everyone, even if only part of the reset is left" {
  (spaces, plan) = ([barn, porch], Plan { ..in_the_barn, drinks: each(barn, porch) })
  expect not are_stranded(:dinner, spaces, plan, sample_day(80, drinks: 59), :wet)
  expect are_stranded(:dinner, spaces, plan, sample_day(81, drinks: 59), :wet)
}

test "nobody waits for a stage that's on time, or isn't held" {
  spaces = [barn]
  expect not are_stranded(:dancing, spaces, in_the_barn, sample_day(100), :wet)
  expect not are_stranded(:dinner, spaces, in_the_barn, sample_day(100, dinner: 0), :wet)
}

test "guests can't wait in a room that's being reset, but can stay on in the one that they're in" {
  hall = room("Hall", (100, 100, 0, 100), reset: (0, 0, 90))
  spaces = [barn, hall]
  left_early = Plan { ceremony: hall, drinks: barn, dinner: barn, dancing: hall }
  expect are_stranded(:dinner, spaces, left_early, sample_day(100, drinks: 89), :wet)
  expect not are_stranded(:dinner, spaces, left_early, sample_day(100, drinks: 90), :wet)
  still_there = Plan { ceremony: barn, drinks: hall, dinner: barn, dancing: hall }
  expect not are_stranded(:dinner, spaces, still_there, sample_day(100, drinks: 45), :wet)
}

test "evening guests need somewhere to stand if they arrive before the wait is over" {
  hall = room("Hall", (200, 200, 200, 200), reset: (30, 60, 30))
  plan = Plan { ceremony: hall, drinks: hall, dinner: hall, dancing: hall }
  spaces = [hall, porch]
  expect not are_stranded(:dancing, spaces, plan, sample_day(60, evening: 20), :wet)
  expect are_stranded(:dancing, spaces, plan, sample_day(60, evening: 21), :wet)
  expect not are_stranded(:dinner, spaces, plan, sample_day(60, dinner: 20, evening: 21), :wet)

  delayed = Plan { ..plan, interval: Interval { before: :drinks, minutes: 30, space: porch } }
  expect not are_stranded(:dinner, spaces, delayed, sample_day(60, dinner: 90, evening: 21), :wet)
  expect are_stranded(:dinner, spaces, delayed, sample_day(60, dinner: 89, evening: 21), :wet)
}
