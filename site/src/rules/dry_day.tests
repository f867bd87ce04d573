import ../catalog/spaces { outdoors }
import ./assessment { assess }
import ./filters { Filters }
import ./samples { barn, lawn, porch, route, sample_day, venue_of }

test "a step-free dry day stays off a terrace that has steps" {
  venue = venue_of([barn, porch, outdoors("Terrace", (0, 200, 0, 0), steps: 3)])
  expect assess(venue, sample_day(80), Filters {}).dry().drinks.name == "Terrace"
  expect assess(venue, sample_day(80), Filters { is_step_free: true }).dry().drinks.name == "Porch"
}

test "a near miss's dry day doesn't get round its snag by steps that she ruled out" {
  venue = venue_of([barn, outdoors("Terrace", (200, 200, 0, 0), steps: 3)])
  expect route(assess(venue, sample_day(80), Filters {}).dry()) == "Terrace, Terrace, Barn, Barn"
  level = assess(venue, sample_day(80), Filters { is_step_free: true })
  expect (level.verdict(), route(level.dry())) == (:near_miss, "Barn, Barn, Barn, Barn")
}

test "a near miss's dry day doesn't get round its snag by a space that isn't in the quote" {
  garden = each(Space { ..lawn, fee: 500 }, Space { ..lawn, notice: 48 })
  found = assess(venue_of([barn, garden]), sample_day(80), Filters { budget: 3000, notice: 2 })
  expect (found.verdict(), found.cost(), found.notice()) == (:near_miss, 3000, 2)
  expect route(found.dry()) == "Barn, Barn, Barn, Barn"
}

test "a dry day that can't fit everyone leaves out as few as it can, even if that's indoors" {
  venue = venue_of([barn, porch, outdoors("Yard", (0, 70, 0, 0))])
  expect assess(venue, sample_day(82), Filters {}).dry().drinks == porch
}

test "the dry day doesn't take an interval just to spend longer outdoors" {
  garden = outdoors("Garden", (100, 0, 100, 0), reset: (0, 30, 0))
  found =
    assess(venue_of([garden, barn, porch]), sample_day(80, drinks: 0, interval: 60), Filters {})
  expect found.wet.delay() == 60 and found.dry().interval is none
}

test "the dry day can wait outdoors, but not beyond the wet day's booking or access" {
  yard = outdoors("Yard", (0, 100, 0, 0))
  (space, minutes) = each(
    (yard, 60),
    (Space { ..yard, steps: 1 }, 0),
    (Space { ..yard, fee: 1 }, 0),
    (Space { ..yard, notice: 1 }, 0),
  )
  day = sample_day(80, drinks: 0, interval: 60)
  found = assess(venue_of([barn, space]), day, Filters { is_step_free: true })
  expect found.wet.interval is none and found.dry().delay() == minutes
}
