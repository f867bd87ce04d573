import ../catalog/spaces { room, tent }
import ./assessment { assess }
import ./plan { Interval }
import ./samples { barn, lawn, porch, sample_day, venue_of }
import ./venue { Space }

test "of two ways to miss, the milder is reported" {
  found = assess(venue_of([lawn, barn, porch]), sample_day(82), Filters {})
  expect found.obstacles == [:snag(Snag { stage: :drinks, fault: :too_small })]
}

test "the cheapest backup that meets the filters is the one that's quoted" {
  marquee = tent("Marquee", (0, 100, 0, 0), fee: 1500, notice: 72)
  venue = venue_of([barn, marquee, room("Loft", (0, 100, 0, 0), steps: 12, fee: 200)])
  cheap = assess(venue, sample_day(100), Filters {})
  expect (cheap.wet.drinks.name, cheap.cost(), cheap.notice()) == ("Loft", 3200, 2)
  level = assess(venue, sample_day(100), Filters { is_step_free: true })
  expect (level.wet.drinks.name, level.cost(), level.notice()) == ("Marquee", 4500, 72)
}

test "an interval has to be within her limit, with a covered space that takes everyone" {
  venue = venue_of([lawn, barn, porch])
  found = assess(venue, sample_day(80, drinks: 15, interval: 45), Filters {})
  expect found.verdict() == :passes
  expect found.wet.interval == Interval { before: :dinner, minutes: 45, space: porch }
  for day in [sample_day(80, drinks: 14, interval: 45), sample_day(81, drinks: 0, interval: 90)] {
    missed = assess(venue, day, Filters {})
    expect missed.verdict() == :near_miss and missed.wet.interval is none
  }
}

test "a shorter interval wins over a lower cost" {
  marquee = tent("Marquee", (0, 100, 100, 0), reset: (0, 20, 0), fee: 1500)
  hall = room("Hall", (100, 0, 100, 0), reset: (0, 50, 0))
  venue = venue_of([hall, marquee, room("Cellar", (0, 0, 0, 100)), porch])
  day = sample_day(80, drinks: 10, interval: 90)
  dear = assess(venue, day, Filters {})
  expect (dear.wet.delay(), dear.cost()) == (0, 4500)
  cheap = assess(venue, day, Filters { budget: 3000 })
  expect (cheap.wet.delay(), cheap.cost()) == (40, 3000)
}

test "of two late resets, the interval mends the worse and the other is an obstacle" {
  hall = room("Hall", (100, 0, 100, 100), reset: (0, 30, 50))
  found = assess(venue_of([hall, porch]), sample_day(80, drinks: 0, interval: 90), Filters {})
  expect found.obstacles == [:snag(Snag { stage: :dinner, fault: :resetting })]
  expect found.wet.interval == Interval { before: :dancing, minutes: 50, space: porch }
}

test "of two backups at one price, it takes the later call, and then the one without steps" {
  (loft, annex) = (room("Loft", (0, 100, 0, 0), steps: 12), room("Annex", (0, 100, 0, 0)))
  (other, chosen) = each((Space { ..annex, notice: 24 }, "Loft"), (annex, "Annex"))
  for spaces in [[barn, loft, other], [barn, other, loft]] {
    expect assess(venue_of(spaces), sample_day(100), Filters {}).wet.drinks.name == chosen
  }
}
