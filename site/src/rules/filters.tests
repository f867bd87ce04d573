import ../catalog/spaces { room, tent }
import ./samples { barn, sample_day, lawn, venue_of }

const cellar = room("Cellar", (0, 100, 0, 0), steps: 9)
const marquee = tent("Marquee", (0, 100, 0, 0), fee: 1500, notice: 72)

test "steps to a backup room rule a venue out, but steps to an unused room don't" {
  filters = Filters { is_step_free: true }
  expect is_match(venue_of([barn, lawn, cellar]), sample_day(100), Filters {})
  expect not is_match(venue_of([barn, lawn, cellar]), sample_day(100), filters)
  expect is_match(venue_of([barn, lawn, cellar, marquee]), sample_day(100), filters)
}

test "the budget and the notice have to cover the backup room" {
  venue = venue_of([barn, lawn, marquee])
  expect is_match(venue, sample_day(100), Filters { budget: 4500, notice: 72 })
  expect not is_match(venue, sample_day(100), Filters { budget: 4499 })
  expect not is_match(venue, sample_day(100), Filters { notice: 71 })
}

test "one plan has to meet all the filters at once" {
  venue = venue_of([barn, cellar, marquee])
  expect is_match(venue, sample_day(100), Filters { budget: 3000 })
  expect is_match(venue, sample_day(100), Filters { is_step_free: true })
  expect not is_match(venue, sample_day(100), Filters { budget: 3000, is_step_free: true })
}

test "a room that's used all day is paid for once" {
  venue = venue_of([room("Hall", (90, 90, 90, 90), fee: 500)])
  expect is_match(venue, sample_day(90), Filters { budget: 3500 })
  expect not is_match(venue, sample_day(90), Filters { budget: 3499 })
}

test "a choice replaces its own filter and leaves the others" {
  filters = Filters { district: :corve, budget: 5000 }.choosing(:district(:fells))
  expect filters == Filters { district: :fells, budget: 5000 }
  expect filters.has(:notice(none)) and not filters.has(:budget(none))
}
