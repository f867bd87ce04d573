import ../catalog/spaces { outdoors }
import ./samples { barn, sample_day, lawn, porch, venue_of }

const venues = [
  Venue { ..venue_of([barn, lawn]), number: 1 },
  Venue { ..venue_of([barn, porch]), number: 2 },
  Venue { ..venue_of([outdoors("Field", (99, 99, 99, 99))]), number: 3 },
  Venue { ..venue_of([barn, porch]), number: 4, district: :fells, hire: 5000 },
]

fn numbers(found: [Assessment]) -> List<Int> { found.map(one => one.venue.number) }

test "venues are sorted by how many obstacles they have" {
  results = search(venues, sample_day(80), Filters { budget: 4000 })
  expect numbers(results.passes) == [2]
  expect numbers(results.near_misses) == [1, 4]
  expect numbers(results.ruled_out) == [3]
  expect search([], sample_day(80), Filters {}) == Results {}
}

test "an option's count keeps the other filters, and drops its own filter's present choice" {
  filters = Filters { budget: 4000 }
  expect count_for(:district(:fells), venues, sample_day(80), filters) == 0
  expect count_for(:budget(5000), venues, sample_day(80), filters) == 2
}

test "a district leaves the other districts' venues out of all three lists" {
  fells = search(venues, sample_day(80), Filters { district: :fells, budget: 4000 })
  expect numbers(fells.near_misses) == [4] and fells.total() == 1
  corve = search(venues, sample_day(80), Filters { district: :corve })
  expect numbers(corve.passes) == [2]
  expect numbers(corve.near_misses) == [1]
  expect numbers(corve.ruled_out) == [3]
  expect search(venues, sample_day(80), Filters { district: :minster }) == Results {}
}
