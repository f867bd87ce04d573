import ../planner { opening_day }
import ../rules/assessment { assess }
import ../rules/capacity { paper_capacity }
import ../rules/filters { Filters }
import ../rules/obstacle { snags_in }
import ../rules/results { search }
import ../rules/samples { sample_day }

test "entries are numbered in order, and no name is used twice" {
  expect Set.of(venues.map(venue => venue.name)).size == venues.size
  for at, venue in venues {
    expect venue.number == at + 1
    expect Set.of(venue.spaces.map(space => space.name)).size == venue.spaces.size
  }
}

test "every brochure is true on an ordinary dry day" {
  for venue in venues {
    day = sample_day(paper_capacity(venue, sample_day(1)))
    expect (venue.name, snags_in(assess(venue, day, Filters {}).dry(), day, :dry).size)
      == (venue.name, 0)
  }
}

test "an ordinary wedding meets the catches that the entries were written to have" {
  results = search(venues, opening_day, Filters {})
  expect results.near_misses.map(found => found.venue.number)
    == [1, 5, 7, 12, 13, 16, 18, 31, 33, 37]
  expect results.ruled_out.map(found => found.venue.number) == [6, 9, 21, 22, 24, 28, 35, 39, 41]
  expect results.passes.size == 23
}
