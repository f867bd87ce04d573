import ../rules/assessment { assess }
import ../rules/capacity { brochure_capacity }
import ../rules/filters { Filters }
import ../rules/obstacle { snags_in }
import ../rules/samples { day_for }

test "entries are numbered in order, and no name is used twice" {
  expect Set.of(venues.map(venue => venue.name)).size == venues.size
  for at, venue in venues {
    expect venue.number == at + 1
    expect Set.of(venue.spaces.map(space => space.name)).size == venue.spaces.size
  }
}

test "every brochure is true on an ordinary dry day" {
  for venue in venues {
    day = day_for(brochure_capacity(venue, day_for(1)))
    expect (venue.name, snags_in(assess(venue, day, Filters {}).dry(), day, :dry).size)
      == (venue.name, 0)
  }
}
