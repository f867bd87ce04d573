import ./catalog/spaces { outdoors, room }
import ./rules/assessment { assess }
import ./rules/filters { Filters }
import ./rules/samples { sample_day, venue_of }

test "two flights of different lengths are both given" {
  hall = room("Hall", (100, 100, 100, 100), steps: 1)
  venue = venue_of([hall, outdoors("Roof", (0, 100, 0, 0), steps: 9)])
  found = assess(venue, sample_day(100), Filters {})
  expect venue_access(found.wet, found.dry(), found.day) == "1 step in rain, 9 steps if dry"
}
