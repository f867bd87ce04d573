import ../catalog/spaces { room, tent }
import ./samples { barn, day_for, lawn, porch, venue_of }

test "the rain cuts a venue down to its backup room" {
  venue = venue_of([lawn, barn, porch])
  expect paper_capacity(venue, day_for(120)) == 100
  expect wet_capacity(venue, day_for(120), Filters {}) == 80
  expect wet_capacity(venue, day_for(120, drinks: 45), Filters {}) == 0
}

test "each filter but the district takes its rooms out of the count" {
  venue = venue_of([
    barn,
    porch,
    room("Annex", (0, 85, 0, 0), fee: 200),
    room("Loft", (0, 90, 0, 0), steps: 12, fee: 200),
    tent("Marquee", (0, 95, 0, 0), fee: 1500, notice: 72),
  ])
  (filters, most) = each(
    (Filters { district: :fells }, 95),
    (Filters { notice: 71 }, 90),
    (Filters { notice: 71, is_step_free: true }, 85),
    (Filters { budget: 3199 }, 80),
    (Filters { notice: 1 }, 0),
  )
  expect wet_capacity(venue, day_for(120), filters) == most
}

test "a waiting space that's too small for her guests still counts for a shorter list" {
  day = day_for(120, drinks: 0, interval: 60)
  expect wet_capacity(venue_of([lawn, barn, porch]), day, Filters {}) == 80
}
