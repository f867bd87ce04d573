import ../catalog/spaces { room, tent }
import ./samples { barn, sample_day, lawn, porch, venue_of }

test "the rain cuts a venue down to its backup room" {
  venue = venue_of([lawn, barn, porch])
  expect paper_capacity(venue, sample_day(120)) == 100
  expect wet_capacity(venue, sample_day(120), Filters {}) == 80
  expect wet_capacity(venue, sample_day(120, drinks: 45), Filters {}) == 0
}

test "each filter but the district takes its rooms out of the count" {
  venue = venue_of([
    barn,
    porch,
    room("Annex", (0, 85, 0, 0), fee: 200),
    room("Loft", (0, 90, 0, 0), steps: 12, fee: 200),
    tent("Marquee", (0, 95, 0, 0), fee: 1500, notice: 72),
  ])
  (filters, most) = each(
    (Filters { district: :fells }, 95),
    (Filters { notice: 71 }, 90),
    (Filters { notice: 71, is_step_free: true }, 85),
    (Filters { budget: 3199 }, 80),
    (Filters { notice: 1 }, 0),
  )
  expect wet_capacity(venue, sample_day(120), filters) == most
}

test "a waiting space that's too small for her guests still counts for a shorter list" {
  day = sample_day(120, drinks: 0, interval: 60)
  expect wet_capacity(venue_of([lawn, barn, porch]), day, Filters {}) == 80
}

test "each figure leaves room for the evening guests, and is never below 0" {
  (evening, on_paper, in_rain) =
    each((20, 100, 80), (21, 99, 80), (41, 79, 79), (119, 1, 1), (120, 0, 0), (999, 0, 0))
  (venue, day) = (venue_of([lawn, barn, porch]), sample_day(120, evening: evening))
  expect (paper_capacity(venue, day), wet_capacity(venue, day, Filters {})) == (on_paper, in_rain)
}

test "an interval takes room from each space that it keeps in use after they arrive" {
  (dinner, most) = each((60, 100 - 30), (59, 80 - 30))
  day = sample_day(120, drinks: 0, dinner: dinner, interval: 60, evening: 30)
  venue = venue_of([barn, porch])
  expect (paper_capacity(venue, day), wet_capacity(venue, day, Filters {})) == (120 - 30, most)
}
