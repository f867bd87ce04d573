import ./samples { barn, day_for, lawn, porch, venue_of }

test "the rain cuts a venue down to its backup room" {
  venue = venue_of([lawn, barn, porch])
  expect brochure_capacity(venue, day_for(120)) == 100
  expect wet_capacity(venue, day_for(120)) == 80
  expect wet_capacity(venue, day_for(120, drinks: 45)) == 0
}
