import ./obstacle { Snag }
import ./samples { barn, lawn, route, sample_day, venue_of }

test "the barn works in the sun, and its one obstacle in the rain is the reset" {
  found = assess(venue_of([lawn, barn]), sample_day(100), Filters {})
  expect route(found.dry()) == "Lawn, Lawn, Barn, Barn"
  expect route(found.wet) == "Barn, Barn, Barn, Barn"
  expect found.obstacles == [:snag(Snag { stage: :dinner, fault: :resetting })]
  expect found.verdict() == :near_miss
}

test "a snag and a filter together rule a venue out" {
  found = assess(venue_of([lawn, barn]), sample_day(100), Filters { budget: 2999 })
  expect found.obstacles == [:snag(Snag { stage: :dinner, fault: :resetting }), :over_budget]
  expect found.verdict() == :ruled_out
}
