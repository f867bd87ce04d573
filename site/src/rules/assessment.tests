import ../catalog/spaces { outdoors, room, tent }
import ./obstacle { Snag }
import ./samples { barn, day_for, lawn, porch, venue_of }

fn route(plan: Plan) -> Text { Stage.all.map(stage => plan.at(stage).name).join(", ") }

test "the barn works in the sun, and its one obstacle in the rain is the reset" {
  found = assess(venue_of([lawn, barn]), day_for(100), Filters {})
  expect route(found.dry()) == "Lawn, Lawn, Barn, Barn"
  expect route(found.wet) == "Barn, Barn, Barn, Barn"
  expect found.obstacles == [:snag(Snag { stage: :dinner, fault: :resetting })]
  expect found.verdict() == :near_miss
}

test "of two ways to miss, the milder is reported" {
  found = assess(venue_of([lawn, barn, porch]), day_for(82), Filters {})
  expect found.obstacles == [:snag(Snag { stage: :drinks, fault: :too_small })]
}

test "a snag and a filter together rule a venue out" {
  found = assess(venue_of([lawn, barn]), day_for(100), Filters { budget: 2999 })
  expect found.obstacles == [:snag(Snag { stage: :dinner, fault: :resetting }), :over_budget]
  expect found.verdict() == :ruled_out
}

test "the cheapest backup that meets the filters is the one that's quoted" {
  marquee = tent("Marquee", (0, 100, 0, 0), fee: 1500, notice: 72)
  venue = venue_of([barn, marquee, room("Loft", (0, 100, 0, 0), steps: 12, fee: 200)])
  cheap = assess(venue, day_for(100), Filters {})
  expect (cheap.wet.drinks.name, cheap.cost(), cheap.notice()) == ("Loft", 3200, 2)
  level = assess(venue, day_for(100), Filters { is_step_free: true })
  expect (level.wet.drinks.name, level.cost(), level.notice()) == ("Marquee", 4500, 72)
}

test "a step-free dry day stays off a terrace that has steps" {
  venue = venue_of([barn, porch, outdoors("Terrace", (0, 200, 0, 0), steps: 3)])
  expect assess(venue, day_for(80), Filters {}).dry().drinks.name == "Terrace"
  expect assess(venue, day_for(80), Filters { is_step_free: true }).dry().drinks.name == "Porch"
}

test "a near miss's dry day doesn't get round its snag by steps that she ruled out" {
  venue = venue_of([barn, outdoors("Terrace", (200, 200, 0, 0), steps: 3)])
  expect route(assess(venue, day_for(80), Filters {}).dry()) == "Terrace, Terrace, Barn, Barn"
  level = assess(venue, day_for(80), Filters { is_step_free: true })
  expect (level.verdict(), route(level.dry())) == (:near_miss, "Barn, Barn, Barn, Barn")
}

test "a near miss's dry day doesn't get round its snag by a space that isn't in the quote" {
  garden = each(Space { ..lawn, fee: 500 }, Space { ..lawn, notice: 48 })
  found = assess(venue_of([barn, garden]), day_for(80), Filters { budget: 3000, notice: 2 })
  expect (found.verdict(), found.cost(), found.notice()) == (:near_miss, 3000, 2)
  expect route(found.dry()) == "Barn, Barn, Barn, Barn"
}

test "a dry day that can't fit everyone leaves out as few as it can, even if that's indoors" {
  venue = venue_of([barn, porch, outdoors("Yard", (0, 70, 0, 0))])
  expect assess(venue, day_for(82), Filters {}).dry().drinks == porch
}
