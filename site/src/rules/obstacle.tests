import ../catalog/spaces { room }
import ./plan { Interval }
import ./samples { barn, sample_day, lawn, porch }

// The claim that the mildest miss is reported shares this measure with the code.
test "a snag weighs the guests that it affects times the minutes that it lasts" {
  day = sample_day(90, drinks: 45)
  indoors = Plan { ceremony: barn, drinks: porch, dinner: barn, dancing: barn }
  outdoors = Plan { ..indoors, ceremony: lawn }
  expect Snag { stage: :drinks, fault: :too_small }.disruption(indoors, day) == 10 * 45
  expect Snag { stage: :dinner, fault: :resetting }.disruption(indoors, day) == 90 * 15
  expect Snag { stage: :ceremony, fault: :no_cover }.disruption(outdoors, day) == 90 * 30
}

test "evening guests weigh only once they've arrived" {
  // The interval makes the last 15 minutes of dinner theirs too.
  interval = Interval { before: :dinner, minutes: 15, space: porch }
  plan = Plan { ceremony: barn, drinks: porch, dinner: barn, dancing: barn, interval }
  (guests, fault, stage, weight) = each(
    (90, Fault.too_small, Stage.dancing, 10 * 180),
    (90, Fault.too_small, Stage.dinner, 30 * 15),
    (110, Fault.too_small, Stage.dinner, 10 * 105 + 50 * 15),
    (90, Fault.no_cover, Stage.dinner, 90 * 105 + 130 * 15),
  )
  day = sample_day(guests, drinks: 45, evening: 40)
  expect Snag { stage, fault }.disruption(plan, day) == weight
}

test "a late reset keeps the evening guests waiting for the dancing, but not for dinner" {
  hall = room("Hall", (100, 100, 100, 100), reset: (0, 60, 30))
  plan = Plan { ceremony: hall, drinks: hall, dinner: hall, dancing: hall }
  day = sample_day(50, dinner: 20, evening: 40)
  expect Snag { stage: :dinner, fault: :resetting }.disruption(plan, day) == 50 * 60
  expect Snag { stage: :dancing, fault: :resetting }.disruption(plan, day) == 90 * 30
}

test "a reset that outlasts dinner is one snag, and isn't counted again for the dancing" {
  plan = Plan { ceremony: barn, drinks: barn, dinner: barn, dancing: barn }
  expect snags_in(plan, sample_day(90, dinner: 20), :wet)
    == [Snag { stage: :dinner, fault: :resetting }]
}
