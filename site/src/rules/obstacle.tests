import ./samples { barn, day_for, lawn, porch }

// The claim that the mildest miss is reported shares this measure with the code.
test "a snag weighs the guests that it affects times the minutes that it lasts" {
  day = day_for(90, drinks: 45)
  indoors = Plan { ceremony: barn, drinks: porch, dinner: barn, dancing: barn }
  outdoors = Plan { ..indoors, ceremony: lawn }
  expect Snag { stage: :drinks, fault: :too_small }.disruption(indoors, day) == 10 * 45
  expect Snag { stage: :dinner, fault: :resetting }.disruption(indoors, day) == 90 * 15
  expect Snag { stage: :ceremony, fault: :no_cover }.disruption(outdoors, day) == 90 * 30
}

test "a reset that outlasts dinner is one snag, and isn't counted again for the dancing" {
  plan = Plan { ceremony: barn, drinks: barn, dinner: barn, dancing: barn }
  expect snags_in(plan, day_for(90, dinner: 20), :wet)
    == [Snag { stage: :dinner, fault: :resetting }]
}
