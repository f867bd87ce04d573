import ./samples { barn, sample_day, porch }

const via_porch = Plan { ceremony: barn, drinks: porch, dinner: barn, dancing: barn }

test "the guests wait from when dinner is due until the barn is ready" {
  day = sample_day(90, drinks: 45)
  scenes = [29, 30, 74, 75, 89, 90].map(minute => scene_at(minute, via_porch, day))
  expect scenes.map(scene => scene.inside) == [90, 80, 80, 0, 0, 90]
  expect scenes.map(scene => scene.being_reset.has(barn)) == [false, true, true, true, true, false]
}

test "a stage that's shorter than its wait is lost altogether" {
  slot = slot_for(via_porch, sample_day(80, drinks: 10, dinner: 20), :dinner)
  expect slot.wait == Span { from: 40, to: 60 } and slot.stay.is_empty()
}
