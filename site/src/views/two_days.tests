import test_tabs { css, open_tab }

with test_tabs

test "the itinerary gives each stage's room, and every time follows the start" {
  tab = open_tab("/venues/8")
  tab.type("Starts at", "11:30")
  expect tab.texts(css(".wet-day .times"))
    == ["11:30–12:00", "12:00–13:30", "13:30–16:00", "16:00–19:30"]
  expect tab.texts(css(".wet-day .itinerary .detail")) == [
    "Roofed · holds 140",
    "Roofed · holds 125 · 14 steps",
    "Roofed · holds 130 · 1 h reset from 12:00",
    "Roofed · holds 130 · 14 steps · 30 min reset from 13:30",
  ]
  expect tab.texts(css(".dry-day .itinerary .detail")) == [
    "Open air · holds 150",
    "Open air · holds 160",
    "Roofed · holds 130",
    "Roofed · holds 130 · 14 steps",
  ]
  expect tab.texts(css(".wet-day .hours span")) == ["11:30", "13:30", "15:30", "17:30", "19:30"]
  expect tab.texts(css(".now")) == ["11:30"]
  expect tab.attribute("Time of day", "aria-valuetext") == "11:30"
}

test "a missing roof spoils the wet day alone" {
  tab = open_tab("/venues/13")
  expect tab.texts(css(".wet-day .stage-dancing .snag"))
    == ["The Poolside is needed for dancing, and has no roof."]
  for mark in [".snag", ".spoiled.stage-dancing", ".rain"] {
    expect (tab.count(css(".dry-day {mark}")), tab.count(css(".wet-day {mark}"))) == (0, 1)
  }

  expect tab.texts(css(".wet-day .lane.open-air .stay")) == ["Dancing"]
}

test "the pier head is somewhere to stand on the dry day, but not on the wet one" {
  tab = open_tab("/venues/14")
  tab.type("Guests", "200")
  tab.type("Drinks minutes", "0")
  need = "The Pavilion needs 1 h 15 min to reset for dinner"
  expect tab.texts(css(".dry-day .snag")) == ["{need}, and is in use until that’s due to start."]
  expect tab.texts(css(".wet-day .snag")) == ["{need}, leaving 200 guests with nowhere to stand."]

  tab.type("Drinks minutes", "20")
  expect tab.texts(css(".dry-day .snag")) == ["{need}, and stands empty for only 20 min."]
  expect tab.texts(css(".wet-day .stage-dinner .snag"))
    == ["{need}, and stands empty for only 20 min, leaving 200 guests with nowhere to stand."]
}
