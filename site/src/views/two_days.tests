import test_tabs { BrowserTab, css, open_tab }
import ../browsing { Search, choose, opening_day_with, ruling }

with test_tabs

test "the itinerary gives each stage's room, and every time follows the start" {
  tab = open_tab("/venues/8")
  tab.type("Starts at", "11:30")
  expect tab.texts(css(".wet-day .times"))
    == ["11:30–12:00", "12:00–13:30", "13:30–16:00", "16:00–19:30"]
  expect tab.texts(css(".wet-day .itinerary .detail")) == [
    "Roofed · holds 140",
    "Roofed · holds 125 · 14 steps",
    "Roofed · holds 130 · 1 h reset from 12:00",
    "Roofed · holds 130 · 14 steps · 30 min reset from 13:30",
  ]
  expect tab.texts(css(".dry-day .itinerary .detail")) == [
    "Open air · holds 150",
    "Open air · holds 160",
    "Roofed · holds 130",
    "Roofed · holds 130 · 14 steps",
  ]
  expect tab.texts(css(".wet-day .hours span")) == ["11:30", "13:30", "15:30", "17:30", "19:30"]
  expect tab.texts(css(".now")) == ["11:30"]
  expect tab.attribute("Time of day", "aria-valuetext") == "11:30"
}

test "a missing roof spoils the wet day alone" {
  tab = open_tab("/venues/13")
  expect tab.texts(css(".wet-day .stage-dancing .snag"))
    == ["The Poolside is needed for dancing, and has no roof."]
  for mark in [".snag", ".spoiled.stage-dancing", ".rain"] {
    expect (tab.count(css(".dry-day {mark}")), tab.count(css(".wet-day {mark}"))) == (0, 1)
  }

  expect tab.texts(css(".wet-day .lane.open-air .stay")) == ["Dancing"]
}

test "the pier head is somewhere to stand on the dry day, but not on the wet one" {
  tab = open_tab("/venues/14")
  tab.type("Guests", "200")
  tab.type("Drinks minutes", "0")
  need = "The Pavilion needs 1 h 15 min to reset for dinner"
  expect tab.texts(css(".dry-day .snag")) == ["{need}, and is in use until that’s due to start."]
  expect tab.texts(css(".wet-day .snag")) == ["{need}, leaving 200 guests with nowhere to stand."]

  tab.type("Drinks minutes", "20")
  expect tab.texts(css(".dry-day .snag")) == ["{need}, and stands empty for only 20 min."]
  expect tab.texts(css(".wet-day .stage-dinner .snag"))
    == ["{need}, and stands empty for only 20 min, leaving 200 guests with nowhere to stand."]
}

fn itinerary(tab: BrowserTab, weather: Str) -> List<Text> {
  (times, rooms) =
    (tab.texts(css(".{weather}-day .times")), tab.texts(css(".{weather}-day .itinerary b")))
  List.filled_by(times.size, at => "{times[at]} {rooms[at]}")
}

test "each day's itinerary has its own times" {
  tab = Search { day: opening_day_with(interval: 45) }.open("/venues/16")
  expect itinerary(tab, "wet")[2..] == [
    "16:00–18:30 Dinner: Wheel Room",
    "18:30–19:10 Interval: Granary",
    "19:10–22:40 Dancing: Wheel Room",
  ]
  expect tab.texts(css(".itinerary .stage-interval :is(.detail, .reason)"))
    == ["Roofed · holds 140", "40 min, while the Wheel Room is reset for dancing."]
  expect itinerary(tab, "dry")[2..]
    == ["16:00–18:30 Dinner: Wheel Room", "18:30–22:00 Dancing: Mill Island"]

  choose(open_tab("/"), "Step-free throughout")
  expect itinerary(tab, "dry") == itinerary(tab, "wet")
  expect itinerary(tab, "dry")[3] == "18:30–19:10 Interval: Granary"
}

test "an interval can follow a stage that isn't held" {
  tab = Search { day: opening_day_with(interval: 90) }.open("/venues/32")
  tab.type("Drinks minutes", "0")
  expect itinerary(tab, "wet") == [
    "14:00–14:30 Ceremony: Livery Hall",
    "14:30–15:55 Interval: Awning Court",
    "15:55–18:25 Dinner: Livery Hall",
    "18:25–21:55 Dancing: Livery Hall",
  ]
}

test "the stable block's reset waits until the guests have left it" {
  tab = Search { day: opening_day_with(interval: 15) }.open("/venues/7")
  expect itinerary(tab, "wet")[2..4]
    == ["16:00–16:15 Interval: Stable Block", "16:15–18:45 Dinner: Saloon"]
  expect tab.texts(css(".wet-day .stage-dancing .detail"))
    == ["Roofed · holds 190 · 40 min reset from 16:15"]
  for (minute, closed) in [
    (120, "Saloon"), (134, "Saloon"), (135, "Stable Block"), (174, "Stable Block"), (175, ""),
  ] {
    tab.type("Time of day", "{minute}")
    expect tab.texts(css(".wet-day .being-reset .space-name")).join(", ") == closed
  }
}

test "the dry day finishes later if the only space to wait in has no roof" {
  tab = Search { day: opening_day_with(interval: 90) }.open("/venues/14")
  tab.type("Guests", "200")
  tab.type("Drinks minutes", "0")
  expect itinerary(tab, "dry")[1] == "14:30–15:45 Interval: Pier Head"
  tab.type("Time of day", "464")
  expect tab.texts(css(".now, figcaption"))
    == ["21:44", "Dancing · Pavilion · 200 guests", "The day is over"]
}

test "the latest start takes both days past midnight" {
  tab = open_tab("/")
  tab.type("Starts at", "19:00")
  choose(tab, "Up to 45 min")
  tab.click("Corve Watermill")
  expect ruling(tab)
    == ["Passes for 120 guests", "40 min interval in the Granary. The wet day finishes at 03:40."]
  expect itinerary(tab, "wet")[3] == "23:30–00:10 Interval: Granary"
  expect itinerary(tab, "dry")[3] == "23:30–03:00 Dancing: Mill Island"
  expect tab.texts(css(".length.stage-dancing small")) == ["23:30–03:00"]
}
