// Allowing an interval for a reset, on each screen.
import test_tabs { BrowserTab, css, open_tab, wait }
import ./browsing { Search, choose, opening_day_with, ruling }

with test_tabs

const passes = "Passes for 120 guests"
const near_miss = "Near miss for 120 guests"
const in_the_granary = "40 min interval in the Granary. The wet day finishes at 22:40."

test "the results, the shortlist and the entry give the watermill's interval" {
  tab = open_tab("/")
  choose(tab, "Up to 30 min")
  expect tab.texts(css("#near-misses .venue-link")).has("Corve Watermill")
  choose(tab, "Up to 45 min")
  expect tab.texts(
    css("tr:has([href='/venues/16']) :is(.route, .interval-note, .figures b, .cost)")
  ) == ["Granary → Wheel Room → Granary → Wheel Room", in_the_granary, "130", "£3,800"]
  expect tab.count(css("#passes .interval-note")) == 3

  for name in ["Aldermere Hall", "Corve Watermill"] { tab.click("Shortlist {name}") }
  tab.click("Shortlist (2)")
  expect tab.texts(css(".topic-interval > *"))
    == ["No interval", "The same if dry", in_the_granary, "If dry: No interval"]
  tab.click("Corve Watermill")
  expect ruling(tab) == [passes, in_the_granary]
}

test "the stable block needs its whole reset after the guests have waited in it" {
  tab = Search { day: opening_day_with(interval: 15) }.open("/venues/7")
  note = "15 min interval in the Stable Block. The wet day finishes at"
  expect ruling(tab) == [passes, "{note} 22:15."]
  tab.type("Drinks minutes", "89")
  expect ruling(tab)[0] == near_miss
  tab.type("Drinks minutes", "90")
  tab.type("Dinner minutes", "40")
  expect ruling(tab) == [passes, "{note} 20:25."]
  tab.type("Dinner minutes", "39")
  for option in ["Up to 15 min", "Up to 90 min"] {
    choose(open_tab("/"), option)
    expect ruling(tab) == [
      near_miss,
      "The Stable Block needs 40 min to reset for dancing, and stands empty for only 39 min.",
      "{note} 20:24.",
    ]
  }
}

test "an awning that's booked just for the interval counts in the figures and the filters" {
  tab = Search { day: opening_day_with(interval: 90) }.open("/venues/32")
  tab.type("Drinks minutes", "0")
  note = "1 h 25 min interval in the Awning Court. The wet day finishes at 21:55."
  expect ruling(tab) == [passes, note]
  expect tab.texts(css(".figure")) == ["135 guests", "£4,950", "3 hours ahead", "Step-free"]
  expect tab.is_visible("Awning Court £850")

  choose(open_tab("/"), "2 hours ahead")
  expect ruling(tab) == [near_miss, "The Awning Court has to be called for 3 hours ahead.", note]
  expect tab.texts(css(".figures dd"))[..3]
    == ["0 guests", "With your timings and filters.", "135 without your filters"]
}

test "the steps to a waiting space count" {
  tab = Search { day: opening_day_with(interval: 60) }.open("/venues/8")
  for stage in ["Drinks", "Dancing"] { tab.type("{stage} minutes", "0") }
  note = "1 h interval in the Sail Loft. The wet day finishes at 18:00."
  expect ruling(tab) == [passes, note] and tab.texts(css(".figure"))[3] == "14 steps"
  choose(open_tab("/"), "Step-free throughout")
  expect ruling(tab) == [near_miss, "The wet day has 14 steps to the Sail Loft.", note]
}

test "the tithe barn has no interval, since it has no other roof" {
  tab = Search { day: opening_day_with(interval: 90) }.open("/venues/1")
  expect ruling(tab) == [
    near_miss,
    "The Tithe Barn needs 1 h to reset for dinner, leaving 120 guests with nowhere to stand.",
  ]
}

fn itinerary(tab: BrowserTab, weather: Str) -> List<Text> {
  (times, rooms) =
    (tab.texts(css(".{weather}-day .times")), tab.texts(css(".{weather}-day .itinerary b")))
  List.filled_by(times.size, at => "{times[at]} {rooms[at]}")
}

test "each day's itinerary has its own times" {
  tab = Search { day: opening_day_with(interval: 45) }.open("/venues/16")
  expect itinerary(tab, "wet")[2..] == [
    "16:00–18:30 Dinner: Wheel Room",
    "18:30–19:10 Interval: Granary",
    "19:10–22:40 Dancing: Wheel Room",
  ]
  expect tab.texts(css(".itinerary .stage-interval :is(.detail, .reason)"))
    == ["Roofed · holds 140", "40 min, while the Wheel Room is reset for dancing."]
  expect itinerary(tab, "dry")[2..]
    == ["16:00–18:30 Dinner: Wheel Room", "18:30–22:00 Dancing: Mill Island"]

  choose(open_tab("/"), "Step-free throughout")
  expect itinerary(tab, "dry") == itinerary(tab, "wet")
  expect itinerary(tab, "dry")[3] == "18:30–19:10 Interval: Granary"
}

test "an interval can follow a stage that isn't held" {
  tab = Search { day: opening_day_with(interval: 90) }.open("/venues/32")
  tab.type("Drinks minutes", "0")
  expect itinerary(tab, "wet") == [
    "14:00–14:30 Ceremony: Livery Hall",
    "14:30–15:55 Interval: Awning Court",
    "15:55–18:25 Dinner: Livery Hall",
    "18:25–21:55 Dancing: Livery Hall",
  ]
}

test "the stable block's reset waits until the guests have left it" {
  tab = Search { day: opening_day_with(interval: 15) }.open("/venues/7")
  expect itinerary(tab, "wet")[2..4]
    == ["16:00–16:15 Interval: Stable Block", "16:15–18:45 Dinner: Saloon"]
  expect tab.texts(css(".wet-day .stage-dancing .detail"))
    == ["Roofed · holds 190 · 40 min reset from 16:15"]
  for (minute, closed) in [
    (120, "Saloon"), (134, "Saloon"), (135, "Stable Block"), (174, "Stable Block"), (175, ""),
  ] {
    tab.type("Time of day", "{minute}")
    expect tab.texts(css(".wet-day .being-reset .space-name")).join(", ") == closed
  }
}

// The browser moves a property to the end of the style when it changes.
fn properties(style: Str) -> List<Text> {
  style.split(';').list().map(part => copy part.trim()).sorted()
}

test "the interval is drawn as planned, on charts that share a scale" {
  // The wet day lasts 500 minutes, so each is 0.2%. The granary is the second lane.
  tab = Search { day: opening_day_with(interval: 45) }.open("/venues/16")
  tab.type("Dancing minutes", "190")
  tab.type("Time of day", each("270", "309"))
  expect tab.texts(css("figcaption"))
    == ["Dancing · Mill Island · 120 guests", "Interval · Granary · 120 guests"]
  expect tab.count(css(".wet-day svg.stage-interval .guest")) == 120
  expect tab.count(css(".stranded, .no-room, .wait, .spoiled, .snag, .obstacle")) == 0
  expect tab.is_visible("A planned interval")
  for (bar, style) in [
    (".wet-day .lane:nth-child(2) .stage-interval .stay", "left: 54%; width: 8%;"),
    (".wet-day .stage-dancing .stay", "left: 62%; width: 38%;"),
    (".dry-day .stage-dancing .stay", "left: 54%; width: 38%;"),
    (".wet-day .move:nth-of-type(3)", "left: 54%; top: 39px; height: 26px;"),
    (".wet-day .move:nth-of-type(4)", "left: 62%; top: 39px; height: 26px;"),
  ] {
    expect properties(tab.attribute(css(bar), "style") else "") == properties(style)
  }
}

test "the clock runs to the later finish, and the stage buttons follow the wet day" {
  tab = Search { day: opening_day_with(interval: 45) }.open("/venues/16")
  pressed = css(".segmented [aria-pressed=true]")
  tab.click(css(".player button", text: "Dancing"))
  expect tab.texts(css(".now")) == ["19:10"]
  tab.type("Time of day", "309")
  expect tab.count(pressed) == 0
  tab.type("Time of day", "500")
  expect tab.texts(css(".now, figcaption"))
    == ["22:20", "The day is over", "Dancing · Wheel Room · 120 guests"]
  expect tab.texts(pressed) == ["Dancing"] and tab.count(css(".dry-day :is(.guest, .no-room)")) == 0
  tab.click("Play the day")
  wait(30s)
  expect tab.texts(css(".now")) == ["22:39"] and tab.is_visible("Play the day")
}

test "the dry day finishes later if the only space to wait in has no roof" {
  tab = Search { day: opening_day_with(interval: 90) }.open("/venues/14")
  tab.type("Guests", "200")
  tab.type("Drinks minutes", "0")
  expect itinerary(tab, "dry")[1] == "14:30–15:45 Interval: Pier Head"
  tab.type("Time of day", "464")
  expect tab.texts(css(".now, figcaption"))
    == ["21:44", "Dancing · Pavilion · 200 guests", "The day is over"]
}

test "a reset that's still late after the interval is shown at its new time" {
  tab = Search { day: opening_day_with(interval: 15) }.open("/venues/7")
  tab.type("Dinner minutes", "39")
  expect tab.texts(css(".now, .wet-day figcaption"))
    == ["16:54", "Dancing is due · Saloon · 120 guests waiting for the Stable Block"]
}

test "trying an interval chooses the smallest option that allows it, and can be undone" {
  (limit, option) = each((0, "None"), (30, "Up to 30 min"))
  tab = Search { day: opening_day_with(interval: limit) }.open("/venues/16")
  tab.click("Try that")
  expect tab.is_visible("Interval for a reset went from “{option}” to “Up to 45 min”.")
  expect tab.texts(css(".allowed")) == ["Interval for a reset: Up to 45 min"]
  expect ruling(tab) == [passes, in_the_granary]
  tab.type("Dinner minutes", "160")
  tab.click("Undo")
  tab.reload()
  expect tab.texts(css(".allowed")) == ["Interval for a reset: {option}"]
  expect ruling(tab)[0] == near_miss and tab.value("Dinner minutes") == "160"
}
