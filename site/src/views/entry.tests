import test_tabs { BrowserTab, css, open_tab }
import ../browsing { Search, choose, opening_day_with, ruling }

with test_tabs

test "the barn's entry shows the dry day working and the wet day failing" {
  tab = open_tab("/")
  tab.click("Abbotsleigh Tithe Barn")
  expect tab.texts(css(".ruling h2")) == ["Near miss for 120 guests"]
  expect tab.texts(css(".dry-day .itinerary b"))
    == ["Ceremony: Orchard", "Drinks: Orchard", "Dinner: Tithe Barn", "Dancing: Tithe Barn"]
  expect tab.texts(css(".wet-day .itinerary b"))[..2]
    == ["Ceremony: Tithe Barn", "Drinks: Tithe Barn"]
  expect tab.count(css(".dry-day .snag")) == 0
  expect tab.texts(css(".wet-day .stage-dinner .snag"))
    == ["The Tithe Barn needs 1 h to reset for dinner, leaving 120 guests with nowhere to stand."]
  expect tab.texts(css(".wet-day .stage-dinner .detail"))
    == ["Roofed · holds 160 · 1 h reset from 16:00"]
}

test "an entry says when it's only the filters that stand in the way" {
  tab = open_tab("/")
  choose(tab, "Step-free throughout")
  tab.click("Harcourt Manor")
  expect tab.is_visible("It can work in the rain, but not within your filters.")
  expect tab.texts(css(".obstacle")) == ["The wet day has 22 steps to the Music Room."]
  tab.click("Clear filters")
  expect tab.texts(css(".ruling h2")) == ["Passes for 120 guests"]
}

test "a step-free search keeps a near miss's dry day off the island and its steps" {
  tab = open_tab("/")
  choose(tab, "Step-free throughout")
  tab.click("Corve Watermill")
  expect tab.texts(css(".dry-day .itinerary b"))
    == ["Ceremony: Granary", "Drinks: Granary", "Dinner: Wheel Room", "Dancing: Wheel Room"]
  expect tab.is_visible("Dry day: step-free") and tab.count(css(".dry-day .snag")) == 1
  tab.click("Clear filters")
  expect tab.texts(css(".dry-day .itinerary b"))[3] == "Dancing: Mill Island"
  expect tab.is_visible("Dry day: 3 steps") and tab.count(css(".dry-day .snag")) == 0
}

test "an entry says which words are the venue's, and is colored by its verdict" {
  tab = open_tab("/venues/2")
  expect tab.texts(css(".about dd")) == [
    "“A room for every hour of the day.”",
    "True, for once. The house is large enough that nothing has to be reset.",
  ]
  for (guests, verdict) in [(200, "passes"), (201, "near_miss"), (211, "ruled_out")] {
    tab.type("Guests", "{guests}")
    expect tab.is_visible(css(".ruling.verdict-{verdict}"))
  }
}

test "with an hour of drinks, the barn and the saloon are still blamed for their resets" {
  tab = open_tab("/venues/1")
  tab.type("Drinks minutes", "60")
  expect tab.texts(css(".obstacle"))
    == ["The Tithe Barn needs 1 h to reset for dinner, leaving 120 guests with nowhere to stand."]
  tab.visit("/venues/7")
  expect tab.texts(css(".obstacle"))
    == ["The Saloon needs 1 h 45 min to reset for dinner, and stands empty for only 1 h."]
}

test "a room that her filters rule out isn't somewhere to stand" {
  // The only other cover is the Sail Loft, the Cart Barn and the Awning Court.
  (number, guests, drinks, option) = each(
    (8, 120, 45, "Step-free throughout"),
    (15, 150, 60, "Up to £4,000"),
    (32, 120, 0, "2 hours ahead"),
  )
  tab = open_tab("/")
  tab.type("Guests", "{guests}")
  tab.type("Drinks minutes", "{drinks}")
  choose(tab, option)
  tab.visit("/venues/{number}")
  expect tab.texts(css(".obstacle"))[0].ends_with("leaving {guests} guests with nowhere to stand.")
}

test "an entry labels itself, its two days, its lanes and its kinds of cover" {
  tab = open_tab("/venues/3")
  expect tab.texts(css(".eyebrow"))[0].ends_with("Entry 3 · Aldermere")
  expect (tab.texts(css(".dry-day h2")), tab.texts(css(".wet-day h2")))
    == (["Dry day"], ["Wet day"])
  expect tab.texts(css(".wet-day .lane-name"))
    == ["Rose Garden", "Vinery", "Pavilion", "Apple Store"]
  expect tab.texts(css("#schedule .detail")) == ["Open air", "Roofed", "Under canvas", "Roofed"]
}

const passes = "Passes for 120 guests"
const near_miss = "Near miss for 120 guests"

test "the stable block needs its whole reset after the guests have waited in it" {
  tab = Search { day: opening_day_with(interval: 15) }.open("/venues/7")
  note = "15 min interval in the Stable Block. The wet day finishes at"
  expect ruling(tab) == [passes, "{note} 22:15."]
  tab.type("Drinks minutes", "89")
  expect ruling(tab)[0] == near_miss
  tab.type("Drinks minutes", "90")
  tab.type("Dinner minutes", "40")
  expect ruling(tab) == [passes, "{note} 20:25."]
  tab.type("Dinner minutes", "39")
  for option in ["Up to 15 min", "Up to 90 min"] {
    choose(open_tab("/"), option)
    expect ruling(tab) == [
      near_miss,
      "The Stable Block needs 40 min to reset for dancing, and stands empty for only 39 min.",
      "{note} 20:24.",
    ]
  }
}

test "an awning that's booked just for the interval counts in the figures and the filters" {
  tab = Search { day: opening_day_with(interval: 90) }.open("/venues/32")
  tab.type("Drinks minutes", "0")
  note = "1 h 25 min interval in the Awning Court. The wet day finishes at 21:55."
  expect ruling(tab) == [passes, note]
  expect tab.texts(css(".figure")) == ["135 guests", "£4,950", "3 hours ahead", "Step-free"]
  expect tab.is_visible("Awning Court £850")

  choose(open_tab("/"), "2 hours ahead")
  expect ruling(tab) == [near_miss, "The Awning Court has to be called for 3 hours ahead.", note]
  expect tab.texts(css(".figures dd"))[..3]
    == ["0 guests", "With your timings and filters.", "135 without your filters"]
}

test "the steps to a waiting space count" {
  tab = Search { day: opening_day_with(interval: 60) }.open("/venues/8")
  for stage in ["Drinks", "Dancing"] { tab.type("{stage} minutes", "0") }
  note = "1 h interval in the Sail Loft. The wet day finishes at 18:00."
  expect ruling(tab) == [passes, note] and tab.texts(css(".figure"))[3] == "14 steps"
  choose(open_tab("/"), "Step-free throughout")
  expect ruling(tab) == [near_miss, "The wet day has 14 steps to the Sail Loft.", note]
}

test "the tithe barn has no interval, since it has no other roof" {
  tab = Search { day: opening_day_with(interval: 90) }.open("/venues/1")
  expect ruling(tab) == [
    near_miss,
    "The Tithe Barn needs 1 h to reset for dinner, leaving 120 guests with nowhere to stand.",
  ]
}

test "one evening guest is named in the singular" {
  tab = Search { day: opening_day_with(evening: 1) }.open("/venues/20")
  expect tab.texts(css(".ruling h2")) == ["Passes for 120 guests and 1 evening guest"]
}

fn expect_capacities(tab: BrowserTab, in_rain: Int, on_paper: Int) {
  expect tab.texts(css(".figure"))[0] == "{in_rain} guests"
  expect tab.texts(css("dd.on-paper"))
    == ["On paper, ignoring rain and resets, it holds {on_paper} for your stages."]
}

test "the dairy's barn takes 60 evening guests at 18:30, and not 61" {
  tab = Search { day: opening_day_with(evening: 60) }.open("/venues/20")
  expect ruling(tab) == ["Passes for 120 guests and 60 evening guests"]
  expect_capacities(tab, 120, 120)
  for (minute, time, stage, guests) in [
    (269, "18:29", "Dinner", 120), (270, "18:30", "Dancing", 180), (479, "21:59", "Dancing", 180),
  ] {
    tab.type("Time of day", "{minute}")
    caption = "{stage} · Dutch Barn · {guests} guests"
    expect tab.texts(css(".now, figcaption")) == [time, caption, caption]
    expect tab.count(css(".wet-day .guest")) == guests and tab.count(css(".stranded")) == 0
  }

  tab.type("Evening guests", "61")
  expect ruling(tab) == [
    "Near miss for 120 guests and 61 evening guests",
    "The Dutch Barn holds 180 for dancing, which leaves out 1 guest.",
  ]
  expect_capacities(tab, 119, 119)
  expect tab.texts(css(".wet-day :is(.no-room, figcaption)"))
    == ["No room for 1", "Dancing · Dutch Barn · 180 guests, and 1 left out"]
  expect tab.count(css(".wet-day .stranded")) == 1
}

test "the lido's poolside is too small on the dry day too" {
  tab = Search { day: opening_day_with(evening: 100) }.open("/venues/13")
  no_roof = "The Poolside is needed for dancing, and has no roof."
  expect ruling(tab) == ["Near miss for 120 guests and 100 evening guests", no_roof]
  expect tab.count(css(".dry-day .snag")) == 0
  expect tab.texts(css(".wet-day figcaption")) == ["Dancing · Poolside · 220 guests in the rain"]

  tab.type("Evening guests", "101")
  too_small = "The Poolside holds 220 for dancing, which leaves out 1 guest."
  expect ruling(tab) == ["Ruled out for 120 guests and 101 evening guests", too_small, no_roof]
  expect tab.texts(css(".dry-day .snag")) == [too_small]
}

// The dance floor holds 240, and the circle 210.
test "the picture house's circle has to take the evening guests while they wait for the dancing" {
  set_time_limit(120s)
  tab = Search { day: opening_day_with(interval: 45, evening: 90) }.open("/venues/33")
  expect ruling(tab) == [
    "Passes for 120 guests and 90 evening guests",
    "45 min interval in the Circle. The wet day finishes at 22:45.",
  ]
  tab.type("Time of day", "270")
  expect tab.texts(css(".now, figcaption"))
    == ["18:30", "Interval · Circle · 210 guests", "Interval · Circle · 210 guests"]

  tab.type("Evening guests", "91")
  expect ruling(tab) == [
    "Near miss for 120 guests and 91 evening guests",
    "The Auditorium needs 45 min to reset for dancing, leaving 211 guests with nowhere to stand.",
  ]
  expect tab.texts(css(".wet-day :is(.no-room, figcaption)"))
    == ["No room for 211", "Dancing is due · 211 guests waiting for the Auditorium"]
  expect_capacities(tab, 119, 149)
}

// The interval makes dinner run until 18:45. The dance floor holds 190, and the saloon 170.
test "the court's saloon has to take the evening guests for the end of a late dinner" {
  set_time_limit(120s)
  tab = Search { day: opening_day_with(interval: 15, evening: 51) }.open("/venues/7")
  note = "15 min interval in the Stable Block. The wet day finishes at 22:15."
  expect ruling(tab) == [
    "Near miss for 120 guests and 51 evening guests",
    "The Saloon holds 170 for dinner, which leaves out 1 guest "
      + "once the evening guests arrive at 18:30.",
    note,
  ]
  expect tab.texts(css(".now, .wet-day figcaption"))
    == ["18:30", "Dinner · Saloon · 170 guests, and 1 left out"]
  expect_capacities(tab, 119, 139)

  tab.type("Evening guests", "50")
  expect ruling(tab) == ["Passes for 120 guests and 50 evening guests", note]
  for (minute, caption) in [
    (269, "Dinner · Saloon · 120 guests"),
    (270, "Dinner · Saloon · 170 guests"),
    (285, "Dancing · Stable Block · 170 guests"),
  ] {
    tab.type("Time of day", "{minute}")
    expect tab.texts(css(".wet-day figcaption")) == [caption]
  }
}

test "a suggested guest count can be undone, in every tab and for good" {
  (tab, other) = (open_tab("/venues/12"), open_tab("/venues/2"))
  tab.click("Try that")
  expect tab.is_visible("Guests went from 120 to 112.")
  expect tab.texts(css(".ruling h2")) == ["Passes for 112 guests"]
  expect other.value("Guests") == "112"
  tab.click("Undo")
  expect tab.value("Guests") == "120" and other.value("Guests") == "120"
  tab.reload()
  expect tab.texts(css(".ruling h2")) == ["Near miss for 120 guests"]
}

test "Undo leaves alone what she has changed since, in either tab" {
  (tab, other) = (open_tab("/venues/7"), open_tab("/venues/2"))
  tab.click("Try that")
  expect tab.is_visible("Drinks went from 90 to 105 minutes.")
  expect tab.value("Drinks minutes") == "105"
  editor = each(tab, other)
  editor.type("Dinner minutes", "160")
  editor.type("Guests", "110")
  tab.click("Undo")
  editor.press("tab")  // Leaving a field saves the form again.
  for one in [tab, other] {
    expect ["Guests", "Drinks minutes", "Dinner minutes"].map(field => one.value(field))
      == ["110", "90", "160"]
  }
}

test "Undo works from another screen, and after she has changed the same number again" {
  tab = open_tab("/venues/12")
  tab.click("Try that")
  tab.click("All venues")
  choose(tab, "Aldermere")
  tab.type("Guests", "100")
  tab.click("Undo")
  expect tab.texts(css("#passes h2")) == ["3 of 7 venues in Aldermere pass for 120 guests"]
}

test "each suggestion has its own Undo, and stays made if that isn't pressed" {
  tab = open_tab("/venues/7")
  tab.click("Try that")
  tab.click("All venues")
  tab.click("Gannet Point Lighthouse")
  tab.click("Try that")
  expect tab.count("Undo") == 2
  tab.press("F8")  // This goes to the newer one.
  tab.press("enter")
  tab.click("Dismiss")
  expect (tab.value("Guests"), tab.value("Drinks minutes")) == ("120", "105")
}

test "trying an interval chooses the smallest option that allows it, and can be undone" {
  (limit, option) = each((0, "None"), (30, "Up to 30 min"))
  tab = Search { day: opening_day_with(interval: limit) }.open("/venues/16")
  tab.click("Try that")
  expect tab.is_visible("Interval for a reset went from “{option}” to “Up to 45 min”.")
  expect tab.texts(css(".allowed")) == ["Interval for a reset: Up to 45 min"]
  expect ruling(tab) == [passes, "40 min interval in the Granary. The wet day finishes at 22:40."]
  tab.type("Dinner minutes", "160")
  tab.click("Undo")
  tab.reload()
  expect tab.texts(css(".allowed")) == ["Interval for a reset: {option}"]
  expect ruling(tab)[0] == near_miss and tab.value("Dinner minutes") == "160"
}

test "the lodge's suggestion and its Undo change only the day list" {
  set_time_limit(120s)
  tab = Search { day: opening_day_with(evening: 40) }.open("/")
  expect tab.texts(css("li:has([href='/venues/27']) :is(.obstacle-heading, .remedy)"))
    == ["Too small", "It would pass with 100 guests."]
  tab.click("Scarside Shooting Lodge")
  expect ruling(tab)[0] == "Near miss for 120 guests and 40 evening guests"
  expect ruling(tab)[1].ends_with("for dancing, which leaves out 20 guests.")
  tab.click("Try that")
  expect ruling(tab) == ["Passes for 100 guests and 40 evening guests"]
  tab.click("Undo")
  expect (tab.value("Guests"), tab.value("Evening guests")) == ("120", "40")

  tab.click("Try that")
  tab.type("Evening guests", "140")
  tab.click("Undo")
  expect (tab.value("Guests"), tab.value("Evening guests")) == ("120", "140")
  expect_capacities(tab, 0, 0)
  expect not tab.is_visible("Try that")
}
