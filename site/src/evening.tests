// Inviting more guests for the evening, on each screen.
import test_tabs { BrowserTab, css }
import ./browsing { Search, opening_day_with, ruling }

with test_tabs

test "one evening guest is named in the singular" {
  tab = Search { day: opening_day_with(evening: 1) }.open("/venues/20")
  expect tab.texts(css(".ruling h2")) == ["Passes for 120 guests and 1 evening guest"]
}

fn expect_capacities(tab: BrowserTab, in_rain: Int, on_paper: Int) {
  expect tab.texts(css(".figure"))[0] == "{in_rain} guests"
  expect tab.texts(css("dd.on-paper"))
    == ["On paper, ignoring rain and resets, it holds {on_paper} for your stages."]
}

test "the dairy's barn takes 60 evening guests at 18:30, and not 61" {
  tab = Search { day: opening_day_with(evening: 60) }.open("/venues/20")
  expect ruling(tab) == ["Passes for 120 guests and 60 evening guests"]
  expect_capacities(tab, 120, 120)
  for (minute, time, stage, guests) in [
    (269, "18:29", "Dinner", 120), (270, "18:30", "Dancing", 180), (479, "21:59", "Dancing", 180),
  ] {
    tab.type("Time of day", "{minute}")
    caption = "{stage} · Dutch Barn · {guests} guests"
    expect tab.texts(css(".now, figcaption")) == [time, caption, caption]
    expect tab.count(css(".wet-day .guest")) == guests and tab.count(css(".stranded")) == 0
  }

  tab.type("Evening guests", "61")
  expect ruling(tab) == [
    "Near miss for 120 guests and 61 evening guests",
    "The Dutch Barn holds 180 for dancing, which leaves out 1 guest.",
  ]
  expect_capacities(tab, 119, 119)
  expect tab.texts(css(".wet-day :is(.no-room, figcaption)"))
    == ["No room for 1", "Dancing · Dutch Barn · 180 guests, and 1 left out"]
  expect tab.count(css(".wet-day .stranded")) == 1
}

test "the lido's poolside is too small on the dry day too" {
  tab = Search { day: opening_day_with(evening: 100) }.open("/venues/13")
  no_roof = "The Poolside is needed for dancing, and has no roof."
  expect ruling(tab) == ["Near miss for 120 guests and 100 evening guests", no_roof]
  expect tab.count(css(".dry-day .snag")) == 0
  expect tab.texts(css(".wet-day figcaption")) == ["Dancing · Poolside · 220 guests in the rain"]

  tab.type("Evening guests", "101")
  too_small = "The Poolside holds 220 for dancing, which leaves out 1 guest."
  expect ruling(tab) == ["Ruled out for 120 guests and 101 evening guests", too_small, no_roof]
  expect tab.texts(css(".dry-day .snag")) == [too_small]
}

// The dance floor holds 240, and the circle 210.
test "the picture house's circle has to take the evening guests while they wait for the dancing" {
  set_time_limit(120s)
  tab = Search { day: opening_day_with(interval: 45, evening: 90) }.open("/venues/33")
  expect ruling(tab) == [
    "Passes for 120 guests and 90 evening guests",
    "45 min interval in the Circle. The wet day finishes at 22:45.",
  ]
  tab.type("Time of day", "270")
  expect tab.texts(css(".now, figcaption"))
    == ["18:30", "Interval · Circle · 210 guests", "Interval · Circle · 210 guests"]

  tab.type("Evening guests", "91")
  expect ruling(tab) == [
    "Near miss for 120 guests and 91 evening guests",
    "The Auditorium needs 45 min to reset for dancing, leaving 211 guests with nowhere to stand.",
  ]
  expect tab.texts(css(".wet-day :is(.no-room, figcaption)"))
    == ["No room for 211", "Dancing is due · 211 guests waiting for the Auditorium"]
  expect_capacities(tab, 119, 149)
}

// The interval makes dinner run until 18:45. The dance floor holds 190, and the saloon 170.
test "the court's saloon has to take the evening guests for the end of a late dinner" {
  set_time_limit(120s)
  tab = Search { day: opening_day_with(interval: 15, evening: 51) }.open("/venues/7")
  note = "15 min interval in the Stable Block. The wet day finishes at 22:15."
  expect ruling(tab) == [
    "Near miss for 120 guests and 51 evening guests",
    "The Saloon holds 170 for dinner, which leaves out 1 guest "
      + "once the evening guests arrive at 18:30.",
    note,
  ]
  expect tab.texts(css(".now, .wet-day figcaption"))
    == ["18:30", "Dinner · Saloon · 170 guests, and 1 left out"]
  expect_capacities(tab, 119, 139)

  tab.type("Evening guests", "50")
  expect ruling(tab) == ["Passes for 120 guests and 50 evening guests", note]
  for (minute, caption) in [
    (269, "Dinner · Saloon · 120 guests"),
    (270, "Dinner · Saloon · 170 guests"),
    (285, "Dancing · Stable Block · 170 guests"),
  ] {
    tab.type("Time of day", "{minute}")
    expect tab.texts(css(".wet-day figcaption")) == [caption]
  }
}

test "the lodge's suggestion and its Undo change only the day list" {
  set_time_limit(120s)
  tab = Search { day: opening_day_with(evening: 40) }.open("/")
  expect tab.texts(css("li:has([href='/venues/27']) :is(.obstacle-heading, .remedy)"))
    == ["Too small", "It would pass with 100 guests."]
  tab.click("Scarside Shooting Lodge")
  expect ruling(tab)[0] == "Near miss for 120 guests and 40 evening guests"
  expect ruling(tab)[1].ends_with("for dancing, which leaves out 20 guests.")
  tab.click("Try that")
  expect ruling(tab) == ["Passes for 100 guests and 40 evening guests"]
  tab.click("Undo")
  expect (tab.value("Guests"), tab.value("Evening guests")) == ("120", "40")

  tab.click("Try that")
  tab.type("Evening guests", "140")
  tab.click("Undo")
  expect (tab.value("Guests"), tab.value("Evening guests")) == ("120", "140")
  expect_capacities(tab, 0, 0)
  expect not tab.is_visible("Try that")
}

test "the longest two lists are drawn in full" {
  set_time_limit(120s)
  tab = Search { day: opening_day_with(evening: 999) }.open("/venues/20")
  tab.type("Guests", "999")
  tab.type("Time of day", "270")
  expect tab.count(css(".wet-day .guest")) == 1998
  expect tab.texts(css(".wet-day :is(.no-room, figcaption)"))
    == ["No room for 1,818", "Dancing · Dutch Barn · 180 guests, and 1,818 left out"]
}
