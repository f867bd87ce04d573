import test_tabs { css, open_tab }
import ../browsing { choose }

with test_tabs

test "the barn's entry shows the dry day working and the wet day failing" {
  tab = open_tab("/")
  tab.click("Abbotsleigh Tithe Barn")
  expect tab.texts(css(".ruling h2")) == ["Near miss for 120 guests"]
  expect tab.texts(css(".dry-day .itinerary b"))
    == ["Ceremony: Orchard", "Drinks: Orchard", "Dinner: Tithe Barn", "Dancing: Tithe Barn"]
  expect tab.texts(css(".wet-day .itinerary b"))[..2]
    == ["Ceremony: Tithe Barn", "Drinks: Tithe Barn"]
  expect tab.count(css(".dry-day .snag")) == 0
  expect tab.texts(css(".wet-day .stage-dinner .snag"))
    == ["The Tithe Barn needs 1 h to reset for dinner, leaving 120 guests with nowhere to stand."]
  expect tab.texts(css(".wet-day .stage-dinner .detail"))
    == ["Roofed · holds 160 · 1 h reset from 16:00"]
}

test "an entry says when it's only the filters that stand in the way" {
  tab = open_tab("/")
  choose(tab, "Step-free throughout")
  tab.click("Harcourt Manor")
  expect tab.is_visible("It can work in the rain, but not within your filters.")
  expect tab.texts(css(".obstacle")) == ["The wet day has 22 steps to the Music Room."]
  tab.click("Clear filters")
  expect tab.texts(css(".ruling h2")) == ["Passes for 120 guests"]
}

test "a step-free search keeps a near miss's dry day off the island and its steps" {
  tab = open_tab("/")
  choose(tab, "Step-free throughout")
  tab.click("Corve Watermill")
  expect tab.texts(css(".dry-day .itinerary b"))
    == ["Ceremony: Granary", "Drinks: Granary", "Dinner: Wheel Room", "Dancing: Wheel Room"]
  expect tab.is_visible("Dry day: step-free") and tab.count(css(".dry-day .snag")) == 1
  tab.click("Clear filters")
  expect tab.texts(css(".dry-day .itinerary b"))[3] == "Dancing: Mill Island"
  expect tab.is_visible("Dry day: 3 steps") and tab.count(css(".dry-day .snag")) == 0
}

test "an entry says which words are the venue's, and is colored by its verdict" {
  tab = open_tab("/venues/2")
  expect tab.texts(css(".about dd")) == [
    "“A room for every hour of the day.”",
    "True, for once. The house is large enough that nothing has to be reset.",
  ]
  for (guests, verdict) in [(200, "passes"), (201, "near_miss"), (211, "ruled_out")] {
    tab.type("Guests", "{guests}")
    expect tab.is_visible(css(".ruling.verdict-{verdict}"))
  }
}

test "with an hour of drinks, the barn and the saloon are still blamed for their resets" {
  tab = open_tab("/venues/1")
  tab.type("Drinks minutes", "60")
  expect tab.texts(css(".obstacle"))
    == ["The Tithe Barn needs 1 h to reset for dinner, leaving 120 guests with nowhere to stand."]
  tab.visit("/venues/7")
  expect tab.texts(css(".obstacle"))
    == ["The Saloon needs 1 h 45 min to reset for dinner, and stands empty for only 1 h."]
}

test "a room that her filters rule out isn't somewhere to stand" {
  // The only other cover is the Sail Loft, the Cart Barn and the Awning Court.
  (number, guests, drinks, option) = each(
    (8, 120, 45, "Step-free throughout"),
    (15, 150, 60, "Up to £4,000"),
    (32, 120, 0, "2 hours ahead"),
  )
  tab = open_tab("/")
  tab.type("Guests", "{guests}")
  tab.type("Drinks minutes", "{drinks}")
  choose(tab, option)
  tab.visit("/venues/{number}")
  expect tab.texts(css(".obstacle"))[0].ends_with("leaving {guests} guests with nowhere to stand.")
}

test "an entry labels itself, its two days, its lanes and its kinds of cover" {
  tab = open_tab("/venues/3")
  expect tab.texts(css(".eyebrow"))[0].ends_with("Entry 3 · Aldermere")
  expect (tab.texts(css(".dry-day h2")), tab.texts(css(".wet-day h2")))
    == (["Dry day"], ["Wet day"])
  expect tab.texts(css(".wet-day .lane-name"))
    == ["Rose Garden", "Vinery", "Pavilion", "Apple Store"]
  expect tab.texts(css("#schedule .detail")) == ["Open air", "Roofed", "Under canvas", "Roofed"]
}

test "a suggested guest count can be undone, in every tab and for good" {
  (tab, other) = (open_tab("/venues/12"), open_tab("/venues/2"))
  tab.click("Try that")
  expect tab.is_visible("Guests went from 120 to 112.")
  expect tab.texts(css(".ruling h2")) == ["Passes for 112 guests"]
  expect other.value("Guests") == "112"
  tab.click("Undo")
  expect tab.value("Guests") == "120" and other.value("Guests") == "120"
  tab.reload()
  expect tab.texts(css(".ruling h2")) == ["Near miss for 120 guests"]
}

test "Undo leaves alone what she has changed since, in either tab" {
  (tab, other) = (open_tab("/venues/7"), open_tab("/venues/2"))
  tab.click("Try that")
  expect tab.is_visible("Drinks went from 90 to 105 minutes.")
  expect tab.value("Drinks minutes") == "105"
  editor = each(tab, other)
  editor.type("Dinner minutes", "160")
  editor.type("Guests", "110")
  tab.click("Undo")
  editor.press("tab")  // Leaving a field saves the form again.
  for one in [tab, other] {
    expect ["Guests", "Drinks minutes", "Dinner minutes"].map(field => one.value(field))
      == ["110", "90", "160"]
  }
}

test "Undo works from another screen, and after she has changed the same number again" {
  tab = open_tab("/venues/12")
  tab.click("Try that")
  tab.click("All venues")
  choose(tab, "Aldermere")
  tab.type("Guests", "100")
  tab.click("Undo")
  expect tab.texts(css("#passes h2")) == ["3 of 7 venues in Aldermere pass for 120 guests"]
}

test "each suggestion has its own Undo, and stays made if that isn't pressed" {
  tab = open_tab("/venues/7")
  tab.click("Try that")
  tab.click("All venues")
  tab.click("Gannet Point Lighthouse")
  tab.click("Try that")
  expect tab.count("Undo") == 2
  tab.press("F8")  // This goes to the newer one.
  tab.press("enter")
  tab.click("Dismiss")
  expect (tab.value("Guests"), tab.value("Drinks minutes")) == ("120", "105")
}
