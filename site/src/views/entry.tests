import test_tabs { css, open_tab }
import ../browsing { choose }

with test_tabs

test "the barn's entry shows the dry day working and the wet day failing" {
  tab = open_tab("/")
  tab.click("Abbotsleigh Tithe Barn")
  expect tab.texts(css(".ruling h2")) == ["Near miss for 120 guests"]
  expect tab.texts(css(".dry-day .itinerary b"))
    == ["Ceremony: Orchard", "Drinks: Orchard", "Dinner: Tithe Barn", "Dancing: Tithe Barn"]
  expect tab.texts(css(".wet-day .itinerary b"))[..2]
    == ["Ceremony: Tithe Barn", "Drinks: Tithe Barn"]
  expect tab.count(css(".dry-day .snag")) == 0
  expect tab.texts(css(".wet-day .stage-dinner .snag"))
    == ["The Tithe Barn needs 1 h to reset for dinner, leaving 120 guests with nowhere to stand."]
  expect tab.texts(css(".wet-day .stage-dinner .detail"))
    == ["Roofed · holds 160 · 1 h reset from 16:00"]
}

test "the chart draws the reset, the wait and the stay to scale" {
  // In a day of 500 minutes, each is 0.2%. The saloon is reset from minute 30 to 135, and is due
  // at 120.
  tab = open_tab("/venues/7")
  tab.type("Dancing minutes", "230")
  expect tab.attribute(css(".wet-day .lane:nth-child(2) .reset"), "style")
    == "left: 6%; width: 21%;"
  expect tab.attribute(css(".wet-day .lane:nth-child(2) .wait"), "style") == "left: 24%; width: 3%;"
  expect tab.attribute(css(".wet-day .lane:nth-child(2) .stage-dinner .stay"), "style")
    == "left: 27%; width: 27%;"
  expect tab.count(css(".dry-day .wait")) == 0
  expect tab.texts(css(".wet-day .hours span")) == ["14:00", "16:00", "18:00", "20:00", "22:00"]

  tab.type("Drinks minutes", "105")
  expect tab.count(css(".wet-day .wait")) == 0
  expect tab.texts(css(".ruling h2")) == ["Passes for 120 guests"]
}

test "an entry says when it's only the filters that stand in the way" {
  tab = open_tab("/")
  choose(tab, "Step-free throughout")
  tab.click("Harcourt Manor")
  expect tab.is_visible("It can work in the rain, but not within your filters.")
  expect tab.texts(css(".obstacle")) == ["The wet day has 22 steps to the Music Room."]
  tab.click("Clear filters")
  expect tab.texts(css(".ruling h2")) == ["Passes for 120 guests"]
}

test "an entry's figures count the backup pavilion only when it's needed" {
  tab = open_tab("/venues/3")
  expect tab.texts(css(".figure")) == ["150 guests", "£5,500", "3 days ahead", "Step-free"]
  expect tab.is_visible("Hire £3,600") and tab.is_visible("Pavilion £1,900")
  tab.type("Guests", "50")
  expect tab.texts(css(".figure")) == ["150 guests", "£3,600", "4 hours ahead", "Step-free"]
}

test "an entry sets the wet figures against the dry ones, and lists its spaces" {
  tab = open_tab("/venues/4")
  expect tab.texts(css(".figure")) == ["130 guests", "£5,400", "3 hours ahead", "22 steps"]
  expect tab.is_visible("On paper, ignoring rain and resets, it holds 150 for your stages.")
    and tab.is_visible("Dry day: step-free")
  expect tab.texts(css("#schedule .holds"))[4..12]
    == ["130", "–", "–", "–", "60", "140", "–", "150"]
  expect tab.texts(css("#schedule .detail"))
    == ["Open air", "Roofed", "Roofed", "20 min reset", "45 min reset", "Roofed"]
}

test "the chart's lines follow the guests and the clock" {
  // The wet day goes from the saloon to the stable block and back, which are the second and third
  // lanes.
  tab = open_tab("/venues/7")
  expect tab.attribute(css(".wet-day .lane + .move"), "style")
    == "left: 6.25%; top: 39px; height: 26px;"
  expect tab.attribute(css(".wet-day .playhead"), "style") == "left: 25%;"
  tab.type("Time of day", "360")
  expect tab.attribute(css(".dry-day .playhead"), "style") == "left: 75%;"
}

test "the schedule gives each space's steps, fee and notice" {
  cells = open_tab("/venues/19").texts(css("#schedule td"))
  expect cells[5..8] == ["Step-free", "Included", "None"]
  expect cells[13..16] == ["3 steps", "£550", "1 day ahead"]
}

test "a step-free search keeps a near miss's dry day off the island and its steps" {
  tab = open_tab("/")
  choose(tab, "Step-free throughout")
  tab.click("Corve Watermill")
  expect tab.texts(css(".dry-day .itinerary b"))
    == ["Ceremony: Granary", "Drinks: Granary", "Dinner: Wheel Room", "Dancing: Wheel Room"]
  expect tab.is_visible("Dry day: step-free") and tab.count(css(".dry-day .snag")) == 1
  tab.click("Clear filters")
  expect tab.texts(css(".dry-day .itinerary b"))[3] == "Dancing: Mill Island"
  expect tab.is_visible("Dry day: 3 steps") and tab.count(css(".dry-day .snag")) == 0
}

test "the pier head is somewhere to stand on the dry day, but not on the wet one" {
  tab = open_tab("/venues/14")
  tab.type("Guests", "200")
  tab.type("Drinks minutes", "0")
  need = "The Pavilion needs 1 h 15 min to reset for dinner"
  expect tab.texts(css(".dry-day .snag")) == ["{need}, and is in use until that’s due to start."]
  expect tab.texts(css(".wet-day .snag")) == ["{need}, leaving 200 guests with nowhere to stand."]

  tab.type("Drinks minutes", "20")
  expect tab.texts(css(".dry-day .snag")) == ["{need}, and stands empty for only 20 min."]
  expect tab.texts(css(".wet-day .stage-dinner .snag"))
    == ["{need}, and stands empty for only 20 min, leaving 200 guests with nowhere to stand."]
}

test "an entry says which words are the venue's, and is colored by its verdict" {
  tab = open_tab("/venues/2")
  expect tab.texts(css(".about dd")) == [
    "“A room for every hour of the day.”",
    "True, for once. The house is large enough that nothing has to be reset.",
  ]
  for (guests, verdict) in [(200, "passes"), (201, "near_miss"), (211, "ruled_out")] {
    tab.type("Guests", "{guests}")
    expect tab.is_visible(css(".ruling.verdict-{verdict}"))
  }
}

test "the itinerary gives each stage's room, and every time follows the start" {
  tab = open_tab("/venues/8")
  tab.type("Starts at", "11:30")
  expect tab.texts(css(".wet-day .times"))
    == ["11:30–12:00", "12:00–13:30", "13:30–16:00", "16:00–19:30"]
  expect tab.texts(css(".wet-day .itinerary .detail")) == [
    "Roofed · holds 140",
    "Roofed · holds 125 · 14 steps",
    "Roofed · holds 130 · 1 h reset from 12:00",
    "Roofed · holds 130 · 14 steps · 30 min reset from 13:30",
  ]
  expect tab.texts(css(".dry-day .itinerary .detail")) == [
    "Open air · holds 150",
    "Open air · holds 160",
    "Roofed · holds 130",
    "Roofed · holds 130 · 14 steps",
  ]
  expect tab.texts(css(".wet-day .hours span")) == ["11:30", "13:30", "15:30", "17:30", "19:30"]
  expect tab.texts(css(".now")) == ["11:30"]
  expect tab.attribute("Time of day", "aria-valuetext") == "11:30"
}

test "a missing roof spoils the wet day alone" {
  tab = open_tab("/venues/13")
  expect tab.texts(css(".wet-day .stage-dancing .snag"))
    == ["The Poolside is needed for dancing, and has no roof."]
  for mark in [".snag", ".spoiled.stage-dancing", ".rain"] {
    expect (tab.count(css(".dry-day {mark}")), tab.count(css(".wet-day {mark}"))) == (0, 1)
  }

  expect tab.texts(css(".wet-day .lane.open-air .stay")) == ["Dancing"]
}

test "each of the schedule's columns sorts by its own figure" {
  (green, church, pavilion, hall) = ("Village Green", "Church", "Cricket Pavilion", "Main Hall")
  tab = open_tab("/venues/19")
  for (column, order) in [
    ("Ceremony", [pavilion, hall, church, green]),
    ("Drinks", [church, pavilion, hall, green]),
    ("Dinner", [green, church, pavilion, hall]),
    ("Access", [green, pavilion, hall, church]),
    ("Dancing", [green, church, pavilion, hall]),
    ("Extra fee", [green, hall, pavilion, church]),
    ("Own notice", [green, pavilion, hall, church]),
  ] {
    tab.click(css("th button", text: column))
    expect tab.texts(css("#schedule td b")).join(", ") == order.join(", ")
  }
}

test "with an hour of drinks, the barn and the saloon are still blamed for their resets" {
  tab = open_tab("/venues/1")
  tab.type("Drinks minutes", "60")
  expect tab.texts(css(".obstacle"))
    == ["The Tithe Barn needs 1 h to reset for dinner, leaving 120 guests with nowhere to stand."]
  tab.visit("/venues/7")
  expect tab.texts(css(".obstacle"))
    == ["The Saloon needs 1 h 45 min to reset for dinner, and stands empty for only 1 h."]
}

test "a room that her filters rule out isn't somewhere to stand" {
  // The only other cover is the Sail Loft, the Cart Barn and the Awning Court.
  (number, guests, drinks, option) = each(
    (8, 120, 45, "Step-free throughout"),
    (15, 150, 60, "Up to £4,000"),
    (32, 120, 0, "2 hours ahead"),
  )
  tab = open_tab("/")
  tab.type("Guests", "{guests}")
  tab.type("Drinks minutes", "{drinks}")
  choose(tab, option)
  tab.visit("/venues/{number}")
  expect tab.texts(css(".obstacle"))[0].ends_with("leaving {guests} guests with nowhere to stand.")
}

test "an entry labels itself, its two days, its lanes and its kinds of cover" {
  tab = open_tab("/venues/3")
  expect tab.texts(css(".eyebrow"))[0].ends_with("Entry 3 · Aldermere")
  expect (tab.texts(css(".dry-day h2")), tab.texts(css(".wet-day h2")))
    == (["Dry day"], ["Wet day"])
  expect tab.texts(css(".wet-day .lane-name"))
    == ["Rose Garden", "Vinery", "Pavilion", "Apple Store"]
  expect tab.texts(css("#schedule .detail")) == ["Open air", "Roofed", "Under canvas", "Roofed"]
}

test "the figure for her stages isn't credited to a brochure that gives another" {
  tab = open_tab("/")
  tab.type("Dinner minutes", "0")
  tab.click("Withy Hop Kilns")
  expect tab.texts(css("dd.brochure")) == ["“Round rooms, rustic charm and space for 140.”"]
  expect not tab.has_text(css("main"), "The brochure says 150.")
  expect tab.is_visible("On paper, ignoring rain and resets, it holds 150 for your stages.")
  tab.type("Dinner minutes", "150")
  expect tab.is_visible("On paper, ignoring rain and resets, it holds 140 for your stages.")
}

test "a suggested guest count can be undone, in every tab and for good" {
  (tab, other) = (open_tab("/venues/12"), open_tab("/venues/2"))
  tab.click("Try that")
  expect tab.is_visible("Guests went from 120 to 112.")
  expect tab.texts(css(".ruling h2")) == ["Passes for 112 guests"]
  expect other.value("Guests") == "112"
  tab.click("Undo")
  expect tab.value("Guests") == "120" and other.value("Guests") == "120"
  tab.reload()
  expect tab.texts(css(".ruling h2")) == ["Near miss for 120 guests"]
}

test "Undo leaves alone what she has changed since, in either tab" {
  (tab, other) = (open_tab("/venues/7"), open_tab("/venues/2"))
  tab.click("Try that")
  expect tab.is_visible("Drinks went from 90 to 105 minutes.")
  expect tab.value("Drinks minutes") == "105"
  editor = each(tab, other)
  editor.type("Dinner minutes", "160")
  editor.type("Guests", "110")
  tab.click("Undo")
  editor.press("tab")  // Leaving a field saves the form again.
  for one in [tab, other] {
    expect ["Guests", "Drinks minutes", "Dinner minutes"].map(field => one.value(field))
      == ["110", "90", "160"]
  }
}

test "Undo works from another screen, and after she has changed the same number again" {
  tab = open_tab("/venues/12")
  tab.click("Try that")
  tab.click("All venues")
  choose(tab, "Aldermere")
  tab.type("Guests", "100")
  tab.click("Undo")
  expect tab.texts(css("#passes h2")) == ["3 of 7 venues in Aldermere pass for 120 guests"]
}

test "each suggestion has its own Undo, and stays made if that isn't pressed" {
  tab = open_tab("/venues/7")
  tab.click("Try that")
  tab.click("All venues")
  tab.click("Gannet Point Lighthouse")
  tab.click("Try that")
  expect tab.count("Undo") == 2
  tab.press("F8")  // This goes to the newer one.
  tab.press("enter")
  tab.click("Dismiss")
  expect (tab.value("Guests"), tab.value("Drinks minutes")) == ("120", "105")
}
