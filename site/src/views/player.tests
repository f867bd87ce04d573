import test_tabs { css, open_tab, wait }
import ../browsing { Search, opening_day_with }

with test_tabs

test "an entry opens at the moment when its wet day goes wrong" {
  tab = open_tab("/venues/1")
  expect tab.texts(css(".now")) == ["16:00"]
  expect tab.texts(css("figcaption"))
    == ["Dinner · Tithe Barn · 120 guests", "Dinner is due · 120 guests waiting for the Tithe Barn"]
  expect tab.count(css(".dry-day .guest")) == 120 and tab.count(css(".dry-day .stranded")) == 0
  expect tab.count(css(".wet-day .stranded")) == 120
  expect tab.texts(css(".being-reset .space-name")) == ["Tithe Barn"]

  tab.type("Time of day", "180")
  expect tab.texts(css(".now")) == ["17:00"]
  expect tab.count(css(".stranded")) == 0 and tab.count(css(".being-reset")) == 0
}

test "playing runs through the day, and stops at its end" {
  tab = open_tab("/venues/1")
  tab.click("Play the day")
  expect tab.texts(css(".now")) == ["14:00"]
  wait(3s)
  expect tab.texts(css(".now")) == ["14:30"]  // It lingers while the guests move.
  expect tab.texts(css(".dry-day figcaption")) == ["Drinks · Orchard · 120 guests"]
  wait(20s)
  expect tab.texts(css(".now")) == ["21:59"] and tab.is_visible("Play the day")
}

test "Stop holds the clock where it is, and playing starts again from the beginning" {
  tab = open_tab("/venues/1")
  tab.click("Play the day")
  wait(3s)
  tab.click("Stop")
  expect tab.texts(css(".now")) == ["14:30"]
  wait(10s)
  expect tab.texts(css(".now")) == ["14:30"]
  tab.click("Play the day")
  expect tab.texts(css(".now")) == ["14:00"]
}

test "choosing a stage stops the playing" {
  tab = open_tab("/venues/1")
  tab.click("Play the day")
  tab.click(css(".player button", text: "Dancing"))
  wait(5s)
  expect tab.texts(css(".now")) == ["18:30"]
}

test "the clock stays inside a day that's cut short while it plays" {
  tab = open_tab("/venues/2")
  tab.click("Play the day")
  wait(13s)
  expect tab.texts(css(".wet-day figcaption")) == ["Dancing · Ballroom · 120 guests"]
  tab.type("Dancing minutes", "0")
  wait(2s)
  expect tab.texts(css(".now")) == ["18:29"] and tab.is_visible("Play the day")
  expect tab.texts(css(".wet-day figcaption")) == ["Dinner · Great Hall · 120 guests"]
}

test "an entry with two snags opens at the first" {
  expect open_tab("/venues/21").texts(css(".wet-day figcaption"))
    == ["Ceremony · East Kiln · 48 guests, and 72 left out"]
}

test "there's a button for each stage that's held, and the present one is pressed" {
  tab = open_tab("/venues/2")
  tab.type("Ceremony minutes", "0")
  expect tab.texts(css(".segmented button")) == ["Drinks", "Dinner", "Dancing"]
  expect tab.texts(css(".segmented [aria-pressed=true]")) == ["Drinks"]
  tab.click(css(".player button", text: "Dinner"))
  expect tab.texts(css(".segmented [aria-pressed=true]")) == ["Dinner"]
}

test "the clock runs to the later finish, and the stage buttons follow the wet day" {
  tab = Search { day: opening_day_with(interval: 45) }.open("/venues/16")
  pressed = css(".segmented [aria-pressed=true]")
  tab.click(css(".player button", text: "Dancing"))
  expect tab.texts(css(".now")) == ["19:10"]
  tab.type("Time of day", "309")
  expect tab.count(pressed) == 0
  tab.type("Time of day", "500")
  expect tab.texts(css(".now, figcaption"))
    == ["22:20", "The day is over", "Dancing · Wheel Room · 120 guests"]
  expect tab.texts(pressed) == ["Dancing"] and tab.count(css(".dry-day :is(.guest, .no-room)")) == 0
  tab.click("Play the day")
  wait(30s)
  expect tab.texts(css(".now")) == ["22:39"] and tab.is_visible("Play the day")
}

test "a reset that's still late after the interval is shown at its new time" {
  tab = Search { day: opening_day_with(interval: 15) }.open("/venues/7")
  tab.type("Dinner minutes", "39")
  expect tab.texts(css(".now, .wet-day figcaption"))
    == ["16:54", "Dancing is due · Saloon · 120 guests waiting for the Stable Block"]
}
