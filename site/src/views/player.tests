import test_tabs { css, open_tab, wait }

with test_tabs

test "an entry opens at the moment when its wet day goes wrong" {
  tab = open_tab("/venues/1")
  expect tab.texts(css(".now")) == ["16:00"]
  expect tab.texts(css("figcaption"))
    == ["Dinner · Tithe Barn · 120 guests", "Dinner is due · 120 guests waiting for the Tithe Barn"]
  expect tab.count(css(".dry-day .guest")) == 120 and tab.count(css(".dry-day .stranded")) == 0
  expect tab.count(css(".wet-day .stranded")) == 120
  expect tab.texts(css(".being-reset .space-name")) == ["Tithe Barn"]

  tab.type("Time of day", "180")
  expect tab.texts(css(".now")) == ["17:00"]
  expect tab.count(css(".stranded")) == 0 and tab.count(css(".being-reset")) == 0
}

test "the guests who don't fit, or have no roof, are marked" {
  tab = open_tab("/venues/12")
  expect tab.texts(css(".wet-day figcaption"))
    == ["Drinks · Engine House · 112 guests, and 8 left out"]
  expect tab.count(css(".stranded")) == 8 and tab.texts(css(".no-room")) == ["No room for 8"]
  expect tab.count(css(".spoiled")) == 1 and tab.count(css(".wet-day .spoiled.stage-drinks")) == 1
  tab.visit("/venues/13")
  expect tab.texts(css("figcaption"))
    == ["Dancing · Poolside · 120 guests", "Dancing · Poolside · 120 guests in the rain"]
  expect tab.count(css(".stranded")) == 120
}

test "the guests are drawn in the orchard when it's dry, and in the barn when it's wet" {
  tab = open_tab("/venues/1")
  tab.click(css(".player button", text: "Ceremony"))
  wait(2s)
  for (panel, cover) in [("dry", "open_air"), ("wet", "roof")] {
    guest = tab.bounding_box(css(".{panel}-day .guest:last-child"))
    space = tab.bounding_box(css(".{panel}-day .cover-{cover} rect"))
    expect space.x < guest.x < space.x + space.width and space.y < guest.y < space.y + space.height
  }
}

test "playing runs through the day, and stops at its end" {
  tab = open_tab("/venues/1")
  tab.click("Play the day")
  expect tab.texts(css(".now")) == ["14:00"]
  wait(3s)
  expect tab.texts(css(".now")) == ["14:30"]  // It lingers while the guests move.
  expect tab.texts(css(".dry-day figcaption")) == ["Drinks · Orchard · 120 guests"]
  wait(20s)
  expect tab.texts(css(".now")) == ["21:59"] and tab.is_visible("Play the day")
}

test "choosing a stage stops the playing" {
  tab = open_tab("/venues/1")
  tab.click("Play the day")
  tab.click(css(".player button", text: "Dancing"))
  wait(5s)
  expect tab.texts(css(".now")) == ["18:30"]
}

test "the clock stays inside a day that's cut short while it plays" {
  tab = open_tab("/venues/2")
  tab.click("Play the day")
  wait(13s)
  expect tab.texts(css(".wet-day figcaption")) == ["Dancing · Ballroom · 120 guests"]
  tab.type("Dancing minutes", "0")
  wait(2s)
  expect tab.texts(css(".now")) == ["18:29"] and tab.is_visible("Play the day")
  expect tab.texts(css(".wet-day figcaption")) == ["Dinner · Great Hall · 120 guests"]
}

test "an entry with two snags opens at the first" {
  expect open_tab("/venues/21").texts(css(".wet-day figcaption"))
    == ["Ceremony · East Kiln · 48 guests, and 72 left out"]
}

test "there's a button for each stage that's held, and the present one is pressed" {
  tab = open_tab("/venues/2")
  tab.type("Ceremony minutes", "0")
  expect tab.texts(css(".segmented button")) == ["Drinks", "Dinner", "Dancing"]
  expect tab.texts(css(".segmented [aria-pressed=true]")) == ["Drinks"]
  tab.click(css(".player button", text: "Dinner"))
  expect tab.texts(css(".segmented [aria-pressed=true]")) == ["Dinner"]
}

test "an open-air space is shown being reset too" {
  tab = open_tab("/venues/13")
  tab.click(css(".player button", text: "Dinner"))
  expect tab.texts(css(".dry-day .being-reset .space-name")) == ["Poolside"]
  expect tab.count(css(".wet-day .being-reset")) == 0
}

test "guests who can wait in the granary aren't said to have no room" {
  tab = open_tab("/venues/16")
  expect tab.texts(css(".no-room")) == []
  expect tab.texts(css(".wet-day figcaption"))
    == ["Dancing is due · Granary · 120 guests waiting for the Wheel Room"]
  tab.visit("/venues/1")
  expect tab.texts(css(".no-room")) == ["No room for 120"]
}

test "guests stay on in the stable block until the saloon is ready" {
  tab = open_tab("/venues/7")
  tab.type("Time of day", "134")
  expect tab.texts(css(".wet-day .being-reset .space-name")) == ["Saloon"]
  tab.type("Time of day", "135")
  expect tab.texts(css(".wet-day .being-reset .space-name")) == ["Stable Block"]
  expect tab.texts(css(".wet-day figcaption")) == ["Dinner · Saloon · 120 guests"]
}
