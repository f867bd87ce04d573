import test_tabs { BrowserTab, css, open_tab, wait }
import ../browsing { Search, opening_day_with }
import ../catalog/catalog
import ../floor { Point }
import ../rules/assessment { Assessment, assess }
import ../rules/day { Stage }
import ../rules/filters { Filters }
import ../rules/obstacle { snags_in }
import ../rules/samples { sample_day }
import ../rules/shelter { has_nowhere_to_stand }

with test_tabs

// Reads a style such as "translate: 12px 34px".
fn last_dot(tab: BrowserTab, panel: Str) -> Point {
  style = tab.attribute(css("{panel} .guest:last-child"), "style") else panic("a dot has a place")
  numbers = style.replace("px", " ").words().list().filter_map(word => word.to_float())
  Point { x: numbers[0], y: numbers[1] }
}

fn space_at(dot: Point, venue: Venue) -> Space? {
  venue.spaces.first_where(space => {
    area = floor.area_of(space, venue)
    area.x < dot.x < area.x + area.width and area.y < dot.y < area.y + area.height
  })
}

fn expect_wait(tab: BrowserTab, stage: Stage, found: Assessment, weather: Weather) {
  panel = ".{weather.name}-day"
  tab.click(css(".player button", text: stage.title))

  // The buttons follow the wet day, whose interval the dry day may not share.
  due = found.plan(weather).start(found.day, stage)
  if due != found.wet.start(found.day, stage) { tab.type("Time of day", "{due}") }
  is_stranded = has_nowhere_to_stand(stage, found, weather)
  drawn = space_at(last_dot(tab, panel), found.venue)
  expect (drawn is none) == is_stranded
  expect (tab.count(css("{panel} .no-room")) == 1) == is_stranded
  expect tab.has_text(css("{panel} li.stage-{stage.name}"), "nowhere to stand") == is_stranded

  space = drawn else return
  waiting = found.day.guests + if stage == :dancing { found.day.evening_guests } else { 0 }
  expect tab.count(css("{panel} .stranded")) == waiting
  expect space.largest_capacity() >= waiting and (weather == :dry or space.is_covered())
  expect not found.needs_booking(space) and (space.steps == 0 or not found.filters.is_step_free)
  expect not tab.texts(css("{panel} .being-reset .space-name")).has(space.name)
  expect tab.has_text(css("{panel} figcaption"), " · {space.name} · ")
}

test "at every late reset, the guests are drawn where they can wait, or else on the verge" {
  set_time_limit(5m)
  (day, filters) = each(
    (sample_day(120, drinks: 45), Filters {}),
    (sample_day(150, drinks: 60), Filters { is_step_free: true, budget: 4000 }),
    (sample_day(120, drinks: 45, dinner: 20, interval: 60), Filters {}),
    (sample_day(110, drinks: 45, dinner: 20, evening: 30), Filters {}),
  )
  tab = Search { day, filters }.open("/")

  var outcomes = Set<Bool>()
  for venue in catalog.venues {
    found = assess(venue, day, filters)
    for weather in Weather.all {
      for snag in snags_in(found.plan(weather), day, weather) {
        if snag.fault != :resetting { continue }
        tab.visit("/venues/{venue.number}")
        expect_wait(tab, snag.stage, found, weather)
        outcomes.add(has_nowhere_to_stand(snag.stage, found, weather))
      }
    }
  }

  expect outcomes.size == 2
}

test "guests who stay in one room are rearranged for each stage" {
  tab = open_tab("/venues/1")
  var places = Set<Text>()
  for minute in [0, 30, 180, 270] {
    tab.type("Time of day", "{minute}")
    dot = last_dot(tab, ".wet-day")
    expect space_at(dot, catalog.venues[0])?.name == "Tithe Barn"
    places.add("{dot.x}, {dot.y}")
  }

  expect places.size == 4
}

test "in an interval, the guests are drawn in the waiting space" {
  tab = Search { day: sample_day(120, interval: 45) }.open("/venues/16")
  for (minute, name) in [
    (239, "Wheel Room"), (240, "Granary"), (279, "Granary"), (280, "Wheel Room"),
  ] {
    tab.type("Time of day", "{minute}")
    expect space_at(last_dot(tab, ".wet-day"), catalog.venues[15])?.name == name
  }
}

test "the guests who don't fit, or have no roof, are marked" {
  tab = open_tab("/venues/12")
  expect tab.texts(css(".wet-day figcaption"))
    == ["Drinks · Engine House · 112 guests, and 8 left out"]
  expect tab.count(css(".stranded")) == 8 and tab.texts(css(".no-room")) == ["No room for 8"]
  expect tab.count(css(".spoiled")) == 1 and tab.count(css(".wet-day .spoiled.stage-drinks")) == 1
  tab.visit("/venues/13")
  expect tab.texts(css("figcaption"))
    == ["Dancing · Poolside · 120 guests", "Dancing · Poolside · 120 guests in the rain"]
  expect tab.count(css(".stranded")) == 120
}

test "the guests are drawn in the orchard when it's dry, and in the barn when it's wet" {
  tab = open_tab("/venues/1")
  tab.click(css(".player button", text: "Ceremony"))
  wait(2s)
  for (panel, cover) in [("dry", "open_air"), ("wet", "roof")] {
    guest = tab.bounding_box(css(".{panel}-day .guest:last-child"))
    space = tab.bounding_box(css(".{panel}-day .cover-{cover} rect"))
    expect space.x < guest.x < space.x + space.width and space.y < guest.y < space.y + space.height
  }
}

test "an open-air space is shown being reset too" {
  tab = open_tab("/venues/13")
  tab.click(css(".player button", text: "Dinner"))
  expect tab.texts(css(".dry-day .being-reset .space-name")) == ["Poolside"]
  expect tab.count(css(".wet-day .being-reset")) == 0
}

test "guests who can wait in the granary aren't said to have no room" {
  tab = open_tab("/venues/16")
  expect tab.texts(css(".no-room")) == []
  expect tab.texts(css(".wet-day figcaption"))
    == ["Dancing is due · Granary · 120 guests waiting for the Wheel Room"]
  tab.visit("/venues/1")
  expect tab.texts(css(".no-room")) == ["No room for 120"]
}

test "guests stay on in the stable block until the saloon is ready" {
  tab = open_tab("/venues/7")
  tab.type("Time of day", "134")
  expect tab.texts(css(".wet-day .being-reset .space-name")) == ["Saloon"]
  tab.type("Time of day", "135")
  expect tab.texts(css(".wet-day .being-reset .space-name")) == ["Stable Block"]
  expect tab.texts(css(".wet-day figcaption")) == ["Dinner · Saloon · 120 guests"]
}

test "the longest two lists are drawn in full" {
  set_time_limit(120s)
  tab = Search { day: opening_day_with(evening: 999) }.open("/venues/20")
  tab.type("Guests", "999")
  tab.type("Time of day", "270")
  expect tab.count(css(".wet-day .guest")) == 1998
  expect tab.texts(css(".wet-day :is(.no-room, figcaption)"))
    == ["No room for 1,818", "Dancing · Dutch Barn · 180 guests, and 1,818 left out"]
}
