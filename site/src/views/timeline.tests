import test_tabs { css, open_tab }
import ../browsing { Search, opening_day_with }

with test_tabs

test "the chart draws the reset, the wait and the stay to scale" {
  // In a day of 500 minutes, each is 0.2%. The saloon is reset from minute 30 to 135, and is due
  // at 120.
  tab = open_tab("/venues/7")
  tab.type("Dancing minutes", "230")
  expect tab.attribute(css(".wet-day .lane:nth-child(2) .reset"), "style")
    == "left: 6%; width: 21%;"
  expect tab.attribute(css(".wet-day .lane:nth-child(2) .wait"), "style") == "left: 24%; width: 3%;"
  expect tab.attribute(css(".wet-day .lane:nth-child(2) .stage-dinner .stay"), "style")
    == "left: 27%; width: 27%;"
  expect tab.count(css(".dry-day .wait")) == 0
  expect tab.texts(css(".wet-day .hours span")) == ["14:00", "16:00", "18:00", "20:00", "22:00"]

  tab.type("Drinks minutes", "105")
  expect tab.count(css(".wet-day .wait")) == 0
  expect tab.texts(css(".ruling h2")) == ["Passes for 120 guests"]
}

test "the chart's lines follow the guests and the clock" {
  // The wet day goes from the saloon to the stable block and back, which are the second and third
  // lanes.
  tab = open_tab("/venues/7")
  expect tab.attribute(css(".wet-day .lane + .move"), "style")
    == "left: 6.25%; top: 39px; height: 26px;"
  expect tab.attribute(css(".wet-day .playhead"), "style") == "left: 25%;"
  tab.type("Time of day", "360")
  expect tab.attribute(css(".dry-day .playhead"), "style") == "left: 75%;"
}

// The browser moves a property to the end of the style when it changes.
fn properties(style: Str) -> List<Text> {
  style.split(';').list().map(part => copy part.trim()).sorted()
}

test "the interval is drawn as planned, on charts that share a scale" {
  // The wet day lasts 500 minutes, so each is 0.2%. The granary is the second lane.
  tab = Search { day: opening_day_with(interval: 45) }.open("/venues/16")
  tab.type("Dancing minutes", "190")
  tab.type("Time of day", each("270", "309"))
  expect tab.texts(css("figcaption"))
    == ["Dancing · Mill Island · 120 guests", "Interval · Granary · 120 guests"]
  expect tab.count(css(".wet-day svg.stage-interval .guest")) == 120
  expect tab.count(css(".stranded, .no-room, .wait, .spoiled, .snag, .obstacle")) == 0
  expect tab.is_visible("A planned interval")
  for (bar, style) in [
    (".wet-day .lane:nth-child(2) .stage-interval .stay", "left: 54%; width: 8%;"),
    (".wet-day .stage-dancing .stay", "left: 62%; width: 38%;"),
    (".dry-day .stage-dancing .stay", "left: 54%; width: 38%;"),
    (".wet-day .move:nth-of-type(3)", "left: 54%; top: 39px; height: 26px;"),
    (".wet-day .move:nth-of-type(4)", "left: 62%; top: 39px; height: 26px;"),
  ] {
    expect properties(tab.attribute(css(bar), "style") else "") == properties(style)
  }
}
