import test_tabs { css, open_tab }

with test_tabs

test "the chart draws the reset, the wait and the stay to scale" {
  // In a day of 500 minutes, each is 0.2%. The saloon is reset from minute 30 to 135, and is due
  // at 120.
  tab = open_tab("/venues/7")
  tab.type("Dancing minutes", "230")
  expect tab.attribute(css(".wet-day .lane:nth-child(2) .reset"), "style")
    == "left: 6%; width: 21%;"
  expect tab.attribute(css(".wet-day .lane:nth-child(2) .wait"), "style") == "left: 24%; width: 3%;"
  expect tab.attribute(css(".wet-day .lane:nth-child(2) .stage-dinner .stay"), "style")
    == "left: 27%; width: 27%;"
  expect tab.count(css(".dry-day .wait")) == 0
  expect tab.texts(css(".wet-day .hours span")) == ["14:00", "16:00", "18:00", "20:00", "22:00"]

  tab.type("Drinks minutes", "105")
  expect tab.count(css(".wet-day .wait")) == 0
  expect tab.texts(css(".ruling h2")) == ["Passes for 120 guests"]
}

test "the chart's lines follow the guests and the clock" {
  // The wet day goes from the saloon to the stable block and back, which are the second and third
  // lanes.
  tab = open_tab("/venues/7")
  expect tab.attribute(css(".wet-day .lane + .move"), "style")
    == "left: 6.25%; top: 39px; height: 26px;"
  expect tab.attribute(css(".wet-day .playhead"), "style") == "left: 25%;"
  tab.type("Time of day", "360")
  expect tab.attribute(css(".dry-day .playhead"), "style") == "left: 75%;"
}
