import test_tabs { BrowserTab, css, open_tab }
import ../browsing { Search, choose, count_results, opening_day_with }

with test_tabs

test "the register opens on an ordinary wedding, with the cheapest venue first" {
  tab = open_tab("/")
  expect tab.texts(css("#passes h2")) == ["23 of 42 venues pass for 120 guests"]
  expect count_results(tab) == 23
  expect tab.texts(css("#passes .cost"))[..3] == ["£1,400", "£2,350", "£2,900"]
}

test "shorter stages leave too little time for a reset" {
  tab = open_tab("/")
  tab.type("Guests", "250")
  tab.type("Drinks minutes", "89")
  expect tab.texts(css("#passes .venue-link")) == ["Kirkbeck Auction Mart"]
  tab.type("Dinner minutes", "90")
  expect tab.texts(css("#passes h2")) == ["0 of 42 venues pass for 250 guests"]
  expect tab.is_visible(css("#passes .empty"))
}

test "a list that the filters have emptied doesn't blame the rain" {
  tab = open_tab("/")
  for option in ["Aldermere", "Up to £3,000"] { choose(tab, option) }
  expect tab.texts(css("#passes .empty"))
    == ["3 venues in Aldermere can hold this day in the rain, but not within your filters."]
}

fn count_beside(tab: BrowserTab, option: Str) -> Text {
  at = tab.texts(css(".choice")).find(option) else panic("it's one of the options")
  tab.texts(css(".count"))[at]
}

const totals_for_40: List<Text> = [
  "19 of 42 venues pass for 120 guests and 40 evening guests",
  "10 near misses",
  "13 ruled out",
]

test "forty evening guests lose four venues, and outlast clearing the filters" {
  set_time_limit(120s)
  tab = open_tab("/")
  before = tab.texts(css("#passes .venue-link"))
  tab.type("Evening guests", "40")
  expect before.size == 23 and tab.texts(css("h2")) == totals_for_40
  after = tab.texts(css("#passes .venue-link"))
  expect before.filter(name => not after.has(name)).sorted() == [
    "Brackwater Lifeboat Station",
    "Harcourt Manor",
    "Nether Corve Village Hall",
    "Scarside Shooting Lodge",
  ]

  options = ["Step-free throughout", "Up to £5,000"]
  expect options.map(option => count_beside(tab, option)) == ["16", "9"]
  for option in options {
    count = count_beside(tab, option)
    choose(tab, option)
    expect "{count_results(tab)}" == count
  }

  tab.click("Clear filters")
  tab.reload()
  expect tab.value("Evening guests") == "40" and tab.texts(css("h2")) == totals_for_40
}

test "with no dancing they don't come, and the field keeps its number" {
  tab = Search { day: opening_day_with(evening: 40) }.open("/")
  tab.type("Dancing minutes", "0")
  expect tab.texts(css("#passes h2")) == ["26 of 42 venues pass for 120 guests"]
  expect tab.value("Evening guests") == "40"
  tab.type("Dancing minutes", "210")
  expect tab.texts(css("h2")) == totals_for_40
}

test "no venue has room for 999 evening guests" {
  tab = Search { day: opening_day_with(evening: 999) }.open("/")
  expect tab.texts(css("h2")) == [
    "0 of 42 venues pass for 120 guests and 999 evening guests",
    "24 near misses",
    "18 ruled out",
  ]
}
