// Allowing an interval for a reset, on each screen.
import test_tabs { BrowserTab, css, open_tab }

with test_tabs

fn choose(tab: BrowserTab, option: Str) { tab.click(css(".choice", text: option)) }

test "each option for the interval has its count" {
  tab = open_tab("/")
  expect tab.texts(css(".interval-limits :is(legend, .choice)")) == [
    "Interval for a reset",
    "None",
    "Up to 15 min",
    "Up to 30 min",
    "Up to 45 min",
    "Up to 60 min",
    "Up to 90 min",
  ]
  expect tab.texts(css(".interval-limits .count")) == ["23", "24", "24", "26", "26", "26"]
  tab.type("Drinks minutes", "60")
  expect tab.texts(css(".interval-limits .count")) == ["20", "21", "23", "26", "26", "26"]
}

test "the interval outlasts clearing the filters, and a reload" {
  tab = open_tab("/")
  choose(tab, "Up to 45 min")
  totals: List<Text> = ["26 of 42 venues pass for 120 guests", "7 near misses", "9 ruled out"]
  expect tab.texts(css("h2")) == totals
  choose(tab, "Aldermere")
  choose(tab, "Up to £3,000")
  expect tab.texts(css("#passes .empty"))
    == ["4 venues in Aldermere can hold this day in the rain, but not within your filters."]
  tab.click("Clear filters")
  expect tab.texts(css("h2")) == totals
  tab.reload()
  expect tab.texts(css("h2")) == totals
  expect tab.texts(css(".interval-limits :checked + .choice")) == ["Up to 45 min"]
}

test "a day that was saved before there were intervals still opens, and allows none" {
  tab = open_tab("/")
  tab.store(
    :local,
    "day",
    `{"guests":77,"lengths":{"ceremony":30,"drinks":60,"dinner":150,"dancing":210},"starts_at":900}`,
  )
  tab.reload()
  expect (tab.value("Guests"), tab.value("Drinks minutes")) == ("77", "60")
  expect tab.texts(css(".interval-limits :checked + .choice")) == ["None"]
}

test "an entry and the shortlist say what another tab has allowed, and their form keeps it" {
  (tab, other) = (open_tab("/"), open_tab(each("/venues/16", "/shortlist")))
  tab.click("Shortlist Corve Watermill")
  expect other.texts(css(".allowed")) == ["Interval for a reset: None"]
  other.type("Guests", "110")
  choose(tab, "Up to 45 min")
  other.press("tab")  // Leaving a field saves the form again.
  other.type("Dinner minutes", "140")
  expect other.texts(css(".allowed")) == ["Interval for a reset: Up to 45 min"]
  expect tab.texts(css(".interval-limits :checked + .choice")) == ["Up to 45 min"]
  expect (tab.value("Guests"), tab.value("Dinner minutes")) == ("110", "140")
}
