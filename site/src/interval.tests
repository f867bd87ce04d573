// Allowing an interval for a reset, on each screen.
import test_tabs { BrowserTab, css, open_tab }

with test_tabs

fn choose(tab: BrowserTab, option: Str) { tab.click(css(".choice", text: option)) }

fn open_entry(number: Int, options: [Str]) -> BrowserTab {
  tab = open_tab("/")
  for option in options { choose(tab, option) }
  tab.visit("/venues/{number}")
  tab
}

fn ruling(tab: BrowserTab) -> List<Text> {
  tab.texts(css(".ruling :is(h2, .obstacle, .interval-note)"))
}

const passes = "Passes for 120 guests"
const near_miss = "Near miss for 120 guests"
const in_the_granary = "40 min interval in the Granary. The wet day finishes at 22:40."

test "each option for the interval has its count" {
  tab = open_tab("/")
  expect tab.texts(css(".interval-limits :is(legend, .choice)")) == [
    "Interval for a reset",
    "None",
    "Up to 15 min",
    "Up to 30 min",
    "Up to 45 min",
    "Up to 60 min",
    "Up to 90 min",
  ]
  expect tab.texts(css(".interval-limits .count")) == ["23", "24", "24", "26", "26", "26"]
  tab.type("Drinks minutes", "60")
  expect tab.texts(css(".interval-limits .count")) == ["20", "21", "23", "26", "26", "26"]
}

test "the interval outlasts clearing the filters, and a reload" {
  tab = open_tab("/")
  choose(tab, "Up to 45 min")
  totals: List<Text> = ["26 of 42 venues pass for 120 guests", "7 near misses", "9 ruled out"]
  expect tab.texts(css("h2")) == totals
  choose(tab, "Aldermere")
  choose(tab, "Up to £3,000")
  expect tab.texts(css("#passes .empty"))
    == ["4 venues in Aldermere can hold this day in the rain, but not within your filters."]
  tab.click("Clear filters")
  expect tab.texts(css("h2")) == totals
  tab.reload()
  expect tab.texts(css("h2")) == totals
  expect tab.texts(css(".interval-limits :checked + .choice")) == ["Up to 45 min"]
}

test "a day that was saved before there were intervals still opens, and allows none" {
  tab = open_tab("/")
  tab.store(
    :local,
    "day",
    `{"guests":77,"lengths":{"ceremony":30,"drinks":60,"dinner":150,"dancing":210},"starts_at":900}`,
  )
  tab.reload()
  expect (tab.value("Guests"), tab.value("Drinks minutes")) == ("77", "60")
  expect tab.texts(css(".interval-limits :checked + .choice")) == ["None"]
}

test "an entry and the shortlist say what another tab has allowed, and their form keeps it" {
  (tab, other) = (open_tab("/"), open_tab(each("/venues/16", "/shortlist")))
  tab.click("Shortlist Corve Watermill")
  expect other.texts(css(".allowed")) == ["Interval for a reset: None"]
  other.type("Guests", "110")
  choose(tab, "Up to 45 min")
  other.press("tab")  // Leaving a field saves the form again.
  other.type("Dinner minutes", "140")
  expect other.texts(css(".allowed")) == ["Interval for a reset: Up to 45 min"]
  expect tab.texts(css(".interval-limits :checked + .choice")) == ["Up to 45 min"]
  expect (tab.value("Guests"), tab.value("Dinner minutes")) == ("110", "140")
}

test "the results, the shortlist and the entry give the watermill's interval" {
  tab = open_tab("/")
  choose(tab, "Up to 30 min")
  expect tab.texts(css("#near-misses .venue-link")).has("Corve Watermill")
  choose(tab, "Up to 45 min")
  expect tab.texts(
    css("tr:has([href='/venues/16']) :is(.route, .interval-note, .figures b, .cost)")
  ) == ["Granary → Wheel Room → Granary → Wheel Room", in_the_granary, "130", "£3,800"]
  expect tab.count(css("#passes .interval-note")) == 3

  for name in ["Aldermere Hall", "Corve Watermill"] { tab.click("Shortlist {name}") }
  tab.click("Shortlist (2)")
  expect tab.texts(css(".topic-interval > *"))
    == ["No interval", "The same if dry", in_the_granary, "If dry: No interval"]
  tab.click("Corve Watermill")
  expect ruling(tab) == [passes, in_the_granary]
}

test "the stable block needs its whole reset after the guests have waited in it" {
  tab = open_entry(7, ["Up to 15 min"])
  note = "15 min interval in the Stable Block. The wet day finishes at"
  expect ruling(tab) == [passes, "{note} 22:15."]
  tab.type("Drinks minutes", "89")
  expect ruling(tab)[0] == near_miss
  tab.type("Drinks minutes", "90")
  tab.type("Dinner minutes", "40")
  expect ruling(tab) == [passes, "{note} 20:25."]
  tab.type("Dinner minutes", "39")
  for option in ["Up to 15 min", "Up to 90 min"] {
    expect ruling(open_entry(7, [option])) == [
      near_miss,
      "The Stable Block needs 40 min to reset for dancing, and stands empty for only 39 min.",
      "{note} 20:24.",
    ]
  }
}

test "an awning that's booked just for the interval counts in the figures and the filters" {
  tab = open_entry(32, ["Up to 90 min"])
  tab.type("Drinks minutes", "0")
  note = "1 h 25 min interval in the Awning Court. The wet day finishes at 21:55."
  expect ruling(tab) == [passes, note]
  expect tab.texts(css(".figure")) == ["135 guests", "£4,950", "3 hours ahead", "Step-free"]
  expect tab.is_visible("Awning Court £850")

  choose(open_tab("/"), "2 hours ahead")
  expect ruling(tab) == [near_miss, "The Awning Court has to be called for 3 hours ahead.", note]
  expect tab.texts(css(".figures dd"))[..3]
    == ["0 guests", "With your timings and filters.", "135 without your filters"]
}

test "the steps to a waiting space count" {
  tab = open_entry(8, ["Up to 60 min"])
  for stage in ["Drinks", "Dancing"] { tab.type("{stage} minutes", "0") }
  note = "1 h interval in the Sail Loft. The wet day finishes at 18:00."
  expect ruling(tab) == [passes, note] and tab.texts(css(".figure"))[3] == "14 steps"
  choose(open_tab("/"), "Step-free throughout")
  expect ruling(tab) == [near_miss, "The wet day has 14 steps to the Sail Loft.", note]
}

test "the village hall takes its cheaper interval only when the church is ruled out" {
  tab = open_tab("/")
  line = css("tr:has([href='/venues/19']) :is(.route, .interval-note, .cost, .call)")
  choose(tab, "Up to 15 min")
  expect tab.texts(line) == ["Church → Cricket Pavilion → Main Hall", "£1,400", "1 day ahead"]
  choose(tab, "Step-free throughout")
  expect tab.texts(line) == [
    "Main Hall → Cricket Pavilion → Main Hall",
    "10 min interval in the Cricket Pavilion. The wet day finishes at 22:10.",
    "£850",
    "At the last minute",
  ]
}

test "the tithe barn has no interval, since it has no other roof" {
  expect ruling(open_entry(1, ["Up to 90 min"])) == [
    near_miss,
    "The Tithe Barn needs 1 h to reset for dinner, leaving 120 guests with nowhere to stand.",
  ]
}
