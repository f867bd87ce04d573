// What the browser keeps, and what its tabs share.
import test_tabs { css, open_blank_tab, open_tab }
import ./browsing { choose }

with test_tabs

// These are written out, since `Search` would follow a change to their format.
test "a day, filters and a shortlist open as they were saved" {
  tab = open_blank_tab()
  lengths = `"lengths":{"ceremony":20,"drinks":60,"dinner":720,"dancing":0}`
  later_fields = `"starts_at":900,"longest_interval":90,"evening_guests":999`
  tab.store(:local, "day", "\{\"guests\":999,{lengths},{later_fields}}")
  tab.store(:local, "filters", `{"district":"corve","budget":5000,"is_step_free":true,"notice":24}`)
  tab.store(:local, "shortlist", `{"numbers":[16,7]}`)
  tab.visit("/shortlist")
  expect (tab.value("Guests"), tab.value("Evening guests")) == ("999", "999")
  expect tab.texts(css(".length small"))
    == ["15:00–15:20", "15:20–16:20", "16:20–04:20", "Not held here"]
  expect tab.texts(css(".allowed")) == ["Interval for a reset: Up to 90 min"]
  expect tab.texts(css(".active .badge"))
    == ["Corve Valley", "Up to £5,000", "Step-free throughout", "Weather call: 1 day ahead"]
  expect tab.texts(css(".venue-link")) == ["Thornbury Court", "Corve Watermill"]
}

test "a day that was saved before there were intervals still opens, and allows none" {
  tab = open_tab("/")
  tab.store(
    :local,
    "day",
    `{"guests":77,"lengths":{"ceremony":30,"drinks":60,"dinner":150,"dancing":210},"starts_at":900}`,
  )
  tab.reload()
  expect (tab.value("Guests"), tab.value("Drinks minutes")) == ("77", "60")
  expect tab.texts(css(".interval-limits :checked + .choice")) == ["None"]
}

test "a day that was saved before there were evening guests still opens, and has none" {
  tab = open_tab("/")
  lengths = `"lengths":{"ceremony":20,"drinks":60,"dinner":140,"dancing":200}`
  tab.store(:local, "day", "\{\"guests\":77,{lengths},\"starts_at\":900,\"longest_interval\":45}")
  tab.reload()
  expect (tab.value("Guests"), tab.value("Evening guests")) == ("77", "0")
  expect tab.texts(css(".length small"))
    == ["15:00–15:20", "15:20–16:20", "16:20–18:40", "18:40–22:00"]
  expect tab.texts(css(".interval-limits :checked + .choice")) == ["Up to 45 min"]
}

test "saved values that make no sense are set aside" {
  tab = open_tab("/venues/2")
  tab.store(
    :local,
    "day",
    `{"guests":9,"lengths":{"ceremony":0,"drinks":0,"dinner":0,"dancing":0}}`,
  )
  tab.store(:local, "filters", `{"district":"atlantis"}`)
  tab.store(:local, "shortlist", `{"numbers":[2,2,700]}`)
  tab.reload()
  expect tab.texts(css(".ruling h2")) == ["Passes for 120 guests"]
    and tab.is_visible("Shortlist (1)")
}

test "a saved day is set aside if one of its numbers is out of range" {
  (guests, evening, dinner) =
    each((0, 0, 60), (1000, 0, 60), (77, -1, 60), (77, 1000, 60), (77, 0, 721))
  tab = open_blank_tab()
  lengths = "\"lengths\":\{\"ceremony\":20,\"drinks\":60,\"dinner\":{dinner},\"dancing\":0}"
  tab.store(:local, "day", "\{\"guests\":{guests},{lengths},\"evening_guests\":{evening}}")
  tab.visit("/venues/2")
  expect (tab.value("Guests"), tab.value("Dinner minutes")) == ("120", "150")
}

test "the interval outlasts clearing the filters, and a reload" {
  tab = open_tab("/")
  choose(tab, "Up to 45 min")
  totals: List<Text> = ["26 of 42 venues pass for 120 guests", "7 near misses", "9 ruled out"]
  expect tab.texts(css("h2")) == totals
  choose(tab, "Aldermere")
  choose(tab, "Up to £3,000")
  expect tab.texts(css("#passes .empty"))
    == ["4 venues in Aldermere can hold this day in the rain, but not within your filters."]
  tab.click("Clear filters")
  expect tab.texts(css("h2")) == totals
  tab.reload()
  expect tab.texts(css("h2")) == totals
  expect tab.texts(css(".interval-limits :checked + .choice")) == ["Up to 45 min"]
}

test "two tabs build on each other's changes" {
  (first, second) = (open_tab("/venues/7"), open_tab("/venues/7"))
  first.type("Guests", "150")
  second.type("Drinks minutes", "105")
  first.press("tab")
  expect first.texts(css(".ruling h2")) == ["Passes for 150 guests"]
  expect second.texts(css(".ruling h2")) == ["Passes for 150 guests"]
}

test "an entry and the shortlist say what another tab has allowed, and their form keeps it" {
  (tab, other) = (open_tab("/"), open_tab(each("/venues/16", "/shortlist")))
  tab.click("Shortlist Corve Watermill")
  expect other.texts(css(".allowed")) == ["Interval for a reset: None"]
  other.type("Guests", "110")
  choose(tab, "Up to 45 min")
  other.press("tab")  // Leaving a field saves the form again.
  other.type("Dinner minutes", "140")
  expect other.texts(css(".allowed")) == ["Interval for a reset: Up to 45 min"]
  expect tab.texts(css(".interval-limits :checked + .choice")) == ["Up to 45 min"]
  expect (tab.value("Guests"), tab.value("Dinner minutes")) == ("110", "140")
}

test "every screen has the evening guests' field, which starts at 0 and is shared between tabs" {
  set_time_limit(120s)
  (tab, other) = (open_tab("/"), open_tab(each("/", "/venues/20", "/shortlist")))
  tab.click("Shortlist The Old Dairy")
  expect other.value("Evening guests") == "0"
  other.type("Evening guests", "40")
  tab.type("Guests", "110")
  other.press("tab")  // Leaving a field saves the form again.
  other.reload()
  for one in [tab, other] {
    expect (one.value("Guests"), one.value("Evening guests")) == ("110", "40")
  }
}
