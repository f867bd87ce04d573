import test_tabs { BrowserTab, css, open_tab }
import ../browsing { choose, count_results }

with test_tabs

test "the counts take in the backup rooms" {
  // For 215 guests there are Kirkbeck, Fort Clarence with its drill hall, and two on the wharves.
  tab = open_tab("/")
  tab.type("Guests", "215")
  counts = tab.texts(css(".count"))
  expect counts[..7] == ["4", "0", "1", "0", "1", "0", "2"]
  expect counts[7..13] == ["4", "4", "3", "2", "1", "1"]
  expect counts[13..15] == ["4", "4"]
  expect counts[15..21] == ["4", "4", "4", "3", "3", "1"]
  expect counts[21..] == ["4", "4", "4", "4", "4", "4"]
  expect tab.texts(css(".none-left .choice")) == ["Aldermere", "Corve Valley", "Minster Quarter"]
}

fn expect_every_count_to_be_kept(tab: BrowserTab) {
  names = tab.texts(css(".choice"))
  expect names.size == 27

  // A stride of 8 visits every option, with a different mix of the other filters each time.
  for step in 1..=27 {
    at = step * 8 % 27
    promised = tab.texts(css(".count"))[at]
    choose(tab, names[at])
    expect "{count_results(tab)}" == promised
  }
}

test "each count is the number of venues that choosing its option lists" {
  set_time_limit(120s)
  expect_every_count_to_be_kept(open_tab("/"))
}

test "each count is still right after the timings change, or a stage is dropped" {
  set_time_limit(120s)
  tab = open_tab("/")
  before = tab.texts(css(".count"))
  (stage, minutes) =
    each(("Drinks", 45), ("Drinks", 0), ("Ceremony", 0), ("Dinner", 0), ("Dancing", 0))
  tab.type("{stage} minutes", "{minutes}")
  expect tab.texts(css(".count")) != before
  expect_every_count_to_be_kept(tab)
}

test "each count is still right with evening guests" {
  set_time_limit(120s)
  tab = open_tab("/")
  tab.type("Drinks minutes", "45")
  before = tab.texts(css(".count"))
  tab.type("Evening guests", "40")
  expect tab.texts(css(".count")) != before
  expect_every_count_to_be_kept(tab)
}

test "the counts follow the day while filters are on, even if another tab changes it" {
  set_time_limit(120s)
  (tab, other) = (open_tab("/"), open_tab("/venues/1"))
  choose(tab, "Up to £5,000")
  editor = each(tab, other)
  for (field, typed) in [("Guests", "40"), ("Drinks minutes", "0"), ("Ceremony minutes", "0")] {
    before = tab.texts(css(".count"))
    editor.type(field, typed)
    counts = tab.texts(css(".count"))
    listed = "{count_results(tab)}"
    expect counts != before
    expect tab.texts(css(":checked ~ .count")) == [listed, listed, listed, listed, listed]

    choose(tab, "Step-free throughout")
    expect "{count_results(tab)}" == counts[14]
    choose(tab, "Steps allowed")
  }
}

test "asking for step-free access moves the guests to a dearer room" {
  tab = open_tab("/")
  choose(tab, "Brackwater Coast")
  expect tab.texts(css("#passes .cost")) == ["£2,900", "£4,500", "£4,800", "£7,450"]
  expect tab.texts(css(".on-route")) == ["140 in these rooms"]
  expect tab.is_visible("Brackwater Coast · 31 steps in rain, step-free if dry")
  choose(tab, "Step-free throughout")
  tab.reload()
  expect tab.texts(css("#passes .cost")) == ["£4,500", "£6,200", "£7,450"]
  expect tab.count(css(".on-route")) == 0
  expect tab.texts(css(".active .badge")) == ["Brackwater Coast", "Step-free throughout"]
  tab.click("Clear filters")
  expect count_results(tab) == 23
  expect tab.texts(css(":checked + .choice"))
    == ["Any district", "Any cost", "Steps allowed", "Any notice", "None"]
}

test "every screen says which filters are on" {
  tab = open_tab("/")
  tab.click("Shortlist Harcourt Manor")
  for option in ["6 hours ahead", "Step-free throughout", "Up to £6,000", "Aldermere"] {
    choose(tab, option)
  }

  for address in ["/", "/venues/4", "/shortlist"] {
    tab.visit(address)
    expect tab.texts(css(".active .badge"))
      == ["Aldermere", "Up to £6,000", "Step-free throughout", "Weather call: 6 hours ahead"]
  }
}

test "each option for the interval has its count" {
  tab = open_tab("/")
  expect tab.texts(css(".interval-limits :is(legend, .choice)")) == [
    "Interval for a reset",
    "None",
    "Up to 15 min",
    "Up to 30 min",
    "Up to 45 min",
    "Up to 60 min",
    "Up to 90 min",
  ]
  expect tab.texts(css(".interval-limits .count")) == ["23", "24", "24", "26", "26", "26"]
  tab.type("Drinks minutes", "60")
  expect tab.texts(css(".interval-limits .count")) == ["20", "21", "23", "26", "26", "26"]
}
