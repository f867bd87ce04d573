// What the results and the shortlist say of each day's steps.
import test_tabs { BrowserTab, css, open_tab }
import ./browsing { choose }
import ./catalog/spaces { outdoors, room }
import ./rules/assessment { assess }
import ./rules/filters { Filters }
import ./rules/samples { sample_day, venue_of }
import ./wording

with test_tabs

// Each result's name, and the access that follows its district.
fn access_lines(tab: BrowserTab) -> Map<Text, Text> {
  var lines = Map<Text, Text>()
  details = tab.texts(css("#passes .venue-link + .detail"))
  for at, name in tab.texts(css("#passes .venue-link")) {
    lines[name] = details[at].cut_text(" · ").1 else panic("it follows the district")
  }

  lines
}

test "the results give both days' access where they differ" {
  lines = access_lines(open_tab("/"))
  for (name, access) in [
    ("Glovers’ Hall", "Step-free in rain, 26 steps if dry"),
    ("Scarside Shooting Lodge", "Step-free in rain, 5 steps if dry"),
    ("The Old Fish Market", "Step-free in rain, 16 steps if dry"),
    ("Fort Clarence", "31 steps in rain, step-free if dry"),
    ("Hagg Fell Slate Cavern", "112 steps"),
    ("Aldermere Hall", "Step-free"),
  ] {
    expect lines[name] == access
  }
}

test "a step-free search has only results that are level on both days" {
  tab = open_tab("/")
  choose(tab, "Step-free throughout")
  lines = access_lines(tab)
  expect lines.size == 17 and lines.has("Glovers’ Hall")
  expect lines.all((_, access) => access == "Step-free")
}

test "the shortlist has the dry day's access in small print" {
  tab = open_tab("/")
  names: List<Text> = ["Fort Clarence", "Hagg Fell Slate Cavern", "Glovers’ Hall"]
  for name in names { tab.click("Shortlist {name}") }
  tab.click("Shortlist (3)")
  expect tab.texts(css(".venue-link")) == names
  expect tab.texts(css(".topic-access .detail"))
    == ["If dry: step-free", "The same if dry", "If dry: 26 steps"]
  expect tab.texts(css(".wet-access")) == ["31 steps", "112 steps", "Step-free"]
}

test "two flights of different lengths are both given" {
  hall = room("Hall", (100, 100, 100, 100), steps: 1)
  venue = venue_of([hall, outdoors("Roof", (0, 100, 0, 0), steps: 9)])
  found = assess(venue, sample_day(100), Filters {})
  expect wording.venue_access(found.wet, found.dry(), found.day) == "1 step in rain, 9 steps if dry"
}
