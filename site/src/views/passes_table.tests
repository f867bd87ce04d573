import test_tabs { BrowserTab, css, open_tab }
import ../browsing { choose }

with test_tabs

test "each line gives the wet day's figures, and not those on paper" {
  tab = open_tab("/")
  tab.type("Guests", "215")
  expect tab.texts(css("#passes .venue-link"))
    == ["Kirkbeck Auction Mart", "Bonded Warehouse No. 4", "The Old Fish Market", "Fort Clarence"]
  expect tab.texts(css("#passes .cost")) == ["£2,350", "£4,900", "£5,500", "£6,200"]
  expect tab.texts(css("#passes .figures"))
    == ["320 of 330", "240 of 240", "260 of 280", "220 of 220"]
  expect tab.texts(css("#passes .call"))
    == ["2 hours ahead", "At the last minute", "2 hours ahead", "1 day ahead"]
  expect tab.texts(css("#passes .route"))[2..]
    == ["Market Hall → Colonnade → Market Hall", "Drill Hall → Officers’ Mess"]
}

test "the village hall takes its cheaper interval only when the church is ruled out" {
  tab = open_tab("/")
  line = css("tr:has([href='/venues/19']) :is(.route, .interval-note, .cost, .call)")
  choose(tab, "Up to 15 min")
  expect tab.texts(line) == ["Church → Cricket Pavilion → Main Hall", "£1,400", "1 day ahead"]
  choose(tab, "Step-free throughout")
  expect tab.texts(line) == [
    "Main Hall → Cricket Pavilion → Main Hall",
    "10 min interval in the Cricket Pavilion. The wet day finishes at 22:10.",
    "£850",
    "At the last minute",
  ]
}

// Each result's name, and the access that follows its district.
fn access_lines(tab: BrowserTab) -> Map<Text, Text> {
  var lines = Map<Text, Text>()
  details = tab.texts(css("#passes .venue-link + .detail"))
  for at, name in tab.texts(css("#passes .venue-link")) {
    lines[name] = details[at].cut_text(" · ").1 else panic("it follows the district")
  }

  lines
}

test "the results give both days' access where they differ" {
  lines = access_lines(open_tab("/"))
  for (name, access) in [
    ("Glovers’ Hall", "Step-free in rain, 26 steps if dry"),
    ("Scarside Shooting Lodge", "Step-free in rain, 5 steps if dry"),
    ("The Old Fish Market", "Step-free in rain, 16 steps if dry"),
    ("Fort Clarence", "31 steps in rain, step-free if dry"),
    ("Hagg Fell Slate Cavern", "112 steps"),
    ("Aldermere Hall", "Step-free"),
  ] {
    expect lines[name] == access
  }
}

test "a line gives the steps that only its interval has" {
  tab = open_tab("/")
  for stage in ["Drinks", "Dancing"] { tab.type("{stage} minutes", "0") }
  choose(tab, "Up to 60 min")
  expect access_lines(tab)["Brackwater Lifeboat Station"] == "14 steps in rain, step-free if dry"
  expect tab.texts(css("tr:has([href='/venues/8']) :is(.route, .cost)"))
    == ["Boat Hall → Sail Loft → Boat Hall", "£2,900"]
}

test "a step-free search has only results that are level on both days" {
  tab = open_tab("/")
  choose(tab, "Step-free throughout")
  lines = access_lines(tab)
  expect lines.size == 17 and lines.has("Glovers’ Hall")
  expect lines.all((_, access) => access == "Step-free")
}

test "the results sort by the wet capacity and not the one on paper, and by the weather call" {
  tab = open_tab("/")
  choose(tab, "Brackwater Coast")
  tab.click(css("th button", text: "Holds in rain"))
  expect tab.texts(css("#passes .figures"))
    == ["125 of 130", "170 of 230", "190 of 220", "220 of 220"]
  tab.click(css("th button", text: "Weather call"))
  expect tab.texts(css("#passes .call"))
    == ["At the last minute", "1 hour ahead", "2 hours ahead", "4 hours ahead"]
}

test "the chosen order outlasts a visit to an entry" {
  tab = open_tab("/")
  tab.click(css("th button", text: "Venue and wet route"))
  tab.click("Botanic Garden")
  tab.back()
  expect tab.texts(css("#passes .venue-link"))[..2] == ["Aldermere Hall", "Bonded Warehouse No. 4"]
}
