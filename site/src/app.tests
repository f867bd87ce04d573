import test_tabs { css, open_tab }
import ./browsing { Search, choose, count_results }

with test_tabs

test "the register opens on an ordinary wedding, with the cheapest venue first" {
  tab = open_tab("/")
  expect tab.texts(css("#passes h2")) == ["23 of 42 venues pass for 120 guests"]
  expect count_results(tab) == 23
  expect tab.texts(css("#passes .cost"))[..3] == ["£1,400", "£2,350", "£2,900"]
}

test "each line gives the wet day's figures, and not those on paper" {
  tab = open_tab("/")
  tab.type("Guests", "215")
  expect tab.texts(css("#passes .venue-link"))
    == ["Kirkbeck Auction Mart", "Bonded Warehouse No. 4", "The Old Fish Market", "Fort Clarence"]
  expect tab.texts(css("#passes .cost")) == ["£2,350", "£4,900", "£5,500", "£6,200"]
  expect tab.texts(css("#passes .figures"))
    == ["320 of 330", "240 of 240", "260 of 280", "220 of 220"]
  expect tab.texts(css("#passes .call"))
    == ["2 hours ahead", "At the last minute", "2 hours ahead", "1 day ahead"]
  expect tab.texts(css("#passes .route"))[2..]
    == ["Market Hall → Colonnade → Market Hall", "Drill Hall → Officers’ Mess"]
}

test "shorter stages leave too little time for a reset" {
  tab = open_tab("/")
  tab.type("Guests", "250")
  tab.type("Drinks minutes", "89")
  expect tab.texts(css("#passes .venue-link")) == ["Kirkbeck Auction Mart"]
  tab.type("Dinner minutes", "90")
  expect tab.texts(css("#passes h2")) == ["0 of 42 venues pass for 250 guests"]
  expect tab.is_visible(css("#passes .empty"))
}

test "the opening picture shows what its caption says" {
  tab = open_tab("/")
  expect tab.texts(css(".exhibit .being-reset .space-name")) == ["Tithe Barn"]
  expect tab.count(css(".exhibit .stranded")) == 120
}

test "the results sort by the wet capacity and not the one on paper, and by the weather call" {
  tab = open_tab("/")
  choose(tab, "Brackwater Coast")
  tab.click(css("th button", text: "Holds in rain"))
  expect tab.texts(css("#passes .figures"))
    == ["125 of 130", "170 of 230", "190 of 220", "220 of 220"]
  tab.click(css("th button", text: "Weather call"))
  expect tab.texts(css("#passes .call"))
    == ["At the last minute", "1 hour ahead", "2 hours ahead", "4 hours ahead"]
}

test "the chosen order outlasts a visit to an entry" {
  tab = open_tab("/")
  tab.click(css("th button", text: "Venue and wet route"))
  tab.click("Botanic Garden")
  tab.back()
  expect tab.texts(css("#passes .venue-link"))[..2] == ["Aldermere Hall", "Bonded Warehouse No. 4"]
}

test "the page survives someone pressing things at random" {
  set_time_limit(120s)
  open_tab(each("/", "/venues/28")).run_random_steps(40)
}

test "a list that the filters have emptied doesn't blame the rain" {
  tab = open_tab("/")
  for option in ["Aldermere", "Up to £3,000"] { choose(tab, option) }
  expect tab.texts(css("#passes .empty"))
    == ["3 venues in Aldermere can hold this day in the rain, but not within your filters."]
}

test "the masthead marks the screen that she's on" {
  (address, link) = each(("/", "Venues"), ("/shortlist", "Shortlist (0)"))
  expect open_tab(address).texts(css("nav [aria-current]")) == [link]
}

// Every figure is the register's own, so any new mention of a brochure has to be added here.
test "no screen credits a brochure with anything but its own words" {
  (address, allowed) = each(
    ("/", some("Brochures assume sunshine.")),
    ("/venues/10", some("The brochure “Built to withstand anything, including August.”")),
    ("/venues/21", some("The brochure “Round rooms, rustic charm and space for 140.”")),
    ("/shortlist", none),
  )
  tab = Search { shortlist: [10, 21] }.open(address)
  var page = tab.texts(css("body"))[0]
  if allowed is some(mention) {
    expect page.contains(mention)
    page = page.replace(mention, "")
  }

  expect not page.lower_ascii().contains("brochure")
}

// Random presses found this. The page kept scrolling back to where the notice had let her get to.
test "a reload at the foot of the page, while a notice shows, doesn't hold her there" {
  tab = open_tab("/")
  tab.type("Guests", "-1")
  tab.press("tab")
  choose(tab, "Minster Quarter")
  tab.click(css("a", text: "1 ruled out"))
  expect tab.is_visible(css("#notices"))
  tab.reload()
  tab.click("Shortlist (0)")
  expect tab.address() == "/shortlist"
}
