import test_tabs { css, open_tab }
import ../browsing { Search, choose }

with test_tabs

test "venues from the results, the near misses and an entry are compared" {
  tab = open_tab("/")
  tab.click("Shortlist Fenwick Walled Garden")
  tab.click("Shortlist Abbotsleigh Tithe Barn")
  tab.click("Withy Hop Kilns")
  tab.click("Shortlist Withy Hop Kilns")
  tab.reload()
  tab.click("Shortlist (3)")
  expect tab.texts(css(".venue-link"))
    == ["Abbotsleigh Tithe Barn", "Fenwick Walled Garden", "Withy Hop Kilns"]
  expect tab.texts(css(".verdict")) == ["Near miss", "Passes", "Ruled out"]
  expect tab.texts(css(".figures")) == ["0 of 160", "150 of 150", "48 of 140"]
  expect tab.texts(css(".cost")) == ["£4,200", "£5,500", "£2,800"]
  expect tab.texts(css(".spoiled"))
    == ["East Kiln, holds 48", "West Kiln, holds 55", "Tithe Barn, holds 160"]
  expect tab.texts(css(".extras")) == ["incl. £1,900 extras"]
  expect tab.texts(css(".topic-call")) == ["2 hours ahead", "3 days ahead", "4 hours ahead"]
  expect tab.texts(css(".topic-access"))
    == ["Step-free The same if dry", "Step-free The same if dry", "12 steps The same if dry"]
  expect tab.texts(css(".topic-drinks .wet-space"))
    == ["Tithe Barn, holds 200", "Pavilion, holds 180", "West Kiln, holds 55"]
  expect tab.texts(css(".topic-drinks .detail"))
    == ["If dry: Orchard", "If dry: Rose Garden", "If dry: Hop Garden"]
}

test "a shortlisted venue stays on the list when it stops passing" {
  tab = open_tab("/venues/3")
  tab.click("Shortlist Fenwick Walled Garden")
  tab.click("Shortlist (1)")
  tab.type("Guests", "151")
  expect tab.texts(css(".obstacle"))
    == ["The Apple Store holds 150 for dinner, which leaves out 1 guest."]
  expect tab.count(css(".topic-dinner")) == 1
  tab.type("Dinner minutes", "0")
  expect tab.texts(css(".verdict")) == ["Passes"] and tab.count(css(".topic-dinner")) == 0
}

test "a venue outside the district keeps its verdict and its suggestion, and has a note" {
  tab = open_tab("/")
  tab.click("Shortlist Fort Clarence")
  tab.click("Shortlist Gannet Point Lighthouse")
  choose(tab, "Aldermere")
  tab.click("Shortlist (2)")
  expect tab.texts(css(".verdict, .outside"))
    == ["Passes", "Outside Aldermere", "Near miss", "Outside Aldermere"]
  tab.click("Fort Clarence")
  expect tab.texts(css(".ruling h2, .outside")) == ["Passes for 120 guests", "Outside Aldermere"]
  tab.back()
  tab.click("Gannet Point Lighthouse")
  expect tab.texts(css(".ruling h2, .outside")) == ["Near miss for 120 guests", "Outside Aldermere"]
  expect tab.texts(css(".ruling .aside")) == ["It would pass with 112 guests. Try that"]
}

test "removing a venue can be undone, even if another tab has put it back" {
  tab = open_tab("/shortlist")
  other = open_tab("/venues/2")
  other.click("Shortlist Aldermere Hall")
  tab.click("Remove Aldermere Hall")
  expect tab.is_visible("Bookmark some venues, and they’ll be compared here.")
  if each(false, true) { other.click("Shortlist Aldermere Hall") }
  tab.click("Undo")
  expect tab.texts(css(".venue-link")) == ["Aldermere Hall"]
  other.click("Shortlist Aldermere Hall")
  expect tab.is_visible("Shortlist (0)")
}

test "a shortlisted venue is colored by its verdict, leads to its entry, and is marked in the list" {
  tab = Search { shortlist: [1, 3, 21] }.open("/shortlist")
  expect tab.texts(css(".verdict-passes")) == ["Passes"]
  expect tab.texts(css(".verdict-ruled_out")) == ["Ruled out"]
  tab.click("Fenwick Walled Garden")
  expect tab.texts(css("h1")) == ["Fenwick Walled Garden"]
  expect tab.texts(css(".about button")) == ["Shortlisted"]
  tab.click("All venues")
  expect tab.attribute("Shortlist Fenwick Walled Garden", "aria-pressed") == "true"
  expect tab.attribute("Shortlist Aldermere Hall", "aria-pressed") == "false"
}

test "the shortlist has the dry day's access in small print" {
  tab = open_tab("/")
  names: List<Text> = ["Fort Clarence", "Hagg Fell Slate Cavern", "Glovers’ Hall"]
  for name in names { tab.click("Shortlist {name}") }
  tab.click("Shortlist (3)")
  expect tab.texts(css(".venue-link")) == names
  expect tab.texts(css(".topic-access .detail"))
    == ["If dry: step-free", "The same if dry", "If dry: 26 steps"]
  expect tab.texts(css(".wet-access")) == ["31 steps", "112 steps", "Step-free"]
}

test "an interval that only the dry day has is in small print" {
  tab = open_tab("/")
  tab.type("Guests", "200")
  tab.type("Drinks minutes", "0")
  choose(tab, "Up to 90 min")
  tab.click("Shortlist Victoria Pier Pavilion")
  tab.click("Shortlist (1)")
  expect tab.texts(css(".verdict")) == ["Near miss"]
  expect tab.texts(css(".topic-interval > *"))
    == ["No interval", "If dry: 1 h 15 min interval in the Pier Head"]
}

test "only a shortlist that has a venue on it offers to print" {
  tab = open_tab("/shortlist")
  expect tab.count("Print") == 0
  Search { shortlist: [2] }.save_in(tab)
  expect tab.count("Print") == 1
}
