// What has to hold of the page as a whole.
import test_tabs { css, open_tab }
import ./browsing { Search, choose, ruling }

with test_tabs

test "the README's example runs as shown" {
  tab = open_tab("/")
  expect tab.texts(css("h2"))[..2] == ["23 of 42 venues pass for 120 guests", "10 near misses"]
  tab.click(css("#near-misses a", text: "Thornbury Court"))
  expect ruling(tab) == [
    "Near miss for 120 guests",
    "The Saloon needs 1 h 45 min to reset for dinner, and stands empty for only 1 h 30 min.",
  ]
  tab.click("Play the day")
  expect tab.texts(css(".wet-day figcaption")) == ["Ceremony · Saloon · 120 guests"]
  expect tab.texts(css(".ruling .aside")) == ["It would pass with 1 h 45 min for drinks. Try that"]
  tab.click("Try that")
  expect tab.is_visible("Drinks went from 90 to 105 minutes.")
  expect ruling(tab) == ["Passes for 120 guests"]
  tab.click("Shortlist Thornbury Court")
  tab.click("Shortlist (1)")
  expect tab.texts(css(".venue-link, .verdict")) == ["Thornbury Court", "Passes"]
  expect tab.is_visible("Print")
}

test "the page survives someone pressing things at random" {
  set_time_limit(120s)
  open_tab(each("/", "/venues/28")).run_random_steps(40)
}

// Every figure is the register's own, so any new mention of a brochure has to be added here.
test "no screen credits a brochure with anything but its own words" {
  (address, allowed) = each(
    ("/", some("Brochures assume sunshine.")),
    ("/venues/10", some("The brochure “Built to withstand anything, including August.”")),
    ("/venues/21", some("The brochure “Round rooms, rustic charm and space for 140.”")),
    ("/shortlist", none),
  )
  tab = Search { shortlist: [10, 21] }.open(address)
  var page = tab.texts(css("body"))[0]
  if allowed is some(mention) {
    expect page.contains(mention)
    page = page.replace(mention, "")
  }

  expect not page.lower_ascii().contains("brochure")
}

// Random presses found this. The page kept scrolling back to where the notice had let her get to.
test "a reload at the foot of the page, while a notice shows, doesn't hold her there" {
  tab = open_tab("/")
  tab.type("Guests", "-1")
  tab.press("tab")
  choose(tab, "Minster Quarter")
  tab.click(css("a", text: "1 ruled out"))
  expect tab.is_visible(css("#notices"))
  tab.reload()
  tab.click("Shortlist (0)")
  expect tab.address() == "/shortlist"
}
