// What has to hold of the page as a whole.
import test_tabs { css, open_tab }
import ./browsing { Search, choose }

with test_tabs

test "the page survives someone pressing things at random" {
  set_time_limit(120s)
  open_tab(each("/", "/venues/28")).run_random_steps(40)
}

// Every figure is the register's own, so any new mention of a brochure has to be added here.
test "no screen credits a brochure with anything but its own words" {
  (address, allowed) = each(
    ("/", some("Brochures assume sunshine.")),
    ("/venues/10", some("The brochure “Built to withstand anything, including August.”")),
    ("/venues/21", some("The brochure “Round rooms, rustic charm and space for 140.”")),
    ("/shortlist", none),
  )
  tab = Search { shortlist: [10, 21] }.open(address)
  var page = tab.texts(css("body"))[0]
  if allowed is some(mention) {
    expect page.contains(mention)
    page = page.replace(mention, "")
  }

  expect not page.lower_ascii().contains("brochure")
}

// Random presses found this. The page kept scrolling back to where the notice had let her get to.
test "a reload at the foot of the page, while a notice shows, doesn't hold her there" {
  tab = open_tab("/")
  tab.type("Guests", "-1")
  tab.press("tab")
  choose(tab, "Minster Quarter")
  tab.click(css("a", text: "1 ruled out"))
  expect tab.is_visible(css("#notices"))
  tab.reload()
  tab.click("Shortlist (0)")
  expect tab.address() == "/shortlist"
}
