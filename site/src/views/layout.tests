import test_tabs { css, open_tab }

with test_tabs

test "the masthead marks the screen that she's on" {
  (address, link) = each(("/", "Venues"), ("/shortlist", "Shortlist (0)"))
  expect open_tab(address).texts(css("nav [aria-current]")) == [link]
}

test "an address with no entry says so" {
  tab = open_tab(each("/venues/0", "/venues/barn", "/nowhere"))
  expect tab.texts(css("h1")) == ["No such entry"]
}

test "the browser's tab names the screen that she's on" {
  (address, title) = each(
    ("/", "Wet Weather Venue Register"),
    ("/venues/10", "Fort Clarence · Wet Weather Venue Register"),
    ("/shortlist", "Shortlist · Wet Weather Venue Register"),
    ("/venues/43", "No such entry"),
  )
  expect open_tab(address).title() == title
}
