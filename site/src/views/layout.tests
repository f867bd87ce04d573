import test_tabs { css, open_tab }

with test_tabs

test "the masthead marks the screen that she's on" {
  (address, link) = each(("/", "Venues"), ("/shortlist", "Shortlist (0)"))
  expect open_tab(address).texts(css("nav [aria-current]")) == [link]
}

test "an address with no entry says so" {
  tab = open_tab(each("/venues/0", "/venues/barn", "/nowhere"))
  expect tab.texts(css("h1")) == ["No such entry"]
}
