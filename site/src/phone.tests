// The narrowest phone. A touch screen gets larger controls than a window of the same width does.
import test_tabs { BrowserTab, css, open_blank_tab }
import ./browsing { Search, every_venue }
import ./rules/filters { Filters }
import ./rules/samples { sample_day }

with test_tabs

const width = 320

fn open_phone() -> BrowserTab {
  tab = open_blank_tab()
  tab.add_touch_screen()
  tab.resize(width, 640)
  tab
}

fn is_on_screen(tab: BrowserTab, selector: Str) -> Bool {
  tab.bounding_boxes(css(selector)).all(box => box.x >= 0.0 and box.x + box.width <= F64(width))
}

test "the results, the shortlist and an entry fit, with its four stage buttons" {
  set_time_limit(120s)
  tab = open_phone()
  Search { shortlist: [10, 25, 32] }.save_in(tab)
  for address in ["/", "/shortlist", "/venues/1"] {
    tab.visit(address)
    expect (address, tab.overflows_horizontally(css("html"))) == (address, false)
  }

  expect tab.texts(css(".segmented button")) == ["Ceremony", "Drinks", "Dinner", "Dancing"]
  expect is_on_screen(tab, ".segmented button")
}

const searches = [
  Search {},
  Search {
    day: sample_day(100, drinks: 20, dinner: 35, interval: 90, evening: 55),
    filters: Filters { budget: 6000 },
  },
  Search {
    day: sample_day(999, 720, 720, 720, 720, interval: 90, evening: 999),
    filters: Filters { district: :brackwater, budget: 3000, is_step_free: true, notice: 0 },
  },
]

// A table's own controls may be scrolled to inside it.
fn expect_to_fit(tab: BrowserTab) {
  address = tab.address()
  expect (address, tab.overflows_horizontally(css("html"))) == (address, false)
  expect (address, is_on_screen(tab, ":is(a, button, input, select):not(table *)"))
    == (address, true)
}

test "every screen fits, with each control on it and each button's words in full" {
  set_time_limit(5m)
  (search, tab) = (each(searches), open_phone())
  search.save_in(tab)
  for address in ["/nowhere", "/shortlist"] {
    tab.visit(address)
    expect_to_fit(tab)
  }

  Search { ..search, shortlist: every_venue }.save_in(tab)
  expect_to_fit(tab)
  for number in every_venue {
    tab.visit("/venues/{number}")
    expect_to_fit(tab)
    expect not tab.overflows_horizontally(css("button:not(.link), .day input"))
  }

  tab.visit("/")
  tab.type("Evening guests", "40ish")
  tab.press("tab")
  expect_to_fit(tab)
  expect is_on_screen(tab, "#notices")
  tab.click("Dismiss")
  tab.tap(css(".opener"))
  expect_to_fit(tab)
  expect is_on_screen(tab, "dialog") and not tab.overflows_horizontally(css("dialog"))
}
