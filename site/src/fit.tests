// Every screen has to fit a phone, and the paper that it's printed on.
import test_tabs { BrowserTab, css, open_blank_tab, open_tab }
import ./browsing { Search, every_venue, opening_day_with }
import ./catalog/catalog
import ./rules/filters { Filters }
import ./rules/samples { sample_day }

with test_tabs

const narrowest_phone = 320  // In pixels.
const paper_width = 718      // A4 with margins of 1 cm.

// A touch screen gets larger controls than a window of the same width does.
fn open_phone() -> BrowserTab {
  tab = open_blank_tab()
  tab.add_touch_screen()
  tab.resize(narrowest_phone, 640)
  tab
}

fn is_on_screen(tab: BrowserTab, selector: Str) -> Bool {
  tab.bounding_boxes(css(selector))
    .all(box => box.x >= 0.0 and box.x + box.width <= F64(narrowest_phone))
}

test "the results, the shortlist and an entry fit, with its four stage buttons" {
  set_time_limit(120s)
  tab = open_phone()
  Search { shortlist: [10, 25, 32] }.save_in(tab)
  for address in ["/", "/shortlist", "/venues/1"] {
    tab.visit(address)
    expect (address, tab.overflows_horizontally(css("html"))) == (address, false)
  }

  expect tab.texts(css(".segmented button")) == ["Ceremony", "Drinks", "Dinner", "Dancing"]
  expect is_on_screen(tab, ".segmented button")
}

const searches = [
  Search {},
  Search {
    day: sample_day(100, drinks: 20, dinner: 35, interval: 90, evening: 55),
    filters: Filters { budget: 6000 },
  },
  Search {
    day: sample_day(999, 720, 720, 720, 720, interval: 90, evening: 999),
    filters: Filters { district: :brackwater, budget: 3000, is_step_free: true, notice: 0 },
  },
]

// A table's own controls may be scrolled to inside it.
fn expect_to_fit(tab: BrowserTab) {
  address = tab.address()
  expect (address, tab.overflows_horizontally(css("html"))) == (address, false)
  expect (address, is_on_screen(tab, ":is(a, button, input, select):not(table *)"))
    == (address, true)
}

test "every screen fits, with each control on it and each button's words in full" {
  set_time_limit(5m)
  (search, tab) = (each(searches), open_phone())
  search.save_in(tab)
  for address in ["/nowhere", "/shortlist"] {
    tab.visit(address)
    expect_to_fit(tab)
  }

  Search { ..search, shortlist: every_venue }.save_in(tab)
  expect_to_fit(tab)
  for number in every_venue {
    tab.visit("/venues/{number}")
    expect_to_fit(tab)
    expect not tab.overflows_horizontally(css("button:not(.link), .day input"))
  }

  tab.visit("/")
  tab.type("Evening guests", "40ish")
  tab.press("tab")
  expect_to_fit(tab)
  expect is_on_screen(tab, "#notices")
  tab.click("Dismiss")
  tab.tap(css(".opener"))
  expect_to_fit(tab)
  expect is_on_screen(tab, "dialog") and not tab.overflows_horizontally(css("dialog"))
}

test "every screen fits a phone, with its timings in full" {
  tab = Search { shortlist: [1, 3, 10] }.open(each("/", "/venues/34", "/shortlist"))
  tab.resize(360, 740)
  expect not tab.overflows_horizontally(css("html"))
  expect not tab.overflows_horizontally("Dancing minutes")
}

test "on a phone, the filters open in a sheet" {
  tab = open_tab("/")
  tab.resize(390, 800)
  tab.click(css(".opener"))
  tab.click(css("dialog .choice", text: "Aldermere"))
  tab.click("Show 3 venues")
  expect tab.texts(css("#passes .venue-link"))
    == ["Harcourt Manor", "Fenwick Walled Garden", "Aldermere Hall"]
  expect not tab.overflows_horizontally(css("html"))
}

test "every screen still fits a phone, and the paper, with intervals on it" {
  set_time_limit(120s)
  search = Search { day: opening_day_with(interval: 90), shortlist: [7, 16, 19, 33] }
  tab = search.open(each("/", "/venues/16", "/shortlist"))
  for (width, is_printing) in [(360, false), (paper_width, true)] {
    tab.resize(width, 740)
    tab.set_printing(is_printing)
    expect not tab.overflows_horizontally(css("html"))
  }
}

test "the form's fields are in level rows, with their numbers in full, at any width and on paper" {
  set_time_limit(120s)
  tab = open_tab("/venues/20")
  tab.type("Evening guests", "999")
  for (width, is_printing, rows) in [
    (320, false, 4),
    (512, false, 4),
    (513, false, 2),
    (1121, false, 1),
    (paper_width, true, 2),
  ] {
    tab.resize(width, 900)
    tab.set_printing(is_printing)
    for field in ["Evening guests", "Dancing minutes"] {
      expect not tab.overflows_horizontally(field)
    }

    tops = [1, 2, 3, 4, 5, 6, 7].map(n => {
      tab.bounding_box(css(".day > :nth-child({n}) > :is(input, select, .input)")).y
    })

    expect (width, 1 + [1, 2, 3, 4, 5, 6].count(at => tops[at] - tops[at - 1] > 1.0))
      == (width, rows)
    expect tops[0] == tops[1] and tops[3] == tops[4] and tops[5] == tops[6]
  }
}

test "a shortlist of seven fits across the paper" {
  tab = Search { shortlist: [1, 3, 10, 16, 19, 32, 41] }.open("/shortlist")
  tab.resize(paper_width, 1000)
  tab.set_printing(true)
  expect not tab.overflows_horizontally(css("html"))
}

test "a shortlist of any length shows each venue once, and prints each within the paper" {
  set_time_limit(120s)
  venues = catalog.venues[..each(1, 4, 5, 42)]
  tab = Search { shortlist: venues.map(venue => venue.number) }.open("/shortlist")
  tab.resize(paper_width, 1000)
  for is_printing in [false, true] {
    tab.set_printing(is_printing)
    expect tab.texts(css(".venue-link")) == venues.map(venue => venue.name)
    expect tab.texts(css(".topic-finding")) == venues.map(venue => venue.finding)
    expect not tab.overflows_horizontally(css("html"))
  }
}

test "the other screens fit across the paper too" {
  tab = open_tab(each("/", "/venues/28", "/venues/34"))
  tab.resize(paper_width, 1000)
  tab.set_printing(true)
  expect not tab.overflows_horizontally(css("html"))
}
