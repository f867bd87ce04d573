// The narrowest phone. A touch screen gets larger controls than a window of the same width does.
import test_tabs { BrowserTab, css, open_blank_tab }

with test_tabs

const width = 320

fn open_phone() -> BrowserTab {
  tab = open_blank_tab()
  tab.add_touch_screen()
  tab.resize(width, 640)
  tab
}

fn is_on_screen(tab: BrowserTab, selector: Str) -> Bool {
  tab.bounding_boxes(css(selector)).all(box => box.x >= 0.0 and box.x + box.width <= F64(width))
}

test "the results, the shortlist and an entry fit, with its four stage buttons" {
  set_time_limit(120s)
  tab = open_phone()
  tab.store(:local, "shortlist", `{"numbers":[10,25,32]}`)
  for address in ["/", "/shortlist", "/venues/1"] {
    tab.visit(address)
    expect (address, tab.overflows_horizontally(css("html"))) == (address, false)
  }

  expect tab.texts(css(".segmented button")) == ["Ceremony", "Drinks", "Dinner", "Dancing"]
  expect is_on_screen(tab, ".segmented button")
}
