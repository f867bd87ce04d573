// Inviting more guests for the evening, on each screen.
import test_tabs { BrowserTab, css, open_tab }

with test_tabs

test "every screen has the field, which starts at 0 and is shared between tabs" {
  set_time_limit(120s)
  (tab, other) = (open_tab("/"), open_tab(each("/", "/venues/20", "/shortlist")))
  tab.click("Shortlist The Old Dairy")
  expect other.value("Evening guests") == "0"
  other.type("Evening guests", "40")
  tab.type("Guests", "110")
  other.press("tab")  // Leaving a field saves the form again.
  other.reload()
  for one in [tab, other] {
    expect (one.value("Guests"), one.value("Evening guests")) == ("110", "40")
  }
}

test "an evening count that makes no sense is turned down" {
  tab = open_tab("/")
  tab.type("Evening guests", "40")
  tab.press("tab")
  for typed in ["1000", "-1", "", "12.5"] {
    tab.type("Evening guests", typed)
    tab.press("tab")
    expect tab.value("Evening guests") == "40"
  }

  tab.reload()
  expect tab.value("Evening guests") == "40"
}

test "a day that was saved before there were evening guests still opens, and has none" {
  tab = open_tab("/")
  lengths = `"lengths":{"ceremony":20,"drinks":60,"dinner":140,"dancing":200}`
  tab.store(:local, "day", "\{\"guests\":77,{lengths},\"starts_at\":900,\"longest_interval\":45}")
  tab.reload()
  expect (tab.value("Guests"), tab.value("Evening guests")) == ("77", "0")
  expect tab.texts(css(".length small"))
    == ["15:00–15:20", "15:20–16:20", "16:20–18:40", "18:40–22:00"]
  expect tab.texts(css(".interval-limits :checked + .choice")) == ["Up to 45 min"]
}

test "the form's fields are in level rows, with their numbers in full, at any width and on paper" {
  set_time_limit(120s)
  tab = open_tab("/venues/20")
  tab.type("Evening guests", "999")
  for (width, is_printing, rows) in [
    (320, false, 4), (512, false, 4), (513, false, 2), (1121, false, 1), (718, true, 2),
  ] {
    tab.resize(width, 900)
    tab.set_printing(is_printing)
    for field in ["Evening guests", "Dancing minutes"] {
      expect not tab.overflows_horizontally(field)
    }

    tops = [1, 2, 3, 4, 5, 6, 7].map(n => {
      tab.bounding_box(css(".day > :nth-child({n}) > :is(input, select, .input)")).y
    })

    expect (width, 1 + [1, 2, 3, 4, 5, 6].count(at => tops[at] - tops[at - 1] > 1.0))
      == (width, rows)
    expect tops[0] == tops[1] and tops[3] == tops[4] and tops[5] == tops[6]
  }
}
