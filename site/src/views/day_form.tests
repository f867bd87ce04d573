import test_tabs { BrowserTab, css, open_tab }

with test_tabs

type Entering = typed | pasted

// Replaces what's in a field.
fn enter(tab: BrowserTab, field: Str, text: Str, how: Entering) {
  if how == :typed { return tab.type(field, text) }
  tab.press_in(field, "ctrl+a")
  tab.paste(field, text)
}

fn is_refused(tab: BrowserTab, field: Str) -> Bool {
  tab.texts(css("#notices [role=alert]")).any(notice => notice.starts_with("{field}: "))
}

fn passes(tab: BrowserTab) -> Int { tab.count(css("#passes .venue-link")) }

test "hours aren't taken for minutes, however she enters them and leaves" {
  set_time_limit(5m)
  (how, exit) = (each(Entering.typed, Entering.pasted), each("tab", "enter", "link"))
  tab = open_tab("/")
  for text in ["2h", "2 hours", "90 min"] {
    enter(tab, "Dinner minutes", text, how)
    if exit == "link" { tab.click("Fort Clarence") } else { tab.press(exit) }
    expect is_refused(tab, "Dinner minutes") and tab.value("Dinner minutes") == "150"
    if exit == "link" {
      expect tab.address() == "/venues/10"
      tab.click("All venues")
    }

    expect passes(tab) == 23
    tab.reload()
    expect tab.value("Dinner minutes") == "150"
  }

  tab.type("Dinner minutes", "120")
  expect tab.texts(css(".length.stage-dinner small")) == ["16:00–18:00"]
}

test "digits are still taken after letters have been refused" {
  set_time_limit(120s)
  tab = open_tab("/")
  for (field, text, before) in [
    ("Guests", "1k", "120"), ("Evening guests", "40ish", "0"), ("Drinks minutes", "1 hr", "90"),
  ] {
    tab.type(field, text)
    tab.press("tab")
    expect is_refused(tab, field) and tab.value(field) == before and passes(tab) == 23
  }

  tab.type("Drinks minutes", "60")
  expect passes(tab) == 20
  tab.press_in("Guests", "up")
  expect tab.value("Guests") == "121"
}
