import random
import test_tabs { BrowserTab, css, open_tab }
import ../browsing { count_results }

with test_tabs

type Entering = typed | pasted

// Replaces what's in a field.
fn enter(tab: BrowserTab, field: Str, text: Str, how: Entering) {
  if how == :typed { return tab.type(field, text) }
  tab.press_in(field, "ctrl+a")
  tab.paste(field, text)
}

fn is_refused(tab: BrowserTab, field: Str) -> Bool {
  tab.texts(css("#notices [role=alert]")).any(notice => notice.starts_with("{field}: "))
}

test "hours aren't taken for minutes, however she enters them and leaves" {
  set_time_limit(5m)
  (how, exit) = (each(Entering.typed, Entering.pasted), each("tab", "enter", "link"))
  tab = open_tab("/")
  for text in ["2h", "2 hours", "90 min"] {
    enter(tab, "Dinner minutes", text, how)
    if exit == "link" { tab.click("Fort Clarence") } else { tab.press(exit) }
    expect is_refused(tab, "Dinner minutes") and tab.value("Dinner minutes") == "150"
    if exit == "link" {
      expect tab.address() == "/venues/10"
      tab.click("All venues")
    }

    expect count_results(tab) == 23
    tab.reload()
    expect tab.value("Dinner minutes") == "150"
  }

  tab.type("Dinner minutes", "120")
  expect tab.texts(css(".length.stage-dinner small")) == ["16:00–18:00"]
}

test "digits are still taken after letters have been refused" {
  set_time_limit(120s)
  tab = open_tab("/")
  for (field, text, before) in [
    ("Guests", "1k", "120"), ("Evening guests", "40ish", "0"), ("Drinks minutes", "1 hr", "90"),
  ] {
    tab.type(field, text)
    tab.press("tab")
    expect is_refused(tab, field) and tab.value(field) == before and count_results(tab) == 23
  }

  tab.type("Drinks minutes", "60")
  expect count_results(tab) == 20
  tab.press_in("Guests", "up")
  expect tab.value("Guests") == "121"
}

test "letters change nothing while she's still in the field, and an arrow steps from before them" {
  set_time_limit(120s)
  tab = open_tab("/")
  tab.type("Dinner minutes", "2h")
  expect count_results(tab) == 23 and open_tab("/").value("Dinner minutes") == "150"
  tab.reload()
  expect tab.value("Dinner minutes") == "150"
  tab.type("Dinner minutes", "2h")
  tab.press("up")
  expect tab.value("Dinner minutes") == "151"
}

test "a number is taken with a space after it, or a 0 before it" {
  tab = open_tab("/")
  for (text, how, times) in [
    ("120 ", Entering.pasted, "16:00–18:00"),
    ("090", Entering.typed, "16:00–17:30"),
  ] {
    enter(tab, "Dinner minutes", text, how)
    tab.press("tab")
    expect tab.count(css("#notices [role=alert]")) == 0
    expect tab.texts(css(".length.stage-dinner small")) == [times]
  }
}

table Field | label: Str         | least: Int | most: Int | opening: Int {
  guests    | "Guests"           | 1          | 999       | 120
  evening   | "Evening guests"   | 0          | 999       | 0
  ceremony  | "Ceremony minutes" | 0          | 720       | 30
  drinks    | "Drinks minutes"   | 0          | 720       | 90
  dinner    | "Dinner minutes"   | 0          | 720       | 150
  dancing   | "Dancing minutes"  | 0          | 720       | 210
}

fn shown(tab: BrowserTab) -> List<Int?> { Field.all.map(field => tab.value(field.label).to_int()) }

fn opening_but(changed: Field, number: Int) -> List<Int?> {
  Field.all.map(field => some(if field == changed { number } else { field.opening }))
}

// Some of these have a meaning in a number, as in 1e2 and 0x10.
const letters: List<Text> = ["h", " mins", "e", "x", "O", "é", "ч", "分"]

// Each of the letters, with random digits before it, after it or both, and two plain numbers.
fn entries(seed: Int) -> List<Text> {
  var rng = random.new(seed), all = List<Text>()
  for middle in letters + ["", ""] {
    (head, tail) = (rng.below(120), rng.below(10))
    all.push(["{head}{middle}", "{middle}{tail}", "{head}{middle}{tail}"][rng.below(3)])
  }

  rng.shuffle(edit all)
  all
}

test "a field takes a number in its range as it stands, and nothing from any other entry" {
  set_time_limit(5m)
  (field, how) = (each(Field.all), each(Entering.all))
  tab = open_tab("/venues/2")
  expect tab.count(css(".day input")) == Field.all.size

  var expected = field.opening
  for text in entries(Int(field) * 2 + Int(how)) {
    number = text.parse_digits(10) else -1
    is_taken = field.least <= number <= field.most
    if is_taken { expected = number }
    enter(tab, field.label, text, how)
    tab.press("tab")
    expect (text, shown(tab)) == (text, opening_but(field, expected))
    expect (text, is_refused(tab, field.label)) == (text, not is_taken)
    if not is_taken { tab.click("Dismiss") }
  }

  tab.reload()
  expect shown(tab) == opening_but(field, expected)
}

test "a notice says what the field takes, and the field is marked until the entry is mended" {
  set_time_limit(120s)
  field = each(Field.guests, Field.evening, Field.dinner)
  tab = open_tab("/venues/2")
  reason = "Enter a number from {field.least} to {field.most}, in digits only."
  for text in ["2h", "{field.most + 1}"] {
    tab.type(field.label, text)
    expect tab.count(css(":invalid")) == 1
    tab.press("tab")
    expect tab.texts(css("#notices")) == ["{field.label}: {reason} Dismiss"]
    expect tab.count(css(":invalid")) == 0
  }

  tab.type(field.label, "45m")
  tab.press("backspace")
  expect tab.count(css(":invalid")) == 0
  tab.reload()
  expect shown(tab) == opening_but(field, 45)
}

test "Enter puts the number back, ready to be typed over" {
  tab = open_tab("/venues/2")
  tab.type("Dinner minutes", "2h")
  for key in ["enter", "9", "5", "enter"] { tab.press(key) }
  expect tab.is_focused("Dinner minutes") and shown(tab) == opening_but(:dinner, 95)
}

test "the arrow keys step each field by one, and stop at its ends" {
  set_time_limit(120s)
  for field in Field.all {
    tab = open_tab("/venues/2", browser: field.name)
    for (from, key, to) in [
      (field.most - 1, "up", field.most),
      (field.most, "up", field.most),
      (field.least, "down", field.least),
      (field.least + 1, "down", field.least),
    ] {
      tab.type(field.label, "{from}")
      tab.press(key)
      expect shown(tab) == opening_but(field, to)
      expect tab.attribute(field.label, "aria-valuenow") == "{to}"
    }

    tab.reload()
    expect shown(tab) == opening_but(field, field.least)
  }
}

test "the mouse steps a field too, and letters then go back to the number that it stepped to" {
  tab = open_tab("/venues/2")
  tab.hover("Dinner minutes")
  for arrow in ["up", "up", "up", "down"] { tab.click(css(".length.stage-dinner .{arrow}")) }
  expect tab.texts(css(".length.stage-dinner small")) == ["16:00–18:32"]
  tab.type("Dinner minutes", "2h")
  tab.press("tab")
  expect shown(tab) == opening_but(:dinner, 152)
}

test "the last stage can't be stepped away" {
  tab = open_tab("/venues/2")
  for stage in ["Ceremony", "Drinks", "Dancing"] { tab.type("{stage} minutes", "0") }
  tab.type("Dinner minutes", "1")
  tab.press("down")
  expect tab.is_visible("A wedding needs at least one stage.")
    and tab.value("Dinner minutes") == "1"
}

test "the last stage can't be taken away" {
  tab = open_tab("/")
  for stage in ["Ceremony", "Drinks", "Dancing", "Dinner"] { tab.type("{stage} minutes", "0") }
  expect tab.is_visible("A wedding needs at least one stage.")
  expect tab.value("Dinner minutes") == "150"
}

test "a guest count that makes no sense is turned down" {
  tab = open_tab("/")
  for typed in ["", "0", "-4", "12.5", "1000"] {
    tab.type("Guests", typed)
    tab.press("tab")
    expect tab.value("Guests") == "120"
    expect tab.texts(css("#passes h2")) == ["23 of 42 venues pass for 120 guests"]
  }
}

test "an evening count that makes no sense is turned down" {
  set_time_limit(120s)
  tab = open_tab("/")
  tab.type("Evening guests", "40")
  tab.press("tab")
  for typed in ["1000", "-1", "", "12.5"] {
    tab.type("Evening guests", typed)
    tab.press("tab")
    expect tab.value("Evening guests") == "40"
  }

  tab.reload()
  expect tab.value("Evening guests") == "40"
}

test "the timings follow the start, and are kept after a reload" {
  tab = open_tab("/")
  tab.type("Starts at", "17:30")
  tab.type("Ceremony minutes", "0")
  tab.reload()
  expect tab.texts(css(".length small"))
    == ["Not held here", "17:30–19:00", "19:00–21:30", "21:30–01:00"]
}

test "the day can start on any half hour from 10:00 to 19:00" {
  hours = [10, 11, 12, 13, 14, 15, 16, 17, 18]
  times = open_tab("/").texts(css(".start option"))
  expect times == hours.flat_map(hour => ["{hour}:00", "{hour}:30"]) + ["19:00"]
  expect times.size == 19
}
