import test_tabs { BrowserTab, css, open_tab }
import ../browsing { choose }

with test_tabs

test "an entry's figures count the backup pavilion only when it's needed" {
  tab = open_tab("/venues/3")
  expect tab.texts(css(".figure")) == ["150 guests", "£5,500", "3 days ahead", "Step-free"]
  expect tab.is_visible("Hire £3,600") and tab.is_visible("Pavilion £1,900")
  tab.type("Guests", "50")
  expect tab.texts(css(".figure")) == ["150 guests", "£3,600", "4 hours ahead", "Step-free"]
}

test "an entry sets the wet figures against the dry ones, and lists its spaces" {
  tab = open_tab("/venues/4")
  expect tab.texts(css(".figure")) == ["130 guests", "£5,400", "3 hours ahead", "22 steps"]
  expect tab.is_visible("On paper, ignoring rain and resets, it holds 150 for your stages.")
    and tab.is_visible("Dry day: step-free")
  expect tab.texts(css("#schedule .holds"))[4..12]
    == ["130", "–", "–", "–", "60", "140", "–", "150"]
  expect tab.texts(css("#schedule .detail"))
    == ["Open air", "Roofed", "Roofed", "20 min reset", "45 min reset", "Roofed"]
}

test "the figure for her stages isn't credited to a brochure that gives another" {
  tab = open_tab("/")
  tab.type("Dinner minutes", "0")
  tab.click("Withy Hop Kilns")
  expect tab.texts(css("dd.brochure")) == ["“Round rooms, rustic charm and space for 140.”"]
  expect not tab.has_text(css("main"), "The brochure says 150.")
  expect tab.is_visible("On paper, ignoring rain and resets, it holds 150 for your stages.")
  tab.type("Dinner minutes", "150")
  expect tab.is_visible("On paper, ignoring rain and resets, it holds 140 for your stages.")
}

test "an entry says what its quoted rooms hold, where that's less than the venue does" {
  set_time_limit(120s)
  tab = open_tab("/venues/10")
  caption = "With your timings and filters."
  expect entry_figures(tab) == ["220 guests", caption, "140 in these rooms", "£4,800"]
  tab.type("Evening guests", "40")
  expect entry_figures(tab) == ["200 guests", caption, "140 in these rooms", "£4,800"]
  tab.type("Evening guests", "0")
  tab.type("Guests", "141")
  expect entry_figures(tab) == ["220 guests", caption, "£6,200"]

  tab.type("Guests", "120")
  tab.click("All venues")
  choose(tab, "Up to £5,000")
  tab.click("Fort Clarence")
  expect entry_figures(tab) == ["140 guests", caption, "220 without your filters", "£4,800"]
}

// What's under "Holds in rain", but for the figure on paper, and then the cost.
fn entry_figures(tab: BrowserTab) -> List<Text> {
  tab.texts(css(".figures > :nth-child(1) dd:not(.on-paper), .figures > :nth-child(2) .figure"))
}

test "the schedule gives each space's steps, fee and notice" {
  cells = open_tab("/venues/19").texts(css("#schedule td"))
  expect cells[5..8] == ["Step-free", "Included", "None"]
  expect cells[13..16] == ["3 steps", "£550", "1 day ahead"]
}

test "each of the schedule's columns sorts by its own figure" {
  (green, church, pavilion, hall) = ("Village Green", "Church", "Cricket Pavilion", "Main Hall")
  tab = open_tab("/venues/19")
  for (column, order) in [
    ("Ceremony", [pavilion, hall, church, green]),
    ("Drinks", [church, pavilion, hall, green]),
    ("Dinner", [green, church, pavilion, hall]),
    ("Access", [green, pavilion, hall, church]),
    ("Dancing", [green, church, pavilion, hall]),
    ("Extra fee", [green, hall, pavilion, church]),
    ("Own notice", [green, pavilion, hall, church]),
  ] {
    tab.click(css("th button", text: column))
    expect tab.texts(css("#schedule td b")).join(", ") == order.join(", ")
  }
}
