import test_tabs { css, open_tab }
import ../browsing { choose }

with test_tabs

test "each near miss names its one obstacle" {
  tab = open_tab("/")
  expect tab.texts(css("h2"))[1..] == ["10 near misses", "9 ruled out"]
  expect tab.texts(css("#near-misses .venue-link"))[..2]
    == ["Abbotsleigh Tithe Barn", "Lady Anne’s Folly"]
  expect tab.texts(css(".obstacle"))[..6] == [
    "The Tithe Barn needs 1 h to reset for dinner, leaving 120 guests with nowhere to stand.",
    "The Temple holds 24 for the ceremony, which leaves out 96 guests.",
    "The Saloon needs 1 h 45 min to reset for dinner, and stands empty for only 1 h 30 min.",
    "The Engine House holds 112 for drinks, which leaves out 8 guests.",
    "The Poolside is needed for dancing, and has no roof.",
    "The Wheel Room needs 40 min to reset for dancing, and is in use until that’s due to start.",
  ]
  expect tab.texts(css(".obstacle-heading"))[2..5] == ["Being reset", "Too small", "No cover"]
  expect tab.texts(css("#ruled-out .venue-link"))[2] == "Withy Hop Kilns"
  expect tab.texts(css(".tally"))[..3] == ["4 obstacles", "4 obstacles", "2 obstacles"]
}

test "a filter's near misses blame the backup room" {
  tab = open_tab("/")
  choose(tab, "Step-free throughout")
  expect tab.is_visible("The wet day has 22 steps to the Music Room.")
  choose(tab, "1 day ahead")
  expect tab.is_visible("The Pavilion has to be called for 3 days ahead.")
  expect tab.is_visible("The wet plan has to be called for 36 hours ahead.")
  choose(tab, "Up to £8,000")
  expect tab.is_visible(
    "With the Long Room and the Queen’s Store it costs £10,500, which is £2,500 too much."
  )
  expect tab.is_visible("It costs £8,900, which is £900 too much.")
}

test "the three lists and their totals have only the chosen district's venues" {
  tab = open_tab("/")
  choose(tab, "Aldermere")
  expect tab.texts(css("h2"))
    == ["3 of 7 venues in Aldermere pass for 120 guests", "3 near misses", "1 ruled out"]
  expect tab.texts(css("#near-misses .venue-link"))
    == ["Abbotsleigh Tithe Barn", "Lady Anne’s Folly", "Thornbury Court"]
  expect tab.texts(css("#ruled-out .venue-link")) == ["The Dower House"]
  (options, counts) = (tab.texts(css(".choice")), tab.texts(css(".count")))
  expect [0, 4].map(at => "{options[at]} {counts[at]}") == ["Any district 23", "High Fells 4"]

  choose(tab, "High Fells")
  expect tab.texts(css("h2"))
    == ["4 of 7 venues in High Fells pass for 120 guests", "0 near misses", "3 ruled out"]
  tab.type("Guests", "300")
  expect tab.texts(css("#passes h2")) == ["1 of 7 venues in High Fells passes for 300 guests"]
}

test "a district's venues can still miss by another filter" {
  tab = open_tab("/")
  for option in ["Aldermere", "Up to £3,000"] { choose(tab, option) }
  expect tab.texts(css("h2"))
    == ["0 of 7 venues in Aldermere pass for 120 guests", "3 near misses", "4 ruled out"]
  expect tab.texts(css("#near-misses .venue-link"))
    == ["Harcourt Manor", "Fenwick Walled Garden", "Aldermere Hall"]
  expect tab.texts(css(".obstacle-heading")) == ["Over budget", "Over budget", "Over budget"]
}

test "a near miss suggests a change, which its entry can make" {
  tab = open_tab("/")
  expect tab.texts(css(".remedy"))[..3] == [
    "It would pass with 24 guests.",
    "It would pass with 1 h 45 min for drinks.",
    "It would pass with 112 guests.",
  ]
  tab.click("Thornbury Court")
  tab.click("Try that")
  expect tab.value("Drinks minutes") == "105"
  expect tab.texts(css(".ruling h2")) == ["Passes for 120 guests"]
}

test "the rain's near misses come before the budget's, which start with the cheapest" {
  tab = open_tab("/")
  choose(tab, "Up to £3,000")
  expect tab.texts(css("#near-misses .venue-link"))[..4]
    == ["The Regal Picture House", "Cooper’s Brewery", "The Old Dairy", "The Ropewalk"]
}

test "the filters' near misses go by steps, then the call from latest to earliest, then cost" {
  tab = open_tab("/")
  for option in ["Step-free throughout", "1 day ahead", "Up to £8,000"] { choose(tab, option) }

  (names, headings) =
    (tab.texts(css("#near-misses .venue-link")), tab.texts(css(".obstacle-heading")))
  expect headings[headings.size - 7] == "Steps"
  expect names[names.size - 6..] == [
    "Scarside Shooting Lodge",
    "Botanic Garden",
    "Fenwick Walled Garden",
    "Hollow Oak Tipis",
    "Aldermere Hall",
    "Custom House Roof",
  ]
}

test "an empty list of near misses, or of the ruled out, names the district if there is one" {
  tab = open_tab("/")
  for stage in ["Ceremony", "Drinks", "Dancing"] { tab.type("{stage} minutes", "0") }
  tab.type("Guests", "10")
  messages = css("#near-misses > p, #ruled-out > p")
  expect tab.texts(messages)
    == ["No venue is just one obstacle away.", "No venue has more than one obstacle."]
  choose(tab, "High Fells")
  expect tab.texts(messages) == [
    "No venue in High Fells is just one obstacle away.",
    "No venue in High Fells has more than one obstacle.",
  ]
}

test "an interval is suggested after a longer stage, and before fewer guests" {
  tab = open_tab("/")
  expect [33, 16, 7].flat_map(number => tab.texts(css("li:has([href='/venues/{number}']) .remedy")))
    == [
      "It would pass with an interval of 45 min.",
      "It would pass with an interval of 40 min.",
      "It would pass with 1 h 45 min for drinks.",
    ]
  choose(tab, "Up to 15 min")
  tab.type("Drinks minutes", "60")
  expect tab.texts(css("li:has([href='/venues/7']) .remedy"))
    == ["It would pass with 1 h 30 min for drinks."]
}
