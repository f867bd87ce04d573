import test_tabs { css, open_tab }
import ../browsing { Search, choose, opening_day_with }

with test_tabs

const fort_figures = "tr:has([href='/venues/10']) .capacity :is(.figures, .detail)"

test "a room that's over budget doesn't count towards what a venue holds in rain" {
  tab = open_tab("/")
  choose(tab, "Up to £5,000")
  for _ in 0..2 { tab.click(css("th button", text: "Holds in rain")) }
  names = tab.texts(css("#passes .venue-link"))
  expect names.size == 12 and names[6] == "Fort Clarence"
  figures: List<Text> = ["140 of 220", "220 without your filters"]
  expect tab.texts(css(fort_figures)) == figures

  tab.click("Shortlist Fort Clarence")
  tab.click("Shortlist (1)")
  expect tab.texts(css(".capacity :is(.figures, .detail)")) == figures

  tab.click("Fort Clarence")
  expect tab.texts(css(".figures dd"))[..3]
    == ["140 guests", "With your timings and filters.", "220 without your filters"]
  tab.type("Guests", "140")
  expect tab.texts(css(".ruling h2")) == ["Passes for 140 guests"]
  tab.type("Guests", "141")
  expect tab.texts(css(".ruling h2")) == ["Near miss for 141 guests"]
}

test "the figure without her filters is added only where it's larger" {
  tab = open_tab("/")
  expect tab.texts(css(fort_figures)) == ["220 of 220", "140 in these rooms"]
  choose(tab, "Step-free throughout")
  expect tab.texts(css(fort_figures)) == ["220 of 220"]

  choose(tab, "Up to £5,000")
  tab.click("Fort Clarence")
  expect tab.texts(css(".ruling h2")) == ["Near miss for 120 guests"]
  expect tab.texts(css(".figures dd"))[..3]
    == ["0 guests", "With your timings and filters.", "220 without your filters"]
}

test "the legend names the two bars and the mark" {
  tab = Search { shortlist: [10] }.open(each("/", "/shortlist"))
  expect tab.texts(css(".legend li")) == ["Holds in rain", "Holds on paper", "Your guest list"]
}

test "the fort's figures leave room for them, in the results and on the shortlist" {
  tab = Search { day: opening_day_with(evening: 40) }.open("/")
  figures: List<Text> = ["200 of 200", "140 in these rooms", "£4,800"]
  expect tab.texts(css("tr:has([href='/venues/10']) :is(.figures, .on-route, .cost)")) == figures
  tab.click("Shortlist Fort Clarence")
  tab.click("Shortlist (1)")
  expect tab.texts(css(".verdict")) == ["Passes"]
  expect tab.texts(css(".figures, .on-route, .cost")) == figures

  // The mark is a third of the way along, and stands for the 120.
  expect tab.attribute(css(".bar .wet"), "style")?.contains("width: 55.5") == true
}

test "a capacity bar is drawn to the scale of the guest list" {
  tab = Search { shortlist: [31] }.open("/shortlist")
  tab.type("Guests", "50")
  expect tab.texts(css(".figures")) == ["75 of 130"]
  expect tab.attribute(css(".bar .wet"), "style") == "width: 50%;"
  expect (tab.attribute(css(".bar .on-paper"), "style") else "").starts_with("width: 86.66")
}
