// The helpers that the page tests share. One that only a single file needs stays in that file.
//
// A page test goes in views/, beside the view that it's about, whichever ticket asked for it. Only
// four subjects span the screens: agreement.tests, fit.tests, saved.tests and app.tests.
import json
import test_tabs { BrowserTab, css, open_blank_tab }
import ./catalog/catalog
import ./planner { opening_day }
import ./rules/day { Day, EveningGuests, IntervalLimit }
import ./rules/filters { Filters }

// What her browser has kept from an earlier visit. For a first visit, use `open_tab`.
pub data Search { day: Day = opening_day, filters: Filters = Filters {}, shortlist: List<Int> = [] }

pub const every_venue: List<Int> = catalog.venues.map(venue => venue.number)

pub fn opening_day_with(interval: IntervalLimit = 0, evening: EveningGuests = 0) -> Day {
  Day { ..opening_day, longest_interval: interval, evening_guests: evening }
}

// A page that's already open hears of this, as it would of another tab's changes.
pub fn Search.save_in(self, tab: BrowserTab) {
  tab.store(:local, "day", json.encode(@day))
  tab.store(:local, "filters", json.encode(@filters))
  tab.store(:local, "shortlist", "\{\"numbers\":{json.encode(@shortlist)}}")
}

pub fn Search.open(self, address: Str) -> BrowserTab {
  tab = open_blank_tab()
  @save_in(tab)
  tab.visit(address)
  tab
}

// Clicks an option of a filter, or of the interval.
pub fn choose(tab: BrowserTab, option: Str) { tab.click(css(".choice", text: option)) }

pub fn count_results(tab: BrowserTab) -> Int { tab.count(css("#passes .venue-link")) }

// An entry's verdict, and then its obstacles and any interval.
pub fn ruling(tab: BrowserTab) -> List<Text> {
  tab.texts(css(".ruling :is(h2, .obstacle, .interval-note)"))
}
