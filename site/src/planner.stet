// What the planner has entered, which her browser keeps, and the results that follow from it.
import storage
import ./catalog/catalog
import ./rules/day { ByStage, Day, Guests, IntervalLimit, Minutes, Stage, TimeOfDay }
import ./rules/filters { Choice, Filters }
import ./rules/results { count_allowing, count_for, search }

// What the page shows until she enters her own day.
pub const opening_day = Day {
  guests: 120,
  lengths: ByStage { ceremony: 30, drinks: 90, dinner: 150, dancing: 210 },
}

live saved_day = storage.slot("day", opening_day)
live saved_filters = storage.slot("filters", Filters {})

// The form never saves a day with no stages, but what is saved can be edited by hand.
pub live day = if @saved_day.value.stages().is_empty() { opening_day } else { @saved_day.value }
pub live filters = @saved_filters.value
pub live results = search(catalog.venues, @day, @filters)

pub fn count(choice: Choice) -> Int { count_for(choice, catalog.venues, @day, @filters) }

pub fn count_with_interval(limit: IntervalLimit) -> Int {
  count_allowing(limit, catalog.venues, @day, @filters)
}

pub fn set_day(new_day: Day) { @saved_day.set(new_day) }

pub fn allow_interval(limit: IntervalLimit) { set_day(@day.allowing(limit)) }

pub fn choose(choice: Choice) { @saved_filters.set(@filters.choosing(choice)) }

pub fn clear_filters() { @saved_filters.set(Filters {}) }
