// What the planner has entered, which her browser keeps, and the results that follow from it.
import storage
import ./catalog/catalog
import ./rules/day { ByStage, Day, Guests, Minutes, Stage, TimeOfDay }
import ./rules/filters { Filters }
import ./rules/results { search }

const usual_day = Day {
  guests: 120,
  lengths: ByStage { ceremony: 30, drinks: 90, dinner: 150, dancing: 210 },
}

live saved_day = storage.slot("day", usual_day)

pub live day = @saved_day.value
pub live results = search(catalog.venues, @day, Filters {})

pub fn set_day(new_day: Day) { @saved_day.set(new_day) }
