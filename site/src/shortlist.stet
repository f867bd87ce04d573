// The venues that the planner has put aside, which her browser keeps by their numbers.
import json { Json }
import storage
import ./catalog/catalog

data Shortlist { numbers: List<Int> = [] }
Shortlist is Json

live saved = storage.slot("shortlist", Shortlist {})

pub live venues = catalog.venues.filter(venue => has(venue.number))

pub fn has(number: Int) -> Bool { @saved.value.numbers.has(number) }

pub fn add(number: Int) {
  @saved.change(it => if not it.numbers.has(number) { it.numbers.push(number) })
}

pub fn remove(number: Int) {
  @saved.change(it => it.numbers.retain(other => other != number))
}
