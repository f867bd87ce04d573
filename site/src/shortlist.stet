// The venues that the planner has put aside, which her browser keeps by their numbers.
import storage
import ./catalog/catalog

live saved = storage.slot("shortlist", List<Int>())

pub live venues = catalog.venues.filter(venue => has(venue.number))

pub fn has(number: Int) -> Bool { @saved.value.has(number) }

pub fn add(number: Int) {
  @saved.change(it => if not it.has(number) { it.push(number) })
}

pub fn remove(number: Int) { @saved.change(it => it.retain(other => other != number)) }
