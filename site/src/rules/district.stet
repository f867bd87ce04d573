// A district is where she's looking. It decides which venues are listed, and nothing about any of
// them, so this lemma compares a venue before and after she chooses one.
import ./assessment { assess }
import ./capacity { holds_in_rain }
import ./day { Day }
import ./filters { Filters }
import ./remedy { remedy_for }
import ./venue { District, Venue }

pub proof fn a_district_changes_no_verdict(
  venue: Venue,
  day: Day,
  filters: Filters,
  district: District?,
) {
  spec before = assess(venue, day, filters)
  spec after = assess(venue, day, filters.choosing(:district(district)))
  claim after.verdict() == before.verdict()
  claim after.wet == before.wet and after.obstacles == before.obstacles
  claim after.dry() == before.dry()
  claim remedy_for(after) == remedy_for(before)
  claim holds_in_rain(after) == holds_in_rain(before)
}
