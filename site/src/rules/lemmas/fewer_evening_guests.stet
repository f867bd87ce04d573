// A step towards rule 8: a plan that works with more evening guests works with fewer.
import ../day { Day, EveningGuests }
import ../filters { Filters }
import ../interval { is_allowed }
import ../plan { Plan }
import ../rain { works_in_rain }
import ../venue { Venue }

pub proof fn the_same_rooms_do_for_fewer(
  plan: Plan,
  venue: Venue,
  day: Day,
  filters: Filters,
  more: EveningGuests,
) {
  spec fuller = Day { ..day, evening_guests: more }

  require more >= day.evening_guests

  claim if is_allowed(venue, plan, fuller, :wet) { is_allowed(venue, plan, day, :wet) }
  claim if works_in_rain(plan, fuller) { works_in_rain(plan, day) }
  claim filters.allow(venue, plan, fuller) == filters.allow(venue, plan, day)
}
