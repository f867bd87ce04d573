// What the register shows for a day and its filters.
import ./assessment { Assessment, assess, is_near_miss, is_ruled_out }
import ./day { Day, IntervalLimit }
import ./filters { Choice, Filters, is_match }
import ./venue { Venue }

pub data Results {
  passes: List<Assessment> = [],
  near_misses: List<Assessment> = [],
  ruled_out: List<Assessment> = [],
}

pub fn Results.total(self) -> Int { @passes.size + @near_misses.size + @ruled_out.size }

pub fn search(venues: [Venue], day: Day, filters: Filters) -> Results {
  spec in_district = venues.filter(venue => filters.is_in_district(venue))
  claim result.passes.map(found => found.venue)
    == in_district.filter(venue => is_match(venue, day, filters))
  claim every found in result.passes { found == assess(found.venue, day, filters) }
  claim every found in result.near_misses { found == assess(found.venue, day, filters) }
  claim every found in result.ruled_out { found == assess(found.venue, day, filters) }
  claim every found in result.near_misses { found.obstacles.size == 1 }
  claim every found in result.ruled_out { found.obstacles.size > 1 }
  claim result.total() == in_district.size

  // Each of the district's venues is listed once, under its own verdict, and in the register's
  // order.
  claim result.near_misses.map(found => found.venue)
    == in_district.filter(venue => is_near_miss(venue, day, filters))
  claim result.ruled_out.map(found => found.venue)
    == in_district.filter(venue => is_ruled_out(venue, day, filters))

  listed = venues.filter(venue => filters.is_in_district(venue))
  var results = Results {}
  for at, venue in listed {
    invariant results.passes.map(one => one.venue)
      == listed[..at].filter(one => is_match(one, day, filters))
    invariant results.near_misses.map(one => one.venue)
      == listed[..at].filter(one => is_near_miss(one, day, filters))
    invariant results.ruled_out.map(one => one.venue)
      == listed[..at].filter(one => is_ruled_out(one, day, filters))

    found = assess(venue, day, filters)
    match found.verdict() {
      :passes => results.passes.push(found)
      :near_miss => results.near_misses.push(found)
      :ruled_out => results.ruled_out.push(found)
    }
  }

  results
}

// The number beside a filter's option.
pub fn count_for(choice: Choice, venues: [Venue], day: Day, filters: Filters) -> Int {
  claim result == search(venues, day, filters.choosing(choice)).passes.size

  count_passes(venues, day, filters.choosing(choice))
}

// The number beside an option for the interval.
pub fn count_allowing(limit: IntervalLimit, venues: [Venue], day: Day, filters: Filters) -> Int {
  claim result == search(venues, day.allowing(limit), filters).passes.size

  count_passes(venues, day.allowing(limit), filters)
}

// This skips the work of ranking each venue's plans.
fn count_passes(venues: [Venue], day: Day, filters: Filters) -> Int {
  venues.count(venue => filters.is_in_district(venue) and is_match(venue, day, filters))
}
