// How many guests a venue holds on paper, and how many it does when it rains.
import fields
import ./assessment { Assessment, assess }
import ./day { Day, Guests, Stage }
import ./filters { Filters, is_match }
import ./interval { is_allowed, plans_for }
import ./plan { Plan, is_offered, plans_at }
import ./rain { passes, works_in_rain }
import ./venue { Capacity, Venue }

// Whether a day list fits, along with any evening guests who've arrived.
spec fn fits(guests: Guests, plan: Plan, day: Day) -> Bool {
  tried = Day { ..day, guests }
  can_all_wait = match plan.interval {
    some(interval) => any use: Stage { interval.space.capacity.at(use) >= interval.guests(tried) }
    none => true
  }

  can_all_wait and every stage: Stage {
    if day.holds(stage) {
      plan.at(stage).capacity.at(stage) >= plan.guests_for(tried, stage)
    }
  }
}

// The longest day list that fits in each of the plan's spaces.
pub fn tightest_fit(plan: Plan, day: Day) -> Capacity {
  claim every guests: Guests { fits(guests, plan, day) == (guests <= result) }

  var most: Capacity = 999
  if plan.interval is some(interval) {
    most = room_left(interval.space.largest_capacity(), interval.end(day), day)
  }

  for stage in Stage.all {
    if day.holds(stage) {
      most = min(most, room_left(plan.at(stage).capacity.at(stage), plan.end(day, stage), day))
    }
  }

  most
}

// What the evening guests leave for the day list, in a space that's in use until that minute.
fn room_left(capacity: Capacity, until: Int, day: Day) -> Capacity {
  max(0, capacity - day.evening_guests_before(until))
}

// What the spaces hold for her stages, ignoring rain and resets. It isn't taken from the brochure.
pub fn paper_capacity(venue: Venue, day: Day) -> Capacity {
  claim every guests: Guests {
    (guests <= result) == any plan: Plan {
      is_offered(venue, plan) and plan.interval is none and fits(guests, plan, day)
    }
  }

  plans_at(venue).map(plan => tightest_fit(plan, day)).max() else 0
}

fn kept_dry(plan: Plan, venue: Venue, day: Day, filters: Filters) -> Capacity {
  claim every guests: Guests {
    tried = Day { ..day, guests }
    (works_in_rain(plan, tried) and filters.allow(venue, plan, tried)) == (guests <= result)
  }

  is_usable = works_in_rain(plan, Day { ..day, guests: 1 }) and filters.allow(venue, plan, day)
  if is_usable { tightest_fit(plan, day) } else { 0 }
}

// The longest day list with which the venue passes, given these timings and filters.
pub fn wet_capacity(venue: Venue, day: Day, filters: Filters) -> Capacity {
  claim every guests: Guests {
    is_match(venue, Day { ..day, guests }, filters) == (guests <= result)
  }

  // A space that's too small for her guests to wait in may still do for a shorter list.
  plans = plans_for(venue, Day { ..day, guests: 1 }, :wet)
  prove every guests: Guests {
    every plan: Plan {
      if is_allowed(venue, plan, Day { ..day, guests }, :wet) { plans.has(plan) }
    }
  }

  prove every guests: Guests {
    every plan in plans {
      tried = Day { ..day, guests }
      if works_in_rain(plan, tried) { is_allowed(venue, plan, tried, :wet) }
    }
  }

  plans.map(plan => kept_dry(plan, venue, day, filters)).max() else 0
}

// The figure that every screen calls "Holds in rain".
pub fn holds_in_rain(found: Assessment) -> Capacity {
  // She can enter any guest list up to this and see the venue pass, and no longer one.
  claim every guests: Guests {
    verdict = assess(found.venue, Day { ..found.day, guests }, found.filters).verdict()
    (verdict == :passes) == (guests <= result)
  }

  wet_capacity(found.venue, found.day, found.filters)
}

// The four figures that the results, the shortlist and an entry all give.
pub data Capacities {
  in_rain: Capacity,
  on_paper: Capacity,
  // What the quoted rooms hold, if that's less, as when the venue has larger ones at another price.
  in_quoted_rooms: Capacity?,
  // What the venue holds in rain with no filters, if that's more.
  without_filters: Capacity?,
}

pub Capacities is fields.Fields

pub fn capacities_of(found: Assessment) -> Capacities {
  claim result.in_rain == holds_in_rain(found)
  claim result.on_paper == paper_capacity(found.venue, found.day)

  // The quoted rooms' figure is given exactly when "Holds in rain" would overfill them.
  claim (result.in_quoted_rooms is none) == every guests: Guests {
    if guests <= result.in_rain { fits(guests, found.wet, found.day) }
  }

  claim if result.in_quoted_rooms is some(most) {
    every guests: Guests { fits(guests, found.wet, found.day) == (guests <= most) }
  }

  claim if result.without_filters is some(most) { most > result.in_rain }
  claim every guests: Guests {
    passes(found.venue, Day { ..found.day, guests })
      == (guests <= (result.without_filters else result.in_rain))
  }

  in_rain = holds_in_rain(found)
  in_quoted_rooms = tightest_fit(found.wet, found.day)
  without_filters = wet_capacity(found.venue, found.day, Filters {})
  Capacities {
    in_rain,
    on_paper: paper_capacity(found.venue, found.day),
    in_quoted_rooms: if in_quoted_rooms < in_rain { in_quoted_rooms } else { none },
    without_filters: if without_filters > in_rain { without_filters } else { none },
  }
}
