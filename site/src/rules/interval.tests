// A slow model of the rules for an interval, which shares no helper with the code.
import ../catalog/catalog
import ./assessment { assess }
import ./day { interval_limits }
import ./filters { Filters }
import ./rain { works_in_rain }
import ./samples { World, sample_day }
import ./venue { Space }

// A day that works in the rain, with its spaces in the order that the guests go to them.
data Played { spaces: List<Space> = [], waited: Int = 0 }

// Plays the day a minute at a time, keeping count of how long each space has stood empty. `pause`
// has the stage that the guests wait for, and the space that they wait in.
fn play(venue: Venue, day: Day, picks: [Int], pause: (Stage, Int)?) -> Played? {
  var played = Played {}, empty_for = List.filled(venue.spaces.size, 10_000), now = 0
  for i, stage in Stage.all {
    space = venue.spaces[picks[i]]
    if day.lengths.at(stage) == 0 { continue }

    if pause is some((due, pick)) and due == stage {
      shelter = venue.spaces[pick]
      if pick == picks[i] or shelter.cover == :open_air { return none }
      played.spaces.push(shelter)
      while empty_for[picks[i]] < space.reset.at(stage) {
        if Stage.all.all(use => shelter.capacity.at(use) < present_at(now, day)) { return none }
        spend_a_minute(pick, edit empty_for, edit now)
        played.waited += 1
      }
    }

    if space.cover == :open_air { return none }
    if empty_for[picks[i]] < space.reset.at(stage) { return none }
    played.spaces.push(space)
    for _ in 0..day.lengths.at(stage) {
      if space.capacity.at(stage) < present_at(now, day) { return none }
      spend_a_minute(picks[i], edit empty_for, edit now)
    }
  }

  if pause is none or 1 <= played.waited <= day.longest_interval { played } else { none }
}

fn present_at(now: Int, day: Day) -> Int {
  invited_for = day.lengths.ceremony + day.lengths.drinks + day.lengths.dinner
  day.guests + if day.lengths.dancing > 0 and now >= invited_for { day.evening_guests } else { 0 }
}

fn spend_a_minute(pick: Int, edit empty_for: List<Int>, edit now: Int) {
  now += 1
  for edit minutes in empty_for { minutes += 1 }
  empty_for[pick] = 0
}

fn days_that_work(venue: Venue, day: Day) -> List<Played> {
  size = venue.spaces.size
  var pauses: List<(Stage, Int)?> = [none], found = List<Played>()
  for stage in Stage.all {
    for pick in 0..size { pauses.push((stage, pick)) }
  }

  for n in 0..size.pow(4) {
    picks = [n % size, n / size % size, n / size.pow(2) % size, n / size.pow(3)]
    if Stage.all.any(stage => venue.spaces[picks[Int(stage)]].capacity.at(stage) == 0) { continue }
    found.append(pauses.filter_map(pause => play(venue, day, picks, pause)))
  }

  found
}

fn Played.cost(self, venue: Venue) -> Int {
  venue.hire + venue.spaces.filter(space => @spaces.has(space)).sum(space => space.fee)
}

fn Played.summary(self) -> Text {
  "{@spaces.map(space => space.name).join(", ")}, {@waited} min"
}

fn as_played(plan: Plan, day: Day) -> Played {
  var spaces = List<Space>()
  for stage in day.stages() {
    if plan.interval is some(interval) and interval.before == stage { spaces.push(interval.space) }
    spaces.push(plan.at(stage))
  }

  Played { spaces, waited: plan.delay() }
}

fn expect_agreement(venue: Venue, day: Day) {
  working = days_that_work(venue, day)
  plans = plans_for(venue, day, :wet).filter(plan => works_in_rain(plan, day))
  expect plans.map(plan => as_played(plan, day).summary()).sorted()
    == working.map(played => played.summary()).sorted()

  for filters in [
    Filters {},
    Filters { is_step_free: true },
    Filters { budget: 5000 },
    Filters { notice: 12 },
  ] {
    (budget, notice) = (filters.budget else 1_000_000, filters.notice else 1_000)
    best = working
      .filter(played => not filters.is_step_free or played.spaces.all(space => space.steps == 0))
      .filter(
        played => venue.notice <= notice and played.spaces.all(space => space.notice <= notice)
      )
      .filter(played => played.cost(venue) <= budget)
      .map(played => (played.waited, played.cost(venue)))
      .min()
    found = assess(venue, day, filters)
    expect (found.verdict() == :passes) == (best is not none)
    if best is some(figures) { expect (Int(found.wet.delay()), found.cost()) == figures }
  }
}

test "the days that work, and the best of them, agree with playing each one" (world: World) {
  set_time_limit(120s)
  expect_agreement(
    world.venue(15),
    world.day(each(7, 15), interval: each(15, 30), evening: each(0, 1)),
  )
}

test "they agree all through the register" {
  set_time_limit(120s)
  day = each(
    sample_day(120),
    sample_day(120, drinks: 0),
    sample_day(40, drinks: 10, dinner: 20),
    sample_day(120, evening: 40),
    sample_day(60, drinks: 10, dinner: 20, evening: 70),
  )
  for venue in catalog.venues {
    for longest_interval in interval_limits {
      expect_agreement(venue, Day { ..day, longest_interval })
    }
  }
}
