// The amounts of extra time that are worth trying on a stage, to get a venue through.
//
// A longer stage changes no space's size, cover, steps, fee or notice. It can help in just two
// ways:
//
// 1. It keeps the guests out of a space for longer, which gives the staff time to reset it.
// 2. It puts back the evening guests' arrival, so that they miss a space that's too small for them.
//
// So with the least time that helps, either a reset ends just as it's needed, or the guests leave a
// space just as the evening guests arrive. Those are the amounts here, for every space, since the
// wet day that she's shown may have gone elsewhere to avoid the reset. Most of them won't help, and
// the caller tries each. That none is missing isn't proved, so remedy.tests tries every amount.
import ./assessment { Assessment }
import ./day { Day, Stage }
import ./interval { plans_for }
import ./venue { Space }

pub data ExtraTime { stage: Stage, minutes: Int }

// The guests leave a space after one stage, and are due back in it for a later one.
data Absence { left: Stage, back: Stage }

// Of two that are the same amount, the first is the one to suggest.
pub fn extra_times_to_try(found: Assessment) -> List<ExtraTime> {
  claim every extra in result { extra.minutes > 0 and found.day.holds(extra.stage) }

  (day, spaces, intervals) = (found.day, found.venue.spaces[..], intervals_to_try(found))
  absences_in(day).flat_map(absence => {
    to_finish_a_reset(absence, spaces, day, intervals)
      + to_miss_the_evening_guests(absence, spaces, day)
  })
}

fn absences_in(day: Day) -> List<Absence> {
  stages = day.stages()
  stages.flat_map(left => stages
    .filter(back => left.is_before(back))
    .map(back => Absence { left, back }))
}

// How long the space's reset would run on after the guests are due back, by her own times.
fn lateness(space: Space, absence: Absence, day: Day) -> Int {
  day.end(absence.left) + space.reset.at(absence.back) - day.start(absence.back)
}

// The first way. A stage during the absence makes up whatever lateness an interval doesn't.
fn to_finish_a_reset(
  absence: Absence,
  spaces: [Space],
  day: Day,
  intervals: [Int],
) -> List<ExtraTime> {
  // An interval can put them in any space, even one that isn't offered for the stage they've left.
  amounts = spaces
    .filter(space => space.offers(absence.left) or day.longest_interval > 0)
    .flat_map(space => intervals.map(minutes => lateness(space, absence, day) - minutes))
  add_to_any(amounts, day, stage => absence.left.is_before(stage) and stage.is_before(absence.back))
}

// How many minutes of a reset an interval might cover.
fn intervals_to_try(found: Assessment) -> List<Int> {
  day = found.day
  if day.longest_interval == 0 { return [0] }

  // There may be no interval, or one for this reset that's as long as she allows.
  var lengths: List<Int> = [0, day.longest_interval]

  // Or the interval may be for another space's reset, and happen to fall in this absence. With no
  // evening guests that's never needed, as its waiting space could host a stage and save a reset.
  if day.evening_guests_coming() == 0 { return lengths }

  // They're left out here, since the extra time may have them arrive after the interval.
  for plan in plans_for(found.venue, Day { ..day, evening_guests: 0 }, :wet) {
    if not lengths.has(plan.delay()) { lengths.push(plan.delay()) }
  }

  lengths
}

// The second way. An interval for the reset puts back the later stages, but not the evening guests,
// who can then arrive before the others have moved on to drinks or dinner. Extra time between the
// start of the absence and the dancing can close that gap.
fn to_miss_the_evening_guests(absence: Absence, spaces: [Space], day: Day) -> List<ExtraTime> {
  if day.evening_guests_coming() == 0 or day.longest_interval == 0 { return [] }

  put_back = day.stages().filter(stage => not stage.is_before(absence.back) and stage != :dancing)
  amounts = spaces.flat_map(space => {
    put_back.map(stage => day.start(stage) + lateness(space, absence, day) - day.evening_arrival())
  })

  add_to_any(amounts, day, stage => absence.left.is_before(stage) and stage != :dancing)
}

// Pairs each amount that's over 0 with each stage that could take it, starting with the latest.
fn add_to_any(amounts: [Int], day: Day, could_take: fn(Stage) -> Bool) -> List<ExtraTime> {
  claim every extra in result { extra.minutes > 0 and day.holds(extra.stage) }

  stages = day.stages().filter(could_take).reversed()
  amounts
    .filter(minutes => minutes > 0)
    .flat_map(minutes => stages.map(stage => ExtraTime { stage, minutes }))
}
