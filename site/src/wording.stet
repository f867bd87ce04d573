// How the register writes its quantities.
import ./rules/day { Day, IntervalLimit, Stage }
import ./rules/filters { Choice }
import ./rules/plan { Plan, has_steps, longest_flight }
import ./rules/timetable { stops }
import ./rules/venue { District }

pub fn pounds(amount: Int) -> Text { "£{amount.with_commas()}" }

pub fn duration(minutes: Int) -> Text {
  match (minutes / 60, minutes % 60) {
    (0, rest) => "{rest} min"
    (hours, 0) => "{hours} h"
    (hours, rest) => "{hours} h {rest} min"
  }
}

// The time of day, from minutes since midnight. A day may run on past the next midnight.
pub fn clock(minutes: Int) -> Text {
  "{(minutes / 60 % 24).zero_pad(2)}:{(minutes % 60).zero_pad(2)}"
}

// `from` and `to` are in minutes from the start of the day.
pub fn times(day: Day, from: Int, to: Int) -> Text {
  "{clock(day.starts_at + from)}–{clock(day.starts_at + to)}"
}

pub fn stage_times(day: Day, stage: Stage) -> Text { times(day, day.start(stage), day.end(stage)) }

pub fn lead_time(hours: Int) -> Text {
  if hours == 0 { return "At the last minute" }
  if hours % 24 == 0 { return "{(hours / 24).with_noun("day", "days")} ahead" }
  "{hours.with_noun("hour", "hours")} ahead"
}

pub fn guests(count: Int) -> Text { count.with_noun("guest", "guests") }

// Who's coming.
pub fn guest_lists(day: Day) -> Text {
  evening = day.evening_guests_coming()
  if evening == 0 { return guests(day.guests) }
  "{guests(day.guests)} and {evening.with_noun("evening guest", "evening guests")}"
}

pub fn in_quoted_rooms(capacity: Int) -> Text { "{capacity} in these rooms" }

pub fn without_filters(capacity: Int) -> Text { "{capacity} without your filters" }

// What follows "venues" when she's looking in one district.
pub fn in_district(chosen: District?) -> Text {
  chosen.map(district => " in {district.title}") else ""
}

pub fn choice(option: Choice) -> Text {
  match option {
    :district(none) => "Any district"
    :district(some(district)) => district.title
    :budget(none) => "Any cost"
    :budget(some(most)) => "Up to {pounds(most)}"
    :step_free(false) => "Steps allowed"
    :step_free(true) => "Step-free throughout"
    :notice(none) => "Any notice"
    :notice(some(hours)) => lead_time(hours)
  }
}

pub fn interval_limit(limit: IntervalLimit) -> Text {
  if limit == 0 { "None" } else { "Up to {limit} min" }
}

fn finish(plan: Plan, day: Day) -> Text { clock(day.starts_at + plan.length(day)) }

pub fn interval_in(plan: Plan) -> Text {
  interval = plan.interval else return "No interval"
  "{duration(interval.minutes)} interval in the {interval.space.name}"
}

// The wet day's interval, if it has one, and the finishing time that follows from it.
pub fn interval_note(wet: Plan, day: Day) -> Text? {
  if wet.interval is none { return none }
  "{interval_in(wet)}. The wet day finishes at {finish(wet, day)}."
}

// The spaces that the guests pass through, in order.
pub fn route(plan: Plan, day: Day) -> Text {
  var names = List<Text>()
  for stop in stops(plan, day) {
    name = stop.space.name
    if names.last() != name { names.push(name) }
  }

  names.join(" → ")
}

pub fn steps(count: Int) -> Text {
  if count == 0 { "Step-free" } else { count.with_noun("step", "steps") }
}

pub fn access(plan: Plan, day: Day) -> Text {
  claim (result == "Step-free") == not has_steps(plan, day)

  steps(longest_flight(plan, day))
}

// A venue's access, for a place where no heading names the weather.
pub fn venue_access(wet: Plan, dry: Plan, day: Day) -> Text {
  // She could promise a wheelchair user a level day on the strength of this word.
  claim (result == "Step-free") == not (has_steps(wet, day) or has_steps(dry, day))

  (in_rain, if_dry) = (access(wet, day), access(dry, day))
  if in_rain == if_dry { in_rain } else { "{in_rain} in rain, {if_dry.lower_ascii()} if dry" }
}

expect [45, 60, 105].map(duration) == ["45 min", "1 h", "1 h 45 min"]
expect [845, 1470].map(clock) == ["14:05", "00:30"]
expect [1, 36, 72].map(lead_time) == ["1 hour ahead", "36 hours ahead", "3 days ahead"]
