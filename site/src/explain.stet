// Puts an obstacle into words.
import ./rules/assessment { Assessment }
import ./rules/day { Day, Stage }
import ./rules/obstacle { Obstacle, Snag, Weather }
import ./rules/plan { Interval, Plan, kept_waiting, overrun }
import ./rules/remedy { Remedy }
import ./rules/shelter { has_nowhere_to_stand }
import ./rules/timetable { Scene, Slot }
import ./rules/venue { Space }
import ./wording { clock, duration, guests, interval_limit, lead_time, pounds }

pub table heading(obstacle: Obstacle) -> Str {
  :snag(Snag { fault: :resetting, .. }) => "Being reset"
  :snag(Snag { fault: :too_small, .. }) => "Too small"
  :snag(Snag { fault: :no_cover, .. })  => "No cover"
  :steps                                => "Steps"
  :over_budget                          => "Over budget"
  :early_call                           => "Early call"
}

pub fn sentence(obstacle: Obstacle, found: Assessment) -> Text {
  match obstacle {
    :snag(snag) => snag_sentence(snag, found, :wet)
    :steps => steps_sentence(found)
    :over_budget => budget_sentence(found)
    :early_call => notice_sentence(found)
  }
}

pub fn snag_sentence(snag: Snag, found: Assessment, weather: Weather) -> Text {
  plan = found.plan(weather)
  match snag.fault {
    :resetting => reset_sentence(snag.stage, found, weather)
    :too_small => size_sentence(snag.stage, plan, found.day)
    :no_cover => "The {plan.at(snag.stage).name} is needed for {noun(snag.stage)}, and has no roof."
  }
}

fn size_sentence(stage: Stage, plan: Plan, day: Day) -> Text {
  (space, present) = (plan.at(stage), plan.guests_for(day, stage))
  capacity = space.capacity.at(stage)
  var text = "The {space.name} holds {capacity} for {noun(stage)}, "
    + "which leaves out {guests(present - capacity)}"

  // She won't be expecting them before the dancing.
  if stage != :dancing and present > day.guests {
    text.add(" once the evening guests arrive at {clock(day.starts_at + day.evening_arrival())}")
  }

  "{text}."
}

fn noun(stage: Stage) -> Text {
  if stage == :ceremony { "the ceremony" } else { stage.name }
}

fn reset_sentence(stage: Stage, found: Assessment, weather: Weather) -> Text {
  spec is_stranded = has_nowhere_to_stand(stage, found, weather)
  claim if is_stranded { result.ends_with("nowhere to stand.") }
  claim if not is_stranded { not result.ends_with("nowhere to stand.") }

  plan = found.plan(weather)
  space = plan.at(stage)
  (needed, late) = (space.reset.at(stage), overrun(plan, found.day, stage))
  var need = "The {space.name} needs {duration(needed)} to reset for {noun(stage)}"
  if late < needed {
    need.add(", and stands empty for only {duration(needed - late)}")
  }

  if has_nowhere_to_stand(stage, found, weather) {
    return "{need}, leaving {guests(kept_waiting(plan, found.day, stage))} with nowhere to stand."
  }

  said = if late < needed { "{need}." } else { "{need}, and is in use until that’s due to start." }
  prove said[said.size - 2] != 'd'  // So its last word isn't "stand".
  said
}

fn steps_sentence(found: Assessment) -> Text {
  flights = found.wet_spaces()
    .filter(space => space.steps > 0)
    .map(space => "{space.steps.with_noun("step", "steps")} to the {space.name}")
  "The wet day has {flights.join(" and ")}."
}

fn budget_sentence(found: Assessment) -> Text {
  budget = found.filters.budget else panic("only a budget can be exceeded")
  total = "{pounds(found.cost())}, which is {pounds(found.cost() - budget)} too much"
  extras = found.wet_spaces().filter(space => space.fee > 0).map(space => "the {space.name}")
  if extras.is_empty() {
    "It costs {total}."
  } else {
    "With {extras.join(" and ")} it costs {total}."
  }
}

fn notice_sentence(found: Assessment) -> Text {
  slowest = found.wet_spaces().first_where(space => space.notice == found.notice())
  "The {slowest?.name else "wet plan"} has to be called for {lead_time(found.notice())}."
}

pub fn reason_for(interval: Interval, plan: Plan) -> Text {
  "{duration(interval.minutes)}, while the {plan.at(interval.before).name} is reset "
    + "for {noun(interval.before)}."
}

// The caption of a site plan.
pub fn scene(shown: Scene, waiting_in: Space?, weather: Weather) -> Text {
  match shown.phase {
    :stage(slot) => stage_scene(slot, shown.inside, waiting_in, shown.arrived, weather)
    :interval(interval) => "Interval · {interval.space.name} · {guests(shown.inside)}"
    :over => "The day is over"
  }
}

fn stage_scene(
  slot: Slot,
  inside: Int,
  waiting_in: Space?,
  guest_count: Int,
  weather: Weather,
) -> Text {
  (stage, space, outside) = (slot.stage, slot.space, guest_count - inside)
  if inside == 0 {
    place = waiting_in.map(shelter => " · {shelter.name}") else ""
    return "{stage.title} is due{place} · {guests(outside)} waiting for the {space.name}"
  }

  var text = "{stage.title} · {space.name} · {guests(inside)}"
  if weather == :wet and not space.is_covered() { text.add(" in the rain") }
  if outside > 0 { text.add(", and {outside.with_commas()} left out") }
  text
}

pub fn suggestion(change: Remedy) -> Text {
  match change {
    :lengthen(stage, minutes) => "It would pass with {duration(minutes)} for {noun(stage)}."
    :pause(minutes) => "It would pass with an interval of {duration(minutes)}."
    :invite(count) => "It would pass with {guests(count)}."
  }
}

// A length is given in minutes, as it is in the field that has changed.
pub fn change_made(change: Remedy, before: Day) -> Text {
  match change {
    :lengthen(stage, minutes) =>
      "{stage.title} went from {before.lengths.at(stage)} " + "to {minutes} minutes."
    :pause(_) => "Interval for a reset went from “{interval_limit(before.longest_interval)}” "
      + "to “{interval_limit(change.applied_to(before).longest_interval)}”."
    :invite(count) => "Guests went from {before.guests} to {count}."
  }
}
