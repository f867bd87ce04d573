// The finding that the brief asks for by name: a reset that leaves the guests nowhere to stand. It
// doesn't change a verdict, since a late reset is an obstacle either way.
import ./assessment { Assessment }
import ./day { Day, Stage }
import ./obstacle { Weather }
import ./plan { Plan, goes_into, kept_waiting, overrun }
import ./rain { is_late, keeps_everyone_dry }
import ./timetable { is_being_reset, scene_at }
import ./venue { Space }

// Whether all the guests could wait in a space when the stage is due. Whatever it holds for one
// stage, it could hold standing. They can stay on in a room whose own reset is only about to start.
spec fn could_wait_in(space: Space, stage: Stage, plan: Plan, day: Day, weather: Weather) -> Bool {
  due = plan.start(day, stage)
  space != plan.at(stage)
    and (weather == :dry or space.cover != :open_air)
    and not (is_being_reset(space, due - 1, plan, day) and is_being_reset(space, due, plan, day))
    and any use: Stage { space.capacity.at(use) >= kept_waiting(plan, day, stage) }
}

// A space to wait in is a backup room too. It has to come with the cost and the weather call that
// she's quoted, and have no steps if she asked for none.
spec fn is_on_hand(space: Space, found: Assessment) -> Bool {
  (goes_into(space, found.wet, found.day) or (space.fee == 0 and space.notice == 0))
    and (space.steps == 0 or not found.filters.is_step_free)
}

pub fn has_nowhere_to_stand(stage: Stage, found: Assessment, weather: Weather) -> Bool {
  spec plan = if weather == :wet { found.wet } else { found.dry() }
  claim result
    == (is_late(plan, found.day, stage) and every space in found.venue.spaces {
      not (is_on_hand(space, found) and could_wait_in(space, stage, plan, found.day, weather))
    })

  are_stranded(stage, spaces_on_hand(found), found.plan(weather), found.day, weather)
}

// Where the guests go while the stage is held up.
pub fn waiting_space(stage: Stage, found: Assessment, weather: Weather) -> Space? {
  spec plan = if weather == :wet { found.wet } else { found.dry() }
  claim if result is some(space) {
    found.venue.spaces.has(space)
      and is_on_hand(space, found)
      and could_wait_in(space, stage, plan, found.day, weather)
  }

  claim if is_late(plan, found.day, stage) {
    (result is none) == has_nowhere_to_stand(stage, found, weather)
  }

  first_shelter(stage, spaces_on_hand(found), found.plan(weather), found.day, weather)
}

fn spaces_on_hand(found: Assessment) -> List<Space> {
  found.venue.spaces.filter(space => {
    not found.needs_booking(space) and not (found.filters.is_step_free and space.steps > 0)
  })
}

fn are_stranded(stage: Stage, spaces: [Space], plan: Plan, day: Day, weather: Weather) -> Bool {
  claim result
    == (is_late(plan, day, stage)
      and every space in spaces { not could_wait_in(space, stage, plan, day, weather) })

  // It's never said of a day that works, or while a space that would do stands idle.
  claim if keeps_everyone_dry(plan, day) { not result }
  claim every space in spaces {
    is_idle = every other: Stage { plan.at(other) != space }
    if is_idle and space.capacity.drinks >= kept_waiting(plan, day, stage) and result {
      weather == :wet and space.cover == :open_air
    }
  }

  // It's always said of the brief's barn, which is the only roof and isn't ready.
  claim if weather == :wet and is_late(plan, day, stage) and not result {
    any space in spaces { space != plan.at(stage) and space.cover != :open_air }
  }

  if not day.holds(stage) or overrun(plan, day, stage) == 0 { return false }
  first_shelter(stage, spaces, plan, day, weather) is none
}

fn first_shelter(stage: Stage, spaces: [Space], plan: Plan, day: Day, weather: Weather) -> Space? {
  due = plan.start(day, stage)
  (before, now) = (scene_at(due - 1, plan, day), scene_at(due, plan, day))
  spaces.first_where(space => {
    is_closed =
      space == plan.at(stage) or (before.being_reset.has(space) and now.being_reset.has(space))
    not is_closed
      and (weather == :dry or space.is_covered())
      and space.largest_capacity() >= kept_waiting(plan, day, stage)
  })
}
