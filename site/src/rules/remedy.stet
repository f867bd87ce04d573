// Looks for one change to the day that would get a venue through.
import ./assessment { Assessment }
import ./day { Day, Guests, Minutes, Stage }
import ./filters { is_match }
import ./plan { overrun }

pub type Remedy = lengthen(stage: Stage, to: Minutes) | invite(Guests)

pub fn Remedy.applied_to(self, day: Day) -> Day {
  // It changes the one number that the suggestion names.
  claim result.starts_at == day.starts_at
  claim result.guests == if self is :invite(guests) { guests } else { day.guests }
  claim every stage: Stage {
    result.lengths.at(stage)
      == if self is :lengthen(longer, minutes) and longer == stage {
        minutes
      } else {
        day.lengths.at(stage)
      }
  }

  match self {
    :lengthen(stage, minutes) => day.with_length(stage, minutes)
    :invite(guests) => Day { ..day, guests }
  }
}

pub fn remedy_for(found: Assessment) -> Remedy? {
  claim if result is some(remedy) {
    is_match(found.venue, remedy.applied_to(found.day), found.filters)
  }

  if found.obstacles.is_empty() { return none }
  ideas = longer_stages(found) + shorter_lists(found)
  ideas.first_where(idea => is_match(found.venue, idea.applied_to(found.day), found.filters))
}

// A reset that overruns might fit if the stage before it were longer.
fn longer_stages(found: Assessment) -> List<Remedy> {
  stages = found.day.stages()
  stages.filter_map(stage => {
    before = try stages.last_where(other => other.is_before(stage))
    needed = found.day.lengths.at(before) + overrun(found.wet, found.day, stage)
    some(Remedy.lengthen(before, try Minutes.of(needed)))
  })
}

// The longest list that passes has to fill some space exactly.
fn shorter_lists(found: Assessment) -> List<Remedy> {
  sizes = found.venue.spaces.flat_map(
    space => Stage.all.filter_map(stage => Guests.of(space.capacity.at(stage)))
  )
  sizes.filter(size => size < found.day.guests).sorted().reversed().map(size => Remedy.invite(size))
}
