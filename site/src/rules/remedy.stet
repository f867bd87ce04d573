// Looks for one change to the day that would get a venue through.
import ./assessment { Assessment }
import ./day { Day, Guests, Minutes, Stage }
import ./filters { is_match }

pub type Remedy = lengthen(stage: Stage, to: Minutes) | invite(Guests)

pub fn Remedy.applied_to(self, day: Day) -> Day {
  // It changes the one number that the suggestion names.
  claim result.starts_at == day.starts_at
  claim result.guests == if self is :invite(guests) { guests } else { day.guests }
  claim every stage: Stage {
    result.lengths.at(stage)
      == if self is :lengthen(longer, minutes) and longer == stage {
        minutes
      } else {
        day.lengths.at(stage)
      }
  }

  match self {
    :lengthen(stage, minutes) => day.with_length(stage, minutes)
    :invite(guests) => Day { ..day, guests }
  }
}

// Takes back a change that was made to the day `before`, which she may have edited since.
pub fn Remedy.undone(self, before: Day, now: Day) -> Day {
  // The one number goes back, and everything else stays as she has it now.
  claim result.starts_at == now.starts_at
  claim result.guests == if self is :invite(_) { before.guests } else { now.guests }
  claim every stage: Stage {
    was_changed = self is :lengthen(longer, _) and longer == stage
    result.lengths.at(stage)
      == if was_changed { before.lengths.at(stage) } else { now.lengths.at(stage) }
  }

  // Trying a suggestion and undoing it loses nothing that she'd entered.
  claim if now == @applied_to(before) { result == before }

  match self {
    :lengthen(stage, _) => now.with_length(stage, before.lengths.at(stage))
    :invite(_) => Day { ..now, guests: before.guests }
  }
}

pub fn remedy_for(found: Assessment) -> Remedy? {
  claim if result is some(remedy) {
    is_match(found.venue, remedy.applied_to(found.day), found.filters)
  }

  // It never gets a venue through by cutting a stage short, or by adding or dropping one.
  claim if result is some(:lengthen(stage, minutes)) { 0 < found.day.lengths.at(stage) < minutes }
  claim if result is some(:invite(guests)) { guests < found.day.guests }

  if found.obstacles.is_empty() { return none }
  ideas = longer_stages(found) + shorter_lists(found)
  ideas.first_where(idea => is_match(found.venue, idea.applied_to(found.day), found.filters))
}

// The least extra time that helps has to let some reset finish exactly. That needn't be a reset in
// the plan that she's shown, which may have gone outdoors to avoid it.
fn longer_stages(found: Assessment) -> List<Remedy> {
  claim every idea in result {
    idea is :lengthen(stage, minutes) and 0 < found.day.lengths.at(stage) < minutes
  }

  (day, stages) = (found.day, found.day.stages())
  var extras = List<(Int, Stage)>()
  for at, left in stages {
    for back in stages[at + 1..] {
      between = stages.filter(stage => left.is_before(stage) and stage.is_before(back))
      for space in found.venue.spaces {
        extra = day.end(left) + space.reset.at(back) - day.start(back)
        if extra <= 0 or not space.offers(left) { continue }
        for stage in reverse between { extras.push((extra, stage)) }
      }
    }
  }

  extras.sorted_by(((extra, _)) => extra).filter_map(((extra, stage)) => {
    some(Remedy.lengthen(stage, try Minutes.of(day.lengths.at(stage) + extra)))
  })
}

// The longest list that passes has to fill some space exactly.
fn shorter_lists(found: Assessment) -> List<Remedy> {
  claim every idea in result { idea is :invite(guests) and guests < found.day.guests }

  sizes = found.venue.spaces.flat_map(
    space => Stage.all.filter_map(stage => Guests.of(space.capacity.at(stage)))
  )
  sizes.filter(size => size < found.day.guests).sorted().reversed().map(size => Remedy.invite(size))
}
