// The wedding day that a planner describes: how many guests come, and how long each stage lasts.
import json { Json }

pub table Stage | title: Str {
  ceremony      | "Ceremony"
  drinks        | "Drinks"
  dinner        | "Dinner"
  dancing       | "Dancing"
}

pub fn Stage.is_before(self, other: Stage) -> Bool { Int(self) < Int(other) }

// One value for each stage.
pub data ByStage<T> { ceremony: T, drinks: T, dinner: T, dancing: T }
pub ByStage<T: Json> is Json

pub fn ByStage.at<T>(self, stage: Stage) -> edit T {
  match stage {
    :ceremony => @ceremony
    :drinks => @drinks
    :dinner => @dinner
    :dancing => @dancing
  }
}

pub type Guests = Int where 1 <= it <= 999, "Enter from 1 to 999 guests."
pub type Minutes = Int where 0 <= it <= 720, "Enter from 0 to 720 minutes."
pub type TimeOfDay = Int where 0 <= it < 1440  // Minutes since midnight.

// The stages follow each other with no gaps. One that lasts 0 minutes isn't held at the venue.
pub data Day { guests: Guests, lengths: ByStage<Minutes>, starts_at: TimeOfDay = 840 }
pub Day is Json

pub fn Day.with_length(self, stage: Stage, minutes: Minutes) -> Day {
  var changed = self
  changed.lengths.at(stage) = minutes
  changed
}

pub fn Day.holds(self, stage: Stage) -> Bool { @lengths.at(stage) > 0 }

pub fn Day.stages(self) -> List<Stage> { Stage.all.filter(stage => @holds(stage)) }

// Times are in minutes from the start of the first stage.
pub fn Day.start(self, stage: Stage) -> Int {
  match stage {
    :ceremony => 0
    :drinks => @lengths.ceremony
    :dinner => @lengths.ceremony + @lengths.drinks
    :dancing => @lengths.ceremony + @lengths.drinks + @lengths.dinner
  }
}

pub fn Day.end(self, stage: Stage) -> Int { @start(stage) + @lengths.at(stage) }

pub fn Day.length(self) -> Int { @end(:dancing) }

pub fn Day.stage_at(self, minute: Int) -> Stage {
  Stage.all.first_where(stage => minute < @end(stage)) else :dancing
}
