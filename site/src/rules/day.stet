// The wedding day that a planner describes: how many guests come, and how long each stage lasts.
import json { Json }

pub table Stage | title: Str {
  ceremony      | "Ceremony"
  drinks        | "Drinks"
  dinner        | "Dinner"
  dancing       | "Dancing"
}

pub fn Stage.is_before(self, other: Stage) -> Bool { Int(self) < Int(other) }

// One value for each stage.
pub data ByStage<T> { ceremony: T, drinks: T, dinner: T, dancing: T }
pub ByStage<T: Json> is Json

pub fn ByStage.at<T>(self, stage: Stage) -> edit T {
  match stage {
    :ceremony => @ceremony
    :drinks => @drinks
    :dinner => @dinner
    :dancing => @dancing
  }
}

// The limits are part of the type, which is where the form's fields get them from.
pub type Within<least, most> = Int where least <= it <= most

pub type Guests = Within<1, 999>
pub type EveningGuests = Within<0, 999>
pub type Minutes = Within<0, 720>
pub type TimeOfDay = Int where 0 <= it < 1440                        // Minutes since midnight.
pub type IntervalLimit = Int where it is 0 | 15 | 30 | 45 | 60 | 90  // In minutes, and 0 is "None".

pub const interval_limits: List<IntervalLimit> = [0, 15, 30, 45, 60, 90]
pub const max_interval: IntervalLimit = 90

expect interval_limits.max() == max_interval

// The stages follow each other with no gaps, until a venue's plan adds an interval. One that lasts
// 0 minutes isn't held at the venue.
pub data Day {
  guests: Guests,
  lengths: ByStage<Minutes>,
  starts_at: TimeOfDay = 840,
  longest_interval: IntervalLimit = 0,
  // They're extra to `guests`, who come for the whole day.
  evening_guests: EveningGuests = 0,
}

pub Day is Json

pub fn Day.with_length(self, stage: Stage, minutes: Minutes) -> Day {
  claim result.guests == @guests and result.starts_at == @starts_at
  claim result.longest_interval == @longest_interval and result.evening_guests == @evening_guests
  claim every other: Stage {
    result.lengths.at(other) == if other == stage { minutes } else { @lengths.at(other) }
  }

  var changed = self
  changed.lengths.at(stage) = minutes
  changed
}

pub fn Day.allowing(self, limit: IntervalLimit) -> Day {
  claim result.longest_interval == limit and result.evening_guests == @evening_guests
  claim result.guests == @guests and result.lengths == @lengths and result.starts_at == @starts_at

  Day { ..self, longest_interval: limit }
}

pub fn Day.holds(self, stage: Stage) -> Bool { @lengths.at(stage) > 0 }

pub fn Day.stages(self) -> List<Stage> { Stage.all.filter(stage => @holds(stage)) }

// Times are in minutes from the start of the first stage.
pub fn Day.start(self, stage: Stage) -> Int {
  match stage {
    :ceremony => 0
    :drinks => @lengths.ceremony
    :dinner => @lengths.ceremony + @lengths.drinks
    :dancing => @lengths.ceremony + @lengths.drinks + @lengths.dinner
  }
}

pub fn Day.end(self, stage: Stage) -> Int { @start(stage) + @lengths.at(stage) }

pub fn Day.length(self) -> Int { @end(:dancing) }

pub fn Day.evening_guests_coming(self) -> EveningGuests {
  if @holds(:dancing) { @evening_guests } else { 0 }
}

// The time on their invitations, which no venue's interval moves.
pub fn Day.evening_arrival(self) -> Int { @start(:dancing) }

// Nobody leaves early, so these are the most that a space sees if it's in use until that minute.
pub fn Day.evening_guests_before(self, minute: Int) -> EveningGuests {
  if @evening_arrival() < minute { @evening_guests_coming() } else { 0 }
}

pub fn Day.guests_before(self, minute: Int) -> Size { @guests + @evening_guests_before(minute) }
