// Venues and days for the tests of the rules.
import ../catalog/spaces { outdoors, room }
import ./day { ByStage, Day, EveningGuests, Guests, IntervalLimit, Minutes, Stage }
import ./plan { Plan }
import ./venue { Space, Venue }

// A day to try the rules on. Its dinner and dancing are shorter than those of the day that the page
// opens on, which is planner.opening_day.
pub fn sample_day(
  guests: Guests,
  ceremony: Minutes = 30,
  drinks: Minutes = 90,
  dinner: Minutes = 120,
  dancing: Minutes = 180,
  interval: IntervalLimit = 0,
  evening: EveningGuests = 0,
) -> Day {
  lengths = ByStage { ceremony, drinks, dinner, dancing }
  Day { guests, lengths, longest_interval: interval, evening_guests: evening }
}

pub fn venue_of(spaces: [Space]) -> Venue {
  Venue {
    number: 1,
    name: "Sample",
    district: :corve,
    brochure: "",
    finding: "",
    hire: 3000,
    notice: 2,
    spaces,
  }
}

pub fn route(plan: Plan) -> Text { Stage.all.map(stage => plan.at(stage).name).join(", ") }

// It holds everyone, but takes an hour to lay for dinner.
pub const barn = room("Barn", (100, 150, 100, 120), reset: (0, 60, 0))
pub const lawn = outdoors("Lawn", (200, 200, 0, 0))
pub const porch = room("Porch", (0, 80, 0, 0))

// Generated venues use few values, so that ties and near misses are common.
pub type Few = Int where 0 <= it <= 3

pub data Sketch {
  shortfall: ByStage<Few>,
  reset: ByStage<Few>,
  is_open: Bool,
  has_steps: Bool,
  fee: Few,
  notice: Few,
}

pub data World { spaces: (Sketch, Sketch, Sketch), guests: Few, lengths: ByStage<Few> }

fn Sketch.space(self, name: Str, unit: Int) -> Space {
  (less, reset) = (@shortfall, @reset)
  Space {
    name,
    cover: if @is_open { :open_air } else { :roof },
    capacity: ByStage {
      ceremony: 3 - less.ceremony,
      drinks: 3 - less.drinks,
      dinner: 3 - less.dinner,
      dancing: 3 - less.dancing,
    },
    reset: ByStage {
      ceremony: reset.ceremony * unit,
      drinks: reset.drinks * unit,
      dinner: reset.dinner * unit,
      dancing: reset.dancing * unit,
    },
    steps: if @has_steps { 1 } else { 0 },
    fee: @fee * 1000,
    notice: @notice * 12,
  }
}

// Resets and stages last a few times `unit` minutes.
pub fn World.venue(self, unit: Int = 1) -> Venue {
  field = outdoors("Field", (3, 3, 3, 3))
  venue_of([
    @spaces.0.space("A", unit),
    @spaces.1.space("B", unit),
    @spaces.2.space("C", unit),
    field,
  ])
}

pub fn World.day(
  self,
  unit: Int = 1,
  interval: IntervalLimit = 0,
  evening: EveningGuests = 0,
) -> Day {
  sample_day(
    @guests + 1,
    @lengths.ceremony * unit,
    @lengths.drinks * unit,
    @lengths.dinner * unit,
    @lengths.dancing * unit,
    interval,
    evening,
  )
}
