// What the register records about a venue and its spaces.
import ./day { ByStage, Minutes, Stage }

pub table District | title: Str {
  aldermere        | "Aldermere"
  brackwater       | "Brackwater Coast"
  corve            | "Corve Valley"
  fells            | "High Fells"
  minster          | "Minster Quarter"
  wharves          | "The Wharves"
}

pub type Pounds = Int where 0 <= it <= 1_000_000
pub type Hours = Int where 0 <= it <= 1_000
pub type Capacity = Int where 0 <= it <= 999

pub table Cover | title: Str {
  roof          | "Roofed"
  canvas        | "Under canvas"
  open_air      | "Open air"
}

pub data Space {
  key name: Text,
  cover: Cover,
  // A capacity of 0 means that the space isn't offered for that stage.
  capacity: ByStage<Capacity>,
  // How long the staff need to get it ready for each stage, if an earlier one has used it.
  reset: ByStage<Minutes>,
  // The number of steps on the easiest way in.
  steps: Size,
  // What it adds to the hire, however many stages use it.
  fee: Pounds,
  // How long before the wedding it has to be called for.
  notice: Hours,
}

pub fn Space.is_covered(self) -> Bool { @cover != :open_air }

pub fn Space.offers(self, stage: Stage) -> Bool { @capacity.at(stage) > 0 }

pub fn Space.largest_capacity(self) -> Capacity {
  max(max(@capacity.ceremony, @capacity.drinks), max(@capacity.dinner, @capacity.dancing))
}

pub data Venue {
  key number: Int,
  name: Text,
  district: District,
  // The venue's own words, and then what the register's inspector found.
  brochure: Text,
  finding: Text,
  hire: Pounds,
  // How long before the wedding the venue has to be told to use its wet plan.
  notice: Hours,
  spaces: List<Space>,
} where Stage.all.all(stage => spaces.any(space => space.offers(stage)))

pub fn Venue.spaces_for(self, stage: Stage) -> List<Space> {
  claim every space: Space {
    result.has(space) == (@spaces.has(space) and space.capacity.at(stage) > 0)
  }

  claim not result.is_empty()

  @spaces.filter(space => space.offers(stage))
}
