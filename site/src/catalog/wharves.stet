// The Wharves have warehouses, boats and rooftops.
import ../rules/venue { Venue }
import ./spaces { outdoors, room }

pub const venues: List<Venue> = [
  Venue {
    number: 36,
    name: "Bonded Warehouse No. 4",
    district: :wharves,
    brochure: "Three floors of brick and iron.",
    finding: "A floor for each part of the day, and a goods lift that serves them all.",
    hire: 4900,
    notice: 0,
    spaces: [
      outdoors("Quayside", (0, 280, 0, 0)),
      room("Rum Floor", (240, 0, 0, 300), reset: (0, 0, 60)),
      room("Tea Floor", (0, 270, 0, 0)),
      room("Tobacco Floor", (0, 0, 250, 0)),
    ],
  },
  Venue {
    number: 37,
    name: "Cooper’s Brewery",
    district: :wharves,
    brochure: "We can organise one.",
    finding: "The brewhouse is reset for dinner while guests are in the yard. The tap room holds only a small party.",
    hire: 2900,
    notice: 1,
    spaces: [
      outdoors("Dray Yard", (160, 200, 0, 0)),
      room("Brewhouse", (150, 180, 150, 170), reset: (0, 45, 0)),
      room("Tap Room", (0, 50, 0, 0)),
    ],
  },
  Venue {
    number: 38,
    name: "Custom House Roof",
    district: :wharves,
    brochure: "The whole city at your feet.",
    finding: "The rooms below the roof are let separately, and a wet day needs both.",
    hire: 6500,
    notice: 24,
    spaces: [
      outdoors("Roof Terrace", (180, 200, 0, 200), reset: (0, 0, 40)),
      outdoors("Sky Garden", (0, 0, 170, 0)),
      room("Long Room", (170, 190, 0, 200), reset: (0, 0, 50), fee: 2200),
      room("Queen’s Store", (0, 0, 160, 0), fee: 1800),
    ],
  },
  Venue {
    number: 39,
    name: "Paddle Steamer Marguerite",
    district: :wharves,
    brochure: "Cast off with a hundred and fifty aboard.",
    finding: "The licence counts the open decks. Below them, she is a much smaller boat.",
    hire: 3900,
    notice: 2,
    spaces: [
      outdoors("Promenade Deck", (150, 160, 0, 150), reset: (0, 0, 30)),
      room("Fore Saloon", (64, 80, 0, 70), reset: (0, 0, 30), steps: 11),
      room("Dining Saloon", (0, 0, 150, 0)),
    ],
  },
  Venue {
    number: 40,
    name: "The Ropewalk",
    district: :wharves,
    brochure: "The longest aisle in the county.",
    finding: "One shed, divided by curtains. The far end is opened only if it is paid for.",
    hire: 3300,
    notice: 0,
    spaces: [
      room("Near End", (170, 190, 0, 200), reset: (25, 0, 45)),
      room("Middle Walk", (0, 190, 180, 0), reset: (0, 90, 0)),
      room("Far End", (0, 200, 0, 0), fee: 600),
    ],
  },
  Venue {
    number: 41,
    name: "Tram Shed Studios",
    district: :wharves,
    brochure: "A blank canvas for four hundred.",
    finding: "A single vast room, which has to be emptied for every change of scene.",
    hire: 4000,
    notice: 6,
    spaces: [
      outdoors("Depot Yard", (400, 450, 0, 420), reset: (0, 0, 45)),
      room("Tram Shed", (420, 500, 400, 480), reset: (30, 90, 40)),
    ],
  },
  Venue {
    number: 42,
    name: "The Old Fish Market",
    district: :wharves,
    brochure: "Cast iron, glass and no trace of haddock.",
    finding: "The colonnade is open at the sides but properly roofed. The market hall needs 90 minutes exactly.",
    hire: 5500,
    notice: 2,
    spaces: [
      outdoors("Harbour Wall", (280, 320, 0, 0), steps: 16),
      room("Market Hall", (300, 0, 280, 320), reset: (0, 90, 0)),
      room("Colonnade", (0, 260, 0, 0)),
    ],
  },
]
