// The Corve Valley has farms, mills and vineyards.
import ../rules/venue { Venue }
import ./spaces { outdoors, room, tent }

pub const venues: List<Venue> = [
  Venue {
    number: 15,
    name: "Bramley Farm",
    district: :corve,
    brochure: "Two barns, one meadow, no fuss.",
    finding: "The second barn is what makes it work. It is priced separately.",
    hire: 3100,
    notice: 2,
    spaces: [
      outdoors("Meadow", (200, 220, 0, 0)),
      room("Cart Barn", (130, 150, 0, 0), fee: 1100),
      room("Threshing Barn", (170, 190, 160, 180), reset: (0, 70, 0)),
    ],
  },
  Venue {
    number: 16,
    name: "Corve Watermill",
    district: :corve,
    brochure: "Dine beside the turning wheel, then dance where you dined.",
    finding: "The tables have to come out before the band goes in. On a fine night, people dance on the island.",
    hire: 3800,
    notice: 3,
    spaces: [
      outdoors("Mill Island", (150, 160, 0, 150), reset: (0, 0, 30), steps: 3),
      room("Granary", (130, 140, 0, 0)),
      room("Wheel Room", (0, 0, 130, 140), reset: (0, 0, 40)),
    ],
  },
  Venue {
    number: 17,
    name: "Hollow Oak Tipis",
    district: :corve,
    brochure: "Wild weddings, whatever the weather.",
    finding: "One tipi comes with the field. The second must be pitched five days ahead.",
    hire: 2700,
    notice: 48,
    spaces: [
      outdoors("Glade", (180, 200, 0, 0)),
      tent("Second Tipi", (140, 160, 0, 0), fee: 1250, notice: 120),
      tent("Great Tipi", (150, 170, 150, 160), reset: (15, 80, 0)),
    ],
  },
  Venue {
    number: 18,
    name: "Long Acre Vineyard",
    district: :corve,
    brochure: "One long table between the vines.",
    finding: "The long table seats 200. The press house, where it goes in the rain, does not.",
    hire: 5100,
    notice: 6,
    spaces: [
      outdoors("Vine Walk", (0, 0, 200, 0)),
      outdoors("Top Terrace", (200, 220, 0, 0), steps: 4),
      room("Barrel Hall", (150, 170, 0, 200), reset: (0, 0, 45)),
      room("Press House", (0, 0, 104, 0)),
    ],
  },
  Venue {
    number: 19,
    name: "Nether Corve Village Hall",
    district: :corve,
    brochure: "Cheap, cheerful and next to the cricket.",
    finding: "Works if the church and the cricket pavilion are booked as well. The vicar needs a day’s warning.",
    hire: 650,
    notice: 0,
    spaces: [
      outdoors("Village Green", (200, 250, 0, 0)),
      room("Church", (140, 0, 0, 0), steps: 3, fee: 550, notice: 24),
      room("Cricket Pavilion", (0, 120, 0, 0), fee: 200),
      room("Main Hall", (130, 150, 124, 140), reset: (20, 100, 0)),
    ],
  },
  Venue {
    number: 20,
    name: "The Old Dairy",
    district: :corve,
    brochure: "Whitewashed walls and a cobbled yard.",
    finding: "Level floors, built for cows. The parlour holds fewer than the yard, but nothing is charged extra.",
    hire: 3400,
    notice: 1,
    spaces: [
      outdoors("Cobbled Yard", (160, 180, 0, 0)),
      room("Milking Parlour", (124, 135, 0, 0)),
      room("Dutch Barn", (0, 0, 160, 180)),
    ],
  },
  Venue {
    number: 21,
    name: "Withy Hop Kilns",
    district: :corve,
    brochure: "Round rooms, rustic charm and space for 140.",
    finding: "The kilns are charming and twenty feet across. Neither holds a large wedding.",
    hire: 2800,
    notice: 4,
    spaces: [
      outdoors("Hop Garden", (160, 180, 0, 0)),
      room("East Kiln", (48, 0, 0, 0)),
      room("West Kiln", (0, 55, 0, 0), steps: 2),
      room("Drying Floor", (0, 0, 140, 150), steps: 12),
    ],
  },
]
