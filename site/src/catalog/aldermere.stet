// Aldermere has country houses and their gardens.
import ../rules/venue { Venue }
import ./spaces { outdoors, room, tent }

pub const venues: List<Venue> = [
  Venue {
    number: 1,
    name: "Abbotsleigh Tithe Barn",
    district: :aldermere,
    brochure: "Six centuries of oak, and drinks beneath the apple trees.",
    finding: "There is one barn. The orchard is where everyone waits while it is laid for dinner.",
    hire: 4200,
    notice: 2,
    spaces: [
      outdoors("Orchard", (180, 220, 0, 0)),
      room("Tithe Barn", (160, 200, 160, 180), reset: (0, 60, 0)),
    ],
  },
  Venue {
    number: 2,
    name: "Aldermere Hall",
    district: :aldermere,
    brochure: "A room for every hour of the day.",
    finding: "True, for once. The house is large enough that nothing has to be reset.",
    hire: 8900,
    notice: 0,
    spaces: [
      outdoors("South Lawn", (260, 300, 0, 0)),
      room("Orangery", (200, 0, 0, 0)),
      room("Long Gallery", (0, 220, 0, 0)),
      room("Great Hall", (0, 0, 210, 0)),
      room("Ballroom", (0, 0, 0, 240)),
    ],
  },
  Venue {
    number: 3,
    name: "Fenwick Walled Garden",
    district: :aldermere,
    brochure: "An acre of roses, with our pavilion always at hand.",
    finding: "The pavilion is at a hire firm. It has to be ordered three days ahead, rain or shine.",
    hire: 3600,
    notice: 4,
    spaces: [
      outdoors("Rose Garden", (180, 200, 0, 0)),
      room("Vinery", (50, 70, 0, 0)),
      tent("Pavilion", (160, 180, 0, 0), fee: 1900, notice: 72),
      room("Apple Store", (0, 0, 150, 170)),
    ],
  },
  Venue {
    number: 4,
    name: "Harcourt Manor",
    district: :aldermere,
    brochure: "Should the heavens open, simply step inside.",
    finding: "Inside means upstairs. The wet ceremony is on the first floor, and there is no lift.",
    hire: 5400,
    notice: 3,
    spaces: [
      outdoors("Parterre", (170, 190, 0, 0)),
      room("Music Room", (130, 0, 0, 0), steps: 22),
      room("Entrance Hall", (60, 140, 0, 150), reset: (20, 0, 45)),
      room("Dining Room", (0, 0, 150, 0)),
    ],
  },
  Venue {
    number: 5,
    name: "Lady Anne’s Folly",
    district: :aldermere,
    brochure: "Say your vows at a temple on the lake.",
    finding: "The temple shelters the couple and two rows. The rest of the congregation is on the bank.",
    hire: 3900,
    notice: 1,
    spaces: [
      outdoors("Lake Bank", (200, 200, 0, 0)),
      room("Temple", (24, 0, 0, 0), steps: 5),
      room("Boat Store", (0, 150, 0, 150), reset: (0, 0, 30)),
      room("Coach House", (0, 0, 140, 0)),
    ],
  },
  Venue {
    number: 6,
    name: "The Dower House",
    district: :aldermere,
    brochure: "An intimate house for your nearest and dearest.",
    finding: "Small and honest about it. The conservatory takes nearly as many as the garden.",
    hire: 2400,
    notice: 0,
    spaces: [
      outdoors("Knot Garden", (70, 80, 0, 0), steps: 2),
      room("Conservatory", (60, 0, 0, 70), reset: (0, 0, 60)),
      room("Drawing Room", (0, 70, 0, 0)),
      room("Dining Room", (0, 0, 64, 0)),
    ],
  },
  Venue {
    number: 7,
    name: "Thornbury Court",
    district: :aldermere,
    brochure: "Ceremony and banquet in one magnificent saloon.",
    finding: "The saloon takes an hour and three quarters to turn round, which is a long time to hold a glass.",
    hire: 6200,
    notice: 6,
    spaces: [
      outdoors("Cedar Lawn", (200, 220, 0, 0)),
      room("Saloon", (180, 0, 170, 0), reset: (0, 105, 0)),
      room("Stable Block", (0, 180, 0, 190), reset: (0, 0, 40)),
    ],
  },
]
