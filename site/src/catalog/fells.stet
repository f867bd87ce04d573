// The High Fells have castles, ruins and most of the rain.
import ../rules/venue { Venue }
import ./spaces { outdoors, room }

pub const venues: List<Venue> = [
  Venue {
    number: 22,
    name: "Blea Tarn Boathouse",
    district: :fells,
    brochure: "Just you, the water and forty friends.",
    finding: "One room and a veranda. The veranda has a roof, and that is enough.",
    hire: 2100,
    notice: 0,
    spaces: [
      outdoors("Jetty", (50, 60, 0, 0)),
      room("Boathouse", (48, 55, 44, 50), reset: (0, 45, 0)),
      room("Veranda", (0, 46, 0, 0)),
    ],
  },
  Venue {
    number: 23,
    name: "Castle Raike",
    district: :fells,
    brochure: "Nine hundred years of keeping the weather out.",
    finding: "It was also built to keep people out. Every wet ceremony is up the stair of the keep.",
    hire: 7600,
    notice: 8,
    spaces: [
      outdoors("Inner Bailey", (280, 300, 0, 0)),
      room("Keep", (190, 0, 0, 0), steps: 44),
      room("Undercroft", (0, 210, 0, 230), reset: (0, 0, 50)),
      room("Barons’ Hall", (0, 0, 220, 0)),
    ],
  },
  Venue {
    number: 24,
    name: "Greystones Priory",
    district: :fells,
    brochure: "Open to the sky since 1539.",
    finding: "The nave and the cloister are ruins. Only the refectory has had its roof put back.",
    hire: 3200,
    notice: 12,
    spaces: [
      outdoors("Ruined Nave", (240, 0, 0, 0)),
      outdoors("Cloister Garth", (0, 220, 0, 0)),
      room("Gatehouse", (30, 40, 0, 0), steps: 8),
      room("Refectory", (0, 0, 170, 190)),
    ],
  },
  Venue {
    number: 25,
    name: "Hagg Fell Slate Cavern",
    district: :fells,
    brochure: "It has not rained in here for four hundred million years.",
    finding: "Nothing is outdoors, so there is no call to make. There are 112 steps.",
    hire: 5600,
    notice: 0,
    spaces: [
      room("Upper Chamber", (150, 170, 0, 0), steps: 68),
      room("Cathedral Cave", (0, 0, 160, 200), steps: 112),
    ],
  },
  Venue {
    number: 26,
    name: "Kirkbeck Auction Mart",
    district: :fells,
    brochure: "Room for both families, however far they run.",
    finding: "Plain, level and enormous. The sale ring needs three hours to become a dance floor.",
    hire: 1900,
    notice: 2,
    spaces: [
      outdoors("Show Field", (400, 400, 0, 0)),
      room("Sale Ring", (320, 0, 0, 340), reset: (0, 0, 180)),
      room("Sheep Shed", (0, 380, 0, 0), fee: 450),
      room("Wool Hall", (0, 0, 330, 0)),
    ],
  },
  Venue {
    number: 27,
    name: "Scarside Shooting Lodge",
    district: :fells,
    brochure: "Gloriously remote.",
    finding: "The wet plan is sound, but its chairs come up the track by tractor on the day before.",
    hire: 4400,
    notice: 36,
    spaces: [
      outdoors("Moor Terrace", (150, 170, 0, 0), steps: 5),
      room("Game Larder", (126, 0, 0, 140), reset: (0, 0, 40)),
      room("Trophy Hall", (0, 140, 0, 0)),
      room("Long Room", (0, 0, 130, 0)),
    ],
  },
  Venue {
    number: 28,
    name: "The Drovers’ Inn",
    district: :fells,
    brochure: "A proper party in a proper pub.",
    finding: "The function room does everything, and is cleared twice. The snug is the only other cover.",
    hire: 1500,
    notice: 1,
    spaces: [
      outdoors("Beer Garden", (130, 150, 0, 140), reset: (0, 0, 20)),
      room("Function Room", (130, 150, 125, 140), reset: (0, 50, 30)),
      room("Snug", (0, 40, 0, 36), reset: (0, 0, 15)),
    ],
  },
]
