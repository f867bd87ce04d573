// The Brackwater Coast has beaches, piers and forts.
import ../rules/venue { Venue }
import ./spaces { outdoors, room }

pub const venues: List<Venue> = [
  Venue {
    number: 8,
    name: "Brackwater Lifeboat Station",
    district: :brackwater,
    brochure: "Marry on the slipway, with the sea at your feet.",
    finding: "The boat hall does ceremony and dinner. Drinks in the sail loft must last an hour to cover it.",
    hire: 2900,
    notice: 2,
    spaces: [
      outdoors("Slipway", (150, 160, 0, 0)),
      room("Boat Hall", (140, 0, 130, 0), reset: (0, 60, 0)),
      room("Sail Loft", (0, 125, 0, 130), reset: (0, 0, 30), steps: 14),
    ],
  },
  Venue {
    number: 9,
    name: "Curlew Sands",
    district: :brackwater,
    brochure: "Barefoot from vows to last dance.",
    finding: "The only roof is on the beach hut. Everything else is sand.",
    hire: 1800,
    notice: 24,
    spaces: [
      outdoors("Beach", (250, 250, 0, 250)),
      outdoors("Dune Deck", (0, 0, 180, 0), steps: 6),
      room("Beach Hut", (24, 30, 20, 24), reset: (0, 30, 0)),
    ],
  },
  Venue {
    number: 10,
    name: "Fort Clarence",
    district: :brackwater,
    brochure: "Built to withstand anything, including August.",
    finding: "Dry throughout, but the powder magazine is down a spiral stair. The level drill hall is extra.",
    hire: 4800,
    notice: 4,
    spaces: [
      outdoors("Parade Ground", (300, 300, 0, 0)),
      room("Magazine", (140, 160, 0, 0), steps: 31),
      room("Drill Hall", (220, 240, 0, 0), fee: 1400, notice: 24),
      room("Officers’ Mess", (0, 0, 220, 240)),
    ],
  },
  Venue {
    number: 11,
    name: "The Grand Marine Hotel",
    district: :brackwater,
    brochure: "Edwardian splendour on the promenade.",
    finding: "The hotel has seen a great deal of rain. It knows to charge extra for the palm court.",
    hire: 6800,
    notice: 1,
    spaces: [
      outdoors("Sun Terrace", (220, 260, 0, 0)),
      room("Palm Court", (190, 220, 0, 0), fee: 650),
      room("Marine Suite", (0, 0, 240, 0)),
      room("Ballroom", (0, 0, 0, 300)),
    ],
  },
  Venue {
    number: 12,
    name: "Gannet Point Lighthouse",
    district: :brackwater,
    brochure: "Cocktails on the cliff, with three counties in view.",
    finding: "Wet drinks go to the engine house, where the engine still takes up much of the floor.",
    hire: 3300,
    notice: 3,
    spaces: [
      outdoors("Clifftop", (160, 180, 0, 0)),
      room("Signal Hall", (130, 0, 0, 140), reset: (0, 0, 45)),
      room("Engine House", (0, 112, 0, 0)),
      room("Keepers’ Hall", (0, 0, 132, 0)),
    ],
  },
  Venue {
    number: 13,
    name: "Saltings Lido",
    district: :brackwater,
    brochure: "Dance by the water under a thousand bulbs.",
    finding: "Everything moves indoors except the dancing. The café’s licence does not allow a band.",
    hire: 3700,
    notice: 12,
    spaces: [
      outdoors("Poolside", (200, 240, 0, 220), reset: (0, 0, 60)),
      room("Sun Lounge", (140, 160, 0, 0)),
      room("Deco Café", (0, 0, 160, 0)),
    ],
  },
  Venue {
    number: 14,
    name: "Victoria Pier Pavilion",
    district: :brackwater,
    brochure: "A quarter of a mile out to sea, and never a drop.",
    finding: "The pavilion is used twice, and needs 75 minutes between the ceremony and dinner.",
    hire: 4500,
    notice: 0,
    spaces: [
      outdoors("Pier Head", (0, 260, 0, 0)),
      room("Pavilion", (260, 0, 230, 260), reset: (0, 75, 0)),
      room("Arcade", (0, 170, 0, 0)),
    ],
  },
]
