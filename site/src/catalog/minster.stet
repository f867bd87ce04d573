// The Minster Quarter has the old city's halls and institutions.
import ../rules/venue { Venue }
import ./spaces { outdoors, room, tent }

pub const venues: List<Venue> = [
  Venue {
    number: 29,
    name: "The Assembly Rooms",
    district: :minster,
    brochure: "Designed in 1771 for exactly this.",
    finding: "Four rooms in a row, and no garden to be disappointed about.",
    hire: 5900,
    notice: 0,
    spaces: [
      room("Octagon", (180, 200, 0, 0), reset: (20, 0, 0)),
      room("Card Room", (0, 190, 0, 0)),
      room("Tea Room", (0, 0, 180, 0)),
      room("Ballroom", (0, 0, 0, 320)),
    ],
  },
  Venue {
    number: 30,
    name: "Botanic Garden",
    district: :minster,
    brochure: "The tropics, ten minutes from the station.",
    finding: "The palm house is public, and closing it takes two days’ notice. The fernery can be had at once.",
    hire: 4700,
    notice: 4,
    spaces: [
      outdoors("Lily Lawn", (200, 240, 0, 0)),
      room("Fernery", (70, 85, 0, 0)),
      room("Palm House", (160, 190, 0, 0), fee: 1200, notice: 48),
      room("Herbarium Hall", (0, 0, 170, 190)),
    ],
  },
  Venue {
    number: 31,
    name: "Chapter Library",
    district: :minster,
    brochure: "Marry among forty thousand books.",
    finding: "No drink may pass the books. In rain, it is served in the vestibule.",
    hire: 3500,
    notice: 2,
    spaces: [
      outdoors("Dean’s Garden", (0, 180, 0, 0)),
      room("Reading Room", (140, 0, 0, 0)),
      room("Vestibule", (0, 75, 0, 0)),
      room("Song School", (0, 0, 130, 140), steps: 4),
    ],
  },
  Venue {
    number: 32,
    name: "Glovers’ Hall",
    district: :minster,
    brochure: "A livery hall round a hidden courtyard.",
    finding: "The awning can be wound out over the courtyard on the day, for a price.",
    hire: 4100,
    notice: 2,
    spaces: [
      outdoors("Roof Walk", (0, 150, 0, 0), steps: 26),
      tent("Awning Court", (0, 135, 0, 0), fee: 850, notice: 3),
      room("Livery Hall", (150, 170, 140, 160), reset: (10, 85, 0)),
    ],
  },
  Venue {
    number: 33,
    name: "The Regal Picture House",
    district: :minster,
    brochure: "Your names in lights.",
    finding: "The auditorium is both dining room and dance floor, with an interval between. The foyer can take a small dance.",
    hire: 3000,
    notice: 1,
    spaces: [
      outdoors("Roof Garden", (0, 170, 0, 170), reset: (0, 0, 30)),
      room("Circle", (210, 0, 0, 0)),
      room("Foyer", (0, 160, 0, 70), reset: (0, 0, 20)),
      room("Auditorium", (0, 0, 190, 240), reset: (0, 0, 45)),
    ],
  },
  Venue {
    number: 34,
    name: "St Osyth’s College",
    district: :minster,
    brochure: "The quad is yours from noon.",
    finding: "The cloister is a fine backup for drinks, though it is seven steps below the quad.",
    hire: 5200,
    notice: 5,
    spaces: [
      outdoors("Front Quad", (0, 260, 0, 0)),
      room("Chapel", (170, 0, 0, 0)),
      room("Cloister", (0, 180, 0, 0), steps: 7),
      room("Hall", (0, 0, 200, 0)),
      room("Buttery", (0, 80, 0, 180), reset: (0, 0, 30)),
    ],
  },
  Venue {
    number: 35,
    name: "The Observatory",
    district: :minster,
    brochure: "A small wedding with a very large view.",
    finding: "The dome closes in four minutes. The lecture room takes rather longer to lay for dinner.",
    hire: 2600,
    notice: 3,
    spaces: [
      outdoors("Meridian Lawn", (110, 120, 0, 0)),
      room("Dome", (0, 85, 0, 90), reset: (0, 0, 25), steps: 18),
      room("Lecture Room", (96, 100, 90, 0), reset: (15, 75, 0)),
    ],
  },
]
