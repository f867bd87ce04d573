// Where a site plan puts a venue's spaces, and the guests in them. It's a diagram, and not a
// survey.
import ./rules/day { Stage }
import ./rules/venue { Space, Venue }

pub data Point { x: F64, y: F64 }
pub data Area { x: F64, y: F64, width: F64, height: F64 }

const site_width = 560.0
const margin = 8.0

// Where guests go when no space can take them.
pub const verge = Area { x: 170.0, y: 236.0, width: 380.0, height: 38.0 }

// Open-air spaces are along the top, and covered ones make a building below them.
pub fn area_of(space: Space, venue: Venue) -> Area {
  row = venue.spaces.filter(other => other.is_covered() == space.is_covered())
  at = row.find(space) else panic("a plan uses only its venue's spaces")
  natural = row.sum(natural_width)
  available = site_width - 2.0 * margin
  scale = if space.is_covered() { min(1.0, available / natural) } else { available / natural }
  x = (site_width - natural * scale) / 2.0 + row[..at].sum(natural_width) * scale
  width = natural_width(space) * scale

  if not space.is_covered() { return Area { x, y: margin, width, height: 96.0 } }
  if row.size == venue.spaces.size { return Area { x, y: 44.0, width, height: 168.0 } }
  Area { x, y: 112.0, width, height: 118.0 }
}

fn natural_width(space: Space) -> F64 { 70.0 + F64(space.largest_capacity()) }

// What's left of a space inside its walls and below its name.
pub fn Area.interior(self) -> Area {
  Area { x: @x + 8.0, y: @y + 24.0, width: @width - 16.0, height: @height - 31.0 }
}

fn Area.center(self) -> Point { Point { x: @x + @width / 2.0, y: @y + @height / 2.0 } }

pub fn arrange(stage: Stage, guests: Size, area: Area) -> List<Point> {
  match stage {
    :ceremony => pews(guests, area)
    :drinks => crowd(guests, area, spacing: 8.0)
    :dinner => tables(guests, area)
    :dancing => crowd(guests, area, spacing: 5.0).reversed()
  }
}

// In an interval, they stand about as they do for drinks.
pub fn mingle(guests: Size, area: Area) -> List<Point> { arrange(:drinks, guests, area) }

// The side of the largest square, up to `most`, of which `count` fit in the area.
fn cell_size(count: Size, area: Area, most: F64) -> F64 {
  var size = most
  while (area.width / size).floor() * (area.height / size).floor() < F64(count) { size *= 0.95 }
  size
}

// The centers of that many squares, in a block in the middle of the area.
fn grid(count: Size, area: Area, size: F64) -> List<Point> {
  rows = (area.height / size).floor().to_int_clamped(1, max(count, 1))
  columns = count.ceil_div(rows)
  center = area.center()
  List.filled_by(count, i => Point {
    x: center.x + (F64(i / rows) - F64(columns - 1) / 2.0) * size,
    y: center.y + (F64(i % rows) - F64(rows - 1) / 2.0) * size,
  })
}

pub fn rows(guests: Size, area: Area) -> List<Point> {
  grid(guests, area, cell_size(guests, area, 8.0))
}

fn pews(guests: Size, area: Area) -> List<Point> {
  aisle = 8.0
  near = Area { ..area, height: (area.height - aisle) / 2.0 }
  far = Area { ..near, y: near.y + near.height + aisle }
  rows(guests - guests / 2, near) + rows(guests / 2, far)
}

fn tables(guests: Size, area: Area) -> List<Point> {
  seats = 8
  count = guests.ceil_div(seats)
  size = cell_size(count, area, 32.0)
  centers = grid(count, area, size)
  List.filled_by(guests, i => {
    (center, angle) = (centers[i / seats], full_turn * F64(i % seats) / F64(seats))
    Point { x: center.x + 0.3 * size * angle.cos(), y: center.y + 0.3 * size * angle.sin() }
  })
}

const full_turn = 6.283185307179586
const golden_angle = 2.399963229728653

// A sunflower's spiral spreads people evenly without putting them in lines.
fn crowd(guests: Size, area: Area, spacing: F64) -> List<Point> {
  reach = spacing * F64(guests).sqrt()
  (across, down) = (min(1.3 * reach, area.width / 2.0), min(reach, area.height / 2.0))
  center = area.center()
  List.filled_by(guests, i => {
    (distance, angle) = (((F64(i) + 0.5) / F64(guests)).sqrt(), F64(i) * golden_angle)
    Point {
      x: center.x + across * distance * angle.cos(),
      y: center.y + down * distance * angle.sin(),
    }
  })
}
