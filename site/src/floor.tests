import ./catalog/catalog { venues }

fn is_inside(point: Point, area: Area) -> Bool {
  area.x < point.x < area.x + area.width and area.y < point.y < area.y + area.height
}

test "every guest is drawn inside their own space and no other, however full it is" {
  for venue in venues {
    areas = venue.spaces.map(space => area_of(space, venue))
    for at, space in venue.spaces {
      for stage in Stage.all {
        for guests in [1, space.capacity.at(stage)] {
          points = arrange(stage, guests, areas[at].interior())
          expect points.size == guests
          expect points.all(point => areas.filter(area => is_inside(point, area)) == [areas[at]])
        }
      }
    }
  }
}

test "the verge has room for the longest guest list, and for both lists" {
  guests = each(999, 999 + 999)
  expect rows(guests, verge).count(point => is_inside(point, verge)) == guests
}
