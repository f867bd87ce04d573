// The venue from above, with a dot for each guest. The style sheet makes the dots walk.
import ../floor { Area, Point }
import ../rules/obstacle { Weather }
import ../rules/timetable { Scene }
import ../rules/venue { Space, Venue }

pub view SitePlan(venue: Venue, scene: Scene, weather: Weather, waiting_in: Space? = none) {
  live places = places_in(scene, venue, waiting_in)

  // A room that the guests stay on in isn't drawn as closed, though its own reset is due.
  live closed = scene.being_reset.filter(space => waiting_in != space)
  live radius = min(3.0, 25.0 / F64(scene.arrived).sqrt())
  live is_rained_on = weather == :wet and scene.space() is some(space) and not space.is_covered()
  live phase: Literal = if scene.phase is :stage(slot) { slot.stage.name } else { "interval" }

  <div class="site-plan">
    <svg viewBox="0 0 560 280" aria-hidden="true" class="stage-{@phase}">
      // The rain is drawn over the grounds and under the roofs.
      for space in venue.spaces if not space.is_covered() {
        <Outline
          space={space}
          area={floor.area_of(space, venue)}
          is_being_reset={@closed.has(space)}
        />
      }
      if weather == :wet { <Rain/> }
      for space in venue.spaces if space.is_covered() {
        <Outline
          space={space}
          area={floor.area_of(space, venue)}
          is_being_reset={@closed.has(space)}
        />
      }
      if scene.inside < @places.size and waiting_in is none {
        <text class="no-room" x="10" y="260">
          "No room for {(scene.arrived - scene.inside).with_commas()}"
        </text>
      }
      for i, place in @places key i {
        <circle
          class="guest"
          class.stranded={i >= scene.inside or @is_rained_on}
          r={@radius}
          style.translate="{place.x}px {place.y}px"
          style.transition-delay="{i * 450 / scene.arrived}ms"
        />
      }
    </svg>
  </div>
}

// A place for each guest, starting with those inside. Once the day is over, they've all gone home.
fn places_in(scene: Scene, venue: Venue, waiting_in: Space?) -> List<Point> {
  space = scene.space() else return []
  area = floor.area_of(space, venue).interior()
  inside = if scene.phase is :stage(slot) {
    floor.arrange(slot.stage, scene.inside, area)
  } else {
    floor.mingle(scene.inside, area)
  }

  elsewhere = waiting_in.map(other => floor.area_of(other, venue).interior()) else floor.verge
  inside + floor.rows(scene.arrived - scene.inside, elsewhere)
}

view Outline(space: Space, area: Area, is_being_reset: Bool) {
  <g class="space cover-{space.cover.name}" class.being-reset={is_being_reset}>
    <rect x={area.x} y={area.y} width={area.width} height={area.height}/>
    <text class="space-name" x={area.x + 8.0} y={area.y + 17.0}>{space.name}</text>
    if is_being_reset {
      <text class="closed" x={area.x + area.width / 2.0} y={area.y + area.height / 2.0 + 10.0}>
        "Being reset"
      </text>
    }
  </g>
}

view Rain() {
  <g class="rain">
    for i in 0..44 {
      <line x1={i * 15} y1={-(i * i * 7 % 40)} x2={i * 15 - 80} y2="290"/>
    }
  </g>
}
