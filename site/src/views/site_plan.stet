// The venue from above, with a dot for each guest. The style sheet makes the dots walk.
import ../floor { Area }
import ../rules/obstacle { Weather }
import ../rules/timetable { Scene }
import ../rules/venue { Space, Venue }

pub view SitePlan(
  venue: Venue,
  scene: Scene,
  guests: Size,
  weather: Weather,
  waiting_in: Space? = none,
) {
  live inside =
    floor.arrange(scene.slot.stage, scene.inside, floor.area_of(scene.slot.space, venue).interior())
  live elsewhere = waiting_in.map(space => floor.area_of(space, venue).interior()) else floor.verge
  live places = @inside + floor.rows(guests - scene.inside, @elsewhere)

  // A room that the guests stay on in isn't drawn as closed, though its own reset is due.
  live closed = scene.being_reset.filter(space => waiting_in != space)
  live radius = min(3.0, 25.0 / F64(guests).sqrt())
  live is_rained_on = weather == :wet and not scene.slot.space.is_covered()

  <div class="site-plan">
    <svg viewBox="0 0 560 280" aria-hidden="true" class="stage-{scene.slot.stage.name}">
      // The rain is drawn over the grounds and under the roofs.
      for space in venue.spaces if not space.is_covered() {
        <Outline
          space={space}
          area={floor.area_of(space, venue)}
          is_being_reset={@closed.has(space)}
        />
      }
      if weather == :wet { <Rain/> }
      for space in venue.spaces if space.is_covered() {
        <Outline
          space={space}
          area={floor.area_of(space, venue)}
          is_being_reset={@closed.has(space)}
        />
      }
      if scene.inside < guests and waiting_in is none {
        <text class="no-room" x="10" y="260">"No room for {guests - scene.inside}"</text>
      }
      for i, place in @places key i {
        <circle
          class="guest"
          class.stranded={i >= scene.inside or @is_rained_on}
          r={@radius}
          style.translate="{place.x}px {place.y}px"
          style.transition-delay="{i * 450 / guests}ms"
        />
      }
    </svg>
  </div>
}

view Outline(space: Space, area: Area, is_being_reset: Bool) {
  <g class="space cover-{space.cover.name}" class.being-reset={is_being_reset}>
    <rect x={area.x} y={area.y} width={area.width} height={area.height}/>
    <text class="space-name" x={area.x + 8.0} y={area.y + 17.0}>{space.name}</text>
    if is_being_reset {
      <text class="closed" x={area.x + area.width / 2.0} y={area.y + area.height / 2.0 + 10.0}>
        "Being reset"
      </text>
    }
  </g>
}

view Rain() {
  <g class="rain">
    for i in 0..44 {
      <line x1={i * 15} y1={-(i * i * 7 % 40)} x2={i * 15 - 80} y2="290"/>
    }
  </g>
}
