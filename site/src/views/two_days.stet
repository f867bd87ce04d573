// The dry day and the wet day, side by side.
import icons { Icon }
import ../explain
import ../rules/assessment { Assessment }
import ../rules/day { Day }
import ../rules/obstacle { Weather, snags_in }
import ../rules/shelter { waiting_space }
import ../rules/timetable { Slot, scene_at, slots }
import ../wording
import ./player { Player }
import ./site_plan { SitePlan }
import ./timeline { Timeline }

pub view TwoDays(found: Assessment) {
  var chosen_minute: Int? = none
  var is_playing = false

  live day = found.day
  live first_trouble = snags_in(found.wet, @day, :wet).first().map(snag => @day.start(snag.stage))
  live minute = min(@chosen_minute else @first_trouble else 0, @day.length() - 1)
  live moves = (slots(found.dry(), @day) + slots(found.wet, @day))
    .flat_map(slot => [slot.wait.from, slot.stay.from])
    .sorted()

  <div class.playing={@is_playing}>
    <Player
      day={@day}
      minute={@minute}
      moves={@moves}
      is_playing={edit @is_playing}
      on.seek={@chosen_minute = value}
    />
    <div class="two-days">
      <OneDay weather={:dry} found={found} minute={@minute}/>
      <OneDay weather={:wet} found={found} minute={@minute}/>
    </div>
    <ul class="legend">
      <li class="key-reset">"Staff are resetting the space"</li>
      <li class="key-trouble">"Guests are kept waiting, left out or rained on"</li>
    </ul>
  </div>
}

view OneDay(weather: Weather, found: Assessment, minute: Int) {
  live plan = found.plan(weather)
  live scene = scene_at(minute, @plan, found.day)
  live waiting_in = if @scene.slot.wait.has(minute) {
    waiting_space(@scene.slot.stage, found, weather)
  } else {
    none
  }

  (venue, day) = (found.venue, found.day)

  <section class="one-day {weather.name}-day">
    <div class="picture">
      <h2>
        <Icon name={if weather == :dry { icons.sun } else { icons.cloud_rain }}/>{weather.title}
      </h2>
      <figure>
        <SitePlan
          venue={venue}
          scene={@scene}
          waiting_in={@waiting_in}
          guests={day.guests}
          weather={weather}
        />
        <figcaption>{explain.scene(@scene, @waiting_in, day.guests, weather)}</figcaption>
      </figure>
    </div>
    <div class="account">
      <h3>"{weather.title}, hour by hour"</h3>
      <Timeline weather={weather} venue={venue} plan={@plan} day={day} minute={minute}/>
      <Itinerary weather={weather} found={found}/>
    </div>
  </section>
}

view Itinerary(weather: Weather, found: Assessment) {
  (plan, day) = (found.plan(weather), found.day)

  <ol class="itinerary">
    for slot in slots(plan, day) {
      <li class="stage-{slot.stage.name}">
        <span class="times">{wording.stage_times(day, slot.stage)}</span>
        <div>
          <b>"{slot.stage.title}: {slot.space.name}"</b>
          <small class="detail">{particulars(slot, day)}</small>
          for snag in snags_in(plan, day, weather) if snag.stage == slot.stage key snag.fault {
            <p class="snag">{explain.snag_sentence(snag, found, weather)}</p>
          }
        </div>
      </li>
    }
  </ol>
}

fn particulars(slot: Slot, day: Day) -> Text {
  space = slot.space
  var parts: List<Text> = [space.cover.title, "holds {space.capacity.at(slot.stage)}"]
  if space.steps > 0 { parts.push(wording.steps(space.steps)) }
  if not slot.reset.is_empty() {
    parts.push(
      "{wording.duration(space.reset.at(slot.stage))} reset from {wording.clock(day.starts_at + slot.reset.from)}"
    )
  }

  parts.join(" · ")
}
