// The dry day and the wet day, side by side.
import icons { Icon }
import ../explain
import ../rules/assessment { Assessment }
import ../rules/day { Day }
import ../rules/obstacle { Weather, snags_in }
import ../rules/plan { Plan }
import ../rules/timetable { Slot, slots }
import ../rules/venue { Venue }
import ../wording
import ./timeline { Timeline }

pub view TwoDays(found: Assessment) {
  live dry = found.dry()

  <div>
    <div class="two-days">
      <OneDay weather={:dry} venue={found.venue} plan={@dry} day={found.day}/>
      <OneDay weather={:wet} venue={found.venue} plan={found.wet} day={found.day}/>
    </div>
    <ul class="legend">
      <li class="key-reset">"Staff are resetting the space"</li>
      <li class="key-trouble">"Guests are kept waiting, left out or rained on"</li>
    </ul>
  </div>
}

view OneDay(weather: Weather, venue: Venue, plan: Plan, day: Day) {
  <section class="one-day {weather.name}-day">
    <h2>
      <Icon name={if weather == :dry { icons.sun } else { icons.cloud_rain }}/>{weather.title}
    </h2>
    <Timeline venue={venue} plan={plan} day={day}/>
    <ol class="itinerary">
      for slot in slots(plan, day) {
        <li class="stage-{slot.stage.name}">
          <span class="times">{wording.stage_times(day, slot.stage)}</span>
          <div>
            <b>"{slot.stage.title}: {slot.space.name}"</b>
            <small class="detail">{particulars(slot, day)}</small>
            for snag in snags_in(plan, day, weather) if snag.stage == slot.stage key snag.fault {
              <p class="snag">{explain.snag_sentence(snag, venue, plan, day)}</p>
            }
          </div>
        </li>
      }
    </ol>
  </section>
}

fn particulars(slot: Slot, day: Day) -> Text {
  space = slot.space
  var parts: List<Text> = [space.cover.title, "holds {space.capacity.at(slot.stage)}"]
  if space.steps > 0 { parts.push(wording.steps(space.steps)) }
  if not slot.reset.is_empty() {
    parts.push(
      "{wording.duration(space.reset.at(slot.stage))} reset from {wording.clock(day.starts_at + slot.reset.from)}"
    )
  }

  parts.join(" · ")
}
