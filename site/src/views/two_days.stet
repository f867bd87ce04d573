// The dry day and the wet day, side by side.
import icons { Icon }
import ../explain
import ../rules/assessment { Assessment }
import ../rules/day { Day }
import ../rules/obstacle { Weather, snags_in }
import ../rules/plan { Interval, Plan }
import ../rules/shelter { waiting_space }
import ../rules/timetable { Slot, scene_at, slots, span_of, stops }
import ../rules/venue { Space }
import ../wording
import ./player { Player }
import ./site_plan { SitePlan }
import ./timeline { Timeline }

pub view TwoDays(found: Assessment) {
  var chosen_minute: Int? = none
  var is_playing = false

  live day = found.day
  live dry = found.dry()
  live length = max(@dry.length(@day), found.wet.length(@day))
  live first_trouble =
    snags_in(found.wet, @day, :wet).map(snag => snag.start(found.wet, @day)).min()
  live minute = min(@chosen_minute else @first_trouble else 0, @length - 1)
  live moves = (moves_in(@dry, @day) + moves_in(found.wet, @day)).sorted()

  <div class.playing={@is_playing}>
    <Player
      day={@day}
      wet={found.wet}
      length={@length}
      minute={@minute}
      moves={@moves}
      is_playing={edit @is_playing}
      on.seek={@chosen_minute = value}
    />
    <div class="two-days">
      <OneDay weather={:dry} found={found} length={@length} minute={@minute}/>
      <OneDay weather={:wet} found={found} length={@length} minute={@minute}/>
    </div>
    <ul class="legend">
      <li class="key-reset">"Staff are resetting the space"</li>
      if @dry.interval is not none or found.wet.interval is not none {
        <li class="key-interval stage-interval">"A planned interval"</li>
      }
      <li class="key-trouble">"Guests are kept waiting, left out or rained on"</li>
    </ul>
  </div>
}

// The minutes at which the guests are due somewhere, or are let in late.
fn moves_in(plan: Plan, day: Day) -> List<Int> {
  stops(plan, day).map(stop => stop.minute) + slots(plan, day).map(slot => slot.stay.from)
}

view OneDay(weather: Weather, found: Assessment, length: Int, minute: Int) {
  live plan = found.plan(weather)
  live scene = scene_at(minute, @plan, found.day)
  live waiting_in = if @scene.phase is :stage(slot) and slot.wait.has(minute) {
    waiting_space(slot.stage, found, weather)
  } else {
    none
  }

  (venue, day) = (found.venue, found.day)

  <section class="one-day {weather.name}-day">
    <div class="picture">
      <h2>
        <Icon name={if weather == :dry { icons.sun } else { icons.cloud_rain }}/>{weather.title}
      </h2>
      <figure>
        <SitePlan venue={venue} scene={@scene} waiting_in={@waiting_in} weather={weather}/>
        <figcaption>{explain.scene(@scene, @waiting_in, weather)}</figcaption>
      </figure>
    </div>
    <div class="account">
      <h3>"{weather.title}, hour by hour"</h3>
      <Timeline
        weather={weather}
        venue={venue}
        plan={@plan}
        day={day}
        length={length}
        minute={minute}
      />
      <Itinerary weather={weather} found={found}/>
    </div>
  </section>
}

view Itinerary(weather: Weather, found: Assessment) {
  (plan, day) = (found.plan(weather), found.day)

  <ol class="itinerary">
    for slot in slots(plan, day) {
      if plan.interval_before(slot.stage) is some(interval) {
        <IntervalItem interval={interval} plan={plan} day={day}/>
      }
      <li class="stage-{slot.stage.name}">
        <span class="times">{wording.times(day, slot.wait.from, slot.stay.to)}</span>
        <div>
          <b>"{slot.stage.title}: {slot.space.name}"</b>
          <small class="detail">{particulars(slot, day)}</small>
          for snag in snags_in(plan, day, weather) if snag.stage == slot.stage key snag.fault {
            <p class="snag">{explain.snag_sentence(snag, found, weather)}</p>
          }
        </div>
      </li>
    }
  </ol>
}

view IntervalItem(interval: Interval, plan: Plan, day: Day) {
  (span, space) = (span_of(interval, day), interval.space)

  <li class="stage-interval">
    <span class="times">{wording.times(day, span.from, span.to)}</span>
    <div>
      <b>"Interval: {space.name}"</b>
      <small class="detail">{features(space, space.largest_capacity()).join(" · ")}</small>
      <p class="reason">{explain.reason_for(interval, plan)}</p>
    </div>
  </li>
}

fn features(space: Space, capacity: Int) -> List<Text> {
  var parts: List<Text> = [space.cover.title, "holds {capacity}"]
  if space.steps > 0 { parts.push(wording.steps(space.steps)) }
  parts
}

fn particulars(slot: Slot, day: Day) -> Text {
  space = slot.space
  var parts = features(space, space.capacity.at(slot.stage))
  if not slot.reset.is_empty() {
    parts.push(
      "{wording.duration(space.reset.at(slot.stage))} reset from {wording.clock(day.starts_at + slot.reset.from)}"
    )
  }

  parts.join(" · ")
}
