// The day as a chart, with a lane for each space and a line where the guests move between them.
import ../rules/day { Day }
import ../rules/obstacle { Weather, snags_in }
import ../rules/plan { Plan }
import ../rules/timetable { Slot, Span, slots, span_of, stops }
import ../rules/venue { Space, Venue }
import ../wording

// It spans `length` minutes, so that two days which finish at different times share a scale.
pub view Timeline(weather: Weather, venue: Venue, plan: Plan, day: Day, length: Int, minute: Int) {
  live day_slots = slots(plan, day)
  live day_stops = stops(plan, day)
  live lasting_snags = snags_in(plan, day, weather).filter(snag => snag.fault != :resetting)

  fn lane_of(space: Space) -> Int {
    venue.spaces.find(space) else panic("a plan uses only its venue's spaces")
  }

  // The itinerary says all of this in words.
  <div class="timeline" aria-hidden="true">
    <div>
      for space in venue.spaces { <div class="lane-name">{space.name}</div> }
    </div>
    <div class="chart">
      for space in venue.spaces {
        <div class="lane" class.open-air={not space.is_covered()}>
          for slot in @day_slots if slot.space == space {
            is_spoiled = @lasting_snags.any(snag => snag.stage == slot.stage)
            <SlotBars slot={slot} length={length} is_spoiled={is_spoiled}/>
          }
          if plan.interval is some(interval) and interval.space == space {
            <div class="stage-interval">
              <Bar kind="stay" span={span_of(interval, day)} length={length} label="Interval"/>
            </div>
          }
        </div>
      }
      for at in 1..@day_stops.size {
        (from, to) = (lane_of(@day_stops[at - 1].space), lane_of(@day_stops[at].space))
        <span
          class="move"
          style.left="{percent(@day_stops[at].minute, length)}%"
          style.top="{lane_height * min(from, to) + lane_height / 2}px"
          style.height="{lane_height * (from - to).abs()}px"
        ></span>
      }
      <span class="playhead" style.left="{percent(minute, length)}%"></span>
      <Hours day={day} length={length}/>
    </div>
  </div>
}

const lane_height = 26  // In pixels, as in timeline.css.

fn percent(minutes: Int, length: Int) -> F64 { 100.0 * F64(minutes) / F64(max(length, 1)) }

view SlotBars(slot: Slot, length: Int, is_spoiled: Bool) {
  <Bar kind="reset" span={slot.reset} length={length} label=""/>
  <Bar kind="wait" span={slot.wait} length={length} label="Waiting"/>
  <div class="stage-{slot.stage.name}" class.spoiled={is_spoiled}>
    <Bar kind="stay" span={slot.stay} length={length} label={slot.stage.title}/>
  </div>
}

view Bar(kind: Literal, span: Span, length: Int, label: Str) {
  if not span.is_empty() {
    <div
      class="bar {kind}"
      style.left="{percent(span.from, length)}%"
      style.width="{percent(span.to - span.from, length)}%"
    >
      <span>{label}</span>
    </div>
  }
}

view Hours(day: Day, length: Int) {
  live step = 60 * max(1, length.ceil_div(300))

  <div class="hours">
    for mark in 0..=length / @step {
      <span style.left="{percent(mark * @step, length)}%">
        {wording.clock(day.starts_at + mark * @step)}
      </span>
    }
  </div>
}
