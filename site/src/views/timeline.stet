// The day as a chart, with a lane for each space and a line where the guests move between them.
import ../rules/day { Day }
import ../rules/obstacle { Weather, snags_in }
import ../rules/plan { Plan }
import ../rules/timetable { Slot, Span, slots }
import ../rules/venue { Space, Venue }
import ../wording

pub view Timeline(weather: Weather, venue: Venue, plan: Plan, day: Day, minute: Int) {
  live day_slots = slots(plan, day)
  live lasting_snags = snags_in(plan, day, weather).filter(snag => snag.fault != :resetting)

  fn lane_of(space: Space) -> Int {
    venue.spaces.find(space) else panic("a plan uses only its venue's spaces")
  }

  // The itinerary says all of this in words.
  <div class="timeline" aria-hidden="true">
    <div>
      for space in venue.spaces { <div class="lane-name">{space.name}</div> }
    </div>
    <div class="chart">
      for space in venue.spaces {
        <div class="lane" class.open-air={not space.is_covered()}>
          for slot in @day_slots if slot.space == space {
            is_spoiled = @lasting_snags.any(snag => snag.stage == slot.stage)
            <SlotBars slot={slot} day={day} is_spoiled={is_spoiled}/>
          }
        </div>
      }
      for at in 1..@day_slots.size {
        (from, to) = (lane_of(@day_slots[at - 1].space), lane_of(@day_slots[at].space))
        <span
          class="move"
          style.left="{percent(@day_slots[at].wait.from, day)}%"
          style.top="{lane_height * min(from, to) + lane_height / 2}px"
          style.height="{lane_height * (from - to).abs()}px"
        ></span>
      }
      <span class="playhead" style.left="{percent(minute, day)}%"></span>
      <Hours day={day}/>
    </div>
  </div>
}

const lane_height = 26  // In pixels, as in timeline.css.

fn percent(minutes: Int, day: Day) -> F64 { 100.0 * F64(minutes) / F64(max(day.length(), 1)) }

view SlotBars(slot: Slot, day: Day, is_spoiled: Bool) {
  <Bar kind="reset" span={slot.reset} day={day} label=""/>
  <Bar kind="wait" span={slot.wait} day={day} label="Waiting"/>
  <div class="stage-{slot.stage.name}" class.spoiled={is_spoiled}>
    <Bar kind="stay" span={slot.stay} day={day} label={slot.stage.title}/>
  </div>
}

view Bar(kind: Literal, span: Span, day: Day, label: Str) {
  if not span.is_empty() {
    <div
      class="bar {kind}"
      style.left="{percent(span.from, day)}%"
      style.width="{percent(span.to - span.from, day)}%"
    >
      <span>{label}</span>
    </div>
  }
}

view Hours(day: Day) {
  live step = 60 * max(1, day.length().ceil_div(300))

  <div class="hours">
    for mark in 0..=day.length() / @step {
      <span style.left="{percent(mark * @step, day)}%">
        {wording.clock(day.starts_at + mark * @step)}
      </span>
    }
  </div>
}
