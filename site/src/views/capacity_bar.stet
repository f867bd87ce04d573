import ../planner
import ../rules/capacity { Capacities }
import ../wording

// A venue's capacity in rain, drawn inside the one on paper. The guest list is marked at the
// same place on every bar, and anything over three times that runs off the end.
pub view CapacityBar(holds: Capacities) {
  <div class="capacity">
    <span class="figures">
      <b>"{holds.in_rain}"</b><span class="muted">" of {holds.on_paper}"</span>
    </span>
    <span class="bar" aria-hidden="true">
      <span class="on-paper" style.width="{percent(holds.on_paper)}%"></span>
      <span class="wet" style.width="{percent(holds.in_rain)}%"></span>
    </span>
    if holds.in_quoted_rooms is some(most) {
      <small class="detail on-route">{wording.in_quoted_rooms(most)}</small>
    }
    if holds.without_filters is some(most) {
      <small class="detail unfiltered">{wording.without_filters(most)}</small>
    }
  </div>
}

fn percent(capacity: Int) -> F64 {
  min(100.0, 100.0 * F64(capacity) / F64(planner.day.guests * 3))
}

pub view CapacityLegend() {
  <ul class="legend">
    <li class="key-rain">"Holds in rain"</li>
    <li class="key-sun">"Holds on paper"</li>
    <li class="key-mark">"Your guest list"</li>
  </ul>
}
