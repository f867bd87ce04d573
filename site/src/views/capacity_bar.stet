import ../planner
import ../wording

// A venue's capacity in rain, drawn inside the one on paper. The guest list is marked at the
// same place on every bar, and anything over three times that runs off the end. `on_route` is
// what the quoted rooms hold, if that's less.
pub view CapacityBar(wet: Int, on_paper: Int, on_route: Int?, unfiltered: Int?) {
  <div class="capacity">
    <span class="figures"><b>"{wet}"</b><span class="muted">" of {on_paper}"</span></span>
    <span class="bar" aria-hidden="true">
      <span class="on-paper" style.width="{percent(on_paper)}%"></span>
      <span class="wet" style.width="{percent(wet)}%"></span>
    </span>
    if on_route is some(most) {
      <small class="detail on-route">{wording.in_quoted_rooms(most)}</small>
    }
    if unfiltered is some(most) {
      <small class="detail unfiltered">{wording.unfiltered(most)}</small>
    }
  </div>
}

fn percent(capacity: Int) -> F64 {
  min(100.0, 100.0 * F64(capacity) / F64(planner.day.guests * 3))
}

pub view CapacityLegend() {
  <ul class="legend">
    <li class="key-rain">"Holds in rain"</li>
    <li class="key-sun">"Holds on paper"</li>
    <li class="key-mark">"Your guest list"</li>
  </ul>
}
