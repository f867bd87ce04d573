// The venues that don't pass.
import ../explain
import ../planner
import ../rules/assessment { Assessment }
import ../rules/remedy { remedy_for }
import ../wording { in_district, interval_note }
import ./shortlist_button { ShortlistButton }

// The rain's obstacles come first, and then the filters'.
fn order(found: Assessment) -> (Int, Int) {
  match found.obstacles[0] {
    :snag(_) => (0, 0)
    :steps => (1, 0)
    :early_call => (2, found.notice())
    :over_budget => (3, found.cost())
  }
}

pub view NearMisses() {
  live misses = planner.results.near_misses.sorted_by(order)

  <section id="near-misses" tabindex="-1">
    <h2>{@misses.size.with_noun("near miss", "near misses")}</h2>
    <p class="muted">
      if @misses.is_empty() {
        "No venue{in_district(planner.filters.district)} is just one obstacle away."
      } else {
        "Each has just one obstacle."
      }
    </p>
    <ul>
      for found in @misses key found.venue.number {
        obstacle = found.obstacles[0]
        <li class="near-miss">
          <Name found={found}/>
          <p>
            <span class="obstacle-heading">{explain.heading(obstacle)}</span>
            <span class="obstacle">{explain.sentence(obstacle, found)}</span>
            if remedy_for(found) is some(change) {
              <span class="remedy muted">{explain.suggestion(change)}</span>
            }
            if interval_note(found.wet, found.day) is some(note) {
              <small class="detail interval-note">{note}</small>
            }
          </p>
          <ShortlistButton number={found.venue.number} name={found.venue.name}/>
        </li>
      }
    </ul>
  </section>
}

pub view RuledOut() {
  live others = planner.results.ruled_out

  <section id="ruled-out">
    <h2>"{@others.size} ruled out"</h2>
    <p class="muted">
      if @others.is_empty() {
        "No venue{in_district(planner.filters.district)} has more than one obstacle."
      } else {
        "Each has two obstacles or more."
      }
    </p>
    <ul class="others">
      for found in @others key found.venue.number {
        <li>
          <Name found={found}/><span class="tally muted">"{found.obstacles.size} obstacles"</span>
        </li>
      }
    </ul>
  </section>
}

view Name(found: Assessment) {
  <div>
    <a class="venue-link" href="/venues/{found.venue.number}">{found.venue.name}</a>
    <small class="detail">{found.venue.district.title}</small>
  </div>
}
