// An entry's figures, and its schedule of spaces.
import fields
import extra/data_table
import ../rules/assessment { Assessment }
import ../rules/capacity { capacities_of }
import ../rules/day { Stage }
import ../rules/venue { Space, Venue }
import ../wording { lead_time, pounds }

pub view Figures(found: Assessment) {
  live holds = capacities_of(found)
  live extras = found.wet_spaces().filter(space => space.fee > 0)

  <dl class="figures">
    <div>
      <dt>"Holds in rain"</dt>
      <dd class="figure">{wording.guests(@holds.in_rain)}</dd>
      <dd>"With your timings and filters."</dd>
      if @holds.in_quoted_rooms is some(most) {
        <dd class="on-route">{wording.in_quoted_rooms(most)}</dd>
      }
      if @holds.without_filters is some(most) { <dd>{wording.without_filters(most)}</dd> }
      <dd class="on-paper">
        "On paper, ignoring rain and resets, "
        "it holds {@holds.on_paper} for your stages."
      </dd>
    </div>
    <div>
      <dt>"Cost of this wet day"</dt>
      <dd class="figure">{pounds(found.cost())}</dd>
      <dd>"Hire {pounds(found.venue.hire)}"</dd>
      for space in @extras { <dd>"{space.name} {pounds(space.fee)}"</dd> }
    </div>
    <div>
      <dt>"Weather call"</dt>
      <dd class="figure">{lead_time(found.notice())}</dd>
      <dd>"The latest that you can choose this wet day."</dd>
    </div>
    <div>
      <dt>"Access in rain"</dt>
      <dd class="figure">{wording.access(found.wet, found.day)}</dd>
      <dd>"Dry day: {wording.access(found.dry(), found.day).lower_ascii()}"</dd>
    </div>
  </dl>
}

data Line {
  at: Size,
  name: Text,
  ceremony: Int,
  drinks: Int,
  dinner: Int,
  dancing: Int,
  steps: Int,
  fee: Int,
  notice: Int,
}

Line is fields.Fields

fn line_for(at: Size, space: Space) -> Line {
  holds = space.capacity
  Line {
    at,
    name: space.name,
    ceremony: holds.ceremony,
    drinks: holds.drinks,
    dinner: holds.dinner,
    dancing: holds.dancing,
    steps: space.steps,
    fee: space.fee,
    notice: space.notice,
  }
}

pub view Schedule(venue: Venue) {
  live columns = [data_table.column("name", "Space")]
    + Stage.all.map(stage => data_table.column(stage.name, stage.title))
    + [
      data_table.column("steps", "Access"),
      data_table.column("fee", "Extra fee"),
      data_table.column("notice", "Own notice"),
    ]
  live lines = List.filled_by(venue.spaces.size, at => line_for(at, venue.spaces[at]))
  live table = data_table.table(@lines, line => line.name, @columns)

  <section id="schedule">
    <h2>"Schedule of spaces"</h2>
    <p class="muted">
      "How many each space holds for each stage. "
      "It needs a reset only if an earlier stage or an interval has used it."
    </p>
    <data_table.Table table={@table} label="Spaces" class="ledger">
      view cell(line, field) { <SpaceCell space={venue.spaces[line.at]} field={field}/> }
    </data_table.Table>
  </section>
}

view SpaceCell(space: Space, field: Str) {
  if Stage.from_name(field) is some(stage) {
    <StageCell space={space} stage={stage}/>
  } else {
    match field {
      "name" => <div><b>{space.name}</b><small class="detail">{space.cover.title}</small></div>
      "steps" => "{wording.steps(space.steps)}"
      "fee" => if space.fee == 0 { "Included" } else { {pounds(space.fee)} }
      else => if space.notice == 0 { "None" } else { {lead_time(space.notice)} }
    }
  }
}

view StageCell(space: Space, stage: Stage) {
  if space.offers(stage) {
    <div>
      <span class="holds">"{space.capacity.at(stage)}"</span>
      if space.reset.at(stage) > 0 {
        <small class="detail">"{wording.duration(space.reset.at(stage))} reset"</small>
      }
    </div>
  } else {
    <span class="holds muted" role="img" aria-label="Not offered">"–"</span>
  }
}
