// The shortlist, with a column for each venue and a row for each thing to compare.
import fields
import icons { Icon }
import extra/data_table
import widgets/toasts
import ../explain
import ../planner
import ../rules/assessment { Assessment, assess }
import ../rules/capacity { capacities_of }
import ../rules/day { Stage }
import ../rules/obstacle { snags_in }
import ../rules/venue { Venue }
import ../shortlist
import ../wording
import ./capacity_bar { CapacityBar, CapacityLegend }
import ./cost { Cost }
import ./day_form { DayForm }
import ./filter_panel { ActiveFilters, AllowedInterval }
import ./layout { Layout }
import ./outside_note { OutsideNote }

table Topic | title: Str       | stage: Stage? {
  verdict   | "Verdict"        | none
  capacity  | "Holds in rain"  | none
  cost      | "Cost"           | none
  call      | "Weather call"   | none
  access    | "Access in rain" | none
  ceremony  | "Ceremony"       | :ceremony
  drinks    | "Drinks"         | :drinks
  dinner    | "Dinner"         | :dinner
  dancing   | "Dancing"        | :dancing
  interval  | "Interval"       | none
  finding   | "Our inspector"  | none
}

data Line { topic: Topic }
Line is fields.Fields

view ShortlistScreen() at "/shortlist" in Layout {
  <title>"Shortlist · Wet Weather Venue Register"</title>
  <header class="row">
    <h1>"Your shortlist"</h1>
    if not shortlist.venues.is_empty() {
      <button class="end" on.click={Window.print()}><Icon name={icons.printer}/>"Print"</button>
    }
  </header>
  if shortlist.venues.is_empty() {
    <div class="empty">
      <Icon name={icons.bookmark_plus}/>
      <p>"Bookmark some venues, and they’ll be compared here."</p>
      <a href="/">"Go to the register"</a>
    </div>
  } else {
    <DayForm/>
    <section tabindex="-1">
      <AllowedInterval/><ActiveFilters/><Comparison/><CapacityLegend/>
    </section>
  }
}

const venues_across_paper = 4

// A screen scrolls sideways and paper doesn't, so a long shortlist is printed as several tables.
view Comparison() {
  live is_long = shortlist.venues.size > venues_across_paper

  <div class.screen-only={@is_long}><ComparisonTable venues={shortlist.venues}/></div>
  if @is_long {
    for i, part in shortlist.venues.chunks(venues_across_paper) key i {
      <div class="paper-only"><ComparisonTable venues={part}/></div>
    }
  }
}

view ComparisonTable(venues: [Venue]) {
  live compared = venues.map(venue => assess(venue, planner.day, planner.filters))
  live columns = [data_table.column("topic", "Venue", sortable: false)] + @compared.map(found => {
    data_table.column("{found.venue.number}", found.venue.name, cell_class: "wrap", has_data: false)
  })

  live lines = Topic.all.filter(is_relevant).map(topic => Line { topic })
  live table = data_table.table(@lines, line => line.topic.name, @columns)

  fn found_for(field: Str) -> Assessment? {
    @compared.first_where(found => "{found.venue.number}" == field)
  }

  <data_table.Table
    table={@table}
    label="Shortlisted venues"
    cards={false}
    class="ledger comparison pin-first"
  >
    view header(_, column) {
      <th scope="col">
        if found_for(column.field) is some(found) {
          <Heading found={found}/>
        } else {
          {column.label}
        }
      </th>
    }
    view cell(line, field) {
      if found_for(field) is some(found) {
        <div class="answer topic-{line.topic.name}"><Answer topic={line.topic} found={found}/></div>
      } else {
        <b>{line.topic.title}</b>
      }
    }
  </data_table.Table>
}

fn is_relevant(topic: Topic) -> Bool {
  if topic == :interval { return planner.day.longest_interval > 0 }
  topic.stage.map(stage => planner.day.holds(stage)) else true
}

action drop(number: Int, name: Text) {
  overlap if running

  shortlist.remove(number)
  if await toasts.show_with_button("{name} is off the shortlist.", "Undo") { shortlist.add(number) }
}

view Heading(found: Assessment) {
  venue = found.venue

  <div class="heading">
    <div>
      <a class="venue-link" href="/venues/{venue.number}">{venue.name}</a>
      <small class="detail">{venue.district.title}</small>
    </div>
    <button
      class="ghost icon small"
      aria-label="Remove {venue.name}"
      on.click={drop(venue.number, venue.name)}
    >
      <Icon name={icons.x}/>
    </button>
  </div>
}

view Answer(topic: Topic, found: Assessment) {
  venue = found.venue

  match topic {
    :verdict => <Outcome found={found}/>
    :capacity => <CapacityBar holds={capacities_of(found)}/>
    :cost => <Cost total={found.cost()} hire={venue.hire}/>
    :call => "{wording.lead_time(found.notice())}"
    :access => <Access found={found}/>
    :interval => <Intervals found={found}/>
    :finding => "{venue.finding}"
    else => if topic.stage is some(stage) { <Whereabouts stage={stage} found={found}/> }
  }
}

view Outcome(found: Assessment) {
  <b class="verdict verdict-{found.verdict().name}">{found.verdict().title}</b>
  for i, obstacle in found.obstacles key i {
    <p class="obstacle">{explain.sentence(obstacle, found)}</p>
  }
  <OutsideNote found={found}/>
}

view Access(found: Assessment) {
  (dry, wet) = (wording.access(found.dry(), found.day), wording.access(found.wet, found.day))

  <span class="wet-access">{wet}</span>
  <IfDry is_same={dry == wet} otherwise={dry.lower_ascii()}/>
}

view Whereabouts(stage: Stage, found: Assessment) {
  (dry, wet) = (found.dry().at(stage), found.wet.at(stage))
  is_spoiled = snags_in(found.wet, found.day, :wet).any(snag => snag.stage == stage)

  <span class="wet-space" class.spoiled={is_spoiled}>
    "{wet.name}, holds {wet.capacity.at(stage)}"
  </span>
  <IfDry is_same={dry == wet} otherwise={dry.name}/>
}

view Intervals(found: Assessment) {
  dry = found.dry()

  <span class="wet-interval">
    {wording.interval_note(found.wet, found.day) else wording.interval_in(found.wet)}
  </span>
  <IfDry is_same={dry.interval == found.wet.interval} otherwise={wording.interval_in(dry)}/>
}

// The small print under an answer for the wet day.
view IfDry(is_same: Bool, otherwise: Str) {
  <small class="detail">
    if is_same { "The same if dry" } else { "If dry: {otherwise}" }
  </small>
}
