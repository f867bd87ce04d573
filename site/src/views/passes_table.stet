import fields
import extra/data_table
import ../rules/assessment { Assessment }
import ../rules/capacity { Capacities, capacities_of }
import ../wording
import ./capacity_bar { CapacityBar }
import ./cost { Cost }
import ./shortlist_button { ShortlistButton }

data Line {
  number: Int,
  name: Text,
  district: Text,
  route: Text,
  interval: Text?,
  holds: Capacities,
  cost: Int,
  hire: Int,
  notice: Int,
  access: Text,
}

Line is fields.Fields

fn line_for(found: Assessment) -> Line {
  (venue, day) = (found.venue, found.day)
  Line {
    number: venue.number,
    name: venue.name,
    district: venue.district.title,
    route: wording.route(found.wet, day),
    interval: wording.interval_note(found.wet, day),
    holds: capacities_of(found),
    cost: found.cost(),
    hire: venue.hire,
    notice: found.notice(),
    access: wording.venue_access(found.wet, found.dry(), day),
  }
}

// The order is kept outside the view, so that it outlasts a visit to an entry.
var query = data_table.Query {}

pub view PassesTable(passes: List<Assessment>) {
  live columns = [
    data_table.column("name", "Venue and wet route", cell_class: "wrap"),
    data_table.column("holds.in_rain", "Holds in rain", width: 160),
    data_table.column("cost", "Cost", width: 140),
    data_table.column("notice", "Weather call", width: 150),
    data_table.actions_column("Shortlist"),
  ]
  live lines = passes.map(line_for)
  live table = data_table.table(
    @lines,
    line => "{line.number}",
    @columns,
    @query,
    default_sort: "cost",
    is_paged: false,
    on.query: @query = value,
  )

  <data_table.Table table={@table} label="Venues that pass" class="ledger">
    view cell(line, field) {
      match field {
        "name" => <div>
          <a class="venue-link" href="/venues/{line.number}">{line.name}</a>
          <small class="detail">"{line.district} · {line.access}"</small>
          <small class="detail route">{line.route}</small>
          if line.interval is some(note) { <small class="detail interval-note">{note}</small> }
        </div>
        "holds.in_rain" => <CapacityBar holds={line.holds}/>
        "cost" => <Cost total={line.cost} hire={line.hire}/>
        "notice" => <span class="call">{wording.lead_time(line.notice)}</span>
        else => <ShortlistButton number={line.number} name={line.name}/>
      }
    }
  </data_table.Table>
}
