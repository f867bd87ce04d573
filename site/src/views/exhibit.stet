// The picture at the head of the register, of the barn in Entry 1 on a wet day.
import ../catalog/catalog
import ../planner { opening_day }
import ../rules/assessment { assess }
import ../rules/filters { Filters }
import ../rules/timetable { scene_at }
import ./site_plan { SitePlan }

const barn = catalog.venues[0]

pub view Exhibit() {
  live plan = assess(barn, opening_day, Filters {}).wet
  live scene = scene_at(opening_day.start(:dinner), @plan, opening_day)

  <a class="exhibit" href="/venues/{barn.number}">
    <SitePlan venue={barn} scene={@scene} weather={:wet}/>
    "An example: an hour with nowhere to stand"
  </a>
}
