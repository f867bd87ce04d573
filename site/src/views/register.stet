import ../catalog/catalog
import ../planner
import ../rules/rain
import ../wording
import ./capacity_bar { CapacityLegend }
import ./day_form { DayForm }
import ./exhibit { Exhibit }
import ./filter_panel { ActiveFilters, FilterPanel }
import ./layout { Layout }
import ./misses { NearMisses, RuledOut }
import ./passes_table { PassesTable }

view Register() at "/" in Layout {
  <title>"Wet Weather Venue Register"</title>
  <div class="opening">
    <hgroup>
      <h1>"Where does everyone go when it rains?"</h1>
      <p class="lead">
        "Brochures assume sunshine. This register walks your guests through the whole day "
        "under cover, and passes only the venues where they always have somewhere to be."
      </p>
    </hgroup>
    <Exhibit/>
  </div>
  <DayForm/>
  <div class="register">
    <FilterPanel/>
    <div class="results">
      <Passes/>
      <NearMisses/>
      <RuledOut/>
    </div>
  </div>
}

view Passes() {
  live count = planner.results.passes.size
  live place = wording.in_district(planner.filters.district)
  live verb = if @count == 1 { "passes" } else { "pass" }

  <section id="passes">
    <header>
      <h2 aria-live="polite">
        "{@count} of {planner.results.total()} venues{@place} {@verb} "
        "for {wording.guest_lists(planner.day)}"
      </h2>
      <a href="#near-misses">
        {planner.results.near_misses.size.with_noun("near miss", "near misses")}
      </a>
      <a href="#ruled-out">"{planner.results.ruled_out.size} ruled out"</a>
    </header>
    <ActiveFilters/>
    if @count == 0 {
      <NoPasses place={@place}/>
    } else {
      <CapacityLegend/>
      <PassesTable passes={planner.results.passes}/>
    }
  </section>
}

view NoPasses(place: Str) {
  live unfiltered = catalog.venues.count(
    venue => planner.filters.is_in_district(venue) and rain.passes(venue, planner.day)
  )

  <p class="empty">
    if @unfiltered == 0 {
      "No venue{place} can hold this day in the rain. Try other timings or fewer guests."
    } else {
      "{@unfiltered.with_noun("venue", "venues")}{place} can hold this day in the rain, "
      "but not within your filters."
    }
  </p>
}
