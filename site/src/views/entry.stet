// One venue's entry in the register.
import icons { Icon }
import widgets/toasts
import ../catalog/catalog
import ../explain
import ../planner
import ../rules/assessment { Assessment, assess }
import ../rules/rain
import ../rules/remedy { Remedy, remedy_for }
import ../rules/venue { Venue }
import ../wording
import ./day_form { DayForm }
import ./filter_panel { ActiveFilters, AllowedInterval }
import ./layout { Layout, NotFound }
import ./outside_note { OutsideNote }
import ./particulars { Figures, Schedule }
import ./shortlist_button { ShortlistButton }
import ./two_days { TwoDays }

view EntryScreen(number: Int) at "/venues/{number}" in Layout {
  if catalog.find(number) is some(venue) { <Entry venue={venue}/> } else { <NotFound/> }
}

view Entry(venue: Venue) {
  live found = assess(venue, planner.day, planner.filters)

  <title>"{venue.name} · Wet Weather Venue Register"</title>
  <header>
    <div class="about">
      <p class="eyebrow">
        <a href="/"><Icon name={icons.arrow_left}/>"All venues"</a>
        "Entry {venue.number} · {venue.district.title}"
      </p>
      <div class="row">
        <h1>{venue.name}</h1>
        <ShortlistButton number={venue.number} name={venue.name} has_words={true}/>
      </div>
      <dl>
        <dt>"The brochure"</dt>
        <dd class="brochure">"“{venue.brochure}”"</dd>
        <dt>"Our inspector"</dt>
        <dd>{venue.finding}</dd>
      </dl>
    </div>
    <Ruling found={@found}/>
  </header>
  <DayForm/>
  <TwoDays found={@found}/>
  <Figures found={@found}/>
  <Schedule venue={venue}/>
}

action try_out(change: Remedy) {
  overlap if running

  before = planner.day
  planner.set_day(change.applied_to(before))
  if await toasts.show_with_button(explain.change_made(change, before), "Undo") {
    planner.set_day(change.undone(before, planner.day))
  }
}

view Ruling(found: Assessment) {
  <section class="ruling verdict-{found.verdict().name}" aria-live="polite" tabindex="-1">
    <h2>"{found.verdict().title} for {wording.guest_lists(found.day)}"</h2>
    if found.obstacles.is_empty() {
      <p>"Every stage has a big enough covered space, and none is being reset at the time."</p>
    } else if rain.passes(found.venue, found.day) {
      <p class="aside">"It can work in the rain, but not within your filters."</p>
    }
    for i, obstacle in found.obstacles key i {
      <p class="obstacle">{explain.sentence(obstacle, found)}</p>
    }
    if wording.interval_note(found.wet, found.day) is some(note) {
      <p class="interval-note">{note}</p>
    }
    if remedy_for(found) is some(change) {
      <p class="aside">
        "{explain.suggestion(change)} "
        <button class="link" on.click={try_out(change)}>"Try that"</button>
      </p>
    }
    <OutsideNote found={found}/>
    <AllowedInterval/>
    <ActiveFilters/>
  </section>
}
