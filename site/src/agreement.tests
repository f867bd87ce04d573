// The list, the shortlist and the entries each work out a venue's figures for themselves. These
// tests hold all three to the one proved assessment, for every venue on the register.
import test_tabs { BrowserTab, css, open_tab, wait }
import ./browsing { Search, choose, every_venue, ruling }
import ./catalog/catalog
import ./explain
import ./rules/assessment { Assessment, assess }
import ./rules/capacity { paper_capacity, tightest_fit, wet_capacity }
import ./rules/day { Day, Stage }
import ./rules/filters { Filters }
import ./rules/plan { Plan }
import ./rules/remedy { remedy_for }
import ./rules/samples { sample_day }
import ./wording { clock, duration, lead_time, pounds }

with test_tabs

const ordinary = Search { shortlist: every_venue }

const hurried_and_fussy = Search {
  day: Day { ..sample_day(70, drinks: 45), starts_at: 690 },
  filters: Filters { budget: 6000, is_step_free: true, notice: 24 },
  shortlist: every_venue,
}

const married_in_church = Search {
  day: sample_day(135, ceremony: 0),
  filters: Filters { district: :brackwater, is_step_free: true },
  shortlist: every_venue,
}

const willing_to_wait = Search {
  day: sample_day(110, drinks: 20, dinner: 35, interval: 60),
  filters: Filters { budget: 6000 },
  shortlist: every_venue,
}

const with_an_evening = Search {
  day: sample_day(100, drinks: 45, dinner: 40, interval: 60, evening: 55),
  filters: Filters { budget: 6000 },
  shortlist: every_venue,
}

// Whatever the district, a screen has to say of a venue what it would with none chosen.
fn Search.assessments(self) -> List<Assessment> {
  catalog.venues.map(venue => assess(venue, @day, Filters { ..@filters, district: none }))
}

fn Search.outside_notes(self, found: Assessment) -> List<Text> {
  district = @filters.district else return []
  if found.venue.district == district { [] } else { ["Outside {district.title}"] }
}

// The page's helpers for the next few have no claims, so they're written out again here.
fn verdict(found: Assessment) -> Text {
  ["Passes", "Near miss", "Ruled out"][min(found.obstacles.size, 2)]
}

fn lists(day: Day) -> Text {
  evening = if day.evening_guests > 0 { " and {day.evening_guests} evening guests" } else { "" }
  "{day.guests} guests{evening}"
}

fn access(plan: Plan, day: Day) -> Text {
  var most: Int = plan.interval?.space.steps else 0
  for stage in Stage.all {
    if day.holds(stage) { most = max(most, plan.at(stage).steps) }
  }

  if most == 0 { "Step-free" } else { most.with_noun("step", "steps") }
}

// Where no weather is named, what's said has to be true of both days.
fn access_either_day(found: Assessment) -> Text {
  (wet, dry) = (access(found.wet, found.day), access(found.dry(), found.day))
  if wet == dry { wet } else { "{wet} in rain, {dry.lower_ascii()} if dry" }
}

fn access_if_dry(found: Assessment) -> Text {
  dry = access(found.dry(), found.day)
  if dry == access(found.wet, found.day) {
    "The same if dry"
  } else {
    "If dry: {dry.lower_ascii()}"
  }
}

// What the guests are doing, and in which room.
fn visits(plan: Plan, day: Day) -> List<(Text, Text)> {
  var all = List<(Text, Text)>()
  for stage in day.stages() {
    if plan.interval is some(interval) and interval.before == stage {
      all.push(("Interval", interval.space.name))
    }

    all.push((stage.title, plan.at(stage).name))
  }

  all
}

fn interval_notes(found: Assessment) -> List<Text> {
  interval = found.wet.interval else return []
  finish = clock(found.day.starts_at + found.day.length() + interval.minutes)
  wait = "{duration(interval.minutes)} interval in the {interval.space.name}"
  ["{wait}. The wet day finishes at {finish}."]
}

fn route(found: Assessment) -> Text {
  rooms = visits(found.wet, found.day).map(((_, room)) => room)
  var text = rooms[0]
  for at in 1..rooms.size {
    if rooms[at] != rooms[at - 1] { text.add(" → {rooms[at]}") }
  }

  text
}

fn obstacles(found: Assessment) -> List<Text> {
  found.obstacles.map(obstacle => explain.sentence(obstacle, found))
}

fn in_rain(found: Assessment) -> Int { wet_capacity(found.venue, found.day, found.filters) }

fn unfiltered_notes(found: Assessment) -> List<Text> {
  most = wet_capacity(found.venue, found.day, Filters {})
  if most == in_rain(found) { [] } else { ["{most} without your filters"] }
}

fn room_notes(found: Assessment) -> List<Text> {
  most = tightest_fit(found.wet, found.day)
  if most < in_rain(found) { ["{most} in these rooms"] } else { [] }
}

// The list and the shortlist draw costs and capacities alike.
fn expect_figures(tab: BrowserTab, shown: [Assessment]) {
  expect tab.texts(css(".cost")) == shown.map(found => pounds(found.cost()))
  expect tab.texts(css(".extras"))
    == shown
      .map(found => found.cost() - found.venue.hire)
      .filter(fees => fees > 0)
      .map(fees => "incl. {pounds(fees)} extras")
  expect tab.texts(css(".figures")) == shown.map(found => {
    "{in_rain(found)} of {paper_capacity(found.venue, found.day)}"
  })

  expect tab.texts(css(".unfiltered")) == shown.flat_map(unfiltered_notes)
  expect tab.texts(css(".on-route")) == shown.flat_map(room_notes)
}

test "the list gives each venue's verdict, rooms, cost, access and weather call" {
  set_time_limit(120s)
  search = each(ordinary, hurried_and_fussy, married_in_church, willing_to_wait, with_an_evening)
  (tab, district) = (search.open("/"), search.filters.district)
  all = search.assessments().filter(found => district is none or district == found.venue.district)

  passes = all.filter(found => found.verdict() == :passes).sorted_by(found => found.cost())
  expect tab.texts(css("#passes .venue-link")) == passes.map(found => found.venue.name)
  expect tab.texts(css(".route")) == passes.map(route)
  expect tab.texts(css("#passes .venue-link + .detail"))
    == passes.map(found => "{found.venue.district.title} · {access_either_day(found)}")
  expect tab.texts(css(".call")) == passes.map(found => lead_time(found.notice()))
  expect tab.texts(css("#passes .interval-note")) == passes.flat_map(interval_notes)
  expect_figures(tab, passes)

  // misses.tests checks their order.
  names = tab.texts(css("#near-misses .venue-link"))
  misses = all
    .filter(found => found.verdict() == :near_miss)
    .sorted_by(found => names.find(found.venue.name) else -1)
  expect names == misses.map(found => found.venue.name)
  expect tab.texts(css(".near-miss .detail:not(.interval-note)"))
    == misses.map(found => copy found.venue.district.title)
  expect tab.texts(css(".obstacle")) == misses.flat_map(obstacles)
  expect tab.texts(css(".near-miss .interval-note")) == misses.flat_map(interval_notes)
  expect tab.texts(css(".remedy")) == misses.filter_map(remedy_for).map(explain.suggestion)

  others = all.filter(found => found.verdict() == :ruled_out)
  expect tab.texts(css("#ruled-out .venue-link")) == others.map(found => found.venue.name)
  expect tab.texts(css("#ruled-out .detail"))
    == others.map(found => copy found.venue.district.title)
  expect tab.texts(css(".tally")) == others.map(found => "{found.obstacles.size} obstacles")

  headings = [misses.size.with_noun("near miss", "near misses"), "{others.size} ruled out"]
  venues = if district is some(chosen) { "7 venues in {chosen.title}" } else { "42 venues" }
  expect tab.texts(css("#passes h2")) == ["{passes.size} of {venues} pass for {lists(search.day)}"]
  expect tab.texts(css("h2"))[1..] == headings and tab.texts(css("#passes header a")) == headings
}

test "the shortlist gives the same" {
  set_time_limit(120s)
  search = each(ordinary, hurried_and_fussy, married_in_church, willing_to_wait, with_an_evening)
  (tab, all) = (search.open("/shortlist"), search.assessments())

  expect tab.texts(css(".venue-link")) == all.map(found => found.venue.name)
  expect tab.texts(css(".heading .detail")) == all.map(found => copy found.venue.district.title)
  expect tab.texts(css(".verdict")) == all.map(verdict)
  expect tab.texts(css(".verdict, .outside"))
    == all.flat_map(found => [verdict(found)] + search.outside_notes(found))
  expect tab.texts(css(".obstacle")) == all.flat_map(obstacles)
  expect tab.texts(css(".topic-access"))
    == all.map(found => "{access(found.wet, found.day)} {access_if_dry(found)}")
  expect tab.texts(css(".topic-call")) == all.map(found => lead_time(found.notice()))
  expect tab.texts(css(".topic-finding")) == all.map(found => found.venue.finding)
  expect_figures(tab, all)

  interval_row: List<Text> = if search.day.longest_interval > 0 { ["Interval"] } else { [] }
  expect tab.texts(css(".wet-interval")).filter(text => text != "No interval")
    == all.flat_map(interval_notes)

  expect tab.texts(css("tbody tr > :first-child"))
    == ["Verdict", "Holds in rain", "Cost", "Weather call", "Access in rain"]
      + search.day.stages().map(stage => copy stage.title)
      + interval_row
      + ["Our inspector"]
  for stage in search.day.stages() {
    expect tab.texts(css(".topic-{stage.name} .wet-space"))
      == all.map(found => wet_room(found, stage))
    spoiled =
      all.filter(found => found.obstacles.any(one => one is :snag(snag) and snag.stage == stage))
    expect tab.texts(css(".topic-{stage.name} .spoiled"))
      == spoiled.map(found => wet_room(found, stage))
    expect tab.texts(css(".topic-{stage.name} .detail")) == all.map(found => {
      dry = found.dry().at(stage)
      if dry == found.wet.at(stage) { "The same if dry" } else { "If dry: {dry.name}" }
    })
  }
}

fn wet_room(found: Assessment, stage: Stage) -> Text {
  "{found.wet.at(stage).name}, holds {found.wet.at(stage).capacity.at(stage)}"
}

test "each entry gives the same" {
  set_time_limit(5m)
  search = each(ordinary, hurried_and_fussy, married_in_church, willing_to_wait, with_an_evening)
  (tab, day) = (search.open("/"), search.day)
  for found in search.assessments() {
    (venue, dry) = (found.venue, found.dry())
    tab.visit("/venues/{venue.number}")
    expect tab.texts(css("h1, .ruling h2")) == [venue.name, "{verdict(found)} for {lists(day)}"]
    expect tab.texts(css(".ruling > p:not(.active)"))
      == reasons(found) + search.outside_notes(found)

    on_paper = paper_capacity(venue, day)
    fees = found.wet_spaces()
      .filter(space => space.fee > 0)
      .map(space => "{space.name} {pounds(space.fee)}")
    expect tab.texts(css(".figures dd"))
      == ["{in_rain(found)} guests", "With your timings and filters."]
        + room_notes(found)
        + unfiltered_notes(found)
        + [
          "On paper, ignoring rain and resets, it holds {on_paper} for your stages.",
          pounds(found.cost()),
          "Hire {pounds(venue.hire)}",
        ]
        + fees
        + [
          lead_time(found.notice()),
          "The latest that you can choose this wet day.",
          access(found.wet, day),
          "Dry day: {access(dry, day).lower_ascii()}",
        ]

    for (panel, plan) in [("dry", dry), ("wet", found.wet)] {
      expect tab.texts(css(".{panel}-day .itinerary b"))
        == visits(plan, day).map(((part, room)) => "{part}: {room}")
    }
  }
}

// What an entry says under its verdict.
fn reasons(found: Assessment) -> List<Text> {
  if found.verdict() == :passes {
    return ["Every stage has a big enough covered space, and none is being reset at the time."]
      + interval_notes(found)
  }

  var lines = obstacles(found) + interval_notes(found)
  if found.day.guests <= wet_capacity(found.venue, found.day, Filters {}) {
    lines.insert(0, "It can work in the rain, but not within your filters.")
  }

  if remedy_for(found) is some(change) { lines.push("{explain.suggestion(change)} Try that") }
  lines
}

test "an empty list says how many venues can hold the day in the rain" {
  set_time_limit(120s)
  day = sample_day(each(120, 200, 320, 321))
  filters =
    each(Filters { district: :aldermere, budget: 3000 }, Filters { budget: 3000, notice: 0 })
  place = if filters.district is none { "" } else { " in Aldermere" }
  listed = catalog.venues.filter(venue => filters.district is none or venue.district == :aldermere)
  expected = match listed.count(venue => day.guests <= wet_capacity(venue, day, Filters {})) {
    0 => "No venue{place} can hold this day in the rain. Try other timings or fewer guests."
    1 => "1 venue{place} can hold this day in the rain, but not within your filters."
    count => "{count} venues{place} can hold this day in the rain, but not within your filters."
  }

  expect Search { day, filters }.open("/").texts(css("#passes .empty")) == [expected]
}

// This takes nothing from the rules. It reads each figure, and tries it as she would.
test "a venue passes with the guests that it's said to hold in rain, and not with one more" {
  set_time_limit(5m)
  tab = each(hurried_and_fussy, married_in_church, willing_to_wait, with_an_evening)
    .open("/shortlist")
  figures = tab.texts(css(".figures b")).map(text => text.to_int() else panic("it's a number"))
  expect figures.size == catalog.venues.size
  for guests in Set.of(figures + figures.map(figure => figure + 1)) {
    if guests == 0 { continue }
    tab.type("Guests", "{guests}")
    expect tab.texts(css(".verdict")).map(shown => shown == "Passes")
      == figures.map(figure => guests <= figure)
  }
}

// Nor does this. It reads the least capacity that's given beside a price, and asks for that many.
test "a venue's price buys the capacity that's beside it, on every screen" {
  set_time_limit(5m)
  search = each(ordinary, with_an_evening)
  (list, tab) = (search.open("/"), search.open("/shortlist"))
  names = tab.texts(css(".venue-link"))
  offers = list.texts(css("#passes .venue-link")).map(name => {
    at = names.find(name) else panic("every venue is shortlisted")
    (number, column) = (catalog.venues[at].number, "td:nth-child({at + 2})")
    offer =
      offer_in(list, "#passes tr:has([href='/venues/{number}']) :is(.figures b, .on-route, .cost)")
    expect offer_in(tab, "{column} :is(.figures b, .on-route, .cost)") == offer
    (number, offer)
  })

  list.close()
  expect offers.size > 10
  entry = ".figures > :nth-child(1) :is(.figure, .on-route), .figures > :nth-child(2) .figure"
  for (number, (guests, price)) in offers {
    tab.visit("/venues/{number}")
    tab.type("Guests", "{search.day.guests}")
    expect (number, offer_in(tab, entry)) == (number, (guests, price))
    tab.type("Guests", "{guests}")
    expect tab.is_visible(css(".ruling.verdict-passes")) and offer_in(tab, entry).1 == price
  }
}

// The selector finds one or two capacities, and then a price.
fn offer_in(tab: BrowserTab, selector: Str) -> (Int, Text) {
  var texts = tab.texts(css(selector))
  price = texts.pop() else panic("there's a price")
  (texts.filter_map(text => text.cut(' ').0.to_int()).min() else panic("there's a capacity"), price)
}

test "the results, the shortlist and the entry give the watermill's interval" {
  note = "40 min interval in the Granary. The wet day finishes at 22:40."
  tab = open_tab("/")
  choose(tab, "Up to 30 min")
  expect tab.texts(css("#near-misses .venue-link")).has("Corve Watermill")
  choose(tab, "Up to 45 min")
  expect tab.texts(
    css("tr:has([href='/venues/16']) :is(.route, .interval-note, .figures b, .cost)")
  ) == ["Granary → Wheel Room → Granary → Wheel Room", note, "130", "£3,800"]
  expect tab.count(css("#passes .interval-note")) == 3

  for name in ["Aldermere Hall", "Corve Watermill"] { tab.click("Shortlist {name}") }
  tab.click("Shortlist (2)")
  expect tab.texts(css(".topic-interval > *"))
    == ["No interval", "The same if dry", note, "If dry: No interval"]
  tab.click("Corve Watermill")
  expect ruling(tab) == ["Passes for 120 guests", note]
}
