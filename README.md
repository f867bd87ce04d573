# Wet Weather Venue Register

A register of 42 made-up wedding venues, filtered by whether the whole day still works when it rains.
It's a web page with no server, written in Stet. Stet's pages are experimental, and this one has been
tried only in Chromium.

Enter the guest count, any evening guests and the length of each stage, and then narrow by district, cost,
access and how late the weather call can be made. You can also allow an interval, in which the guests wait
next door while a room is reset. Open a venue to see its dry day and its wet day side by side, and
press **Play the day** to watch the guests move from room to room. Near misses are below the results,
each with its one obstacle. Bookmark venues to compare them under **Shortlist**. Your browser keeps
the day, the filters and the shortlist, and all its tabs share them.

    stet run --watch    # serves it at http://127.0.0.1:8080
    stet prove          # proves the claims
    stet test           # runs the tests, which need Node 22.15 or later, and Chromium
    stet release        # writes the site to site/dist

A host has to serve index.html for addresses such as /venues/1 and /shortlist.

## The rules

1. A venue passes exactly when every stage has a big enough covered space that isn't being reset at
   the time.
2. The access, cost and weather-call filters apply to the backup rooms too. One choice of rooms has to
   pass the rain test and meet all the filters at once.
3. The count beside each option, of a filter or of the interval, is the number of results that choosing
   it gives.
4. Each venue in the chosen district is in exactly one of the results, the near misses and the ruled
   out, and no other venue is in any. Choosing a district never changes a venue's verdict.
5. A venue passes for a guest list exactly when that list is no longer than the "Holds in rain" that's
   shown for it.
6. At a venue that passes, at every minute of the wet day, interval included, all the guests are in a big
   enough covered space that isn't being reset. That includes the evening guests, once they've arrived.
   Every such space is in the quote and meets the filters, and no stage is cut short.
7. Allowing a longer interval never takes a venue out of the results, or changes the wet rooms, times or
   cost of one that already passed. With "None", no day has an interval.
8. Inviting more evening guests never brings a venue into the results. If none are coming, they have no
   part in any verdict, room or figure.
9. No screen calls a venue just "Step-free", without naming the weather, if either of its days has steps.

In more detail:

- **The day** has 1 to 999 guests, and stages of up to 12 hours with no gap between them but an interval.
  A stage of 0 minutes isn't held at the venue, as for a ceremony in church. At least one stage has to be.
- **The six number fields** take whole numbers, in digits. Anything with a letter in it is refused, typed
  or pasted, even "90 min", so two hours has to be entered as 120. As with a number that's out of range,
  you get a notice that names the field, and keep the number from before. Digits update the results as
  you type, and the arrow keys step by one.
- **Evening guests** are 0 to 999 more, on top of "Guests". They start at 0, also in a day that was saved
  before there were any, and "Clear filters" keeps them. They arrive at the time that's shown under the
  Dancing field, wet or dry, and stay to the end. With dancing at 0 minutes they don't come, though the
  field keeps its number. If any are coming, the results' heading and an entry's verdict name them.
- **Both lists** have to fit in the space for dancing, on both days, or it's "Too small". An interval
  doesn't move the invitations, so both also have to fit in the waiting space, or an earlier stage's space,
  if it's still in use after the evening guests arrive. A stage's space counts at its capacity for that
  stage. The site plans draw them from the minute that they arrive.
- **The party is never split.** Evening guests who arrive before a delayed dancing join the others, even if
  another room is ready for them. "Nowhere to stand" counts everyone, even if some could shelter.
- **A reset** is needed only when an earlier stage or the interval has used the space, and starts as the
  guests leave it. It has to be over when the stage is due, and is an obstacle if it isn't, even if the
  guests could wait somewhere dry.
- **"Interval for a reset"** is "None", or up to 15, 30, 45, 60 or 90 minutes. It starts at "None", also in
  a day that was saved before there were intervals. It's part of the day and isn't a filter, so "Clear
  filters" and "without your filters" keep it. Verdicts, counts, "Holds in rain" and suggestions all
  allow for it.
- **An interval** comes just before a stage whose reset would be late, and lasts exactly until that reset
  ends, which must be within your limit. A day has one at most, and it's no obstacle. That stage and the
  later ones start that much later, and keep their lengths.
- **The waiting space** is one other space that takes all the guests who come before the interval ends, at
  its largest capacity, and has cover on the wet day. Without one there's no interval. Resets carry on
  everywhere else, but a later stage there needs its whole reset, from the interval's end. It's a backup
  room, and may be booked just for this, so its fee (once), notice, steps and capacity count in every
  figure and filter.
- **Any other lateness** isn't passed on. Later stages and their resets keep their times, even if guests
  are still waiting in the room, and a reset that outlasts its stage is given up.
- **The cost** is the hire, plus one fee for each space in the wet plan. Canvas counts as cover.
- **The weather call** is the longest notice that the venue or any space in the wet plan needs. The
  venue's own notice always applies, even if rain would move nobody, since its staff need it to set up
  the covered rooms.
- **A district** is where you're looking, and is never an obstacle. The three lists and their totals
  have only its venues. One elsewhere can still be opened, and stays on the shortlist. There it has the
  verdict, rooms, figures and suggestion that it would with no district chosen, and a note such as
  "Outside Aldermere". The message for each empty list names the district, and counts only its venues.
- **An obstacle** is one thing wrong at one stage (too small, no roof or being reset), or a cost, access
  or weather-call filter that isn't met. A near miss has just one, with its best choice of rooms. A
  late reset counts once, against the stage that it's for, even if it outlasts that stage.
- **The wet day** has the fewest obstacles, even if one is a missing roof. Of the ways to miss by that
  few, it has the fewest stages in the rain, then the mildest snags, then the shortest interval, counting
  none as 0 minutes, and then the lowest cost. Of waiting spaces that are as good as each other, it takes
  the first in the venue's schedule. A cheaper day with a longer interval isn't mentioned.
- **The dry day** uses no space with a fee or a notice unless the wet day does. If you ask for step-free
  access, it has no steps at a stage that the wet day keeps level, even if they'd avoid a snag. Nor has
  its waiting space, unless the wet day's has. It takes an interval only if that leaves fewer snags, and
  then prefers more stages outdoors to a shorter interval.
- **A day's access** is its longest flight of steps, counting an interval's waiting space. Where the two
  days differ, the results give both, as in "Step-free in rain, 26 steps if dry". The shortlist and the
  entry have "Access in rain", with the dry day's in small print.
- **An entry's clock** is shared by the two days, and runs to the later finish. Each day shows its own
  times, and says when it's over. The stage buttons follow the wet day. The times under the form's fields
  are yours, with no interval.
- **"Nowhere to stand"** means that a reset is late, and that no other space can take all the guests when
  the stage is due. A space counts at its largest capacity. It mustn't be partway through a reset of its
  own, have a fee or a notice unless the wet day uses it, or have steps if you asked for none. On the wet
  day it needs cover. If there is such a space, the site plan shows the guests waiting in it. Evening
  guests count if they arrive before the wait is over.
- **A suggestion** is the least extra time for one stage that gets the venue through, or failing that,
  the shortest interval of up to 90 minutes that does, or failing that, the longest day list. It never
  adds or drops a stage, and neither it nor its Undo changes the evening guests.
- **"Try that"** makes the suggested change, says what went from what to what, and offers Undo for as
  long as that notice shows. Undo puts back that one number, even if you've changed it again, and leaves
  alone anything else that you've changed since. For an interval, "Try that" chooses the smallest option
  that allows it.
- **"Holds in rain"** is the longest guest list with which the venue passes, given your timings, your
  interval and your cost, access and weather-call filters, or 0 if there's none. Every screen and the sort
  use it. Where the figure with no filters is larger, small print adds "220 without your filters". If the
  quoted rooms hold fewer than the main figure, the results, the shortlist and the entry add "140 in these
  rooms".
- **"Holds on paper"** is the longest guest list that fits the venue's spaces for your stages, ignoring
  rain, resets and filters. It's the register's own figure, and is never credited to the brochure.
- **Those four figures** are for the day list. Each leaves room for the evening guests who are coming, and
  is never below 0. The mark on the bars is at "Guests".

## What's proved

The proofs cover the answers that the rules work out, for any venue, day and filters. They don't rule out
a crash. Nor do they cover the page: which day and filters a screen asks about, and what it then draws,
says or saves, are only tested. The claims are in site/src/rules, unless another file is named.

A *plan* is a space for each stage, with no interval or with one that keeps the rules above. A *snag* is an
obstacle at one stage: too small, no roof or being reset.

**Which venues pass**

- A venue passes exactly when some plan keeps rules 1 and 2, and its wet day is such a plan.
- No other plan that passes has a shorter interval, or as short a one and a lower cost.
- At a venue that passes, the guests are in a big enough covered space at every minute of the wet day. It
  isn't being reset, is in the quote and meets the filters (rule 6).
- The cost and the weather call follow the rules above.
- The stages run in order, each for the length that you entered, with no gap but the interval.
- No interval is longer than you allow, so with "None" neither day has one.
- A venue that passes still does if you allow a longer interval, with the same wet rooms, interval, times
  and cost (rule 7).

**Evening guests**

- They count from the time on their invitations, whatever the interval.
- The dancing needs room for both lists. Any other space does just if it's in use after they arrive, so
  with no interval none does.
- A venue that passes still does with fewer of them (rule 8).
- With no dancing, their number changes no verdict, obstacle, wet room or capacity.

**The lists and figures**

- Each venue in the chosen district is in its own verdict's list, once, and no other venue is in any. The
  total counts just those venues. With no district chosen, it counts them all.
- Choosing a district never changes a venue's verdict, obstacles, wet or dry rooms, suggestion or
  "Holds in rain".
- An option changes its own filter, or the interval's limit, and nothing else. Its count is the number of
  results with it chosen.
- A venue passes exactly when "Guests" is no more than its "Holds in rain" (rule 5).
- "Without your filters" is the longest day list that passes rule 1 alone, and is given exactly when it's
  larger. "Holds on paper" is the longest that fits if rain and resets are ignored. All three figures
  leave room for your evening guests.
- "In these rooms" is the longest day list that fits the wet day's rooms, and is given exactly when "Holds
  in rain" wouldn't fit them.
- A day is called "Step-free" exactly when it has no steps, and a venue is called just that exactly when
  neither of its days has (these claims are in wording.stet). The number of steps, which weather goes with
  which figure, and that each screen uses those words (rule 9), are only tested.

**Why a venue misses**

- A venue is ruled out exactly when every plan has two obstacles or more. Any other that doesn't pass is a
  near miss, and its wet day has just one.
- Each of the wet day's obstacles is listed once, and no stage or filter is blamed unless it's at fault.
  Which rooms a sentence names, as for steps or an early call, is only tested.
- Of the plans with the fewest obstacles, the wet day has the fewest stages in the rain. So a missing roof
  is never blamed if a day wholly under cover would miss by just one obstacle.
- Guests have "nowhere to stand" exactly when the rule above says so, and a reset's sentence ends in those
  words exactly then (this claim is in explain.stet). At any other late reset, the space that they wait in
  keeps that rule.

**The dry day, whatever the verdict**

- It keeps to the limits above on fees, notice and steps. It never costs more, needs an earlier call or has
  more snags than the wet day.
- Within those limits it has the fewest snags, and takes an interval only if that leaves fewer.
- If it can avoid every snag and meet the access filter without adding an interval, it does, with as many
  stages outdoors as that allows. Its other preferences, such as for a shorter interval, aren't proved.

**Suggestions**

- A suggestion only lengthens a stage that's held, allows an interval or shortens the day list. It leaves
  the evening guests alone.
- A suggested interval is the shortest that works, and "Try that" takes the smallest option that allows
  it. A suggested day list is the longest that works.
- Undo puts back the suggestion's one number, and changes no other.

## What's checked at run time

- Each suggestion, such as "It would pass with 112 guests", is tried before it's made. It's proved that
  none is made which fails that check, and that it changes only the number that it names.
- The limits on guests and minutes are checked as they're typed, stepped, or read from the browser's
  storage.

## What's only tested

- That the claims' wording of the rain test matches a model that plays through small generated venues
  a minute at a time. A second model plays every day with an interval too, there and on the catalog. Both
  are run with and without evening guests.
- That with no dancing, evening guests change neither the dry day nor the suggestion.
- How snags are weighed, as guests times minutes. It's proved that of the ways to miss by the fewest
  obstacles with the most cover, the lightest is reported, but that claim shares the weighing with the
  code.
- That a suggestion is found when there is one, that the kinds come in order, and that a longer stage is
  the smallest change. It's compared with trying every change, on generated venues and on the catalog,
  with and without an interval or evening guests.
- The catalog, and all that the page draws, says or saves.
  - agreement.tests holds the list, the shortlist and the entry to the same verdict, rooms, interval,
    cost, weather call and access on each day, for all 42 venues in five searches. It also types in each
    "Holds in rain" that the shortlist shows, and one guest more, and reads back the verdicts, in four
    searches with filters. In two searches, it types in the least capacity that's beside each result's
    price, and reads back a pass at that price.
  - day_form.tests types and pastes mixes of digits and letters into each number field, and steps each one
    to its ends.
  - interval.tests reads back an interval's times, its drawing and the shared clock, and that the limit is
    saved and shared between tabs.
  - evening.tests reads back the headings, sentences, figures and site plans with evening guests, that
    their number is saved and shared between tabs, and the form's layout on a phone and on paper.
  - Undo is tried after other edits, from another screen, and with a second tab open.
  - Each count is compared with the list that choosing it gives, on the opening day, with shorter
    drinks, with evening guests, and with each stage dropped in turn.
  - site_plan.tests checks where the guests are drawn at every late reset, in four searches.
  - phone.tests holds every screen, with all 42 entries, to a touch screen 320 pixels wide, in three searches.
    The shortlist's table scrolls inside the page there.
  - Each screen's print styles fit the width of A4, with the shortlist in tables of four venues.
  - Other page tests read back the sentences, the itineraries, the charts and the site plans, for a
    few venues each.

## The code

| In site/src | |
|-|-|
| rules/ | The rules and their claims, with no state or views. Start at rain.stet, and then interval.stet. |
| catalog/ | The venues, in a file for each district. |
| planner.stet, shortlist.stet | What the planner has entered. |
| wording.stet, explain.stet, floor.stet | The sentences, and the geometry of the site plans. |
| views/ | The screens, which are register.stet, entry.stet and comparison.stet, and their parts. |

The page uses Stet's look, icons, data tables, sheet and toasts. It leaves out the data table's own
filters, since a filter here changes which rooms a row is about, and the combobox's MultiSelect, since
every option's count has to stay in view. The stage buttons aren't the tabs widget, since they only move
a clock, and the shortlist isn't sortable, since it keeps the register's order. The number fields are
text fields with arrows of their own, since the browser's number field drops letters unseen.
