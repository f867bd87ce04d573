# Wet Weather Venue Register

This register of 42 made-up wedding venues is for a planner who needs to know where everyone will go
if it rains. A brochure's capacity assumes sunshine. You give the register your guest list and timings,
and it lists the venues where the whole day still works under cover, and says what goes wrong at the rest.

It's a web page with no server, written in Stet. Stet's pages are experimental, and this one has been
tried only in Chromium.

## Starting it

You need Stet and Node 22.15 or later. The tests need Chromium too.

    stet run --watch    # serves it at http://127.0.0.1:8080
    stet prove          # proves the claims
    stet test           # runs the tests
    stet release        # writes the site to site/dist

A host has to serve index.html for addresses such as /venues/1 and /shortlist.

## An example

A first visit shows the *opening day*: 120 guests at 14:00, with 30 minutes for the ceremony, 90 for
drinks, 150 for dinner and 210 for dancing.

1. Open the page. It says "23 of 42 venues pass for 120 guests".
2. Scroll down to "10 near misses", and open **Thornbury Court**. Its entry says "The Saloon needs
   1 h 45 min to reset for dinner, and stands empty for only 1 h 30 min." That is, rain puts the ceremony
   in the Saloon, and the staff can't lay it for dinner before the drinks are over.
3. Press **Play the day** to watch the guests move from room to room, in sunshine and in rain.
4. The entry adds "It would pass with 1 h 45 min for drinks." Press **Try that**. A notice says "Drinks
   went from 90 to 105 minutes.", and the verdict becomes "Passes for 120 guests".
5. Press the **Shortlist** button by the venue's name, and then **Shortlist (1)** at the top of the page.
   That's where you compare venues, and print the comparison.

For your own wedding, enter its numbers in the form on any screen. Then narrow the results by district,
cost, access and how late you can decide about the weather.

## The words that it uses

- A **stage** is the ceremony, drinks, dinner or dancing. A **space** is a room, tent or outdoor area.
  A roof or canvas counts as cover.
- A **reset** is the time that the staff need to lay out a used space for a later stage.
- An **interval** is a pause that you can allow, in which the guests wait next door for a reset.
- A **plan** is a space for each stage, and perhaps an interval. The **wet day** is a venue's best plan
  for rain, which its verdict and its quote are about. Its spaces are the **backup rooms**. The **dry
  day** is the plan for sunshine.
- The **weather call** is how far ahead you have to choose the wet day, given the **notice** that it needs.
- A **snag** is one thing wrong at one stage: its space is too small, has no roof or is being reset. An
  **obstacle** is a snag, or a cost, access or weather-call filter that isn't met.
- A venue's **verdict** goes by its wet day. It **passes** with no obstacle, is a **near miss** with one,
  and is **ruled out** with more. Those that pass are the **results**.
- The **day list** is the number in "Guests". **Evening guests** are extra, and are invited for the dancing.

## The rules

Each rule's claims are in [numbered_rules.stet](site/src/rules/promises/numbered_rules.stet), under names
that start with its number, such as `rule_7_`.

1. A venue passes exactly when every stage has a big enough covered space that isn't being reset at
   the time.
2. The access, cost and weather-call filters apply to the backup rooms too. One plan has to pass rule 1
   and meet all the filters at once.
3. The count beside each option, of a filter or of the interval, is the number of results that choosing
   it gives.
4. Each venue in the chosen district is in exactly one of the results, the near misses and the ruled
   out, and no other venue is in any. Choosing a district never changes a venue's verdict.
5. A venue passes for a day list exactly when that list is no longer than the "Holds in rain" that's
   shown for it.
6. At a venue that passes, at every minute of the wet day, interval included, all the guests are in a big
   enough covered space that isn't being reset. That includes the evening guests, once they've arrived.
   Every such space is in the quote and meets the filters, and no stage is cut short.
7. Allowing a longer interval never takes a venue out of the results, or changes the wet rooms, times or
   cost of one that already passed. With "None", no day has an interval.
8. Inviting more evening guests never brings a venue into the results. If none are coming, they have no
   part in any verdict, room or figure.
9. No screen calls a venue just "Step-free", without naming the weather, if either of its days has steps.

### Your day

- A day has 1 to 999 guests, and starts on a half hour from 10:00 to 19:00. Its stages last up to 12 hours
  each, with no gap but an interval. A stage of 0 minutes isn't held at the venue, as for a ceremony in
  church, but at least one has to be. The times under the fields are yours, with no interval.
- The six number fields take whole numbers, in digits. One that's out of range or has a letter in it, even
  "90 min", is refused, typed or pasted. A notice names the field, and you keep the number from before.
  So two hours is 120. Digits update the results as you type, and the arrow keys step by one.
- Your browser keeps the day, the filters and the shortlist, and all its tabs share them.
- The evening guests and the interval belong to the day, and aren't filters, so "Clear filters" and
  "without your filters" keep them. They start at 0 and "None", also in a day that was saved without them.

### Resets

- A space needs a reset only if an earlier stage or the interval has used it. The reset starts as the
  guests leave, and has to be over when the stage is due.
- A late reset is a snag even if the guests could wait somewhere dry. It counts once, against the stage
  that it's for, and is given up if it outlasts that stage. Later stages and their resets keep their
  times, even if guests are still waiting in the room.
- The guests have **"nowhere to stand"** if a reset is late, and no other space can take them all when the
  stage is due. Such a space counts at its largest capacity, and needs cover on the wet day. It mustn't be
  partway through its own reset, have a fee or a notice unless the wet day uses it, or have steps if you
  asked for none. If there is one, the site plan shows the guests waiting in it.

### The interval

- "Interval for a reset" is "None", or up to 15, 30, 45, 60 or 90 minutes. Verdicts, counts, "Holds in
  rain" and suggestions all allow for it.
- A day has one at most, and it's no obstacle. It comes just before a stage whose reset would be late, and
  lasts exactly until that reset ends, which must be within your limit. That stage and the later ones
  start that much later, and keep their lengths.
- It needs a **waiting space**, which is one other space that takes all the guests at its largest capacity,
  and has cover on the wet day. Resets carry on everywhere else, but a later stage in that space needs its
  whole reset, from the interval's end.
- The waiting space is a backup room, and may be booked just for this. So its fee (once), notice, steps
  and capacity count in every figure and filter.

### Evening guests

- There can be 0 to 999. With dancing at 0 minutes they don't come, though the field keeps its number. If
  any are coming, the results' heading and an entry's verdict name them.
- They arrive at the time under the Dancing field, whatever the weather or the interval, and stay to the
  end. The site plans draw them from that minute.
- From then on they count wherever the others are, on both days. So both lists have to fit the space for
  dancing, and any earlier stage, interval or wait for a late reset that's still going on. A stage's space
  counts at its capacity for that stage, and is "Too small" if they don't fit.
- The party is never split. They join the others even if another room is ready for them, and "nowhere to
  stand" counts everyone, even if some could shelter.

### The filters

- **The cost** is the hire, plus one fee for each space that the wet day uses.
- **The weather call** is the longest notice that the venue or any of those spaces needs. The venue's own
  notice applies even if rain would move nobody, since its staff need it to set up the covered rooms.
- **A day's access** is its longest flight of steps. Where the two days differ, the results give both, as
  in "Step-free in rain, 26 steps if dry". The shortlist and the entry have "Access in rain", with the dry
  day's in small print.
- **A district** is where you're looking, and is never an obstacle. The lists' totals count only its
  venues, and so does the message for each empty list, which names it. A venue elsewhere can still be
  opened, and stays on the shortlist. It has the verdict, rooms, figures and suggestion that it would with
  no district chosen, and a note such as "Outside Aldermere".

### The two days

- **The wet day** has the fewest obstacles, even if one is a missing roof. Ties go to the fewest stages in
  the rain, then the mildest snags, the shortest interval (none is 0 minutes), the lowest cost, the least
  notice, and having no steps. Of equally good waiting spaces, it takes the first in the venue's schedule.
  A cheaper day with a longer interval isn't mentioned.
- **The dry day** uses no space with a fee or a notice unless the wet day does. If you ask for step-free
  access, it has no steps at a stage that the wet day keeps level, even to avoid a snag. Nor has its
  waiting space, unless the wet day's has. Within those bounds it has the fewest snags. Ties go to having
  no interval, then meeting the access filter, the mildest snags, the most stages outdoors, the shortest
  interval, and keeping closest to the wet day.
- **An entry's clock** is shared by the two days, and runs to the later finish. Each day shows its own
  times, and says when it's over. The stage buttons follow the wet day.

### Capacities

These four figures are for the day list. Each leaves room for the evening guests who are coming, and is
never below 0. The mark on the bars is at "Guests".

- **"Holds in rain"** is the longest list with which the venue passes, given your day and your cost, access
  and weather-call filters, or 0 if there's none. Every screen and the sort use it.
- **"220 without your filters"** is added in small print where the figure with no filters is larger.
- **"140 in these rooms"** is added, on all three screens, where the quoted rooms hold fewer.
- **"Holds on paper"** is the longest list that fits the venue's spaces for your stages, ignoring rain,
  resets and filters. It's the register's own figure, and is never credited to the brochure.

### Suggestions

- A suggestion is the least extra time for one stage that gets the venue through. Failing that, it's the
  shortest interval of up to 90 minutes that does, and failing that, the longest day list. It never adds
  or drops a stage, or changes the evening guests.
- **"Try that"** makes the change, and says what went from what to what. For an interval, it chooses the
  smallest option that allows it.
- **Undo** is offered for as long as that notice shows. It puts back that one number, even if you've
  changed it again, and leaves everything else alone.

## What's proved

The proofs cover the rules' answers for any venue, day and filters. They don't rule out a crash, or cover
the page. The files named here are in site/src/rules.

- **The nine rules** hold, except that what a screen shows is only tested, and so is rule 8 for the dry day
  and the suggestion. A district changes no obstacle, room, suggestion or "Holds in rain" either
  (promises/numbered_rules.stet).
- **The stages** run in order, each for its length, with no gap but the interval. Each space needs room for
  just those who have arrived by the time that it's left (promises/times_and_guests.stet).
- **The plans** that are considered are exactly those that keep the rules for an interval (interval.stet).
- **The verdict** is "Ruled out" exactly when every plan has two obstacles or more (assessment.stet). Each of
  the wet day's obstacles is listed once, and nothing is blamed unless it's at fault (obstacle.stet).
- **The wet day** keeps its order of preference as far as the interval, and as far as the cost if it passes.
  So a missing roof is never blamed if a day wholly under cover would miss by one obstacle (wet_day.stet).
- **The dry day** keeps its bounds, and never costs more, needs an earlier call or has more snags than the
  wet day. Within its bounds it has the fewest snags, and takes an interval only if that leaves fewer. If
  it can avoid every snag and meet the access filter without adding an interval, it does, with as many
  stages outdoors as that allows (dry_day.stet).
- **The cost, the weather call and the number of steps** follow their rules (plan.stet), and so do the four
  capacities (capacity.stet). A filter's option changes that filter and no other (filters.stet).
- **"Nowhere to stand"** is found exactly when its rule says so, and any space that the guests wait in keeps
  that rule (shelter.stet). A reset's sentence ends in those words exactly then (../explain.stet).
- **A suggestion** only lengthens a stage that's held, allows an interval or shortens the day list. Its
  interval is the shortest that works, and its list is the longest. "Try that" takes the smallest option
  for an interval, and it and Undo each change just the one number (remedy.stet).

Two things are checked as the page runs. Each suggestion is tried before it's made, and it's proved that
none is made which fails that check. The limits on guests and minutes are checked as a number is typed,
stepped, or read from the browser's storage.

## What's only tested

- The claims' wording of the rules is compared with two slow models, which play through a day a minute at
  a time (rules/rain.tests, and with intervals rules/interval.tests).
- That a suggestion is found when there is one, that the kinds come in order, and that a longer stage is
  the smallest change, are compared with trying every change (rules/remedy.tests).
- Snags are weighed as guests times minutes. The claim that the mildest is reported shares that weighing
  with the code, so it has its own tests (rules/obstacle.tests).
- Some of the two days' later preferences have examples, and the rest are unchecked (rules/wet_day.tests
  and rules/dry_day.tests).
- The catalog is only tested, and so is all that the page draws, says or saves. That includes which rooms
  a sentence names, and which weather goes with which figure.

A page test belongs in the file that has its subject.

| In site/src | What it tests |
|-|-|
| views/*.tests | Each reads back the view that it's named for. So day_form.tests has every refused number, and entry.tests has "Try that" and Undo. |
| agreement.tests | The results, the shortlist and the entries agree on all 42 venues, in five searches. It also types in the capacities that they show, and reads back the verdicts and prices. |
| fit.tests | Every screen fits a touch screen 320 pixels wide, where the shortlist's table scrolls inside the page. Each fits A4 too, with the shortlist in tables of four venues. |
| saved.tests | What's saved opens again, old formats included, and tabs share it. |
| app.tests | The example above runs as shown, the page survives random presses, and no screen credits a brochure with the register's figures. |
| browsing.tests | It has no tests, just the helpers that the others share. |

## The code

| In site/src | What's there |
|-|-|
| rules/ | These are the rules and their functions' claims, with no state or views. Read day.stet, venue.stet and plan.stet for the types, and then rain.stet, interval.stet and assessment.stet. The orders of preference head wet_day.stet and dry_day.stet. |
| rules/promises/ | These proofs are what a planner relies on, including the numbered rules. |
| rules/lemmas/ | These proofs are only steps towards other claims, with a file for each argument. |
| catalog/ | The venues are in a file for each district. |
| planner.stet, shortlist.stet | These keep what the planner has entered. |
| wording.stet, explain.stet, floor.stet | These have the sentences, and the geometry of the site plans. |
| views/ | The screens are register.stet, entry.stet and comparison.stet, and the rest are their parts. |

The spec functions, the slow models and the helpers in agreement.tests look like copies of the code. Keep
them apart from it, or one slip would change both.

The page uses Stet's look, icons, data tables, sheet and toasts. It leaves out the data table's own
filters, since a filter here changes which rooms a row is about, and the combobox's MultiSelect, since
every option's count has to stay in view. The stage buttons aren't the tabs widget, since they only move
a clock, and the shortlist isn't sortable, since it keeps the register's order. The number fields are
text fields with arrows of their own, since the browser's number field drops letters unseen.
