# Wet Weather Venue Register

A register of 42 made-up wedding venues, filtered by whether the whole day still works when it rains.
It's a web page with no server, written in Stet. Stet's pages are experimental, and this one has been
tried only in Chromium.

Enter the guest count and the length of each stage, and then narrow by district, cost, access and how
late the weather call can be made. Open a venue to see its dry day and its wet day side by side, and
press **Play the day** to watch the guests move from room to room. Near misses are below the results,
each with its one obstacle. Bookmark venues to compare them under **Shortlist**. Your browser keeps
the day, the filters and the shortlist, and all its tabs share them.

    stet run --watch    # serves it at http://127.0.0.1:8080
    stet prove          # proves the claims
    stet test           # runs the tests, which need Node 22.15 or later, and Chromium
    stet release        # writes the site to site/dist

A host has to serve index.html for addresses such as /venues/1 and /shortlist.

## The rules

1. A venue passes exactly when every stage has a big enough covered space that isn't being reset at
   the time.
2. The access, cost and weather-call filters apply to the backup rooms too. One choice of rooms has to
   pass the rain test and meet all the filters at once.
3. The count beside each filter's option is the number of results that choosing it gives.

Where the brief is silent, the register decides as follows.

- **The day** has 1 to 999 guests, and stages of up to 12 hours with no gaps between them. A stage of
  0 minutes isn't held at the venue, as for a ceremony in church. At least one stage has to be.
- **A reset** is needed only when an earlier stage has used the space, and starts as the guests leave
  it. It has to be over when the stage is due, even if the guests could wait somewhere dry.
- **The cost** is the hire, plus one fee for each space in the wet plan. Canvas counts as cover.
- **The weather call** is the longest notice that the venue or any space in the wet plan needs.
- **An obstacle** is one thing wrong at one stage (too small, no roof or being reset), or one filter
  that isn't met, including the district. A near miss has just one, with its best choice of rooms.
- **"Holds in rain"** goes by your timings and all the venue's rooms, whatever the filters. If the
  quoted rooms hold fewer, the results and the comparison say so.

## What's proved

These hold for any venue, day and filters, whenever the code returns an answer. The claims are in
site/src/rules.

- The results are just the venues at which some choice of rooms keeps rules 1 and 2, and the wet plan
  that's chosen for each is such a choice. No other such choice costs less.
- Each option's count equals the number of results with that option chosen.
- A near miss has one obstacle, and no choice of rooms has none. At a venue that's ruled out, every
  choice has two or more. A space is never called too small, roofless or not ready unless it is.
- A guest list passes the rain test exactly when it's no longer than "Holds in rain".
- At a venue that passes, the dry day needs no paid room that the wet day lacks, and has no steps if
  you asked for none.
- A suggested change, such as "It would pass with 112 guests", does get the venue through. That's
  because each suggestion is checked before it's made.

## What's only tested

- When each stage starts and ends, which the claims share with the code. The rain test is also compared
  with a model that plays through small generated venues a minute at a time.
- That an option changes its own filter and no other.
- That every obstacle is counted once, that the right filter is blamed, and that the mildest way to
  miss is the one reported.
- That the dry day fits and goes outdoors when it can, the brochure's capacity, and that a suggestion is
  found when there is one.
- The catalog, and all that the page draws, says or saves. Page tests read back the counts, the
  figures, the sentences, the charts and the site plans.

## The code

| In site/src | |
|-|-|
| rules/ | The rules and their claims, with no state or views. Start at rain.stet. |
| catalog/ | The venues, in a file for each district. |
| planner.stet, shortlist.stet | What the planner has entered. |
| wording.stet, explain.stet, floor.stet | The sentences, and the geometry of the site plans. |
| views/ | The screens, which are register.stet, entry.stet and comparison.stet, and their parts. |

The page uses Stet's look, icons, data tables, sheet and toasts. It leaves out the data table's own
filters, since a filter here changes which rooms a row is about, and the combobox's MultiSelect, since
every option's count has to stay in view. The stage buttons aren't the tabs widget, since they only move
a clock, and the shortlist isn't sortable, since it keeps the register's order.
