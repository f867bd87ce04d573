# Reviews

The owner has settled every question below. Hours taken for minutes, the dry day's steps, the entry's capacity
and the narrow phone are mended, and the rest stay as built. README.md has today's rules.

## 2027-01-08, of 1270e43 (issue 23)

**No bug found.**

### What was tried

All of it was on the released page, in Chromium, and looked where the review below didn't.

- About 890 random entries, at each minute when something changes (14,000 site plans). The clock, the caption,
  the chart, the stage buttons, the closed rooms and the room that each dot is in were held to the itinerary.
- About 900 random edits, sorts, bookmarks, suggestions and jumps through the history. After each, the page
  was compared with a fresh load of the same saved day, and the results' order was checked.
- "Try that" at every venue that offers it, on four days, and the inspector's findings against the catalog.
- Entering 1:30, 2h30, 1,5, 80+40 and pasted text. Also the arrow keys, the mouse wheel, double clicks, and
  leaving a refused number by Back, "Try that" or Undo.
- Storage that's blocked, or cleared by another tab, and a screen whose script fails to load and then recovers.
- Each screen printed to an A4 PDF, and an entry printed from dark mode. Nine screen sizes from 320 pixels wide,
  and widening the screen with the filter sheet open.

### For the owner to decide

None of these breaks the README. Each starts from the opening day, as in the review below, whose four
questions are still open.

1. **The results say "Step-free" of a venue whose dry day has steps.** With no filter, the line for Glovers'
   Hall reads "Minster Quarter · Step-free", but its dry drinks are on the Roof Walk, up 26 steps. The
   shortlist has "Access in rain: Step-free" and "If dry: Roof Walk", and only the entry gives the steps.
   Choosing "Step-free throughout" does avoid them. Should the results say "in rain", or give both days?
2. **A much cheaper day that she has allowed isn't mentioned.** With "Up to 15 min", Nether Corve Village Hall
   is quoted at £1,400, with 3 steps and a call "1 day ahead". A 10-minute interval makes it £850, step-free
   and "At the last minute". The shortest interval wins over cost, so she sees that only if a filter such as
   "Step-free throughout" forces it. Should the entry mention the cheaper day?
3. **"Nowhere to stand" counts everyone, even if most could shelter.** With 40 evening guests, Corve Watermill
   says "leaving 160 guests with nowhere to stand", and its wet site plan says "No room for 160". The Granary
   is empty then, and holds 140. Should it say that no one space takes them all?
4. **Hours are taken for minutes.** Typing "2h" or "2 hours" for Dinner saves a 2-minute dinner with no notice,
   and 18 venues pass in place of 23. The field does show "2 min". "2h30" and "1:30" are refused with a notice.
   Should these be too?

One blemish: on a touch screen 320 pixels wide, an entry's "Dancing" button runs 23 pixels off the edge. It
fits at 344.

## 2027-01-08, of 997622a (issue 20)

**No bug found.**

### What was tried

All of it was on the built page, in Chromium.

- About 1,600 random searches, compared with a separate model written from the README's rules: verdicts,
  costs, intervals, capacities, the near misses' suggestions and every option's count. They mixed dropped
  and very short stages, intervals, evening guests and filters.
- About 4,000 random entries, compared with that model: both itineraries, the cost, the suggestion,
  "nowhere to stand" and the number of guests drawn.
- Real keystrokes: 1000, -1, 12.5, 1e2, 0040 and a blank, left by Tab, Enter, a link or a reload. Also fast
  typing on a slowed browser, and taking away the last stage.
- Two tabs editing one field, a frozen tab, Back from another site, a day in the old format and full storage.
- "Try that" twice and Undo twice, removing a shortlisted venue and getting it back, and changing the day
  while it plays.
- The largest day (999 + 999 guests, four 12-hour stages), all 42 venues shortlisted, odd addresses, sorting,
  a phone's screen and the shortlist's print styles.

### For the owner to decide

Each of these does what the README says, but could mislead a planner. Each starts from the opening day:
120 guests at 14:00, stages of 30, 90, 150 and 210 minutes, no filters and no interval.

1. **An entry puts a capacity beside a price that doesn't buy it.** Fort Clarence's entry has "Holds in rain:
   220 guests" next to "£4,800" and "4 hours ahead". Those rooms hold 140. With 141 guests it's £6,200 and
   "1 day ahead". The results and the shortlist add "140 in these rooms". Should the entry too?
2. **Evening guests can fail a venue that has a room ready for them.** This is the README's open question.
   With 51 evening guests and "Up to 15 min", Thornbury Court is a near miss, as they join the last 15 minutes
   of dinner in a Saloon that holds 170. The Stable Block holds 190, and has been empty and ready for the
   dancing since 16:55. May they wait there?
3. **A near miss can blame a roof when the trouble is one guest too many.** With 110 guests, 31 evening guests
   and "Up to 45 min", Corve Watermill says "The Mill Island is needed for dancing, and has no roof", and then
   "It would pass with 109 guests". Nothing in that verdict says that the Wheel Room holds 140. With "None" it
   has no suggestion either, so it reads as a venue with no indoor dance floor. Should it name that room?
4. **A stage that never happens is only a near miss.** With stages of 30, 30, 60 and 60 minutes, Kirkbeck
   Auction Mart says "The Sale Ring needs 3 h to reset for dancing, and stands empty for only 1 h 30 min". The
   guests are still waiting when the day ends. Should the sentence say that there's no dancing at all?
