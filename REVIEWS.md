# Reviews

## 2027-01-08, of 997622a (issue 20)

**No bug found.**

### What was tried

All of it was on the built page, in Chromium.

- About 1,600 random searches, compared with a separate model written from the README's rules: verdicts,
  costs, intervals, capacities, the near misses' suggestions and every option's count. They mixed dropped
  and very short stages, intervals, evening guests and filters.
- About 4,000 random entries, compared with that model: both itineraries, the cost, the suggestion,
  "nowhere to stand" and the number of guests drawn.
- Real keystrokes: 1000, -1, 12.5, 1e2, 0040 and a blank, left by Tab, Enter, a link or a reload. Also fast
  typing on a slowed browser, and taking away the last stage.
- Two tabs editing one field, a frozen tab, Back from another site, a day in the old format and full storage.
- "Try that" twice and Undo twice, removing a shortlisted venue and getting it back, and changing the day
  while it plays.
- The largest day (999 + 999 guests, four 12-hour stages), all 42 venues shortlisted, odd addresses, sorting,
  a phone's screen and the shortlist's print styles.

### For the owner to decide

Each of these does what the README says, but could mislead a planner. Each starts from the opening day:
120 guests at 14:00, stages of 30, 90, 150 and 210 minutes, no filters and no interval.

1. **An entry puts a capacity beside a price that doesn't buy it.** Fort Clarence's entry has "Holds in rain:
   220 guests" next to "£4,800" and "4 hours ahead". Those rooms hold 140. With 141 guests it's £6,200 and
   "1 day ahead". The results and the shortlist add "140 in these rooms". Should the entry too?
2. **Evening guests can fail a venue that has a room ready for them.** This is the README's open question.
   With 51 evening guests and "Up to 15 min", Thornbury Court is a near miss, as they join the last 15 minutes
   of dinner in a Saloon that holds 170. The Stable Block holds 190, and has been empty and ready for the
   dancing since 16:55. May they wait there?
3. **A near miss can blame a roof when the trouble is one guest too many.** With 110 guests, 31 evening guests
   and "Up to 45 min", Corve Watermill says "The Mill Island is needed for dancing, and has no roof", and then
   "It would pass with 109 guests". Nothing in that verdict says that the Wheel Room holds 140. With "None" it
   has no suggestion either, so it reads as a venue with no indoor dance floor. Should it name that room?
4. **A stage that never happens is only a near miss.** With stages of 30, 30, 60 and 60 minutes, Kirkbeck
   Auction Mart says "The Sale Ring needs 3 h to reset for dancing, and stands empty for only 1 h 30 min". The
   guests are still waiting when the day ends. Should the sentence say that there's no dancing at all?
