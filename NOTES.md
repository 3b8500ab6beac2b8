# Notes

## Open questions about the spec
None.

## Rules that must always hold
1. Samples that can cross never flower together within their isolation distance, unless caged,
   whenever each was sown.
2. My reserve is never sown, whether in the field, in trays for a retest, or by the two together. A
   retest takes 0 seeds, or 50 to 100, and also leaves the sowing that's kept for regrowing.
3. Enough seed is sown to allow for poor germination, or I'm told that the planting is short.
4. A sample is never postponed in favor of a less urgent one that needs the same plot, cage or
   distance. It only waits if each plot and cage that it could really use is blocked by a more urgent
   sample, in a season when it would need them. One that would wait just the same without the less
   urgent ones isn't postponed in their favor. One that's already growing is more urgent than any
   other.
5. No plot or cage is booked twice in a season, or given a planting that's too big for it. Every cage
   in the plan covers its planting and fits on its plot. A biennial has its plot to itself from sowing
   to harvest, even if that's in the season after the plan.
6. No sample is overlooked: each is sown in time, is already growing, isn't due yet, or is listed as
   too late or untested.
7. The order of the rows in tests.csv never changes the plan.
8. With `--retest-after`, every sample whose latest test is too old is listed once for a retest, unless
   it's already growing, and no other is.
9. Everything above the table of retests is just what's printed without `--retest-after`.
10. Taking a retest's seeds off a sample that isn't due never brings its due date forward.

## Other rules
### Estimates
- A test in which every seed germinated counts as if half a seed had failed. A sample whose latest
  combined test had no germination is taken to be dead.
- Estimates are rounded to the nearest 0.01% before they're used, and are printed rounded down.
- If the day `--retest-after` years before `--start` would be 29 February in a year that has none, it's
  the 28th. If it's before the year 0, no test is too old.

### Planning
- Every overdue sample counts as due on the plan's first day, so the weakest of them goes first. It
  keeps its place even when that makes the next one late too.
- Distance is measured between plots' nearest edges, and exactly the isolation distance is enough.
- Crossing isn't passed along: if A crosses with B and B with C, A needn't cross with C.
- Of plots or cages that are the same size, the first listed is preferred.
- A biennial that can't be sown in a season counts as turned away by the next one too, which stops
  moves there, unless the first had no free plot that was large enough for it.
- "More urgent samples take the room" is about the seasons that a sample's seed lasts for, so a later
  season may have room. It's also the reason that's given when no cage fits.
- A wind-pollinated sample in growing.csv may be in a cage, which it holds but isn't kept apart by.
- If any species is biennial, even one with no samples, the season after the plan counts toward the
  limit of the year 9999.

### Mistakes in the tables
- The first mistake stops the run. An unknown or repeated name is one. In growing.csv, so is an annual,
  a plot or cage that doesn't fit, or a row that isn't kept apart from another.
- A control character counts as invisible in a heading, but not in a name.
- A cage can't be named `-`, since the plan prints that for a planting in the open.
- A growing.csv that's there but can't be read, even a link to nothing, is an unreadable file.
- A length has at most two decimal places, and an area four. Zeros may follow them, except in
  `isolation_m`.
- Numbers far beyond any real bank's, such as over a billion seeds in a sample, are refused. The
  message gives the allowed range, unless the number is too long to read at all. A count of 20 digits
  only gets "must be a whole number".
