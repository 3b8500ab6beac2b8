# Notes

## Open questions about the spec
None.

## Rules that must always hold
1. Samples that can cross never flower together within their isolation distance, unless caged.
2. My reserve is never sown.
3. Enough seed is sown to allow for poor germination, or I'm told that the planting is short.
4. A sample is never postponed in favor of a less urgent one that needs the same plot, cage or
   distance. It only waits if each plot and cage that it could really use is blocked by a more urgent
   sample. One that would wait just the same without the less urgent ones isn't postponed in their
   favor.
5. No plot or cage is booked twice in a season, or given a planting that's too big for it. Every cage
   in the plan covers its planting and fits on its plot.
6. No sample is overlooked: each is sown in time, isn't due yet, or is listed as too late or untested.
7. The order of the rows in tests.csv never changes the plan.

## Other rules
- A sample is sown, flowers and is harvested in one season. Crops that stay in the ground for longer,
  and second sowings in one year, aren't planned.
- Of samples that are due on the same day, or are all overdue, the one with the lowest germination
  goes first, and then the first by name.
- A sample that's already too late keeps its place, even when that makes the next one late too.
- A sample is in time if its season starts before its due date.
- A sample with no germination test is listed as untested, and isn't planned.
- Estimates are rounded to the nearest 0.01% before they're used, and are printed rounded down.
- "More urgent samples take the room" is about the seasons that a sample's seed lasts for. A later
  season may have room, but too late for it to give a plant.
- A test in which every seed germinated counts as if half a seed had failed. A sample whose latest
  combined test had no germination is taken to be dead.
- Distance is measured between plots' nearest edges, and exactly the isolation distance is enough.
- Crossing isn't passed along: if A crosses with B and B with C, A needn't cross with C.
- Of plots or cages that are the same size, the first listed is preferred.
- A sample that's left unsown for want of a cage that fits is listed with "more urgent samples take
  the room".
- A short planting is given as much ground as a full one, even if it's expected to give one plant. If
  not even one is expected, nothing is sown, and the sample is listed as too late.
- Once a season has turned a sample away, its more urgent plantings are no longer moved to make room.
- "Germ." is the estimate for that season's first day in a season's table, and for the plan's first
  day elsewhere.
- Names match whatever their case, their invisible characters, and the kind and number of spaces
  between their words. Letters of different alphabets are different, however alike they look.
- An unknown or repeated name, overlapping plots, and a test that's dated after `--start` are
  mistakes, and the first mistake stops the run.
- A cage can't be named `-`, since the plan prints that for a planting in the open.
- Lengths have at most two decimal places, which zeros may follow in any column but `isolation_m`.
- Numbers far beyond any real bank's, such as over a billion seeds in a sample, are refused with the
  allowed range.
