# Notes

## Open questions about the spec
None.

## Rules that must always hold
1. Samples that can cross never flower together within their isolation distance, unless caged,
   whenever each was sown.
2. My reserve is never sown, whether in the field, in trays for a retest, or by the two together.
3. Enough seed is sown to allow for poor germination, or I'm told that the planting is short.
4. A sample is never postponed in favor of a less urgent one that needs the same plot, cage or
   distance. It only waits if each plot and cage that it could really use is blocked by a more urgent
   sample, in a season when it would need them. One that would wait just the same without the less
   urgent ones isn't postponed in their favor. One that's already growing is more urgent than any
   other.
5. No plot or cage is booked twice in a season, or given a planting that's too big for it. Every cage
   in the plan covers its planting and fits on its plot. A biennial has its plot to itself from sowing
   to harvest, even if that's in the season after the plan.
6. No sample is overlooked: each is sown in time, is already growing, isn't due yet, or is listed as
   too late or untested.
7. The order of the rows in tests.csv never changes the plan.
8. With `--retest-after`, every sample whose latest test is too old is listed once for a retest, unless
   it's already growing, and no other is.
9. Everything above the table of retests is just what's printed without `--retest-after`.
10. A retest takes 0 seeds, or 50 to 100, and never takes the reserve or the sowing that's left for
    regrowing.
11. Taking a retest's seeds off a sample that isn't due never brings its due date forward.

## Other rules
- An annual is sown, flowers and is harvested in one season. A biennial holds one plot for two, and
  only flowers, or holds a cage, in the second. Crops that stay in the ground for longer, and second
  sowings in one year, aren't planned.
- A biennial's seeds and lateness go by the season that sows it.
- A biennial in the plan's last season needn't leave room for a sample that the plan couldn't sow.
- If any species is biennial, even one with no samples, the season after the plan counts toward the
  limit of the year 9999.
- Of samples that are due on the same day, or are all overdue, the one with the lowest germination
  goes first, and then the first by name.
- A sample that's already too late keeps its place, even when that makes the next one late too.
- A sample is in time if its season starts before its due date.
- A sample with no germination test is listed as untested, and isn't planned.
- Estimates are rounded to the nearest 0.01% before they're used, and are printed rounded down.
- "More urgent samples take the room" is about the seasons that a sample's seed lasts for. A later
  season may have room, but too late for it to give a plant.
- A test in which every seed germinated counts as if half a seed had failed. A sample whose latest
  combined test had no germination is taken to be dead.
- Distance is measured between plots' nearest edges, and exactly the isolation distance is enough.
- Crossing isn't passed along: if A crosses with B and B with C, A needn't cross with C.
- Of plots or cages that are the same size, the first listed is preferred.
- A sample that's left unsown for want of a cage that fits is listed with "more urgent samples take
  the room".
- A short planting is given as much ground as a full one, even if it's expected to give one plant. If
  not even one is expected, nothing is sown, and the sample is listed as too late.
- Only an annual is moved to make room, and only for another annual.
- Once a season has turned a sample away, its more urgent plantings are no longer moved to make room.
  A biennial that can't be sown in a season counts as turned away by the next one too, unless the
  first had no free plot that was large enough for it.
- A sample in growing.csv flowers in season 1, on just that plot and in that cage. It isn't sown
  again, or listed as late, not due or untested, but it counts in the first line's total.
- In growing.csv, these are mistakes: an unknown or repeated sample, plot or cage, an annual, a plot or
  cage that doesn't fit, and two rows that aren't kept apart. A wind-pollinated sample may be in a
  cage there. It holds the cage, but isn't kept apart by it.
- A growing.csv that's there but can't be read, even a link to nothing, is an unreadable file.
- A test is too old if it's dated before the same day `--retest-after` years before `--start`. In a
  year with no 29 February, that day is the 28th. If it's before the year 0, no test is too old.
- "Germ." is the estimate for that season's first day in a season's table, and for the plan's first
  day elsewhere.
- Names match whatever their case, their invisible characters, and the kind and number of spaces
  between their words. But Turkish `ı` and `İ` don't match across case. Different hyphens make
  different names, and so do letters of different alphabets, however alike they look.
- A control character counts as invisible in a heading, but not in a name.
- An unknown or repeated name, overlapping plots, and a test that's dated after `--start` are
  mistakes, and the first mistake stops the run.
- A cage can't be named `-`, since the plan prints that for a planting in the open.
- Lengths have at most two decimal places, which zeros may follow in any column but `isolation_m`.
- Numbers far beyond any real bank's, such as over a billion seeds in a sample, are refused with the
  allowed range.
