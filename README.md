# regrow

Seeds in a bank slowly die, so each sample must occasionally be sown to make fresh ones. regrow is a
command that plans that work for the bank's curator. It estimates when each sample will fall below
its germination threshold, or have too little spare seed to regrow. It then gives the most urgent a
season, a plot, a cage if one is needed, and a number of seeds to sow, and keeps apart any that could
cross. It also lists the samples that will be reached too late, and says why.

The rules on isolation, reserves and fair waiting are [proved](#whats-proved) for every plan. Reading
the tables, estimating germination and printing the plan are [only tested](#whats-only-tested). Read
the [limits](#limits) before you rely on a plan.

## Making a plan
Run `stet build` in this folder, which writes the program to tmp/main. Then give it a folder of
tables, such as [example/](example), and the first day of the first season:

```console
$ tmp/main example --start 2027-03-15 --seasons 2
10 samples: 3 sown in time, 5 too late, 1 not due, 1 untested

Season 1, from 2027-03-15
Sample  Species  Plot     Cage    Germ.  Seeds  Plants  Flowers                   Due         Notes
ON-2    Onion    Bed-1    -       61.3%    120      58  2027-06-17 to 2027-07-17  already     late, short of 100 plants
MZ-4    Maize    Field-1  -       85.2%    196     150  2027-07-02 to 2027-07-22  2027-05-19
ON-1    Onion    Bed-2    Cage-1  85.9%    146     100  2027-06-17 to 2027-07-17  2027-07-20
MZ-3    Maize    Field-2  -       86.2%    194     150  2027-06-07 to 2027-06-27  2028-04-19

Season 2, from 2028-03-15
Sample  Species  Plot     Cage  Germ.  Seeds  Plants  Flowers                   Due         Notes
SH-1    Shallot  Bed-1    -     83.0%    121      80  2028-06-22 to 2028-07-22  2027-07-31  late
MZ-2    Maize    Field-1  -     84.2%    198     150  2028-07-02 to 2028-07-22  2027-08-04  late

Reached too late
Sample  Species  Germ.  Due         Limited by   Outcome
ON-2    Onion    61.3%  already     germination  sown in season 1
BN-2    Bean     84.6%  already     germination  not sown: no seed above the reserve
SH-1    Shallot  86.0%  2027-07-31  germination  sown in season 2
MZ-2    Maize    85.4%  2027-08-04  germination  sown in season 2
MZ-1    Maize    86.3%  2028-05-09  germination  not sown: more urgent samples take the room

Not due in these seasons
Sample  Species  Germ.  Due         Limited by
BN-1    Bean     95.7%  2044-06-13  germination

Untested, and so not planned
Sample  Species
BN-3    Bean
```

A season is a year, and there are five unless you say otherwise. The exit code is 0 for a plan, even
one with late samples, 1 for a mistake in a table, 2 for a wrong option or an unreadable file, and 3
if output was lost.

## Reading a plan
The first line counts the samples. Each season's table then says what to sow, most urgent first.
- **Plot** and **Cage** say where the sample goes. A `-` means that it grows in the open.
- **Germ.** is its estimated germination on that season's first day. In the lists below the seasons,
  it's the estimate for the plan's first day.
- **Seeds** is how many to sow, and **Plants** is how many plants those are expected to give.
- **Flowers** gives its first and last days in flower.
- **Due** is the first day on which it's below its threshold, or has too little spare seed for the
  plants that it needs. Spare seed is whatever it has above its reserve.
- **Notes** says `late` if it isn't sown before that day, and `short` if its spare seed gives too few
  plants.

In the plan above, ON-1 has a cage because it flowers 2 m from another onion. MZ-3 can grow near MZ-4
because it finishes flowering first. ON-2 is short, since only 120 of its seeds are spare.

"Reached too late" lists every late sample, whether it's sown or not. **Limited by** says whether its
germination or its seed count runs out first, and **Outcome** says what becomes of it. The last two
lists have the samples that can wait until after the plan, and those that have never been tested.

## What you supply
The folder holds five CSV files in UTF-8, and a sixth, growing.csv, if biennials are in the ground.
Each needs all of the columns below, except `life_cycle`, and any others are ignored. Only the cells
marked * may be blank.

| File | Column | Meaning |
|-|-|-|
| species.csv | species | Its name |
| | crosses_with* | Other species that it can cross with, separated by `;`. Either side may say so |
| | pollinator | `insects`, or `wind` if a cage won't stop its pollen |
| | isolation_m | The isolation distance, which is 0 for a species that only pollinates itself. More than two digits after the point is a mistake, even in `1.500` |
| | flowers_from, flowers_to | Its first and last days in flower, where the season's first day is 1 |
| | threshold | The germination percentage that a sample shouldn't fall below |
| | sigma_years | The years that its stored seed usually takes to fall from 84% to 50% |
| | plants | How many plants a regrowing needs |
| | survival | The percentage of seedlings that survive in the field |
| | area_m2 | The ground that those plants take |
| | life_cycle* | `annual` or `biennial`. A blank means annual, and so does a missing or misspelled heading |
| samples.csv | sample, species | One lot of seed. Enter regrown seed as a new sample, and remove the old |
| | seeds, reserve | The seeds that are left, and how many of those mustn't be touched |
| | threshold\*, flowers_from\*, flowers_to\* | Its own values, if they differ from its species'. Give both days or neither |
| tests.csv | sample, date, tested, germinated | A germination test, with its counts of seeds |
| plots.csv | plot, x_m, y_m, width_m, length_m | A rectangle from (x, y) to (x + width, y + length) |
| cages.csv | cage, area_m2 | An insect cage, and the ground that it covers |
| growing.csv | sample, plot, cage* | A biennial that was sown in the season before the plan. A blank or `-` means no cage |

Names match whatever their case, their invisible characters, and the kind and number of spaces between
their words. A heading matches its column whatever its case, invisible characters, spaces, underscores
and hyphens (`-`), so `Life cycle` and `lifecycle` both match `life_cycle`. Other marks count, so
`Germinated %` is ignored. Two headings that match one column are a mistake.

## Biennials, from one year to the next
A biennial's row is in the table of the season that sows it, with the cage and dates of its flowering
a year later. It's listed again under the season in which it flowers. The two onions in
[example-biennials/](example-biennials) show this:

```console
$ tmp/main example-biennials --start 2027-03-15 --seasons 2
2 samples: 2 sown in time, 0 too late, 0 not due, 0 untested

Season 1, from 2027-03-15
Sample  Species  Plot  Cage  Germ.  Seeds  Plants  Flowers                   Due         Notes
B       Onion    P1    -     85.2%    147     100  2028-06-17 to 2028-07-17  2027-04-11  biennial
A       Onion    P2    C1    86.3%    145     100  2028-06-17 to 2028-07-17  2027-09-09  biennial

Season 2, from 2028-03-15
No samples

Second-year plants in season 2
Sample  Species  Plot  Cage  Flowers
A       Onion    P2    C1    2028-06-17 to 2028-07-17
B       Onion    P1    -     2028-06-17 to 2028-07-17

Reached too late
No samples
```

The Sample, Plot and Cage columns of "Second-year plants in season 2" are next year's growing.csv.
Correct it if you sowed anything differently, keep those samples in samples.csv until they're
harvested, and plan again with `--start` a year later. They're then the second-year plants in season 1:

```console
$ mkdir -p tmp/next-year
$ cp example-biennials/*.csv tmp/next-year
$ printf 'sample,plot,cage\nA,P2,C1\nB,P1,-\n' > tmp/next-year/growing.csv
$ tmp/main tmp/next-year --start 2028-03-15 --seasons 2 | head -n 9
2 samples: 0 sown in time, 0 too late, 0 not due, 0 untested, 2 growing

Season 1, from 2028-03-15
No samples

Second-year plants in season 1
Sample  Species  Plot  Cage  Flowers
A       Onion    P2    C1    2028-06-17 to 2028-07-17
B       Onion    P1    -     2028-06-17 to 2028-07-17
```

**Replace growing.csv every year,** or remove it if the plan has no such table.

## Retesting old samples
Add `--retest-after YEARS`, with a whole number from 1 to 100, and the same plan ends with one more
table, for the lab:

```console
$ tmp/main example --start 2027-03-15 --seasons 2 --retest-after 2 | tail -n 6
Retest before season 1
Sample  Species  Last test   Seeds
ON-2    Onion    2024-11-05      0
BN-2    Bean     2023-05-02      0
ON-1    Onion    2025-02-10    100
BN-1    Bean     2023-05-02    100
```

It lists each sample whose latest test is dated before the same day that many years before `--start`,
with the most urgent first. Samples that are untested or already growing aren't listed.

Seeds is how many to sow in trays. **That's the standard 100, unless the sample can't spare them.** It's
then what's left above the reserve and a sowing:
- A sample that the plan sows keeps that sowing, in whichever season it is.
- One whose outcome is "the spare seed wouldn't give one plant" keeps only its reserve.
- Any other keeps a full sowing, counted at the lower of its threshold and its estimate for the first
  day of the season after the plan. At an estimate of 0, it keeps everything.

Fewer than 50 would be too small a test to trust, and Seeds is then 0. So 0 means that the test is too
old, but there's too little seed to spare for another. Afterward, add the results to tests.csv, take
the seeds that were used off samples.csv, and plan again.

## How it decides
- **Tests.** A sample's latest test, and all its tests from at most 90 days before that, count as one
  test, with their counts added, on the latest date. The same is then done with the tests that are
  left, and everything else goes by these combined tests. **So if a retest replaces a test, remove the
  old one from tests.csv,** or the two may be added together.
- **Due date.** Germination falls from a sample's latest test in a straight line on the probit scale,
  at its species' rate, or faster if its own tests say so. It's due on the first day that it's below
  its threshold, or that its spare seed is too little for the plants that it needs.
- **Trend.** A sample's own rate is taken from its best result onward, and the earliest of equally
  good results counts as the best. That rate is then pulled toward the species'.
- **Order.** The sample that's due first is the most urgent, and goes in the first season that has a
  spot for it. One that can wait for the season after the plan isn't due, and isn't sown.
- **Biennials.** An annual is sown, flowers and is harvested in one season. A biennial holds one plot
  in the season that sows it and in the next, which may be the one after the plan. It only flowers in
  the second, and only then needs its distance or a cage. It waits rather than take what a more urgent
  sample gets in either season. One that's already growing stays just where it is, and is more urgent
  than every other sample.
- **Spot.** A plot or a cage holds one sample in a season. A sample gets the smallest safe plot, and a
  cage only if no plot is safe in the open. Failing that, one annual may be moved to make room for
  another, but not one that's more urgent than a sample which the season has already turned away.
- **Cage.** A cage only stands on a plot whose area is at least its own, whatever their shapes, so one
  that fits no plot is never used. A caged planting, even one that's moved, gets the smallest free
  cage that covers it, and the smallest safe plot that holds that cage.
- **Seeds.** A sowing is the plants that are needed, divided by that season's germination and by
  survival. If that would take some of the reserve, only the spare seed is sown, and the planting is
  marked short.

## What's proved
These rules hold for every plan, but they don't say that a run finishes. They take three things on
trust, which are only tested: that the tables were read as you meant them, that the germination
estimate is right, and that the plan is printed as it was made. So they can't catch a biennial that
was read as an annual.

Isolation and Ground also cover the season after the plan, and what's already growing. The rows of
growing.csv are checked against those two rules on every run.
- **Isolation.** Two samples that can cross, and are in flower on the same day, are at least the longer
  of their isolation distances apart, unless both are insect-pollinated and one is caged. That holds
  even if they were sown in different seasons. No two seasons share a date.
- **Ground.** No plot or cage is booked twice in a season, or is too small for its planting. No
  cage has a larger area than its plot, and plots that overlap are refused. A biennial has its plot to
  itself in both of its seasons.
- **Seeds.** No sample is sown twice, and no sowing takes any of its reserve. A sowing is the fewest
  seeds that are expected to give the needed plants in the season when it's sown, or else it's all the
  spare seed and is marked short. Its count of expected plants is right, and is at least one.
- **Tests.** Every row of a sample's tests counts toward exactly one combined test, which has all the
  seeds from the 90 days up to its date. The order of the rows makes no difference to the estimate.
- **Due dates.** On its due date a sample is below its threshold, or has too little spare seed for the
  plants that it needs, and the plan says which. Unless it's due already, neither is so on the day
  before.
- **Order.** Samples are ranked by due date, then by germination on the plan's first day, and then by
  name.
- **Waiting.** A sample that's due is tried in each of the plan's seasons, until it's sown or its spare
  seed wouldn't give one plant. It only waits if more urgent samples block every plot and cage that
  would fit it, by using them when it would need them, or by flowering close enough to cross with it.
  That goes by where the plan puts the more urgent samples. Another layout might have had room, on a
  plot that a less urgent sample now gets.
- **Nothing is overlooked.** Every sample is in the plan. One that isn't growing is called:
  - untested exactly when it has no test
  - not due exactly when it can wait for the season after the plan
  - late exactly when it's due, and isn't sown before its due date.

  The reason that's given for leaving a sample unsown is true.
- **Retests.** A sample that isn't growing is listed exactly when its latest test is too old. It's
  listed once, in order of urgency, with that test's date. A retest takes as many seeds as it can,
  up to 100, without taking the reserve or the sowing that's described above. If that's fewer than 50,
  it takes none. Taking them off a sample that isn't due leaves its due date just as it was. The table
  changes nothing that's printed above it.

Two more rules are proved only if a sample's estimate never rises with time, which is only tested:
- The due date is the very first day on which the sample is below its threshold or has too little
  spare seed.
- A tested sample is called late exactly when it's below its threshold, or has too little spare seed,
  on the day that it's sown. If it isn't sown, that's the first day of the season after the plan.

## What's only tested
These parts have tests, but no proof:
- The germination estimate that's made from the combined tests, which uses floats, and that it never
  rises. It hasn't been compared with a real bank's data.
- That the order of the rows in tests.csv makes no difference to the rest of the plan.
- Reading the tables, including their headings, a sample's own flowering days, and that no name is
  listed twice. Working out a plot's area.
- Setting the samples in growing.csv apart, so that they aren't sown again or listed with the others,
  and that a growing.csv without mistakes is accepted.
- Choosing the smallest plot and cage, sparing the cages, and moving an annual to make room.
  Schedules are also compared with a plain model.
- The printed report, including the rows of retests, reading the options, the limit of the year 9999
  for biennials, and the exit codes.

test/small_banks.py runs the built program on 1,000 small banks, and test/national.py on one with
100,000 samples. Each bank is planned as all annuals, then with biennials, and then a year later with
those growing. Both scripts check the printed plan against rules 1 to 6 in NOTES.md, and its figures,
dates and lists against a second version of the aging model, in test/model.py. Each small bank's plans,
and the large one's last, are made again with `--retest-after`, and checked against rules 8 to 10 too.
test/readme.py runs the commands on this page, and checks that they print what's shown.

Arithmetic and indexes that the compiler can't prove safe are checked at run time. So are an
estimate's range, the flowering dates and a retest's count of seeds. A failure there stops the run
before any plan is printed.

## Limits
### The estimate
- **A long steady record can hide a recent fall.** With 98% in 1990, 98% in 2020 and 90% in 2026, the
  fall is spread over 36 years, and not 6.
- **A fall between tests that are close in time only counts in part.** A sample that went from 99% to
  90% in a year may fall below its threshold well before its due date.
- **The latest combined test counts in full, however few seeds it had.** If none of five seeds
  germinated, the sample is taken to be dead, whatever its older tests said.
- **Seed counts have no margin.** They give the needed plants on average, so about half of the
  plantings will come up a few short. To add a margin, give a lower `survival`.

### The plan
- **Only season 1 is firm.** Each plan ranks the samples afresh, so next year's may change the later
  seasons even if nothing new is learned. A sample that was in time may then be late.
- **It doesn't look past its last season.** A plot stays empty rather than go to a sample that isn't
  due, even if that one will then be late in a later plan. Planning more seasons brings such samples in.
- **Plan at least two seasons when there are biennials.** One that's sown in the plan's last season
  leaves no room for a sample that the plan couldn't sow, even a more urgent one. So in a plan of one
  season, it may take the plot that such a sample needs the year after.
- **A cleverer layout may hold more,** so a sample can be late though there was a way to fit it in.
  Biennials are never moved, and nothing is moved for one, so one can be late where an annual wouldn't.
- **A hopeless planting can make a sound one late.** A short planting is given as much ground as a full
  one, even if it's expected to give one plant.
- Crops that stay in the ground for more than two seasons, and second sowings in one year, aren't
  planned.

### The tables
These slips aren't noticed, and the tables are planned as they stand:
- A row may be missing, or a file may be cut off inside its last number, so that 86 becomes 8.
- Ditto marks can hide rows. A cell that's just `"` starts a quotation, which takes in every row down
  to the next such mark.
- A year may be mistyped, such as 1020 for 2020, which can hide a fall. That's only refused if it puts
  the test after `--start`.
- A misnamed growing.csv, such as `Growing.csv` where case matters, is ignored, and its plants may be
  sown over. Last year's growing.csv is taken for this year's, since it has no dates.
- Names that look alike may not match. Turkish `ı` and `İ` don't match across case, so `Mısır` and
  `MISIR` are two species. Different hyphens make different names, so `ON-1` is another sample if a
  word processor has changed its hyphen. So do letters of different alphabets. Whatever is listed under
  both spellings counts as two things, so a cage may be booked twice, a sample sown twice into its
  reserve, or a species not kept apart from itself.

A table can't be a link to a file outside its folder. That's an unreadable file, so copy it in, and
ignore the message's advice about package.stet.

### Size and speed
A bank with 100,000 samples takes about a second. One with 500,000 samples and 2,000 plots takes about
10 seconds and 750 MB, or three minutes and 2 GB over 50 seasons. Banks with few species are the
hardest to fit in, above all on plots of mixed sizes. test/few_species.py times 13 of them, and
test/mixed_plots.py 7 more. With up to 30,000 samples and 5,000 plots, most take under 10 seconds, and
the slowest that were found took 20. Twice as many plots can take five times as long.
