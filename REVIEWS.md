# Reviews

## 2027-01-08: independent review
I read the spec, the code and its claims, and ran the built program on about 90 odd tables and
options: numbers and dates as people write them, odd names, repeated columns and rows, files cut
short, links, the last dates, and large banks with few species. I tried each gap that README.md and
NOTES.md name, and compared the waiting samples of 1,000 small banks with a search of every layout.
No guard failed.

### Bugs
All three are now fixed.
1. **Two names that print alike are taken for different things.** List the sample `A`, with 600 seeds
   and a reserve of 500, and list it again with an invisible mark (U+200E) after its name, as pasting
   can leave. The second should be refused as a repeat. The plan had two rows for `A`, of 100 seeds
   each, which takes 100 of the reserve. In the same way it booked `P1` twice in a season. And a cage
   named `-` with a no-break space after it printed as no cage, which showed two onions 2 m apart in
   the open.
2. **A large bank with few species takes minutes.** 30,000 samples of one wind-pollinated species
   with a distance of 5 m, on 2,000 plots of 4 by 4 m, took 111 s. 30,000 of three species that need
   no distance, on 5,000 plots, took 138 s. They should take seconds, as README.md's larger banks do.
3. **Columns that should be ignored can stop the run.** A samples.csv with two extra columns headed
   `notes` should be planned, since README.md says that other columns are ignored. It was refused with
   "two columns have the same name".

### For the owner to decide
Each of these was as README.md or NOTES.md described it, but could cost a sample. The owner has since
settled them all: 3, 7 and the distance in 8 are changed, and the rest stay.
1. **A sample can be late though another layout had room for it.** Onions need 100 m, and there are
   three beds at 0, 60 and 120 m. The first onion gets the middle one. It's normally moved over for a
   second onion, but not if any sample between them in urgency was turned away, even a maize that
   needs none of those beds. Then the second onion is late, and two beans that could have waited get
   the outer beds. It would be just as late without the beans. Some layout had room for a sample that
   was passed over in 2 of the 1,000 small banks. Is that "postponed in favor of a less urgent one"?
   If so, the plan could search harder, though never every layout of a large field, or could leave
   empty any plot that a waiting sample fits.
2. **The plan doesn't look past its last season.** With one plot, `--seasons 1` and three samples that
   fall due in 20 months, it leaves the plot empty and calls all three not due. A year later two are
   too late. Should spare plots go to samples that aren't due yet?
3. **The latest test counts in full, however small.** 120 of 400 seeds, and then 10 of 10 the next
   day, gives 94.7% and "not due" for four years. 360 of 400, and then 0 of 5, is dead and never sown.
   Should tests that are close in time be pooled, or small ones be flagged?
4. **A long steady record hides a recent fall.** With `sigma_years` at 100, results of 98% in 1990,
   98% in 2020 and 90% in 2026 are due in 2038. Make the first 97.5%, and they're due in 2028. Should
   the trend start from the latest of the best results?
5. **A hopeless planting can make a sound one late.** A sample with two spare seeds got the only plot,
   to grow 1 of its 100 plants, and the next sample was late. Should there be a least useful stand?
6. **Seed counts have no margin.** They give the needed plants on average, so about half of the
   plantings will come up a few short. For now, a lower `survival` adds a margin.
7. **A cage can be larger than its plot.** One of 500 m² was put on a plot of 20 m², 2 m from the
   sample that it was meant to keep out. Should a cage have to fit its plot?
8. **Some slips in the tables look like data.** An `isolation_m` of `1.500` is 1.5 m, and not 1,500.
   A tests.csv that's cut off inside its last number, so that 86 becomes 8, is planned as it stands.

## 2027-01-09: second review, after biennials and retests
I read the spec, the code and its claims, and ran the built program on about 130 odd tables and
options: line endings, headings, quotes, numbers, dates, links, growing.csv and the edges of
`--retest-after`. I also cut the example's files at every byte, and timed 499 banks of up to 100,000
samples and 5,000 plots. I followed 1,500 new small banks through four years of growing.csv with the
checks in test/printed_plan.py, and taking away the least urgent samples never changed another's
season. No guard failed.

### Bugs
Both are now fixed.
1. **A `life_cycle` heading with an invisible character makes every biennial an annual, without
   warning.** In species.csv, put a no-break space (U+00A0) or U+200E after `life_cycle`, as pasting
   can leave. Take an overdue biennial onion, a less urgent overdue bean, one plot, and
   `--start 2027-03-15 --seasons 2`. The onion should hold the plot for both seasons, as it does with
   a plain space there, or else the heading should be refused, as `area_m2` is with a no-break space.
   README.md only excuses a heading that's missing or misspelled, and this one reads correctly. The
   plan had the onion flower in 2027, and sowed the bean on its plot in 2028, against rule 5 in
   NOTES.md. The exit code was 0.
2. **One species on plots of mixed sizes takes minutes.** Plan this bank with `--start 2027-03-15`:
   - The species is `Rye,,wind,5,80,110,85,30,100,80,10,annual`, and there are no cages.
   - For N from 0 to 9,999, there's a sample `sN,Rye,5000,500,,,` and a test `sN,2024-06-01,100,80`.
   - For N from 0 to 4,999, the plot `pN` is at x = `N % 50 * 5` and y = `N // 50 * 11`. It's 4 m wide
     and `[3, 5, 10][N * N % 101 % 3]` long, in Python's terms.

   It should take seconds. It took 3 s with every plot 5 m long, and README.md's slowest case is 40 s,
   for three times as many samples on as many plots. It took 7 min 42 s, and 30 s on just the first
   2,000 plots. With those lengths drawn at random it took 149 s, and 3 of the 499 timed banks were
   stopped at 150 s.

### For the owner to decide
The owner has since had 1, 2 and the headings in 3 changed, and the rest stay. The beans here need 60
plants at 90% survival, and have a sigma of 25, a threshold of 85 and a reserve of 500. The plans start
on 2027-03-15.
1. **A retest of a few seeds can write off a sound sample.** A bean with 581 seeds, and 90 of 100 in
   2020, is at 83.9%. It's given a full sowing of 80 seeds, and a retest of 1. Enter the result and
   plan again, as README.md says. If that seed germinated, the sample is at 49.8%, and its planting is
   short. If it didn't, the sample is dead, and isn't sown or listed for a retest. Should there be a
   smallest useful retest, below which Seeds is 0?
2. **A retest can take all the seed that could regrow a healthy sample.** A bean with 600 seeds, and 98
   of 100 in 2020, isn't due until 2045. Its retest is the usual 100, with no warning. After a result
   of 96 it's too late, with "no seed above the reserve", and can never be sown. Should a retest leave
   enough for a full stand?
3. **A slip in a name can hide the biennials.** The heading `life cycle` or `lifecycle` gives the same
   plan as in bug 1. A file named `Growing.csv`, where case matters, is ignored, and a bean was sown
   over the onion that it listed. Should near misses be refused?
4. **A biennial can be late where an annual would be in time.** Two onions need 100 m, and there are
   beds at 60, 0 and 120 m, listed in that order. As annuals, both are sown in time on the outer beds.
   As biennials, the first keeps the middle one, and the second is a year late. Should a biennial
   that isn't yet sown be moved too?
5. **Whole rows can go missing unnoticed.** README.md only warns of a cut inside the last number. A
   tests.csv that lost its last row, 70 of 100 in 2026, took a bean from overdue to due in 2045. And a
   ditto mark (`"`) in a notes column on two rows is read as one quoted cell, which hides the second
   row and any between. In growing.csv, that had a growing onion sown again. Should the plan say how
   many rows it read from each file?

## 2027-01-09: third review, where the second didn't look
The code hasn't changed since the second review, so its two bugs are still open. I read the spec, the
code and its claims, and ran the built program on about 200 odd tables, on odd folder names and links,
and 500 times while two of its files were being replaced. I timed 221 large banks along other lines:
up to 7,000 seasons, 20,000 plots, 2,000 cages and 15,000 species. The slowest took 56 s, for
500,000 samples over 50 seasons. In 10,000 small banks, the plan was the same after shuffling the
species, samples and tests, turning and shifting the field, or adding a plot and a cage that nothing
could use. I also carried out season 1 of each, and compared the next year's plan with the first. No
guard failed.

### Bugs
I found one, and it's small. The owner has since kept it as a limit, which README.md gives.
1. **Turkish names don't match across case.** With the species `Mısır` (maize), a sample whose species
   is `MISIR` should be planned, since NOTES.md says that names match whatever their case, as `Maïs`
   and `MAÏS` do. It was refused with `there's no species "MISIR"`, and so was `incir` for `İncir`. If
   species.csv has both `Mısır` and `MISIR`, the second should be refused as a repeat. They were taken
   for two species, and a sample of each flowered on the same days 2 m apart, where 300 m is needed.

### For the owner to decide
The owner has since had 2 changed, and README.md gives the rest as limits. The beans here have a sigma
of 25, a threshold of 85 and plenty of seed. The plans start on 2027-03-15.
1. **A sudden fall is mostly discounted, and neither README.md nor NOTES.md says so.** A bean has 99 of
   100 on 2026-03-01, and 90 of 100 on 2027-03-01, as after a broken seal. At that rate it's below its
   threshold in May 2027, and at 58% by the next season. The plan has it due on 2028-11-02, and with
   `--seasons 1` calls it not due. Its latest test is recent, so it isn't listed for a retest. A
   comment in the code says that tests which are close in time are meant to count for little against
   the species' rate, but README.md only says "faster if its own tests say so". Should such a fall
   count in full, or be flagged?
2. **Half of a flowering time is accepted.** Maize flowers on days 110 to 130, and needs 300 m. A late
   sample with `flowers_from` 128 and a blank `flowers_to` is taken to flower for three days. It was
   sown 2 m from a maize that starts on day 131. With `flowers_to` 148, the two were kept apart. Should
   a sample have to give both days or neither?
3. **A slip in an old test's year can hide a fall.** A bean with 99 of 100 on 2020-03-01, and 89 on
   2026-03-01, is due on 2027-05-20. Mistype the first year as 1020 or 0202, and it's due on
   2030-12-03, with no warning. Should a test from before 1900, say, be a mistake?
4. **Only season 1 is firm, even if nothing new is learned.** Overdue samples are ranked afresh each
   year. Take one plot, beans with 79 and 80 of 100, and a biennial onion with 85 and a sigma of 4, all
   tested on 2026-06-01. The second bean is planned for 2028, but a year later the onion has passed it,
   and it's planned for 2030. In 10 of the 10,000 small banks, a sample that wasn't late in the first
   plan was late in the next. Should README.md warn of that, or each season be ranked by its own day?
5. **Hyphens that print alike make different names.** Word processors leave U+2010 and U+2011. With
   `Cage-1` listed twice, once with U+2011, that cage was given to two onions in one season. In the
   same way a sample `ON-1`, with 80 spare seeds, was sown twice, which takes 80 of its reserve. Should
   the kinds of hyphen match, as the kinds of space do?
6. **A table can't be a link to a file outside the folder,** such as one species.csv that several
   years' folders share. The run stops with exit code 2, and advice about package.stet that a curator
   can't act on. Should such links be followed, or README.md say that they aren't?
