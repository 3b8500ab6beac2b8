# Reviews

## 2027-01-08: independent review
I read the spec, the code and its claims, and ran the built program on about 90 odd tables and
options: numbers and dates as people write them, odd names, repeated columns and rows, files cut
short, links, the last dates, and large banks with few species. I tried each gap that README.md and
NOTES.md name, and compared the waiting samples of 1,000 small banks with a search of every layout.
No guard failed.

### Bugs
All three are now fixed.
1. **Two names that print alike are taken for different things.** List the sample `A`, with 600 seeds
   and a reserve of 500, and list it again with an invisible mark (U+200E) after its name, as pasting
   can leave. The second should be refused as a repeat. The plan had two rows for `A`, of 100 seeds
   each, which takes 100 of the reserve. In the same way it booked `P1` twice in a season. And a cage
   named `-` with a no-break space after it printed as no cage, which showed two onions 2 m apart in
   the open.
2. **A large bank with few species takes minutes.** 30,000 samples of one wind-pollinated species
   with a distance of 5 m, on 2,000 plots of 4 by 4 m, took 111 s. 30,000 of three species that need
   no distance, on 5,000 plots, took 138 s. They should take seconds, as README.md's larger banks do.
3. **Columns that should be ignored can stop the run.** A samples.csv with two extra columns headed
   `notes` should be planned, since README.md says that other columns are ignored. It was refused with
   "two columns have the same name".

### For the owner to decide
Each of these was as README.md or NOTES.md described it, but could cost a sample. The owner has since
settled them all: 3, 7 and the distance in 8 are changed, and the rest stay.
1. **A sample can be late though another layout had room for it.** Onions need 100 m, and there are
   three beds at 0, 60 and 120 m. The first onion gets the middle one. It's normally moved over for a
   second onion, but not if any sample between them in urgency was turned away, even a maize that
   needs none of those beds. Then the second onion is late, and two beans that could have waited get
   the outer beds. It would be just as late without the beans. Some layout had room for a sample that
   was passed over in 2 of the 1,000 small banks. Is that "postponed in favor of a less urgent one"?
   If so, the plan could search harder, though never every layout of a large field, or could leave
   empty any plot that a waiting sample fits.
2. **The plan doesn't look past its last season.** With one plot, `--seasons 1` and three samples that
   fall due in 20 months, it leaves the plot empty and calls all three not due. A year later two are
   too late. Should spare plots go to samples that aren't due yet?
3. **The latest test counts in full, however small.** 120 of 400 seeds, and then 10 of 10 the next
   day, gives 94.7% and "not due" for four years. 360 of 400, and then 0 of 5, is dead and never sown.
   Should tests that are close in time be pooled, or small ones be flagged?
4. **A long steady record hides a recent fall.** With `sigma_years` at 100, results of 98% in 1990,
   98% in 2020 and 90% in 2026 are due in 2038. Make the first 97.5%, and they're due in 2028. Should
   the trend start from the latest of the best results?
5. **A hopeless planting can make a sound one late.** A sample with two spare seeds got the only plot,
   to grow 1 of its 100 plants, and the next sample was late. Should there be a least useful stand?
6. **Seed counts have no margin.** They give the needed plants on average, so about half of the
   plantings will come up a few short. For now, a lower `survival` adds a margin.
7. **A cage can be larger than its plot.** One of 500 m² was put on a plot of 20 m², 2 m from the
   sample that it was meant to keep out. Should a cage have to fit its plot?
8. **Some slips in the tables look like data.** An `isolation_m` of `1.500` is 1.5 m, and not 1,500.
   A tests.csv that's cut off inside its last number, so that 86 becomes 8, is planned as it stands.
