# Reviews

## 2027-01-07, after kept plots
**No bug was found.**

### What was tried
All of it ran through callers that aren't committed.
- README.md's three examples, in a new project that added the package, the demo, and the ticket's draws and refusals.
- 8,000 random samples and surveys, with kept plots and replacements, against a model in exact fractions. The chances, scores and analysis weights all agreed. They had decimal grids, rings, coinciding points, -0, coordinates from 5e-324 to 1e15, weights from 5e-324 to 1.7e308, and odd names for strata.
- The same draws with one argument changed. Reversing the kept plots or halving the reserves moved no site, and changing one stratum's size and kept plots moved no other's.
- 20,000 inputs with no kept plots, against the version before they came in (7121e19). The answers and refusals were identical.
- How often each candidate was drawn over 120,000 seeds, with unequal weights and two kept plots. That matched the chances, and so did the first one and three sites of 20,000 of them.
- The largest and smallest integers as sizes, reserves and indexes, and two faults at once. Each got the refusal that README.md gives.
- Sixteen draws from a million candidates, including one spot, a diagonal, a lake with its shore and 100,000 kept plots. The slowest draw took 2.3 s and the slowest score 5 s. 20,000 replacements among 100,000 sites took 2 s.

### For the owner to decide
Each of these follows the written rules, but could hurt a user. The field and the park are those of the ticket on kept plots. The grid is 20 by 20, with candidate i at x = i % 20 and y = i / 20, rounded down. The seed is 1 unless one is given.
1. **Kept plots can't fill a sample or a stratum.** Keeping 0 and 5 in the park, whose marsh has a size of 2, refuses the whole survey. So does keeping 0 and 12 in the field with a size of 2. The ticket names no such refusal, and fake huge weights are accepted there. Keeping a plot with zero weight is refused too. Both are open questions in NOTES.md.
2. **Clumped kept plots make the score look better.** On the grid with a size of 21, keeping 0 to 19 puts 20 sites along one edge and leaves one site to stand for 380 plots. That scores 0.006, where the well-spread draw that keeps none scores 0.072. Each kept plot collects its own chance of 1, so scores with different kept plots can't be compared. README.md says only that lower is better.
3. **The estimate covers candidates that had almost no chance.** Give the grid's eastern half a weight of 1e-6, and draw 20. The analysis weights add up to all 400 plots, but the estimated mean of x is 4.4, where the truth is 9.5. README.md's warning names only inaccessible plots and those with zero weight.
4. **A wrong list of kept plots goes unnoticed when a survey is picked up.** In the field with a size of 5, keeping 0 and 12 gives 16, 0, 12, 1 and 9. If 12 was lost and is left off the list, the sites are 18, 0, 7, 11 and 8. README.md warns of this, but a sample can't be saved or checked against an earlier one.
5. **A missing position of -9999 is visited.** With the field's candidate 19 at (-9999, -9999), a size of 5 and seed 0, it's a main site. README.md says so.
6. **The smallest chances upset the reserves a little more than NOTES.md says.** In its example of a million weights of 1e-300, one of 1 and three of 1e-10, it says that two of the three lose their place at the head of the reserves. The third can too: with the million on a grid 1,000 wide and the other four at (1, 1), the first three reserves all had a weight of 1e-300.

## 2027-01-07, a second look: spread, estimates and other builds
**No bug was found.** The review above checked the answers against the rules. This one measured how good the samples and estimates are.

### What was tried
All of it ran through callers that aren't committed.
- Stopping early and adding reserves, against simple random samples, on 12 maps: scattered, a diagonal, a river, a ring, transects, clusters, a hexagonal grid, an L, a spiral and three with unequal weights. The sizes were 5 to 48, with stops from 2 to 90 sites. The mean score was always better, except for the first two sites on the L.
- Stopping early after replacements, new sites beside kept plots, and README.md's estimated mean against a known one, over thousands of seeds. See the points below.
- A grid listed twice. In 2,000 draws of 100 sites and 20 reserves, no spot had two sites, or a site and a reserve.
- 200 surveys with kept plots and a replacement, in an optimized build, a development build, JavaScript, WebAssembly and concurrent tasks. The sites, reserves, scores and analysis weights were identical to the bit. A caller's own test drew from 100,000 candidates in under 2 s.
- Random numbers of 1, -0.5 and NaN, which panic as README.md says, and -0, which is accepted.
- Grids of one and ten million, with every candidate a site or a reserve. The slowest draw took 4 s and the slowest score 19 s. A million candidates whose weights fall away from a point, a road or a ring took under a second for each.

### For the owner to decide
Each of these follows the written rules, but could hurt a user. In a grid that's n wide, candidate i is at x = i % n and y = i / n, rounded down. Seeds are for README.md's generator.
1. **A crew that stops early gets replacements beside sites that it has already visited.** The first reserve tends to be near the first site, the second near the second, and so on.
   - On a 100 by 100 grid, with a size of 400 and seed 1, the first three sites are (18, 57), (99, 43) and (87, 63). If the next three are inaccessible, their replacements are (16, 62), (90, 38) and (85, 68). So six visits cover three places.
   - With that size, a quarter of plots lost at random and a stop after 10 sites, the closest two are 4.8 apart on average. That's 12.7 with none lost, and 7.6 in a simple random sample. The effect fades as more of the sample is visited.
   - Likewise, if the first site's area is flooded, its replacement probably is too. With a size of 100, it's within 15 of that site in 80% of draws.
   - README.md says without exception that an early stop is well spread. I didn't count this as a bug, since the visited sites still beat a random sample's score on average (0.22 against 0.31), and rule 7 in NOTES.md fixes the order of the reserves.
2. **Replacements bias the estimated mean where some chances are above a half, even if plots are lost purely at random.** On a 20 by 20 grid, give the eastern half a weight of 3, draw 200 with 200 reserves, and lose each plot with a chance of a quarter. The estimated mean of x averages 8.9, where the truth is 9.5, and it was too low for 4,987 of 5,000 seeds. With a weight of 10 it averages 8.4, but 9.5 if none is lost or the size is 100. A small stratum could easily be sampled this densely. README.md warns only of inaccessible plots that differ from the rest.
3. **A small sample with very unequal weights gives a biased mean too.** On that grid, with an eastern weight of 30, a size of 12 and nothing lost, the estimate averages 12.0. With a weight of 10 it's 10.0, and with 2 it's 9.5. This is a milder and likelier form of point 3 in the review above.
4. **New sites don't keep away from kept plots.** On a 20 by 20 grid with equal weights, keep an earlier draw of 10 in a new one of 20. Then 18% of the new sites touch a kept plot at a side or a corner, just as if they were picked at random. The score averages 0.28, against 0.10 with none kept, so by README.md's figures it looks like a simple random sample.
5. **README.md doesn't say how many random numbers a draw needs.** It's about 1.8 for each scattered candidate, whatever the size: 184,457 to draw 12 from 100,000. Someone who supplies a fixed list of numbers could run out.
6. **README.md's slow scores can take over a minute.** With 30,000 sites among 500,000 candidates on a diagonal road, and 500,000 more with a weight of 1e-9 about 100 road lengths to one side, a score took 63 s. README.md names this kind of map, but gives a time only for 1,000 sites.
