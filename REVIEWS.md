# Reviews

## 2027-01-07, after kept plots
**No bug was found.**

### What was tried
All of it ran through callers that aren't committed.
- README.md's three examples, in a new project that added the package, the demo, and the ticket's draws and refusals.
- 8,000 random samples and surveys, with kept plots and replacements, against a model in exact fractions. The chances, scores and analysis weights all agreed. They had decimal grids, rings, coinciding points, -0, coordinates from 5e-324 to 1e15, weights from 5e-324 to 1.7e308, and odd names for strata.
- The same draws with one argument changed. Reversing the kept plots or halving the reserves moved no site, and changing one stratum's size and kept plots moved no other's.
- 20,000 inputs with no kept plots, against the version before they came in (7121e19). The answers and refusals were identical.
- How often each candidate was drawn over 120,000 seeds, with unequal weights and two kept plots. That matched the chances, and so did the first one and three sites of 20,000 of them.
- The largest and smallest integers as sizes, reserves and indexes, and two faults at once. Each got the refusal that README.md gives.
- Sixteen draws from a million candidates, including one spot, a diagonal, a lake with its shore and 100,000 kept plots. The slowest draw took 2.3 s and the slowest score 5 s. 20,000 replacements among 100,000 sites took 2 s.

### For the owner to decide
Each of these follows the written rules, but could hurt a user. The field and the park are those of the ticket on kept plots. The grid is 20 by 20, with candidate i at x = i % 20 and y = i / 20, rounded down. The seed is 1 unless one is given.
1. **Kept plots can't fill a sample or a stratum.** Keeping 0 and 5 in the park, whose marsh has a size of 2, refuses the whole survey. So does keeping 0 and 12 in the field with a size of 2. The ticket names no such refusal, and fake huge weights are accepted there. Keeping a plot with zero weight is refused too. Both are open questions in NOTES.md.
2. **Clumped kept plots make the score look better.** On the grid with a size of 21, keeping 0 to 19 puts 20 sites along one edge and leaves one site to stand for 380 plots. That scores 0.006, where the well-spread draw that keeps none scores 0.072. Each kept plot collects its own chance of 1, so scores with different kept plots can't be compared. README.md says only that lower is better.
3. **The estimate covers candidates that had almost no chance.** Give the grid's eastern half a weight of 1e-6, and draw 20. The analysis weights add up to all 400 plots, but the estimated mean of x is 4.4, where the truth is 9.5. README.md's warning names only inaccessible plots and those with zero weight.
4. **A wrong list of kept plots goes unnoticed when a survey is picked up.** In the field with a size of 5, keeping 0 and 12 gives 16, 0, 12, 1 and 9. If 12 was lost and is left off the list, the sites are 18, 0, 7, 11 and 8. README.md warns of this, but a sample can't be saved or checked against an earlier one.
5. **A missing position of -9999 is visited.** With the field's candidate 19 at (-9999, -9999), a size of 5 and seed 0, it's a main site. README.md says so.
6. **The smallest chances upset the reserves a little more than NOTES.md says.** In its example of a million weights of 1e-300, one of 1 and three of 1e-10, it says that two of the three lose their place at the head of the reserves. The third can too: with the million on a grid 1,000 wide and the other four at (1, 1), the first three reserves all had a weight of 1e-300.
