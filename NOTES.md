# Notes

## Rules that must always hold
An ordinary sample counts as one stratum. Rules 1 to 4 hold within each stratum, and 5 to 8 for a whole survey too.

1. Each stratum always has exactly the number of sites that I asked for, whatever I replace. They're all its own, none has zero weight, and none comes twice, even when coordinates coincide.
2. Every plot that I keep starts as a main site, with a chance of exactly 1, whatever the random numbers. Each other site has the chance that its weight prescribes, out of the sites that are left, however many reserves I ask for. A kept plot with zero weight is refused, and so are kept plots that leave no site for the other candidates with weight.
3. The sites are spread: each quadrant gets the share that its chances add up to, rounded up or down, and coverage stays even if I stop early among the original sites, or add reserves in order to the whole sample. An early stop that includes replacements can clump. So can kept plots, and new sites aren't kept away from them.
4. An inaccessible site is replaced by its own stratum's next unused reserve, never another's, and the rest of my sites stay put.
5. The score tells me truly how evenly my current sites share the candidates' chances. It can only be compared between samples with the same candidates and chances. Sites that are equally near a candidate on a regular grid share it equally, whatever the grid's unit and origin, so long as its spacing is at least a ten-millionth of its largest coordinate.
6. The same candidates, kept plots and random numbers give me the same sites, reserves and chances, in this version and every later one. The order of the kept plots doesn't matter, and keeping none gives exactly the answers of a plain draw.
7. I'm never given a site or a reserve with a coordinate below -1e15 or above 1e15.
8. A refused draw uses no random numbers, and a refused replacement changes nothing.
9. Each stratum gets what an ordinary draw would give from the next random numbers, keeping its own kept plots, if the other strata's candidates had zero weight. Changing one's size, reserves or kept plots moves no other's sites or reserves.
10. Wherever I stop in a survey's visiting order, each stratum has had its share, rounded up or down, counting any places that I skipped.
11. No analysis weight is below 1, and a stratum's add up to its number of candidates with weight, apart from rounding. A replacement changes no other stratum's.
12. Where my estimated mean is right on average with nothing lost, losing plots at random leaves it about right, unless a lightly weighted area gets only a few sites.

## Other rules
- Chances are whole multiples of 2^-52. A positive weight gets at least that, however small it is, so a chance can be off by about that much for each candidate, and equal weights can get chances that differ by as much. Reserves with the smallest chance come in an order that ignores their weights.
- The lightest of the other candidates pay for that smallest chance, since keeping what seeds give matters more than chances that small. With a million weights of 1e-300, one of 1 and three of 1e-10, in a sample of one, two of the three get just 2^-52, and all three can lose their place at the head of the reserves.
- The score and the analysis weights start from the chances as they're reported. So a candidate with a tiny weight is still counted in full: with weights of 1, 1 and 1e-300 in a sample of two, one site's chance is 2^-52 short of 1, and that site stands for 2.
- A candidate with zero weight affects neither the quadrants nor the score.
- If a candidate's coordinates and its weight are both bad, the error is `bad_coordinates`. The limit of 1e15 doesn't apply to a weight that's negative or isn't a number, so those give `bad_weight`.
- Each quadrant is trimmed to the square around its own candidates, from their lowest x and y, before it's divided. Candidates that coincide are put in a random order.
- Reordering the candidates can change which sample a seed gives, but not the chances, apart from their rounding to 2^-52.
- A draw that keeps plots gives the sample that one huge weight for all of them would. So where candidates coincide, keeping a plot that was certain anyway can change which sample a seed gives.
