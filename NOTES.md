# Notes

## Open questions about the spec
- Is rule 17's exception acceptable? The owner asked for that rule without one, but it can't hold with the prescribed weights and today's reserves. On a 20 by 20 grid with an eastern weight of 30 and a size of 31, the estimated mean of x averages 9.5 with nothing lost, and 10.1 with a random quarter replaced. The west gets one site, and ends with none in 18% of draws. For now the weights are as prescribed, and README.md advises a stratum for such an area.

## Rules that must always hold
1. I get exactly the number of sites that I asked for, and no site twice, even when coordinates coincide.
2. I'm never sent to a site with zero weight.
3. A kept plot has a chance of exactly 1. Each other site has the chance that its weight prescribes, out of the sites that are left, however many reserves I ask for.
4. The sites are spread: each quadrant gets the share that its chances add up to, rounded up or down, and coverage stays even if I stop early among the original sites, or add reserves in order to the whole sample. An early stop that includes replacements can clump. So can kept plots, and new sites aren't kept away from them.
5. An inaccessible site is replaced by the next unused reserve, and the rest of my sample stays put.
6. The score tells me truly how evenly my current sites share the candidates' chances. It can only be compared between samples with the same candidates and chances.
7. The same candidates, kept plots and random numbers give me the same sample, in whatever order I list the kept plots. Every draw that's accepted gives the same sites, reserves and chances as it did in earlier versions.
8. I'm never given a site or a reserve with a coordinate below -1e15 or above 1e15.
9. Sites that are equally near a candidate on a regular grid share it equally, whatever the grid's unit and origin, so long as its spacing is at least a ten-millionth of its largest coordinate.
10. Each stratum always has exactly its requested number of different sites, all its own and none with zero weight, whatever I replace.
11. Wherever I stop in a survey's visiting order, each stratum has had its share, rounded up or down, counting any places that I skipped.
12. No analysis weight is below 1, and a stratum's add up to its number of candidates with weight, apart from rounding. A replacement changes no other stratum's. An ordinary sample counts as one stratum.
13. Each stratum gets what an ordinary draw would give from the next random numbers, keeping its own kept plots, if the other strata's candidates had zero weight. So rules 1 to 5 hold within each stratum, and changing one's size, reserves or kept plots moves no other's sites or reserves. Rules 6 to 9 hold for the whole survey too.
14. A refused draw uses no random numbers, and a refused replacement changes nothing. A stratum never borrows another's reserves.
15. In any sample or survey that I'm given, every plot that I kept starts as a main site, whatever the random numbers. A kept plot with zero weight is refused, and so are kept plots that leave no site for the other candidates with weight.
16. Keeping no plots gives exactly the answers of a plain draw, and programs that were written before plots could be kept work unchanged. Only their analysis weights after a replacement differ.
17. Where my estimated mean is right on average with nothing lost, losing plots at random leaves it about right, unless a lightly weighted area gets only a few sites.

## Other rules
- Weights are relative, and chances are capped at 1. Weights that are already chances, and add up to the sample size, stay as they are.
- The score is Stevens and Olsen's (2004).
- A draw with too few candidates for its reserves is refused, and doesn't return fewer.
- Chances are whole multiples of 2^-52. A positive weight gets at least that, however small it is, so a chance can be off by about that much for each candidate, and equal weights can get chances that differ by as much. Reserves with the smallest chance come in an order that ignores their weights.
- The lightest of the other candidates pay for that smallest chance, since keeping what seeds give matters more than chances that small. With a million weights of 1e-300, one of 1 and three of 1e-10, in a sample of one, two of the three get just 2^-52, and lose their place at the head of the reserves.
- A candidate with zero weight affects neither the quadrants nor the score, but its coordinates still have to be finite.
- A refusal names the first bad candidate in the list. If its coordinates and its weight are both bad, the error is `bad_coordinates`. The limit of 1e15 doesn't apply to a weight that's negative or isn't a number, so those give `bad_weight`.
- Each quadrant is trimmed to the square around its own candidates, from their lowest x and y, before it's divided. Candidates that coincide are put in a random order.
- The next reserve is the next in the list, wherever it is, and not the nearest to the site that it replaces.
- A reserve's `chance` is the one that it had of being a main site. Reported chances aren't adjusted after a replacement, and the score goes on using them. Only the analysis weights use adjusted ones.
- In the score, a site ties with a candidate's nearest if it's further by no more than one part in a million of the nearest distance, and the tied sites share the candidate equally. README.md has the details.
- Reordering the candidates can change which sample a seed gives, but not the chances, apart from their rounding to 2^-52.
- `survey_chances` accepts any number of reserves, even a negative one, since it ignores them.
- Analysis weights start from the chances as they're reported, in multiples of 2^-52. So a candidate with a tiny weight is still counted in full: with weights of 1, 1 and 1e-300 in a sample of two, one site's chance is 2^-52 short of 1, and that site stands for 2.
- A draw that keeps plots gives the sample that one huge weight for all of them would. So where candidates coincide, keeping a plot that was certain anyway can change which sample a seed gives.
