# Notes

## Open questions about the spec
- **What does a weight prescribe?** We take it as relative: a site's chance of being a main site is in proportion to its weight, and the chances add up to the sample size. A chance that would pass 1 is held at 1, and the others share the rest. Weights that are already chances, and add up to the sample size, stay as they are.
- **Which score?** The spec names none. We use Stevens and Olsen's (2004), which goes with this way of sampling.
- **What if there are too few candidates for the reserves?** We refuse the draw, rather than return fewer reserves than were asked for.

## Rules that must always hold
1. I get exactly the number of sites that I asked for, and no site twice, even when coordinates coincide.
2. I'm never sent to a site with zero weight.
3. Each site has the chance that its weight prescribes, however many reserves I ask for.
4. The sites don't clump: each quadrant gets its share, and coverage stays even if I stop early or add reserves in order.
5. An inaccessible site is replaced by the next unused reserve, and the rest of my sample stays put.
6. The score tells me truly how evenly my current sites represent the candidates.
7. The same candidates and random numbers give me the same sample.

## Other rules
- Chances are whole multiples of 2^-52. A positive weight gets at least that, however small it is, so equal weights can differ in the last digits of their chances.
- A candidate with zero weight affects neither the quadrants nor the score, but its coordinates still have to be finite.
- Each quadrant is trimmed to the square around its own candidates, from their lowest x and y, before it's divided. Candidates that coincide are put in a random order.
- The next reserve is the next in the list, wherever it is, and not the nearest to the site that it replaces.
- A reserve's `chance` is the one that it had of being a main site. Chances aren't adjusted after a replacement, and the score goes on using the original ones.
- In the score, a candidate that's equally near several sites is shared equally among them. Distances tie only if they're exactly equal as floats.
- Coordinates that are less than about 1e-458 of the map's largest are rounded, so candidates there can count as coinciding.
- Reordering the candidates can change which sample a seed gives, but not the chances.
