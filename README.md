# sitesample
A Stet package that chooses field sites at random, spread across a map without clumping, each with the chance that you prescribe. It gives you main sites in a visiting order, reserves for those that turn out to be inaccessible, and a score for how evenly the sites represent the candidates. A survey can be in strata, each with its own size and reserves, and each site gets a weight for the analysis. A new draw can keep your long-term plots.

It divides the map into nested quadrants, shuffles them at every level, and samples at even steps along the resulting line. This is a form of Stevens and Olsen's generalized random tessellation stratified (GRTS) design.

## Using it
Add this folder to your project with `stet add PATH field/sitesample`, and then:

```stet
import field/sitesample { Candidate }
import random

fn main() {
  // A 20 by 20 grid of plots. Those in the east are twice as likely to be chosen.
  candidates = List.filled_by(400, at => {
    Candidate { x: F64(at % 20), y: F64(at / 20), weight: if at % 20 < 10 { 1.0 } else { 2.0 } }
  })

  var rng = random.new(2027)  // Use a fresh seed for each survey, and keep it.
  var sample = sitesample.draw(candidates, size: 12, reserves: 4, () => rng.float())
  for site in sample.sites { Console.print("Visit plot {site.index} at {site.x}, {site.y}") }

  flooded = sample.sites[3]
  replacement = sample.replace(flooded.index)
  Console.print("Plot {replacement.index} replaces plot {flooded.index}")
  Console.print("Score: {sample.score().to_fixed(3)}")
}
```

demo/main.stet plans a survey of a lake, and prints its map.

| Name | What it is |
|-|-|
| `Candidate { x, y, weight }` | A place that could be sampled. The weight is relative, and is 1 if you leave it out. Use flat coordinates in one unit, so project latitudes and longitudes first. |
| `draw(candidates, size, reserves, next_random)` | Draws a `Sample`. `next_random` returns uniform random numbers, at least 0 and less than 1. |
| `sample.sites` | The sites to visit, in order. If you stop early, those that you've visited are still well spread, unless they include replacements (see below). |
| `sample.reserves` | The unused reserves, in order. They fill the gaps in the whole sample, and the first ones lie near the first sites. |
| `Site { index, x, y, chance }` | A chosen candidate, with its position in your list and the chance that it had of being a main site. |
| `sample.replace(index)` | Puts the next unused reserve in the place of that candidate, and returns it. The old site moves to `sample.inaccessible`. |
| `sample.score()` | How evenly the current sites represent the candidates. Lower is better, between samples with the same candidates and chances. |
| `sample.analysis_weights()` | How many candidates each current site stands for, in order. The sample counts as one stratum (see below). |
| `inclusion_chances(candidates, size)` | Each candidate's chance of being a main site, without drawing. |

**Chances** are in proportion to the weights, and add up to `size`. A site whose chance would pass 1 is always chosen, and the others share the rest. Reserves don't affect them. Very unequal weights can bias an estimated mean (see Surveys in strata).

**If you may stop early, leave the replacements until last.** A replacement takes the lost site's place in the list, but the first reserves lie near the first sites, so it tends to send you back to ground that you've covered. Skip it until you've tried all the original sites. Take a 100 by 100 grid with a size of 400, lose a random quarter, and stop after 10 sites. With replacements visited in their places, the closest two average about 4.7 apart, against 12.5 with none lost and 7.5 in a simple random sample. Leaving them until last gives 12.3.

**To pick a survey up later,** draw again with the same candidates, size, kept plots and seed, and repeat your replacements in order. If you've run out of reserves, ask for more: the main sites and the earlier reserves stay the same.

**The score** gives each candidate's chance to its nearest site, and is the mean squared difference between what a site collects and 1. So 0 is the best. On evenly scattered candidates with equal weights and no kept plots, expect about 0.13 from a fresh draw, where a simple random sample gets about 0.3.

**Scores can only be compared between samples with the same candidates and chances.** A kept plot collects its own chance of 1 wherever it is, so clumped kept plots flatter the score. On a 20 by 20 grid with a size of 21 and seed 1, keeping the 20 plots along the southern edge scores 0.006, while the well-spread draw that keeps none scores 0.072.

**Ties.** A site ties with a candidate's nearest site if it's further by no more than one part in a million of that nearest distance, and the tied sites share the candidate equally. Each site is measured against the nearest alone, so ties don't chain. A candidate at a site's own spot is shared only among the sites at exactly that spot. Rounding may decide a distance that falls right on the limit. So a regular grid can have any unit and origin, so long as its spacing is at least a ten-millionth of its largest coordinate.

**Missing positions.** A candidate with positive weight needs an x and a y from -1e15 to 1e15, so a marker such as -3.4e38 is refused, with `bad_coordinates` and the candidate's index. A marker inside the limit, such as -9999, is taken as a real place. To leave a candidate out without renumbering the rest, give it a weight of 0, and it may then have any finite coordinates.

**Failures.** `draw` and `inclusion_chances` fail with a `DrawError` for a coordinate or weight that isn't finite, a coordinate beyond that limit, a negative weight, a size below 1, negative reserves, or more sites and reserves than there are candidates with weight. `replace` fails with a `ReplaceError` if that candidate isn't one of the sites to visit, or no reserves are left. A random number outside its range panics.

**Speed.** With a million candidates, a draw takes about a second, and so does a score. A score is slower if many different positions are each about equally far from all the sites, as in the middle of a ring of them, or a million times further away than the sites are from each other. With 1,000 sites, that takes up to about 13 s. The same goes for positions that are that far from a large, tight cluster of sites.

## Surveys in strata
Weights only set how many sites a habitat gets on average. To fix that number, make it a stratum.

```stet
import field/sitesample { StratumPlan, SurveyCandidate, SurveySite }
import random

// This stands in for what the crew counts at a site.
fn frogs_at(site: SurveySite) -> F64 { if site.x < 2.0 { 30.0 + site.y } else { site.y / 4.0 } }

fn main() {
  // A 20 by 20 grid of plots, with a strip of marsh along its western edge.
  candidates = List.filled_by(400, at => {
    stratum = if at % 20 < 2 { "marsh" } else { "forest" }
    SurveyCandidate { stratum, x: F64(at % 20), y: F64(at / 20) }
  })

  plan = [
    StratumPlan { name: "forest", size: 35, reserves: 6 },
    StratumPlan { name: "marsh", size: 5, reserves: 3 },
  ]

  var rng = random.new(2027)  // Use a fresh seed for each survey, and keep it.
  var survey = sitesample.draw_survey(candidates, plan, () => rng.float())
  for site in survey.sites { Console.print("Visit plot {site.index}, in the {site.stratum}") }

  flooded = survey.strata[1].sites[0]
  replacement = survey.replace(flooded.index)
  Console.print("Plot {replacement.index} replaces plot {flooded.index}")
  for stratum in survey.strata { Console.print("{stratum.name}: {stratum.score().to_fixed(3)}") }

  // Ask for the weights after the last replacement.
  weights = survey.analysis_weights()
  var frogs = 0.0
  for place, site in survey.sites { frogs += weights[place] * frogs_at(site) }
  Console.print("Estimated mean: {(frogs / weights.sum()).to_fixed(1)} frogs a plot")
}
```

**This estimate takes inaccessible places to be like the rest of their stratum.** The sites that you reached stand for them too. If flooded plots have more frogs than dry ones, the mean is too low, and more reserves won't mend that. It says nothing about candidates with zero weight.

**Very unequal weights bias the mean of a small sample or stratum, even with nothing lost.** A lightly weighted area may get no site, and then sites elsewhere stand for it. On a 20 by 20 grid whose eastern half has a weight of 30, a sample of 12 estimates the mean of x at about 12.1 on average, for a true 9.5. With an eastern weight of 1e-6 and a size of 20, it's 4.5. Random losses can also take an area's only sites: with a weight of 30 and a size of 31, the west gets one, and the average goes from 9.5 to 10.1 when a quarter are replaced. **Make a lightly weighted area a stratum of its own,** which brings all of these back to 9.5.

| Name | What it is |
|-|-|
| `SurveyCandidate { stratum, x, y, weight }` | A candidate, and the name of its stratum. Names are any text, compared exactly. With a weight of 0, the name needn't be in the plan. |
| `StratumPlan { name, size, reserves }` | One entry of the plan. |
| `draw_survey(candidates, plan, next_random)` | Draws a `Survey`. |
| `survey.sites` | All the sites to visit, in one order that keeps each stratum's own. |
| `survey.strata` | A `Stratum` for each entry of the plan, with its `name`, its `sites` and its unused `reserves`. |
| `SurveySite { stratum, index, x, y, chance }` | A chosen candidate, with its position in your whole list. |
| `survey.replace(index)` | Puts that stratum's next unused reserve in the site's place in both orders, and returns it. The old site moves to `survey.inaccessible`. It's refused as for a sample, and a stratum never borrows reserves. |
| `stratum.score()` | The score of that stratum's current sites, against its own candidates. |
| `survey.score()` | The score of all the current sites. Each candidate's chance goes to its nearest in any stratum. |
| `survey.analysis_weights()` | How many candidates each current site stands for, in the order of `survey.sites`. |
| `survey_chances(candidates, plan)` | Each candidate's chance of being a main site, without drawing. It ignores the plan's reserves. |

**Strata are drawn in the plan's order.** Each gets what `draw` would give from the next random numbers, if all other strata's candidates had zero weight. So changing one stratum's size or reserves moves no other's sites. Reordering the plan can, and so can changing an earlier stratum's candidates. Sites in different strata aren't kept apart.

**The visiting order** gives each stratum its share, rounded up or down, wherever you stop. Its share of the first k places is k × its size / the total size. Place k goes to a stratum that has so far had less than that: the one with the least (places so far + 1) / size, and on a tie the earliest in the plan. If you may stop early, leave the replacements until last here too. The shares then count the sites that you've tried, including those that you couldn't reach.

**Analysis weights.** A site stands for itself, plus a part of its stratum's candidates that have weight and aren't current sites, including inaccessible ones. The stratum's current sites share those in proportion to 1 / chance − 1. So no weight is below 1, and a stratum's add up to its number of candidates with weight.

**After replacements,** that rule uses an adjusted chance, since more candidates have been tried than you planned. For a stratum with n sites that has had k replacements, counting those of replacements:
1. Double each of its candidates' chances, capped at 1, as often as it takes for their total to reach n + k.
2. Take only part of the last doubling. Every candidate gets the same fraction of its rise, so that the total is exactly n + k. The result is its chance of having been tried.
3. Multiply that by n / (n + k).

So a replacement can change any weight in its stratum, and a certain site or a kept plot there then stands for more than 1. It changes no reported chance, and no other stratum's weights.

**Failures.** `draw_survey` and `survey_chances` fail with the first `SurveyError` that applies. A refused draw uses no random numbers.
1. `empty_plan`, or `repeated_stratum(name)` for the first name to come up a second time.
2. For the first bad candidate in your list, `bad_candidate(reason)`, where the reason is a `DrawError` with its index. If its only fault is to have weight and a stratum that isn't in the plan, it's `unknown_stratum(index)`.
3. `bad_stratum(name, reason)`, for the first stratum whose size or reserves `draw` would refuse.

**Speed.** A million candidates in 1,000 strata take 1 to 3 s in all to draw, weigh and score, including every stratum's score. Weighing them after replacements takes under a second, in one stratum or a thousand, whatever their weights. The maps that slow a sample's score slow these scores too.

## Keeping long-term plots
To include some plots in every new sample, list their indexes in your whole list of candidates, in any order. A plot that's listed twice counts once.

```stet
import field/sitesample { Candidate }
import random

fn main() {
  candidates = List.filled_by(20, at => Candidate { x: F64(at % 5), y: F64(at / 5) })
  keep: List<Int> = [0, 12]  // Save these with the seed.

  var rng = random.new(1)
  sample = sitesample.draw_keeping(candidates, size: 5, reserves: 2, keep, () => rng.float())
  for site in sample.sites {
    Console.print("Visit plot {site.index}, whose chance was {site.chance.to_fixed(3)}")
  }
}
```

This visits 16, 0, 12, 1 and 9. Plots 0 and 12 have a chance of 1, and the other 18 share three sites, at 1/6 each.

| In place of | Call |
|-|-|
| `draw` | `draw_keeping(candidates, size, reserves, keep, next_random)` |
| `inclusion_chances` | `inclusion_chances_keeping(candidates, size, keep)` |
| `draw_survey` | `draw_survey_keeping(candidates, plan, keep, next_random)` |
| `survey_chances` | `survey_chances_keeping(candidates, plan, keep)` |

**A kept plot is a main site with a chance of exactly 1.** It counts towards the size, or towards its own stratum's. The other candidates share the sites that are left in proportion to their weights, with no chance above 1. The draw then goes as usual, from the same random numbers, so a kept plot is visited, replaced, scored and weighted like any other site. Keeping plots in one stratum moves no other's sites or reserves, and keeping none gives the ordinary answers.

**New sites aren't kept away from kept plots,** and may fall right beside them. On a 20 by 20 grid with equal weights, keeping an earlier 10 sites in a draw of 20 scores 0.28 on average, against 0.10 with none kept. So don't expect the usual 0.13.

**To pick a survey up later, you need the same kept plots,** including any that turned out to be inaccessible. A different list can move the other sites too.

**Failures.** Any `DrawError` or `SurveyError` comes first, and then the first `KeepError` that applies. A refused draw uses no random numbers.
1. `not_a_candidate(index)`, for the first index that you listed that's outside your list of candidates.
2. `zero_weight(index)`, for the first that you listed whose weight is 0. Any positive weight will do, since a kept plot's affects no chance.
3. `too_many_kept(count)`, unless the size is more than the number of kept plots. The other candidates need a site to share, or they'd have no chance and nothing would stand for them in the analysis. So the two may only be equal if you keep every candidate with weight. In a survey it's `too_many_kept_in(name, count)`, for the first such stratum in the plan.

## What's proved
These hold for any random numbers, with or without kept plots. They're about calls that return: that valid input causes no panic or endless loop is only tested, except where it says otherwise. Where a call is refused, which error it gives is only tested too.

**Sites, in a sample or a survey**
- A draw is refused for just the reasons above. Otherwise you get exactly the requested numbers of sites and reserves, all different candidates, even if their coordinates coincide.
- No site or reserve has zero weight. Each has its candidate's coordinates, and those are from -1e15 to 1e15.
- Every kept plot starts as a main site, with a chance of exactly 1. That keeping none gives the draws of earlier versions is only tested.
- A refused `draw_keeping`, `draw_survey` or `draw_survey_keeping` uses no random numbers.

**Replacements, in a sample or a survey**
- An inaccessible site is replaced by the next unused reserve, and never comes back. In a survey, that's its own stratum's next reserve. The other sites keep their places, and the other reserves their order.
- A replacement is refused for just the reasons above, and then changes nothing.
- After any series of replacements, you still have the requested number of different sites, each with its original chance and none with zero weight.

**Strata**
- Each stratum has exactly its requested number of sites, and its sites and reserves are all its own candidates, even after replacements.
- The visiting order follows the rule above, and keeps each stratum's own order. Wherever you stop, each stratum has had its share, rounded up or down, even after replacements.

**Chances, in an ordinary sample**
- `inclusion_chances` and `inclusion_chances_keeping` are refused for just the reasons above, and the second never panics. Each chance is from 0 to 1, and is 0 just if the weight is. A kept plot's is 1, and they all add up to `size`.
- Each site and reserve reports the chance that those calls give its candidate. A candidate with a chance of 1 is always a main site.
- The chances are the real ones. A draw lays the candidates along a line, and takes the main sites at even steps from one of 2^52 starting points. The share of those points that choose a candidate is its chance. That the starting point comes from a fresh random number is only tested.

It's only tested that the chances are in proportion to your weights. In a survey, the chances and the spread are only tested, apart from a kept plot's chance of 1.

**Spread, in an ordinary sample**
- Any stretch of that line gets as many main sites as its chances add up to, rounded up or down.

It isn't proved that the sites don't clump, or that the reserves fill the gaps. Single steps of dividing the map and of ordering the reserves are proved, but it's only tested that the whole line follows the map, and that coverage stays even if you stop early among the original sites, or add reserves to the whole sample.

**Analysis weights**
- A sample or a survey gives one for each current site, and none is below 1.

Their values and what they add up to are only tested, and so are all the scores.

## What's only tested
- That the chances follow the weights, against the textbook method, and that sites are drawn that often. That's counted over thousands of draws, and for chances down to 2^-52, by finding the random number at which the outcome changes.
- That each quadrant, at every level, is one stretch of the line and gets its share. That's checked on grids, and against a plain version on scattered, clustered, coinciding and thin maps.
- That coverage stays even if you stop early among the original sites, even with a random quarter lost (tests/limits.tests), or add reserves to the whole sample.
- The score, against its definition, including on projected coordinates of either sign, on transects and beside distant outliers.
- Which sites tie: on grids of any unit, origin and angle against the same grid in whole numbers, and on maps whose distances fall on both sides of the limit.
- That a seed gives the same sample again, and that more reserves leave the earlier sites alone. tests/seeds.tests pins what 1,610 surveys give, so that a later version can't move a crew's sites unnoticed.
- That a score stays quick at any scale, beside any outlier, on grids, and with crowds of coinciding candidates (test/score_speed.stet).
- That each stratum's sites, reserves and chances are those of an ordinary draw, and that changing one's size or reserves moves no other's.
- What `survey_chances` gives, and when it's refused.
- A survey's scores and the analysis weights, against their definitions, and that a stratum's weights add up to its number of candidates with weight, and aren't changed by another's replacements.
- That losing plots at random leaves an estimated mean about right, in samples and surveys where each part of the map can expect 10 new sites or more (tests/estimates.tests).
- The figures above for biased means and for scores with kept plots, and that a stratum for the lightly weighted area mends those means.
- That a survey of a million candidates stays quick, in one stratum, a thousand or a million (test/large_survey.stet), and so does weighing it after replacements (test/large_weights.stet).
- That the candidates beside kept plots share the sites that are left by their weights, against the textbook method, and that the draw is the one that a huge weight for the kept plots would give. The scores and analysis weights that follow, and what `survey_chances_keeping` gives or refuses.
- That keeping plots in one stratum moves no other's sites or reserves, and that keeping a million stays quick (test/large_keep.stet).
- That keeping no plots gives the draws of earlier versions. The ordinary calls just pass an empty list, so the pinned seeds cover both.
- Which error a refusal gives, and that it names the first bad candidate.
- That valid input causes no panic or endless loop, including extreme coordinates and weights, and a million candidates.

## What's checked as it runs
- That each random number is at least 0 and less than 1. Nothing can check that yours are uniform and independent, which the chances rely on.
