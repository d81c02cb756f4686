# sitesample
This Stet package chooses sites for a field crew to visit. You give it a list of candidate places, and it picks some at random, spread across the map without clumping, each with the chance that you prescribe. It also picks reserves, so that you can replace a site that turns out to be inaccessible and leave the others where they are.

It divides the map into nested quadrants, shuffles them at every level, and samples at even steps along the resulting line. This is a form of Stevens and Olsen's generalized random tessellation stratified (GRTS) design.

## Drawing a sample and replacing a site
Add this folder to your project with `stet add PATH field/sitesample`. This program then draws twelve sites and four reserves, and replaces a site that's flooded.

```stet
import field/sitesample { Candidate }
import random

fn main() {
  // A 20 by 20 grid of plots. Those in the east are twice as likely to be chosen.
  candidates = List.filled_by(400, at => {
    Candidate { x: F64(at % 20), y: F64(at / 20), weight: if at % 20 < 10 { 1.0 } else { 2.0 } }
  })

  var rng = random.new(2027)  // Use a fresh seed for each sample, and keep it.
  var sample = sitesample.draw(candidates, size: 12, reserves: 4, () => rng.float())
  for site in sample.sites { Console.print("Visit plot {site.index} at {site.x}, {site.y}") }

  flooded = sample.sites[3]
  replacement = sample.replace(flooded.index)
  Console.print("Plot {replacement.index} replaces plot {flooded.index}")
  Console.print("Score: {sample.score().to_fixed(3)}")
}
```

It prints:

```text
Visit plot 174 at 14, 8
Visit plot 217 at 17, 10
Visit plot 374 at 14, 18
Visit plot 288 at 8, 14
Visit plot 11 at 11, 0
Visit plot 167 at 7, 8
Visit plot 355 at 15, 17
Visit plot 139 at 19, 6
Visit plot 78 at 18, 3
Visit plot 84 at 4, 4
Visit plot 232 at 12, 11
Visit plot 201 at 1, 10
Plot 132 replaces plot 288
Score: 0.082
```

| Name | What it does |
|-|-|
| `Candidate { x, y, weight }` | This is a place that could be sampled. Its weight is relative, and is 1 if you leave it out. With a weight of 0, it's never chosen. |
| `draw(candidates, size, reserves, next_random)` | It draws a `Sample`. `next_random` has to return uniform random numbers that are at least 0 and less than 1. |
| `sample.sites` | These are the sites to visit, in an order that keeps them well spread if you stop early. |
| `sample.reserves` | These are the unused reserves, in the order to use them. They fill the gaps in the whole sample. |
| `Site { index, x, y, chance }` | This is a chosen candidate, with its position in your list and the chance that it had of being a main site. |
| `sample.replace(index)` | It puts the next reserve in the list, wherever that is on the map, in that candidate's place, and returns it. The old site moves to `sample.inaccessible`. |
| `sample.score()` | It says how evenly the current sites represent the candidates. Lower is better. |
| `sample.analysis_weights()` | It says how many candidates each current site stands for, in the order of `sample.sites`. |
| `inclusion_chances(candidates, size)` | It gives each candidate's chance of being a main site, without drawing. |

To pick your work up later, draw again with the same candidates, size and seed, and repeat your replacements in order. If you've run out of reserves, ask for more, and the main sites and the earlier reserves will stay the same.

demo/main.stet is a longer example, which samples a lake and prints its map. Read [Limits](#limits) before you send a crew out.

## Surveys in strata
Weights only set how many sites a habitat gets on average. To fix that number, make the habitat a stratum, with its own size and reserves. This example also uses the analysis weights to estimate a mean.

```stet
import field/sitesample { StratumPlan, SurveyCandidate, SurveySite }
import random

// This stands in for what the crew counts at a site.
fn frogs_at(site: SurveySite) -> F64 { if site.x < 2.0 { 30.0 + site.y } else { site.y / 4.0 } }

fn main() {
  // A 20 by 20 grid of plots, with a strip of marsh along its western edge.
  candidates = List.filled_by(400, at => {
    stratum = if at % 20 < 2 { "marsh" } else { "forest" }
    SurveyCandidate { stratum, x: F64(at % 20), y: F64(at / 20) }
  })

  plan = [
    StratumPlan { name: "forest", size: 4, reserves: 2 },
    StratumPlan { name: "marsh", size: 2, reserves: 1 },
  ]

  var rng = random.new(2027)
  var survey = sitesample.draw_survey(candidates, plan, () => rng.float())
  for site in survey.sites { Console.print("Visit plot {site.index}, in the {site.stratum}") }

  flooded = survey.strata[1].sites[0]
  replacement = survey.replace(flooded.index)
  Console.print("Plot {replacement.index} replaces plot {flooded.index}")

  // Ask for the weights after the last replacement.
  weights = survey.analysis_weights()
  var frogs = 0.0
  for place, site in survey.sites { frogs += weights[place] * frogs_at(site) }
  Console.print("Estimated mean: {(frogs / weights.sum()).to_fixed(1)} frogs a plot")
}
```

It prints:

```text
Visit plot 334, in the forest
Visit plot 228, in the forest
Visit plot 80, in the marsh
Visit plot 6, in the forest
Visit plot 286, in the forest
Visit plot 261, in the marsh
Plot 180 replaces plot 80
Estimated mean: 6.4 frogs a plot
```

| Name | What it does |
|-|-|
| `SurveyCandidate { stratum, x, y, weight }` | This is a candidate with the name of its stratum. Names are any text, and are compared exactly. With a weight of 0, the name needn't be in the plan. |
| `StratumPlan { name, size, reserves }` | This is one entry of the plan. |
| `draw_survey(candidates, plan, next_random)` | It draws a `Survey`. |
| `survey.sites` | These are all the sites to visit, in one order that keeps each stratum's own. |
| `survey.strata` | There's a `Stratum` for each entry of the plan, with its `name`, its `sites` and its unused `reserves`. |
| `SurveySite { stratum, index, x, y, chance }` | This is a chosen candidate, with its position in your whole list. |
| `survey.replace(index)` | It puts that stratum's next reserve, and never another's, in the site's place in both orders, and returns it. The old site moves to `survey.inaccessible`. |
| `stratum.score()` | It scores that stratum's current sites against its own candidates. |
| `survey.score()` | It scores all the current sites together, so a candidate's nearest site may be in any stratum. |
| `survey.analysis_weights()` | It says how many candidates each current site stands for, in the order of `survey.sites`. |
| `survey_chances(candidates, plan)` | It gives each candidate's chance of being a main site, without drawing. It ignores the plan's reserves, even a negative number of them. |

The strata are drawn in the plan's order. Each gets what `draw` would give from the next random numbers, if all the other strata's candidates had zero weight. So changing one stratum's size, reserves or kept plots moves no other's sites or reserves. Reordering the plan can move them, and so can changing an earlier stratum's candidates.

## Keeping long-term plots
To include some plots in every new sample, list their indexes in your whole list of candidates, in any order. A plot that's listed twice counts once, and an empty list gives the ordinary answers.

```stet
import field/sitesample { Candidate }
import random

fn main() {
  candidates = List.filled_by(20, at => Candidate { x: F64(at % 5), y: F64(at / 5) })
  keep: List<Int> = [0, 12]  // Save these with the seed.

  var rng = random.new(1)
  sample = sitesample.draw_keeping(candidates, size: 5, reserves: 2, keep, () => rng.float())
  for site in sample.sites {
    Console.print("Visit plot {site.index}, whose chance was {site.chance.to_fixed(3)}")
  }
}
```

It prints:

```text
Visit plot 16, whose chance was 0.167
Visit plot 0, whose chance was 1.000
Visit plot 12, whose chance was 1.000
Visit plot 1, whose chance was 0.167
Visit plot 9, whose chance was 0.167
```

A kept plot is a main site with a chance of exactly 1. It counts towards the size, or towards its own stratum's, so here the other 18 candidates share three sites. The draw then goes as usual, from the same random numbers, and a kept plot is visited, replaced, scored and weighted like any other site.

| In place of | Call |
|-|-|
| `draw` | `draw_keeping(candidates, size, reserves, keep, next_random)` |
| `inclusion_chances` | `inclusion_chances_keeping(candidates, size, keep)` |
| `draw_survey` | `draw_survey_keeping(candidates, plan, keep, next_random)` |
| `survey_chances` | `survey_chances_keeping(candidates, plan, keep)` |

## How the answers are worked out
### Chances
The chances are in proportion to the weights, and add up to the size, so weights that are already such chances stay as they are. A candidate whose chance would pass 1 is always chosen. So is a kept plot, whose own weight affects no chance. The others share the sites that are left. Neither reserves nor replacements change the chances that are reported.

### The score
The score is Stevens and Olsen's (2004). It gives each candidate's reported chance to its nearest current site, and is the mean squared difference between what a site collects and 1. So 0 is the best. On evenly scattered candidates with equal weights and no kept plots, expect about 0.13 from a fresh draw, where a simple random sample gets about 0.3.

A site ties with a candidate's nearest if it's further by no more than one part in a million of that nearest distance, and the tied sites share the candidate equally. Each site is measured against the nearest alone, so ties don't chain. A candidate at a site's own spot is shared only among the sites at exactly that spot.

### A survey's visiting order
Wherever you stop, each stratum has had its share, rounded up or down. Its share of the first k places is k × its size / the total size. Place k goes to a stratum that has so far had less than that: the one with the least (places so far + 1) / size, and on a tie the earliest in the plan.

### Analysis weights
An ordinary sample counts as one stratum here. A site stands for itself, plus a part of its stratum's candidates that have weight and aren't current sites, including inaccessible ones. The stratum's current sites share those in proportion to 1 / chance − 1. So no weight is below 1, and a stratum's add up to its number of candidates with weight.

After replacements, that rule uses an adjusted chance, since more candidates have been tried than you planned. Say that a stratum has n sites and has had k replacements, counting those of replacements.
1. Double each of its candidates' chances, capped at 1, as often as it takes for their total to reach n + k.
2. Take only part of the last doubling. Every candidate gets the same fraction of its rise, so that the total is exactly n + k. The result is its chance of having been tried.
3. Multiply that by n / (n + k).

So a replacement can change any weight in its stratum, and a certain site or a kept plot there then stands for more than 1. It changes no other stratum's weights.

## Refusals
A refused draw uses no random numbers, and a refused replacement changes nothing.

**A sample or its chances** are refused with a `DrawError`.
- It's `bad_coordinates(index)` or `bad_weight(index)` for the first bad candidate in your list. Coordinates have to be finite, and from -1e15 to 1e15 if the weight is positive. A weight has to be finite, and can't be negative.
- It's `size_below_one` or `negative_reserves` if you ask for those.
- It's `too_few_candidates(count)` if you ask for more sites and reserves than there are candidates with weight.

**A replacement** is refused with a `ReplaceError`. It's `not_in_sample(index)` if that candidate isn't one of the sites to visit, and otherwise `no_reserves_left` if its sample or stratum has none.

**A survey or its chances** are refused with the first `SurveyError` that applies.
1. It's `empty_plan`, or `repeated_stratum(name)` for the first name to come up a second time.
2. It's `bad_candidate(reason)` for the first bad candidate in your list, where the reason is a `DrawError` with its index. If its only fault is to have weight and a stratum that isn't in the plan, it's `unknown_stratum(index)`.
3. It's `bad_stratum(name, reason)` for the first stratum whose size or reserves `draw` would refuse.

**Kept plots** are checked after all of that, and are refused with the first `KeepError` that applies.
1. It's `not_a_candidate(index)` for the first index that you listed that's outside your list of candidates.
2. It's `zero_weight(index)` for the first that you listed whose weight is 0.
3. It's `too_many_kept(count)` unless the size is more than the number of kept plots. The other candidates need a site to share, or they'd have no chance and nothing would stand for them in the analysis. So the two may only be equal if you keep every candidate with weight. In a survey it's `too_many_kept_in(name, count)`, for the first such stratum in the plan.

## Limits
### Your input
**The map has to be flat.** Use one unit for x and y, and project latitudes and longitudes first.

**A marker for a missing position may be taken as a real place.** One such as -3.4e38 is refused, but -9999 is inside the limit, so a crew could be sent there. Give such a candidate a weight of 0, which leaves it out without renumbering the rest.

**A draw needs many random numbers.** It uses about 1.85 for each scattered candidate with weight, and nearly 3 along a transect, whatever the size. So use a generator, since a fixed list could run out. Each number is checked as it's used, and one outside its range causes a panic. Nothing can check that yours are uniform and independent, which the chances rely on.

**To pick your work up later, you need the same kept plots,** including any that turned out to be inaccessible. A different list can move the other sites too.

### The spread
**If you may stop early, leave the replacements until last.** A replacement takes the lost site's place in the list, but the first reserves lie near the first sites, so it tends to send you back to ground that you've covered. Skip it until you've tried all the original sites. In a survey, the strata's shares then count the sites that you've tried, including those that you couldn't reach.

For example, take a 100 by 100 grid with a size of 400, lose a random quarter, and stop after 10 sites. With replacements visited in their places, the closest two average about 4.7 apart, against 12.5 with none lost and 7.5 in a simple random sample. Leaving them until last gives 12.3.

**New sites aren't kept away from kept plots, or from other strata's sites,** and may fall right beside them. On a 20 by 20 grid with equal weights, keeping an earlier 10 sites in a draw of 20 scores 0.28 on average, against 0.10 with none kept.

### Scores
**Only compare scores between samples with the same candidates and chances.** A kept plot collects its own chance of 1 wherever it is, so clumped kept plots flatter the score. On a 20 by 20 grid with a size of 21 and seed 1, keeping the 20 plots along the southern edge scores 0.006, while the well-spread draw that keeps none scores 0.072.

**Rounding may decide a distance that falls right on the limit for a tie.** A regular grid's ties hold in any unit and from any origin, so long as its spacing is at least a ten-millionth of its largest coordinate.

### Estimates
**An estimate takes inaccessible places to be like the rest of their stratum.** The sites that you reached stand for them too. If flooded plots have more frogs than dry ones, the mean is too low, and more reserves won't mend that. It says nothing about candidates with zero weight.

**Very unequal weights bias the mean of a small sample or stratum, even with nothing lost.** A lightly weighted area may get no site, and then sites elsewhere stand for it. On a 20 by 20 grid whose eastern half has a weight of 30, a sample of 12 estimates the mean of x at about 12.1 on average, for a true 9.5. With an eastern weight of 1e-6 and a size of 20, it's 4.5. Random losses can also take an area's only sites: with a weight of 30 and a size of 31, the west gets one, and the average goes from 9.5 to 10.1 when a quarter are replaced. **Make a lightly weighted area a stratum of its own,** which brings all of these back to 9.5.

### Speed
With a million candidates, a draw takes about a second, and so does a score. In 1,000 strata, they take 1 to 3 s in all to draw, weigh and score, including every stratum's score. Weighing them after replacements takes under a second, in one stratum or a thousand, whatever their weights.

**Any score is slow on some maps, and more so the more sites there are.** That happens if many different positions are each about equally far from all the sites, or from a large, tight cluster of them. They might be in the middle of a ring of sites, or a million times further away than the sites are from each other. With 1,000 sites, a score then takes up to about 13 s. With 30,000, it took over a minute on a map of 500,000 candidates along a diagonal road, and 500,000 more with a weight of 1e-9 about 100 road lengths to one side.

## What's proved
These hold for any random numbers, with or without kept plots. They're about calls that return.

**Sites, in a sample or a survey**
- A draw is refused for just the reasons above. Otherwise you get exactly the requested numbers of sites and reserves, all different candidates, even if their coordinates coincide.
- No site or reserve has zero weight. Each has its candidate's coordinates, and those are from -1e15 to 1e15.
- Every kept plot starts as a main site, with a chance of exactly 1.
- A refused `draw_keeping`, `draw_survey` or `draw_survey_keeping` uses no random numbers.
- There's an analysis weight for each current site, and none is below 1.

**Replacements, in a sample or a survey**
- An inaccessible site is replaced by the next unused reserve, and never comes back. In a survey, that's its own stratum's next reserve. The other sites keep their places, and the other reserves their order.
- A replacement is refused for just the reasons above, and then changes nothing.
- After any series of replacements, you still have the requested number of different sites, each with its original chance and none with zero weight.

**Strata**
- Each stratum has exactly its requested number of sites, and its sites and reserves are all its own candidates, even after replacements.
- The visiting order follows the rule above, and keeps each stratum's own order. Wherever you stop, each stratum has had its share, rounded up or down, even after replacements.

**Chances and spread, in an ordinary sample**
- `inclusion_chances` and `inclusion_chances_keeping` are refused for just the reasons above, and the second never panics. Each chance is from 0 to 1, and is 0 just if the weight is. A kept plot's is 1, and they all add up to the size.
- Each site and reserve reports the chance that those calls give its candidate. A candidate with a chance of 1 is always a main site.
- The chances are the real ones. A draw lays the candidates along a line, and takes the main sites at even steps from one of 2^52 starting points. The share of those points that choose a candidate is its chance.
- Any stretch of that line gets as many main sites as its chances add up to, rounded up or down.

## What's only tested
Everything else rests on tests.

**Chances**
- The chances follow the weights, with or without kept plots, as they do in the textbook method.
- The starting point comes from a fresh random number, so that sites are drawn as often as their chances say. That's counted over thousands of draws, and checked for chances down to 2^-52 by finding the random number at which the outcome changes.
- A draw that keeps plots is the one that a huge weight for them would give.

**Spread**
- The sites are spread over the map, because each quadrant, at every level, is one stretch of the line and gets its share. That's checked on grids, and against a plain version on scattered, clustered, coinciding and thin maps.
- Coverage stays even if you stop early among the original sites, even with a random quarter lost, or if you add reserves to the whole sample.

**Surveys**
- Each stratum's sites, reserves and chances are those of an ordinary draw, and so is its spread. Changing one's size, reserves or kept plots moves no other's.
- `survey_chances` and `survey_chances_keeping` give those chances, and are refused for the reasons above.

**Scores and estimates**
- Every score follows its definition, including on projected coordinates of either sign, on transects, beside distant outliers and with kept plots.
- The right sites tie. That's checked on grids of any unit, origin and angle, and on maps whose distances fall on both sides of the limit.
- The analysis weights follow their definition, add up as they should, and aren't changed by another stratum's replacements.
- Losing plots at random leaves an estimated mean about right, where each part of the map can expect 10 new sites or more.

**Seeds, refusals and speed**
- A seed gives the same sample again, and more reserves leave the earlier sites alone. tests/seeds.tests pins 1,610 samples, so that a later version can't move a crew's sites unnoticed. The ordinary calls just keep an empty list, so those cover the calls that keep no plots too.
- Each refusal gives the right error, and names the first bad candidate.
- Valid input causes no panic or endless loop, including extreme coordinates and weights.
- A million candidates are drawn correctly on maps of awkward shapes. They stay quick with up to a million strata or kept plots, and so does weighing them after replacements. A score stays quick at any scale, beside any outlier, on grids, and with crowds of coinciding candidates.

Tests also check the examples' output, and the figures under Limits apart from the times and the one for a simple random sample.
