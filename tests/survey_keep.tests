import random
import sitesample {
  StratumPlan, SurveyCandidate, draw_keeping, draw_survey_keeping, inclusion_chances_keeping,
  survey_chances_keeping,
}
import ./helpers { are_near, indexes, scores, survey_of }
import ./maps { random_keep }
import ./parks { lake_and_pond, lake_and_pond_plan, only, park, park_plan, plan_of, random_park }

test "keeping a forest plot leaves the marsh alone" {
  survey = survey_of(park(), park_plan(), keep: [23], seed: 1)
  [forest, marsh] = survey.strata else panic("the plan has two strata")
  expect indexes(survey.sites) == [11, 13, 0, 14, 23, 15]
  expect are_near(survey.analysis_weights(), [6.0, 6.0, 2.5, 6.0, 1.0, 2.5])
  expect indexes(forest.reserves) == [9, 19]
  expect indexes(marsh.sites) == [0, 15] and indexes(marsh.reserves) == [10]
  expect survey.score().is_near(0.0348148148, 1e-9)
}

test "each kept plot counts towards its own stratum's size" {
  keep = each([23, 5], [5, 23])
  survey = survey_of(park(), park_plan(), keep: keep, seed: 1)
  expect indexes(survey.sites) == [11, 13, 5, 14, 23, 10]
  expect are_near(survey.analysis_weights(), [6.0, 6.0, 1.0, 6.0, 1.0, 4.0])
  expect indexes(survey.strata[1].reserves) == [20]

  var expected = park().map(each => if each.stratum == "forest" { 1.0 / 6.0 } else { 0.25 })
  for index in keep { expected[index] = 1.0 }
  chances = survey_chances_keeping(park(), park_plan(), keep)
  expect are_near(chances, expected)
  expect survey.sites.all(site => site.chance == chances[site.index])
}

test "an inaccessible kept plot is replaced by its own stratum's reserve" {
  var survey = survey_of(park(), park_plan(), keep: [23, 5], seed: 1)
  expect survey.replace(5).index == 20
  expect indexes(survey.sites) == [11, 13, 20, 14, 23, 10] and indexes(survey.inaccessible) == [5]
  expect are_near(survey.analysis_weights(), [6.0, 6.0, 2.5, 6.0, 1.0, 2.5])
}

test "a stratum's analysis weights count only its own replacements, and not a refused one" {
  var survey = survey_of(park(), park_plan(), keep: [23, 5], seed: 1)
  (kept, other) = (143.0 / 113.0, 668.0 / 113.0)
  expect survey.replace(11).index == 9
  expect are_near(survey.analysis_weights(), [other, other, 1.0, other, kept, 4.0])
  expect survey.replace(10).index == 20
  weights = survey.analysis_weights()
  expect are_near(weights, [other, other, 8.0 / 5.0, other, kept, 17.0 / 5.0])
  expect survey.replace(5) fails :no_reserves_left
  expect survey.analysis_weights() == weights
}

test "a survey that keeps plots is picked up with more reserves" {
  var first = survey_of(park(), park_plan(), keep: [23, 5], seed: 1)
  for index in [11, 10] { _ = first.replace(index) }
  expect first.replace(5) fails :no_reserves_left

  var later =
    survey_of(park(), plan_of([("forest", 4, 2), ("marsh", 2, 3)]), keep: [5, 23], seed: 1)
  for index in [11, 10] { _ = later.replace(index) }
  expect later.sites == first.sites and later.analysis_weights() == first.analysis_weights()
  expect scores(later) == scores(first)

  expect later.replace(5).index == 15
  expect indexes(later.sites) == [9, 13, 15, 14, 23, 20]
  (kept, other) = (143.0 / 113.0, 668.0 / 113.0)
  expect are_near(later.analysis_weights(), [other, other, 2.5, other, kept, 2.5])
  expect are_near(scores(later), [5.0 / 32.0, 25.0 / 64.0, 47.0 / 108.0])
}

test "each stratum gets an ordinary draw that keeps its own plots" (seed: Int) {
  (candidates, plan) = random_park(seed)
  by_stratum = plan.map(wanted => random_keep(only(wanted.name, candidates), wanted.size, seed))
  keep = by_stratum.flat_map(own => own).reversed()
  var rng = random.new(seed), plain_rng = random.new(seed)
  var chances = List.filled(candidates.size, 0.0)
  survey = draw_survey_keeping(candidates, plan, keep, () => rng.float())
  for at, stratum in survey.strata {
    StratumPlan { name, size, reserves } = plan[at]
    own = only(name, candidates)
    sample = draw_keeping(own, size, reserves, by_stratum[at], () => plain_rng.float())
    expect indexes(stratum.sites) == indexes(sample.sites)
    expect indexes(stratum.reserves) == indexes(sample.reserves)
    expect stratum.score() == sample.score()
    for index, chance in inclusion_chances_keeping(own, size, by_stratum[at]) {
      chances[index] += chance
    }
  }

  expect rng.float() == plain_rng.float()
  expect survey_chances_keeping(candidates, plan, keep) == chances
  expect survey.sites.all(site => site.chance == chances[site.index])
}

test "keeping plots in one stratum moves no other's sites or reserves" (seed: Int) {
  (candidates, plan) = random_park(seed)
  before = survey_of(candidates, plan, seed: seed).strata
  for changed, wanted in plan {
    keep = random_keep(only(wanted.name, candidates), wanted.size, seed)
    for at, stratum in survey_of(candidates, plan, keep: keep, seed: seed).strata {
      if at == changed { continue }
      expect stratum.sites == before[at].sites and stratum.reserves == before[at].reserves
    }
  }
}

test "the first listed index that's outside the whole list is refused" {
  plan = park_plan()
  expect survey_of(park(), plan, keep: [-1], seed: none) fails :not_a_candidate(-1)
  expect survey_of(park(), plan, keep: [0, 5, 10, 24, -1], seed: none) fails :not_a_candidate(24)
  expect survey_chances_keeping(park(), plan, [3, 24, -1]) fails :not_a_candidate(24)
}

test "a survey's other refusals come first, though the chances still ignore the reserves" {
  expect survey_of(park(), [], keep: [-1], seed: none) fails :empty_plan
  expect survey_of(park(), park_plan()[..1], keep: [-1], seed: none) fails :unknown_stratum(0)

  plan = plan_of([("forest", 1, 0), ("marsh", 2, -1)])
  keep = each([1, -1], [1, 2])
  expect survey_of(park(), plan, keep, seed: none) fails :bad_stratum("marsh", :negative_reserves)
  expect survey_chances_keeping(park(), plan, [-1]) fails :not_a_candidate(-1)
}

test "a plot with zero weight is refused, whether or not its stratum is in the plan" {
  bare = SurveyCandidate { stratum: each("marsh", "lost"), x: 0.0, y: 0.0, weight: 0.0 }
  expect survey_of(park() + [bare], park_plan(), keep: [23, 24], seed: none) fails :zero_weight(24)
  expect survey_chances_keeping(park() + [bare], park_plan(), [23, 24]) fails :zero_weight(24)
}

test "kept plots can only fill a stratum that has no other candidates with weight" {
  plan = park_plan()
  fills_marsh = [23, 0, 5, 0]
  expect survey_of(park(), plan, keep: fills_marsh, seed: none) fails :too_many_kept_in("marsh", 2)
  fills_both = [0, 5, 1, 2, 3, 4]
  expect survey_of(park(), plan, keep: fills_both, seed: none) fails :too_many_kept_in("forest", 4)
  expect survey_chances_keeping(park(), plan, [0, 5, 10]) fails :too_many_kept_in("marsh", 3)

  survey = survey_of(lake_and_pond(), lake_and_pond_plan(), keep: [5, 6], seed: 1)
  expect indexes(survey.sites) == [3, 6, 1, 0, 5]
}
