import random
import sitesample {
  StratumPlan, Survey, SurveyCandidate, draw_keeping, draw_survey_keeping,
  inclusion_chances_keeping, survey_chances_keeping,
}
import ./helpers { are_near, indexes, scores, surveyed }
import ./maps { random_keep }
import ./parks { lake_and_pond, lake_and_pond_plan, only, park, park_plan, plan_of, random_park }

fn keeping(candidates: [SurveyCandidate], plan: [StratumPlan], keep: [Int], seed: Int) -> Survey {
  var rng = random.new(seed)
  draw_survey_keeping(candidates, plan, keep, () => rng.float())
}

test "keeping a forest plot leaves the marsh alone" {
  survey = keeping(park(), park_plan(), [23], seed: 1)
  [forest, marsh] = survey.strata else panic("the plan has two strata")
  expect indexes(survey.sites) == [11, 13, 0, 14, 23, 15]
  expect are_near(survey.analysis_weights(), [6.0, 6.0, 2.5, 6.0, 1.0, 2.5])
  expect indexes(forest.reserves) == [9, 19]
  expect indexes(marsh.sites) == [0, 15] and indexes(marsh.reserves) == [10]
  expect survey.score().is_near(0.0348148148, 1e-9)
}

test "each kept plot counts towards its own stratum's size" {
  keep = each([23, 5], [5, 23])
  survey = keeping(park(), park_plan(), keep, seed: 1)
  expect indexes(survey.sites) == [11, 13, 5, 14, 23, 10]
  expect are_near(survey.analysis_weights(), [6.0, 6.0, 1.0, 6.0, 1.0, 4.0])
  expect indexes(survey.strata[1].reserves) == [20]

  var expected = park().map(each => if each.stratum == "forest" { 1.0 / 6.0 } else { 0.25 })
  for index in keep { expected[index] = 1.0 }
  chances = survey_chances_keeping(park(), park_plan(), keep)
  expect are_near(chances, expected)
  expect survey.sites.all(site => site.chance == chances[site.index])
}

test "an inaccessible kept plot is replaced by its own stratum's reserve" {
  var survey = keeping(park(), park_plan(), [23, 5], seed: 1)
  expect survey.replace(5).index == 20
  expect indexes(survey.sites) == [11, 13, 20, 14, 23, 10] and indexes(survey.inaccessible) == [5]
  expect are_near(survey.analysis_weights(), [6.0, 6.0, 2.5, 6.0, 1.0, 2.5])
}

test "a stratum's analysis weights count only its own replacements, and not a refused one" {
  var survey = keeping(park(), park_plan(), [23, 5], seed: 1)
  (kept, other) = (143.0 / 113.0, 668.0 / 113.0)
  expect survey.replace(11).index == 9
  expect are_near(survey.analysis_weights(), [other, other, 1.0, other, kept, 4.0])
  expect survey.replace(10).index == 20
  weights = survey.analysis_weights()
  expect are_near(weights, [other, other, 8.0 / 5.0, other, kept, 17.0 / 5.0])
  expect survey.replace(5) fails :no_reserves_left
  expect survey.analysis_weights() == weights
}

test "a survey that keeps plots is picked up with more reserves" {
  var first = keeping(park(), park_plan(), [23, 5], seed: 1)
  for index in [11, 10] { _ = first.replace(index) }
  expect first.replace(5) fails :no_reserves_left

  var later = keeping(park(), plan_of([("forest", 4, 2), ("marsh", 2, 3)]), [5, 23], seed: 1)
  for index in [11, 10] { _ = later.replace(index) }
  expect later.sites == first.sites and later.analysis_weights() == first.analysis_weights()
  expect scores(later) == scores(first)

  expect later.replace(5).index == 15
  expect indexes(later.sites) == [9, 13, 15, 14, 23, 20]
  (kept, other) = (143.0 / 113.0, 668.0 / 113.0)
  expect are_near(later.analysis_weights(), [other, other, 2.5, other, kept, 2.5])
  expect are_near(scores(later), [5.0 / 32.0, 25.0 / 64.0, 47.0 / 108.0])
}

test "each stratum gets an ordinary draw that keeps its own plots" (seed: Int) {
  (candidates, plan) = random_park(seed)
  by_stratum = plan.map(wanted => random_keep(only(wanted.name, candidates), wanted.size, seed))
  keep = by_stratum.flat_map(own => own).reversed()
  var rng = random.new(seed), plain_rng = random.new(seed)
  var chances = List.filled(candidates.size, 0.0)
  survey = draw_survey_keeping(candidates, plan, keep, () => rng.float())
  for at, stratum in survey.strata {
    StratumPlan { name, size, reserves } = plan[at]
    own = only(name, candidates)
    sample = draw_keeping(own, size, reserves, by_stratum[at], () => plain_rng.float())
    expect indexes(stratum.sites) == indexes(sample.sites)
    expect indexes(stratum.reserves) == indexes(sample.reserves)
    expect stratum.score() == sample.score()
    for index, chance in inclusion_chances_keeping(own, size, by_stratum[at]) {
      chances[index] += chance
    }
  }

  expect rng.float() == plain_rng.float()
  expect survey_chances_keeping(candidates, plan, keep) == chances
  expect survey.sites.all(site => site.chance == chances[site.index])
}

test "keeping plots in one stratum moves no other's sites or reserves" (seed: Int) {
  (candidates, plan) = random_park(seed)
  before = surveyed(candidates, plan, seed).strata
  for changed, wanted in plan {
    keep = random_keep(only(wanted.name, candidates), wanted.size, seed)
    for at, stratum in keeping(candidates, plan, keep, seed).strata {
      if at == changed { continue }
      expect stratum.sites == before[at].sites and stratum.reserves == before[at].reserves
    }
  }
}

fn without_luck(candidates: [SurveyCandidate], plan: [StratumPlan], keep: [Int]) -> Survey {
  draw_survey_keeping(candidates, plan, keep, () => panic("a refusal uses no random numbers"))
}

test "the first listed index that's outside the whole list is refused" {
  expect without_luck(park(), park_plan(), [-1]) fails :not_a_candidate(-1)
  expect without_luck(park(), park_plan(), [0, 5, 10, 24, -1]) fails :not_a_candidate(24)
  expect survey_chances_keeping(park(), park_plan(), [3, 24, -1]) fails :not_a_candidate(24)
}

test "a survey's other refusals come first, though the chances still ignore the reserves" {
  expect without_luck(park(), [], [-1]) fails :empty_plan
  expect without_luck(park(), park_plan()[..1], [-1]) fails :unknown_stratum(0)

  plan = plan_of([("forest", 1, 0), ("marsh", 2, -1)])
  keep = each([1, -1], [1, 2])
  expect without_luck(park(), plan, keep) fails :bad_stratum("marsh", :negative_reserves)
  expect survey_chances_keeping(park(), plan, [-1]) fails :not_a_candidate(-1)
}

test "a plot with zero weight is refused, whether or not its stratum is in the plan" {
  bare = SurveyCandidate { stratum: each("marsh", "lost"), x: 0.0, y: 0.0, weight: 0.0 }
  expect without_luck(park() + [bare], park_plan(), [23, 24]) fails :zero_weight(24)
  expect survey_chances_keeping(park() + [bare], park_plan(), [23, 24]) fails :zero_weight(24)
}

test "kept plots can only fill a stratum that has no other candidates with weight" {
  expect without_luck(park(), park_plan(), [23, 0, 5, 0]) fails :too_many_kept_in("marsh", 2)
  expect without_luck(park(), park_plan(), [0, 5, 1, 2, 3, 4]) fails :too_many_kept_in("forest", 4)
  expect survey_chances_keeping(park(), park_plan(), [0, 5, 10]) fails :too_many_kept_in("marsh", 3)

  survey = keeping(lake_and_pond(), lake_and_pond_plan(), [5, 6], seed: 1)
  expect indexes(survey.sites) == [3, 6, 1, 0, 5]
}
