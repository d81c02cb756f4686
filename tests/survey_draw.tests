import random
import sitesample { Site, SurveyCandidate, SurveyError, SurveySite, draw, draw_survey }
import ./helpers { indexes, survey_of }
import ./parks {
  field_with_lost_plot, lake_and_pond, lake_and_pond_plan, only, park, park_survey, plan_of,
  random_park,
}

test "each of the park's strata has its own sites and reserves" {
  survey = park_survey()
  [forest, marsh] = survey.strata else panic("the plan has two strata")
  expect forest.name == "forest" and marsh.name == "marsh"
  expect indexes(forest.sites) == [17, 8, 14, 19] and indexes(forest.reserves) == [9, 12]
  expect indexes(marsh.sites) == [0, 15] and indexes(marsh.reserves) == [10]
  expect indexes(survey.sites) == [17, 8, 0, 14, 19, 15]
  expect forest.sites.all(site => site.chance.is_near(4.0 / 19.0, 1e-9))
  expect marsh.sites.all(site => site.chance.is_near(0.4, 1e-9))
}

test "a larger forest sample leaves the marsh's sites alone" {
  survey = survey_of(park(), plan_of([("forest", 6, 5), ("marsh", 2, 3)]), seed: 1)
  expect indexes(survey.sites) == [16, 13, 7, 0, 23, 14, 19, 15]
  expect indexes(survey.strata[1].reserves) == [10, 20, 5]
}

test "the plan's order decides which random numbers each stratum gets" {
  survey = survey_of(park(), plan_of([("marsh", 2, 1), ("forest", 4, 2)]), seed: 1)
  [marsh, forest] = survey.strata else panic("the plan has two strata")
  expect indexes(survey.sites) == [8, 0, 22, 17, 5, 1]
  expect indexes(marsh.reserves) == [20] and indexes(forest.reserves) == [19, 23]
}

test "a stratum can have uneven weights, or be taken whole" {
  survey = survey_of(lake_and_pond(), lake_and_pond_plan(), seed: 1)
  expect indexes(survey.sites) == [3, 6, 1, 0, 5]
}

test "a candidate with no weight may have any stratum" {
  survey = survey_of(field_with_lost_plot(), plan_of([("all", 5, 0)]), seed: 1)
  expect indexes(survey.sites) == [19, 5, 7, 15, 8]
}

test "the strata's turns depend only on their sizes" (seed: Int) {
  (a, b, c, expected) = each((5, 3, 2, "ABACABABAC"), (1, 1, 4, "CCACBC"))
  candidates = List.filled_by(18, at => SurveyCandidate {
    stratum: ["C", "B", "A"][at % 3],
    x: F64(at),
    y: 0.0,
  })

  survey = survey_of(candidates, plan_of([("A", a, 0), ("B", b, 1), ("C", c, 2)]), seed: seed)
  expect survey.sites.map(site => site.stratum).join("") == expected
}

fn labeled(stratum: Str, sites: [Site]) -> List<SurveySite> {
  sites.map(site => SurveySite {
    stratum,
    index: site.index,
    x: site.x,
    y: site.y,
    chance: site.chance,
  })
}

test "each stratum gets an ordinary draw from the next random numbers" (seed: Int) {
  (candidates, plan) = random_park(seed)
  var rng = random.new(seed), plain_rng = random.new(seed)
  survey = draw_survey(candidates, plan, () => rng.float())
  expect survey.strata.map(stratum => stratum.name) == plan.map(stratum => stratum.name)
  expect survey.sites.size == plan.sum(stratum => stratum.size)
  for at, stratum in survey.strata {
    own = only(stratum.name, candidates)
    sample = draw(own, plan[at].size, plan[at].reserves, () => plain_rng.float())
    expect stratum.sites == labeled(stratum.name, sample.sites)
    expect stratum.reserves == labeled(stratum.name, sample.reserves)
    expect stratum.sites == survey.sites.filter(site => site.stratum == stratum.name)
  }

  expect rng.float() == plain_rng.float()
}

test "changing one stratum's size or reserves moves no other's sites" (seed: Int) {
  (candidates, plan) = random_park(seed)
  before = survey_of(candidates, plan, seed: seed).strata
  for changed, wanted in plan {
    var other_plan = copy plan
    other_plan[changed].size = wanted.reserves + 1
    other_plan[changed].reserves = (wanted.size - 1) / 2
    for at, stratum in survey_of(candidates, other_plan, seed: seed).strata {
      if at == changed { continue }
      expect stratum.sites == before[at].sites and stratum.reserves == before[at].reserves
    }
  }
}

test "a bad plan is refused for its first fault, before any stratum is drawn" {
  expect survey_of(park(), [], seed: none) fails :empty_plan

  repeated = plan_of([("forest", 4, 0), ("forest", 0, 0)])
  expect survey_of(park(), repeated, seed: none) fails :repeated_stratum("forest")

  misspelled = plan_of([("forest", 0, 0), ("Marsh", 2, 0)])
  expect survey_of(park(), misspelled, seed: none) fails :unknown_stratum(0)

  greedy = plan_of([("forest", 4, 0), ("marsh", 4, 2)])
  expect survey_of(park(), greedy, seed: none) fails :bad_stratum("marsh", :too_few_candidates(5))

  both_bad = plan_of([("forest", 4, -1), ("marsh", 0, 0)])
  expect survey_of(park(), both_bad, seed: none) fails :bad_stratum("forest", :negative_reserves)

  with_dune = plan_of([("forest", 4, 0), ("marsh", 2, 0), ("dune", 1, 0)])
  expect survey_of(park(), with_dune, seed: none) fails :bad_stratum("dune", :too_few_candidates(0))
  expect survey_of([], with_dune, seed: none) fails :bad_stratum("forest", :too_few_candidates(0))
}

test "the repeated name is the first to come up a second time" {
  plan = plan_of([("a", 1, 0), ("b", 1, 0), ("b", 1, 0), ("a", 1, 0)])
  expect survey_of(park(), plan, seed: none) fails :repeated_stratum("b")
}

test "a stratum is refused for the reason that an ordinary draw gives" {
  size = each(Int.min_value(), 0, 1, 5, 6, Int.max_value())
  reserves = each(Int.min_value(), -1, 0, 4, 5, Int.max_value())
  plan = plan_of([("forest", 4, 0), ("marsh", size, reserves)])
  _ = draw(only("marsh", park()), size, reserves, () => 0.5) catch reason {
    _ = survey_of(park(), plan, seed: none) catch SurveyError(error) {
      expect error == :bad_stratum("marsh", reason)
      return
    }

    panic("the survey should be refused too")
  }

  expect survey_of(park(), plan, seed: 1).sites.size == 4 + size
}

test "the first bad candidate in the whole list is refused, after the names and before the sizes" {
  var candidates = park()
  candidates[5].weight = -1.0
  candidates[7].x = 1e16
  plan = plan_of([("forest", each(4, 0), 2), ("marsh", 2, 1)])
  expect survey_of(candidates, plan, seed: none) fails :bad_candidate(:bad_weight(5))
  expect survey_of(candidates, [plan[1], plan[1]], seed: none) fails :repeated_stratum("marsh")

  candidates[6].stratum = "dune"
  expect survey_of(candidates, plan, seed: none) fails :bad_candidate(:bad_weight(5))
  candidates[5].weight = 1.0
  expect survey_of(candidates, plan, seed: none) fails :unknown_stratum(6)
}

test "a candidate's coordinates and weight are refused before its stratum" {
  plan = plan_of([("forest", 1, 0)])
  stray = SurveyCandidate { stratum: "dune", x: 1e16, y: 0.0 }
  expect survey_of([stray], plan, seed: none) fails :bad_candidate(:bad_coordinates(0))

  heavy = SurveyCandidate { ..stray, x: 0.0, weight: each(-1.0, F64.infinity(), 0.0 / 0.0) }
  expect survey_of([heavy], plan, seed: none) fails :bad_candidate(:bad_weight(0))

  nowhere = SurveyCandidate { ..stray, x: F64.infinity(), weight: 0.0 }
  expect survey_of([nowhere], plan, seed: none) fails :bad_candidate(:bad_coordinates(0))
}
