import sitesample { Candidate, Survey, SurveyCandidate, inclusion_chances, survey_chances }
import ./helpers { are_near, indexes, sample_of, scores, survey_of, through_survey_replacements }
import ./models { defined_score }
import ./parks { field_with_lost_plot, only, park, park_survey, plan_of, random_park }

test "the park's scores follow its current sites" {
  var survey = park_survey()
  expect are_near(scores(survey), [0.1634349030, 0.36, 0.0953031702])
  for index in [0, 17] { _ = survey.replace(index) }
  expect are_near(scores(survey), [0.1357340720, 0.04, 0.1986334257])
}

test "a survey of one stratum scores as an ordinary sample does" {
  survey = survey_of(field_with_lost_plot(), plan_of([("all", 5, 0)]), seed: 1)
  sample = sample_of(only("all", field_with_lost_plot()), size: 5, seed: 1)
  expect indexes(sample.sites) == indexes(survey.sites)
  expect are_near(scores(survey) + [sample.score()], List.filled(3, 0.0326388889))
}

fn expect_defined_scores(survey: Survey, candidates: [SurveyCandidate], chances: [F64]) {
  whole = candidates.map(each => Candidate { x: each.x, y: each.y })
  expect survey.score().is_near(defined_score(whole, chances, indexes(survey.sites)), 1e-12)
  for stratum in survey.strata {
    own = only(stratum.name, candidates)
    own_chances = inclusion_chances(own, stratum.sites.size)
    expect stratum.score().is_near(defined_score(own, own_chances, indexes(stratum.sites)), 1e-12)
  }
}

test "a survey's scores follow their definition, through every replacement" (seed: Int) {
  (candidates, plan) = random_park(seed)
  chances = survey_chances(candidates, plan)
  for survey in through_survey_replacements(survey_of(candidates, plan, seed: seed)) {
    expect_defined_scores(survey, candidates, chances)
  }
}

test "strata whose maps differ greatly in scale are scored on one map" (seed: Int) {
  forest_unit = each(F64.from_bits(1), 0.1, 1e14)
  marsh_unit = each(1e-300, 0.1, 2e14)
  candidates = park().map(each => {
    unit = if each.stratum == "forest" { forest_unit } else { marsh_unit }
    SurveyCandidate { ..each, x: each.x * unit, y: each.y * unit }
  })

  plan = plan_of([("forest", 4, 0), ("marsh", 2, 0)])
  expect_defined_scores(
    survey_of(candidates, plan, seed: seed),
    candidates,
    survey_chances(candidates, plan),
  )
}
