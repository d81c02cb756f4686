// Draws, weighs and scores surveys of a million candidates, and checks the rules at that size. Each
// takes at most 3 s here. Work that grew with strata times candidates would take minutes.
import math { tau }
import random
import sitesample { StratumPlan, Survey, SurveyCandidate }
import ./checks { check, check_weights, in_time }

const count = 1_000_000
const time_allowed = 20s

type Layout = mixed | patches | crowds_in_a_ring

fn candidate(layout: Layout, at: Int, strata: Int, edit rng: random.Rng) -> SurveyCandidate {
  (x, y, number) = (rng.float(), rng.float(), at % strata)
  stratum = "habitat {number}"
  match layout {
    :mixed => SurveyCandidate { stratum, x, y, weight: 1.0 + rng.float() }
    :patches => SurveyCandidate { stratum, x: x + F64(number % 32), y: y + F64(number / 32) }

    // Every stratum has a light candidate at each of some spots, from which all the sites tie.
    :crowds_in_a_ring if at < count / 2 => SurveyCandidate {
      stratum,
      x: F64(at / strata) * 1e-12,
      y: 0.0,
      weight: 1e-12,
    }
    :crowds_in_a_ring => SurveyCandidate { stratum, x: (tau * x).cos(), y: (tau * x).sin() }
  }
}

fn check_rules(survey: Survey, weights: [F64], size: Int) {
  indexes = Set.of(survey.sites.map(site => site.index))
  check(indexes.size == survey.strata.size * size, "the sites are all different")
  check(survey.strata.all(stratum => stratum.sites.size == size), "each stratum has its size")
  check_weights(survey, weights, members: count / survey.strata.size)
}

fn try_survey(layout: Layout, strata: Size, size: Int) {
  var rng = random.new(1)
  candidates = List.filled_by(count, at => candidate(layout, at, strata, edit rng))
  plan = List.filled_by(strata, number => {
    StratumPlan { name: "habitat {number}", size, reserves: count / strata - size }
  })

  title = "{layout}, {strata} strata of {size} sites"
  start = Clock.monotonic()
  in_time(time_allowed, title, () => {
    var luck = random.new(2)
    var survey = sitesample.draw_survey(candidates, plan, () => luck.float())
    if plan[0].reserves > 0 {
      _ = survey.replace(survey.sites[survey.sites.size - 1].index)
    }

    scores = survey.strata.map(stratum => stratum.score()) + [survey.score()]
    check(scores.all(score => score.is_finite()), "each score is a number")
    check_rules(survey, survey.analysis_weights(), size)
  })

  Console.print("{title}: {Clock.monotonic() - start}")
}

fn main() {
  for layout in Layout.all { try_survey(layout, 1000, 40) }
  for (strata, size) in [(1000, 1), (1000, 999), (1, count / 2), (count, 1)] {
    try_survey(:mixed, strata, size)
  }
}
