// Weighs a million candidates after replacements, and checks the rules at that size. That takes
// under a second here, even where the chances need all 52 doublings.
import random
import sitesample { StratumPlan, SurveyCandidate }
import ./checks { check_weights, in_time }

const count = 1_000_000
const time_allowed = 5s

type Weights = similar | tiny_beside_the_sites | every_scale

fn weight_of(kind: Weights, is_early: Bool, edit rng: random.Rng) -> F64 {
  match kind {
    :similar => 1.0 + rng.float()
    :tiny_beside_the_sites => if is_early { 1.0 } else { 1e-300 }
    :every_scale => F64(10).pow(600.0 * rng.float() - 300.0)
  }
}

// `size` and `replacements` are for each stratum.
fn try_weighing(kind: Weights, strata: Size, size: Int, replacements: Int) {
  var rng = random.new(1)
  candidates = List.filled_by(count, at => {
    weight = weight_of(kind, is_early: at / strata < size, edit rng)
    SurveyCandidate { stratum: "habitat {at % strata}", x: rng.float(), y: rng.float(), weight }
  })

  plan = List.filled_by(strata, number => {
    StratumPlan { name: "habitat {number}", size, reserves: replacements }
  })

  var survey = sitesample.draw_survey(candidates, plan, () => rng.float())
  for stratum in 0..strata {
    for at in 0..replacements {
      _ = survey.replace(survey.strata[stratum].sites[at % size].index)
    }
  }

  title = "{kind}, {strata} strata of {size} sites and {replacements} replacements"
  start = Clock.monotonic()
  weights = in_time(time_allowed, title, () => survey.analysis_weights())
  Console.print("{title}: {Clock.monotonic() - start}")
  check_weights(survey, weights, members: count / strata)
}

fn main() {
  for kind in Weights.all {
    try_weighing(kind, strata: 1, size: 500_000, replacements: 2000)
    try_weighing(kind, strata: 1000, size: 1, replacements: 999)
  }
}
