// Keeps up to a million plots out of a million, and checks the rules at that size. Each draw takes
// about a second. Work that grew with kept plots times candidates or strata would take minutes.
import random
import sitesample { Candidate, StratumPlan, SurveyCandidate }
import ./checks { check, in_time }

const count = 1_000_000
const time_allowed = 20s

// `certain` holds the indexes of the main sites that have a chance of 1.
fn check_rules(certain: [Int], keep: [Int], weights: [F64]) {
  check(Set.of(certain) == Set.of(keep), "the kept plots are the certain sites")
  check(weights.sum().is_near(F64(count), 1e-3), "the weights add up to the candidates")
}

fn try_sample(keep: [Int], size: Int) {
  var rng = random.new(1)
  candidates = List.filled_by(count, _ => Candidate { x: rng.float(), y: rng.float() })
  sample = sitesample.draw_keeping(candidates, size, count - size, keep, () => rng.float())
  certain = sample.sites.filter(site => site.chance == 1.0).map(site => Int(site.index))
  check_rules(certain, keep, sample.analysis_weights())
}

fn try_survey(keep: [Int], size: Int, strata: Size) {
  var rng = random.new(1)
  candidates = List.filled_by(count, at => {
    SurveyCandidate { stratum: "habitat {at % strata}", x: rng.float(), y: rng.float() }
  })

  plan = List.filled_by(strata, number => {
    StratumPlan { name: "habitat {number}", size: size / strata, reserves: (count - size) / strata }
  })

  survey = sitesample.draw_survey_keeping(candidates, plan, keep, () => rng.float())
  certain = survey.sites.filter(site => site.chance == 1.0).map(site => Int(site.index))
  check_rules(certain, keep, survey.analysis_weights())
}

// With no strata, this draws an ordinary sample.
fn try_keeping(kept: Size, size: Int, strata: Size) {
  keep = List.filled_by(kept, at => count - 1 - at)
  title = "{kept} kept of {size} sites, in {strata} strata"
  start = Clock.monotonic()
  in_time(time_allowed, title, () => {
    if strata == 0 { try_sample(keep, size) } else { try_survey(keep, size, strata) }
  })

  Console.print("{title}: {Clock.monotonic() - start}")
}

fn main() {
  for strata in [0, 1000] { try_keeping(kept: 400_000, size: 500_000, strata) }
  for strata in [0, count] { try_keeping(kept: count, size: count, strata) }
}
