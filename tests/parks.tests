// Candidates and plans that the tests of surveys share.
import random
import sitesample { Candidate, StratumPlan, Survey, SurveyCandidate }
import ./helpers { survey_of }
import ./maps { field, missing_plot }

// A grid of 6 by 4, where candidates 0, 5, 10, 15 and 20 are marsh.
pub fn park() -> List<SurveyCandidate> {
  List.filled_by(24, at => {
    stratum = if at % 5 == 0 { "marsh" } else { "forest" }
    SurveyCandidate { stratum, x: F64(at % 6), y: F64(at / 6) }
  })
}

pub fn park_plan() -> List<StratumPlan> { plan_of([("forest", 4, 2), ("marsh", 2, 1)]) }

pub fn park_survey() -> Survey { survey_of(park(), park_plan(), seed: 1) }

pub fn lake_and_pond_plan() -> List<StratumPlan> { plan_of([("lake", 3, 1), ("pond", 2, 0)]) }

pub fn lake_and_pond() -> List<SurveyCandidate> {
  weights = [20.0, 4.0, 3.0, 2.0, 1.0, 7.0, 1.0]
  List.filled_by(7, at => {
    stratum = if at < 5 { "lake" } else { "pond" }
    SurveyCandidate { stratum, x: F64(at % 5), y: F64(at / 5), weight: weights[at] }
  })
}

// The field as one stratum, and a candidate with neither a position nor a weight.
pub fn field_with_lost_plot() -> List<SurveyCandidate> {
  in_stratum("all", field()) + in_stratum("lost", [missing_plot(weight: 0.0)])
}

pub fn in_stratum(stratum: Str, plots: [Candidate]) -> List<SurveyCandidate> {
  plots.map(plot => SurveyCandidate { stratum, x: plot.x, y: plot.y, weight: plot.weight })
}

pub fn plan_of(entries: [(Str, Int, Int)]) -> List<StratumPlan> {
  entries.map(((name, size, reserves)) => StratumPlan { name, size, reserves })
}

// Up to five strata with names that are easy to confuse, shuffled together on a crowded map, and a
// plan that they can meet. Their maps differ in scale, and some candidates have no weight.
pub fn random_park(seed: Int) -> (List<SurveyCandidate>, List<StratumPlan>) {
  var rng = random.new(seed)
  var candidates: List<SurveyCandidate> = [
    SurveyCandidate { stratum: "lost", x: -3.4e38, y: 0.0, weight: 0.0 },
  ]
  var plan = List<StratumPlan>()
  for name in ["fen", "Fen", "", "fen ", "fén"].first_items(1 + rng.below(5)) {
    unit = F64(3.pow(rng.below(3)))
    with_weight = 1 + rng.below(12)
    for at in 0..with_weight + rng.below(3) {
      (x, y) = (F64(rng.below(4)) * unit, F64(rng.below(4)) * unit)
      weight = if at < with_weight { F64((1 + rng.below(4)).pow(3)) } else { 0.0 }
      candidates.push(SurveyCandidate { stratum: name, x, y, weight })
    }

    size = 1 + rng.below(with_weight)
    plan.push(StratumPlan { name, size, reserves: rng.below(with_weight - size + 1) })
  }

  rng.shuffle(edit candidates)
  (candidates, plan)
}

// The whole list, with no weight outside this stratum.
pub fn only(name: Str, candidates: [SurveyCandidate]) -> List<Candidate> {
  candidates.map(each => {
    Candidate { x: each.x, y: each.y, weight: if each.stratum == name { each.weight } else { 0.0 } }
  })
}
