// Checks README.md's estimated mean against a known one, on average over many seeds.
import random
import sitesample {
  Candidate, Sample, StratumPlan, SurveyCandidate, draw, draw_keeping, draw_survey_keeping,
}
import ./maps { grid }
import ./parks { in_stratum, plan_of }

// A grid of 20 by 20, whose mean x is 9.5.
fn with_eastern_weight(weight: F64) -> List<Candidate> {
  grid(20).map(plot => Candidate { ..plot, weight: if plot.x >= 10.0 { weight } else { 1.0 } })
}

// Each site is lost with this chance and is replaced, and so is each replacement.
fn lose_sites(edit sample: Sample, loss: F64, edit rng: random.Rng) {
  for at in 0..sample.sites.size {
    while rng.float() < loss { _ = sample.replace(sample.sites[at].index) }
  }
}

fn weighted_mean(values: [F64], weights: [F64]) -> F64 {
  var total = 0.0
  for at, value in values { total += weights[at] * value }
  total / weights.sum()
}

// The estimated mean of x, on average over seeds 0 to 499.
fn average_estimate(eastern_weight: F64, size: Int, loss: F64) -> F64 {
  candidates = with_eastern_weight(eastern_weight)
  var total = 0.0
  for seed in 0..500 {
    var rng = random.new(seed)
    var sample = draw(candidates, size, reserves: 200, () => rng.float())
    lose_sites(edit sample, loss, edit rng)
    total += weighted_mean(sample.sites.map(site => site.x), sample.analysis_weights())
  }

  total / 500.0
}

test "losing a random quarter of a dense sample leaves its estimated mean right" {
  estimate = average_estimate(eastern_weight: each(3.0, 10.0), size: 200, loss: 0.25)
  expect estimate.is_near(9.5, 0.05)
}

test "very unequal weights bias a small sample's mean, even with nothing lost" {
  expect average_estimate(eastern_weight: 30.0, size: 12, loss: 0.0).is_near(12.1, 0.2)
  expect average_estimate(eastern_weight: 1e-6, size: 20, loss: 0.0).is_near(4.5, 0.1)
}

// NOTES.md allows this exception, and the next test checks the advice that README.md gives for it.
test "random losses still bias the mean if a lightly weighted area has one site" {
  expect average_estimate(eastern_weight: 30.0, size: 31, loss: 0.0).is_near(9.5, 0.1)
  expect average_estimate(eastern_weight: 30.0, size: 31, loss: 0.25).is_near(10.1, 0.1)
}

test "making the lightly weighted half a stratum of its own mends those means" {
  (weight, west, east, loss) = each((30.0, 2, 10, 0.0), (1e-6, 18, 2, 0.0), (30.0, 2, 29, 0.25))
  candidates = with_eastern_weight(weight).map(plot => {
    stratum = if plot.x >= 10.0 { "east" } else { "west" }
    SurveyCandidate { stratum, x: plot.x, y: plot.y, weight: plot.weight }
  })

  plan = plan_of([("west", west, 50), ("east", east, 50)])
  var total = 0.0
  for seed in 0..500 {
    var rng = random.new(seed)
    var survey = sitesample.draw_survey(candidates, plan, () => rng.float())
    for at in 0..west + east {
      while rng.float() < loss { _ = survey.replace(survey.sites[at].index) }
    }

    total += weighted_mean(survey.sites.map(site => site.x), survey.analysis_weights())
  }

  expect (total / 500.0).is_near(9.5, 0.1)
}

// A sample of a grid of 20 by 20 in four strips, and the chance of losing each site.
data Design { candidates: List<Candidate>, size: Int, keep: List<Int>, loss: F64 }

fn strip_of(index: Int) -> Int { index / 100 }

// The samples run from sparse to so dense that whole strips are certain, and half of them keep a
// clump of plots. Each strip can expect 10 new sites, since with few the mean is biased anyway.
fn random_design(seed: Int) -> Design {
  var rng = random.new(seed)
  keep = List.filled_by(seed % 2 * rng.between(10, 40), at => at)
  loss = 0.1 + 0.4 * rng.float()
  loop {
    weights = List.filled_by(4, _ => F64(30).pow(rng.float()))
    var candidates = grid(20)
    for index in 0..400 { candidates[index].weight = weights[strip_of(index)] }

    size = rng.between(50, 300)
    if F64(size) / (1.0 - loss) > 320.0 { continue }  // The reserves might run out.

    var new_sites = [0.0; 4]
    for index, chance in sitesample.inclusion_chances_keeping(candidates, size, keep) {
      if not keep.has(index) { new_sites[strip_of(index)] += chance }
    }

    if new_sites.all(count => count >= 10.0) { return Design { candidates, size, keep, loss } }
  }
}

// Takes the total of each candidate's analysis weights over many draws. If a mean is to be right
// whatever is measured, each strip and the kept plots need their true share of the weight. Returns
// the most that one of those shares is off by.
fn Design.worst_share_error(self, totals: [F64]) -> F64 {
  var errors = [0.0; 5]
  whole = totals.sum()
  for index, total in totals {
    errors[if @keep.has(index) { 4 } else { strip_of(index) }] += total / whole - 1.0 / 400.0
  }

  errors.map(error => error.abs()).max() else panic("there are five groups")
}

test "after random losses, each part of a sample's map has its true share of the estimate" {
  design = random_design(each(0..16))
  Design { candidates, size, keep, loss } = design
  var rng = random.new(1), totals = List.filled(400, 0.0)
  for _ in 0..500 {
    var sample = draw_keeping(candidates, size, 400 - size, keep, () => rng.float())
    lose_sites(edit sample, loss, edit rng)
    for at, weight in sample.analysis_weights() { totals[sample.sites[at].index] += weight }
  }

  expect design.worst_share_error(totals) < 0.01
}

test "each part of a stratum has its true share, though strata lose sites at different rates" {
  number = each(0..6)
  designs = [random_design(16 + 2 * number), random_design(17 + 2 * number)]
  var candidates = List<SurveyCandidate>(), plan = List<StratumPlan>(), keep = List<Int>()
  for at, design in designs {
    keep += design.keep.map(index => candidates.size + index)
    candidates += in_stratum("{at}", design.candidates)
    plan.push(StratumPlan { name: "{at}", size: design.size, reserves: 400 - design.size })
  }

  var rng = random.new(1), totals = List.filled(800, 0.0)
  for _ in 0..500 {
    var survey = draw_survey_keeping(candidates, plan, keep, () => rng.float())
    for stratum, design in designs {
      for at in 0..design.size {
        while rng.float() < design.loss {
          _ = survey.replace(survey.strata[stratum].sites[at].index)
        }
      }
    }

    for at, weight in survey.analysis_weights() { totals[survey.sites[at].index] += weight }
  }

  expect designs[0].worst_share_error(totals[..400]) < 0.01
  expect designs[1].worst_share_error(totals[400..]) < 0.01
}
