// Checks README.md's estimated mean against a known one, on average over many seeds.
import random
import sitesample { Candidate, Sample, draw }
import ./maps { grid }

// A grid of 20 by 20, whose mean x is 9.5.
fn with_eastern_weight(weight: F64) -> List<Candidate> {
  grid(20).map(plot => Candidate { ..plot, weight: if plot.x >= 10.0 { weight } else { 1.0 } })
}

// Each site is lost with this chance and is replaced, and so is each replacement.
fn lose_sites(edit sample: Sample, loss: F64, edit rng: random.Rng) {
  for at in 0..sample.sites.size {
    while rng.float() < loss { _ = sample.replace(sample.sites[at].index) }
  }
}

fn weighted_mean(values: [F64], weights: [F64]) -> F64 {
  var total = 0.0
  for at, value in values { total += weights[at] * value }
  total / weights.sum()
}

// The estimated mean of x, on average over seeds 0 to 499.
fn average_estimate(eastern_weight: F64, size: Int, loss: F64) -> F64 {
  candidates = with_eastern_weight(eastern_weight)
  var total = 0.0
  for seed in 0..500 {
    var rng = random.new(seed)
    var sample = draw(candidates, size, reserves: 200, () => rng.float())
    lose_sites(edit sample, loss, edit rng)
    total += weighted_mean(sample.sites.map(site => site.x), sample.analysis_weights())
  }

  total / 500.0
}

test "losing a random quarter of a dense sample leaves its estimated mean right" {
  estimate = average_estimate(eastern_weight: each(3.0, 10.0), size: 200, loss: 0.25)
  expect estimate.is_near(9.5, 0.05)
}
