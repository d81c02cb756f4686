// Checks the limit on coordinates, which keeps out the markers that stand for a missing position.
import random
import sitesample { Candidate, DrawError, inclusion_chances }
import ./helpers { are_near, indexes, sample_of }
import ./maps { field, missing_plot }

test "a missing position is refused" {
  candidates = field() + [missing_plot(weight: 1.0)]
  expect sample_of(candidates, size: 5, seed: 4) fails :bad_coordinates(20)
  expect inclusion_chances(candidates, 5) fails :bad_coordinates(20)
}

test "a missing position with no weight is left out" {
  sample = sample_of(field() + [missing_plot(weight: 0.0)], size: 5, seed: 1)
  expect indexes(sample.sites) == [19, 5, 7, 15, 8]
  expect sample.score().is_near(0.0326388889, 1e-9)
}

test "a marker inside the limit is taken as a real place" {
  var candidates = field()
  candidates[19] = Candidate { x: -9999.0, y: -9999.0 }
  sites = sample_of(candidates, size: 5, seed: 0).sites
  expect indexes(sites) == [3, 7, 0, 15, 19]
  expect are_near(sites.map(site => site.chance), List.filled(5, 0.25))
}

test "a coordinate may be at the limit, but not beyond it" {
  origin = Candidate { x: 0.0, y: 0.0 }
  sample = sample_of([origin, Candidate { x: 1e15, y: -1e15 }], size: 2, seed: 1)
  expect indexes(sample.sites).sorted() == [0, 1] and sample.score() == 0.0

  beyond = Candidate { x: 0.0, y: -1_000_000_000_000_001.0 }
  expect sample_of([origin, beyond], size: 2, seed: 1) fails :bad_coordinates(1)
}

fn far_and_tiny(far: F64) -> List<Candidate> {
  [far, 0.0, 1e-300, 2e-300, 3e-300].map(x => Candidate { x, y: 0.0 })
}

test "a map is refused if its largest coordinate would blur its smallest" {
  expect sample_of(far_and_tiny(1e308), size: 3, seed: 1) fails :bad_coordinates(0)

  sample = sample_of(far_and_tiny(1e15), size: 3, seed: 1)
  expect indexes(sample.sites).sorted() == [0, 1, 4] and sample.score().is_near(0.08, 1e-9)
}

const allowed: List<F64> = [0.0, 5e-324, -9999.0, 1e15, -1e15]
const too_far: List<F64> = [1e15 + 0.125, -1e15 - 0.125, 1e20, -3.4e38, -F64.max_value()]
const not_finite: List<F64> = [F64.nan(), F64.infinity(), -F64.infinity()]
const good_weights: List<F64> = [0.0, -0.0, 5e-324, 1.0]
const bad_weights: List<F64> = [-1.0, F64.nan(), F64.infinity()]

fn plain_refusal(candidates: [Candidate]) -> DrawError? {
  for index, candidate in candidates {
    for value in [candidate.x, candidate.y] {
      if not value.is_finite() or (candidate.weight > 0.0 and too_far.has(value)) {
        return :bad_coordinates(index)
      }
    }

    if not good_weights.has(candidate.weight) { return :bad_weight(index) }
  }

  none
}

fn mostly(usual: [F64], rare: [F64], edit rng: random.Rng) -> F64 {
  rng.choice(if rng.below(6) == 0 { rare } else { usual }) else panic("neither list is empty")
}

test "the first bad candidate is reported, and a map with none is drawn" (seed: Int) {
  var rng = random.new(seed)
  for _ in 0..20 {
    candidates = List.filled_by(1 + rng.below(4), _ => Candidate {
      x: mostly(allowed, too_far + not_finite, edit rng),
      y: mostly(allowed, too_far + not_finite, edit rng),
      weight: mostly(good_weights, bad_weights, edit rng),
    }) + [Candidate { x: 1.0, y: 1.0 }]

    if plain_refusal(candidates) is some(error) {
      expect sample_of(candidates, size: 1, seed: seed) fails DrawError(reason) and reason == error
      expect inclusion_chances(candidates, 1) fails error
    } else {
      expect sample_of(candidates, size: 1, seed: seed) succeeds
      expect inclusion_chances(candidates, 1) succeeds
    }
  }
}
