import math { tau }
import random
import sitesample { Candidate, inclusion_chances }
import ./helpers { indexes, sample_of, through_replacements }
import ./maps { Crowded, crowded, grid }
import ./models { defined_score }

fn plain_score(candidates: [Candidate], chosen: [Size]) -> F64 {
  defined_score(candidates, inclusion_chances(candidates, chosen.size), chosen)
}

test "the score follows its definition, through every replacement" (
  spots: List<Crowded>,
  size: u8,
  seed: Int,
) {
  candidates = grid(2) + crowded(spots.first_items(30))
  eligible = candidates.count(candidate => candidate.weight > 0.0)
  count = 1 + Int(size) % eligible
  drawn = sample_of(candidates, size: count, reserves: eligible - count, seed: seed)
  for sample in through_replacements(drawn) {
    expect sample.score().is_near(plain_score(candidates, indexes(sample.sites)), 1e-12)
  }
}

test "a sample of every candidate is perfect" {
  expect sample_of(grid(5), size: 25, seed: 1).score() == 0.0
}

test "the map's unit changes neither the sites nor the score" (seed: Int) {
  unit = each(F64.from_bits(1), 0.25, F64(2).powi(47))
  plain = sample_of(grid(6), size: 5, seed: seed)
  candidates = grid(6).map(each => Candidate { x: each.x * unit, y: each.y * unit })
  scaled = sample_of(candidates, size: 5, seed: seed)
  expect indexes(scaled.sites) == indexes(plain.sites) and scaled.score() == plain.score()
}

// Places a map of small whole numbers somewhere on a projected grid, in meters.
fn placed(candidates: [Candidate], x: F64, y: F64, spacing: F64) -> List<Candidate> {
  candidates.map(each => Candidate { ..each, x: x + each.x * spacing, y: y + each.y * spacing })
}

test "where the map lies changes neither the sites nor the score" (seed: Int) {
  (x, y) = (each(-500_000.0, -90.0, 0.0, 500_000.0), each(-4_000_000.0, -90.0, 0.0, 4_000_000.0))
  candidates = placed(grid(6), x, y, 30.0)
  plain = sample_of(grid(6), size: 5, seed: seed)
  moved = sample_of(candidates, size: 5, seed: seed)
  expect indexes(moved.sites) == indexes(plain.sites) and moved.score() == plain.score()
  expect moved.score().is_near(plain_score(candidates, indexes(moved.sites)), 1e-12)
}

// The sites are scored on the grid in whole numbers too, where no rounding can break a tie.
test "a grid's ties hold in any unit, from any origin and at any angle" (seed: Int) {
  var rng = random.new(seed)
  spacing = each(0.1, 0.3048, 1.0 / 3600.0, F64(10).pow(307.0 * rng.float() - 300.0))
  spacings_away = each(0.0, F64(10).pow(6.9 * rng.float()), 1e7 - 20.0)
  origin = spacing * spacings_away * if rng.below(2) == 0 { 1.0 } else { -1.0 }
  angle = each(0.0, tau * rng.float())
  plain = grid(8)
  turned = plain.map(each => Candidate {
    x: each.x * angle.cos() - each.y * angle.sin(),
    y: each.x * angle.sin() + each.y * angle.cos(),
  })

  candidates = placed(turned, origin, origin * rng.float(), spacing)
  sample = sample_of(candidates, size: rng.between(2, 20), seed: seed)
  expect sample.score().is_near(plain_score(plain, indexes(sample.sites)), 1e-12)
}

// Each spot has three candidates, which are moved a little or not at all. So distances fall on both
// sides of the limit, and some sites are a hair away from a candidate at another site's own spot.
test "the score follows its definition where distances nearly tie" (seed: Int) {
  var rng = random.new(seed)
  shift = each(1e-12, 1e-6, 5e-6)
  unit = each(1.0, 1e-300)
  moved = (grid(5) + grid(5) + grid(5)).map(each => {
    by = shift * F64(rng.below(2))
    Candidate { x: each.x + by * rng.float(), y: each.y + by * rng.float() }
  })

  candidates = placed(moved, 0.0, 0.0, unit) + [Candidate { x: each(3e6 * unit, 1e15), y: 0.0 }]
  sample = sample_of(candidates, size: rng.between(2, 60), seed: seed)
  expect sample.score().is_near(plain_score(candidates, indexes(sample.sites)), 1e-12)
}

test "a transect along an axis is scored by its definition, in each direction" (seed: Int) {
  (east, north) = each((0.0, 1.0), (0.0, -1.0), (1.0, 0.0), (-1.0, 0.0))
  candidates =
    List.filled_by(100, at => Candidate { x: east * 1e4 * F64(at), y: north * 1e4 * F64(at) })
  sample = sample_of(candidates, size: 7, seed: seed)
  expect sample.score().is_near(plain_score(candidates, indexes(sample.sites)), 1e-12)
}

test "a distant outlier doesn't blur the score of the other sites" (seed: Int) {
  far = each(-1e15, 1e15)
  candidates = placed(grid(6), 0.0, 0.0, 1e-235) + [Candidate { x: far, y: far }]
  sample = sample_of(candidates, size: 5, seed: seed)
  expect sample.score().is_near(plain_score(candidates, indexes(sample.sites)), 1e-12)
}

// On a scale that suits the far candidate, the other squared distances underflow to 0. If that made
// every site tie, the score would be perfect.
test "a candidate at the largest coordinates leaves the others' distances apart" (seed: Int) {
  spacing = F64(1).ldexp(each(-974, -987, -994, -1074))
  candidates = placed(grid(6), 0.0, 0.0, spacing) + [Candidate { x: -1e15, y: -1e15 }]
  sample = sample_of(candidates, size: 5, seed: seed)
  expect sample.score().is_near(plain_score(candidates, indexes(sample.sites)), 1e-12)
}

test "a candidate with no weight affects neither the sites nor the score" (seed: Int) {
  unused =
    each(Candidate { x: 2.5, y: 2.5, weight: 0.0 }, Candidate { x: -1e308, y: 9.0, weight: 0.0 })
  candidates = placed(grid(6), 0.0, 0.0, F64(2).powi(-200))
  plain = sample_of(candidates, size: 5, reserves: 9, seed: seed)
  padded = sample_of(candidates + [unused], size: 5, reserves: 9, seed: seed)
  expect padded.sites == plain.sites and padded.reserves == plain.reserves
  expect padded.score() == plain.score()
}

test "samples are much more even than simple random ones" {
  var rng = random.new(1)
  candidates = List.filled_by(400, _ => Candidate { x: rng.float(), y: rng.float() })
  all = List.filled_by(400, at => Size(at))
  var balanced = 0.0, extended = 0.0, simple = 0.0
  for seed in 0..30 {
    balanced += sample_of(candidates, size: 20, seed: seed).score()
    smaller = sample_of(candidates, size: 13, reserves: 7, seed: seed)
    extended += plain_score(candidates, indexes(smaller.sites + smaller.reserves))
    simple += plain_score(candidates, rng.sample(all, 20))
  }

  expect balanced < 0.6 * simple and extended < 0.6 * simple
}
