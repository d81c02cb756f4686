import random
import sitesample { Candidate, inclusion_chances }
import ./maps { Crowded, crowded, grid, indexes, seeded }

// The score by its definition, measuring every candidate against every site.
fn plain_score(candidates: [Candidate], chosen: [Size]) -> F64 {
  var collected = List.filled(chosen.size, 0.0)
  for index, chance in inclusion_chances(candidates, chosen.size) {
    Candidate { x, y, .. } = candidates[index]
    distances =
      chosen.map(site => (candidates[site].x - x).powi(2) + (candidates[site].y - y).powi(2))
    least = distances.min()
    ties = distances.count(distance => distance == least)
    for at, distance in distances {
      if distance == least { collected[at] += chance / F64(ties) }
    }
  }

  collected.sum(total => (total - 1.0).powi(2)) / F64(chosen.size)
}

test "the score follows its definition, through every replacement" (
  spots: List<Crowded>,
  size: u8,
  seed: Int,
) {
  candidates = grid(2) + crowded(spots.first_items(30))
  eligible = candidates.count(candidate => candidate.weight > 0.0)
  count = 1 + Int(size) % eligible
  var sample = seeded(candidates, count, seed, eligible - count)
  loop {
    expect sample.score().is_near(plain_score(candidates, indexes(sample.sites)), 1e-12)
    if sample.reserves.is_empty() { break }
    _ = sample.replace(sample.sites[sample.reserves.size % count].index)
  }
}

test "a sample of every candidate is perfect" { expect seeded(grid(5), 25, 1).score() == 0.0 }

test "the map's unit changes neither the sites nor the score" (seed: Int) {
  unit = each(F64.from_bits(1), 0.25, F64(2).powi(1020))
  plain = seeded(grid(6), 5, seed)
  scaled = seeded(grid(6).map(each => Candidate { x: each.x * unit, y: each.y * unit }), 5, seed)
  expect indexes(scaled.sites) == indexes(plain.sites) and scaled.score() == plain.score()
}

test "samples are much more even than simple random ones" {
  var rng = random.new(1)
  candidates = List.filled_by(400, _ => Candidate { x: rng.float(), y: rng.float() })
  all = List.filled_by(400, at => Size(at))
  var balanced = 0.0, extended = 0.0, simple = 0.0
  for seed in 0..30 {
    balanced += seeded(candidates, 20, seed).score()
    smaller = seeded(candidates, 13, seed, 7)
    extended += plain_score(candidates, indexes(smaller.sites + smaller.reserves))
    simple += plain_score(candidates, rng.sample(all, 20))
  }

  expect balanced < 0.6 * simple and extended < 0.6 * simple
}
