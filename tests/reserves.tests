import sitesample { draw }
import ./helpers { counts_by_square, indexes, sample_of }
import ./maps { Crowded, crowded, grid, row }

test "every other candidate with weight can be a reserve, once" (spots: List<Crowded>, seed: Int) {
  candidates = crowded(spots.first_items(30))
  eligible = List.filled_by(candidates.size, at => at).filter(at => candidates[at].weight > 0.0)
  for size in 1..=eligible.size {
    sample = sample_of(candidates, size, reserves: eligible.size - size, seed: seed)
    expect indexes(sample.sites + sample.reserves).map(index => Int(index)).sorted() == eligible
  }
}

test "asking for more reserves only adds to the end of their list" (
  spots: List<Crowded>,
  seed: Int,
) {
  candidates = grid(2) + crowded(spots.first_items(30))
  most = candidates.count(candidate => candidate.weight > 0.0) - 3
  full = sample_of(candidates, size: 3, reserves: most, seed: seed)
  for reserves in 0..most {
    sample = sample_of(candidates, size: 3, reserves, seed: seed)
    expect sample.sites == full.sites and sample.reserves == full.reserves[..reserves]
  }
}

test "reserves fill the gaps between the sites before them" (seed: Int) {
  sample = sample_of(grid(16), size: 16, reserves: 48, seed: seed)
  expect counts_by_square(sample.reserves[..4], 8.0) == List.filled(4, 1)
  expect counts_by_square(sample.sites + sample.reserves[..16], 4.0) == List.filled(16, 2)
  expect counts_by_square(sample.sites + sample.reserves, 2.0) == List.filled(64, 1)
}

test "coverage is even after any number of reserves" (size: u8, seed: Int) {
  sample = sample_of(grid(16), size: 4 + size % 29, reserves: 60, seed: seed)
  for used in 0..=60 {
    sites = sample.sites + sample.reserves[..used]
    counts = counts_by_square(sites, 8.0)
    expect counts.size == 4
      and counts.all(count => (F64(count) - F64(sites.size) / 4.0).abs() <= 3.0)
  }
}

test "each early visit and reserve falls on a site in proportion to its weight" {
  weights = List.filled_by(12, at => F64(1 + at % 3))
  draws = 6000
  var counts = [[0; 12]; 6]
  for seed in 0..draws {
    sample = sample_of(row(weights), size: 3, reserves: 3, seed: seed)
    for visit, site in sample.sites + sample.reserves { counts[visit][site.index] += 1 }
  }

  for at, weight in weights {
    share = weight / 24.0
    deviation = (share * (1.0 - share) / F64(draws)).sqrt()
    expect counts.all(visit => (F64(visit[at]) / F64(draws)).is_near(share, 4.0 * deviation))
  }
}

test "a site with next to no weight can be a reserve" {
  fraction = each(0.0, 0.5, 1.0 - F64.epsilon() / 2.0)
  sample = draw(row([1e-300, 1.0, 0.0, 1e-300]), 1, 2, () => fraction)
  expect indexes(sample.sites + sample.reserves).sorted() == [0, 1, 3]
}

test "an impossible number of reserves is refused" {
  candidates = row([1.0, 0.0, 1.0])
  too_many = each(2, Int.max_value())
  expect sample_of(candidates, size: 1, reserves: too_many, seed: 1) fails :too_few_candidates(2)
  expect sample_of(candidates, size: 1, reserves: -1, seed: 1) fails :negative_reserves
}
