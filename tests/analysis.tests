import ./maps { Crowded, are_near, crowded, grid, indexes, row, seeded }

// One stratum's analysis weights, in the ticket's words.
fn plain_weights(chances: [F64], with_weight: Int) -> List<F64> {
  others = F64(with_weight - chances.size)
  total = chances.sum(chance => 1.0 / chance - 1.0)
  chances.map(chance => if others == 0.0 {
    1.0
  } else {
    1.0 + others * (1.0 / chance - 1.0) / total
  })
}

test "sites with equal chances stand for equal numbers of candidates" {
  expect are_near(seeded(grid(5), 10, 1).analysis_weights(), List.filled(10, 2.5))
}

test "each site stands for itself if every candidate with weight is a site" {
  expect seeded(row([7.0, 0.0, 1.0]), 2, 1).analysis_weights() == [1.0, 1.0]
}

test "a certain site stands for itself, and is shared out once it's inaccessible" {
  var sample = seeded(row([20.0, 4.0, 3.0, 2.0, 1.0]), 3, 1, 1)
  expect indexes(sample.sites) == [3, 1, 0]
  expect are_near(sample.analysis_weights(), [19.0 / 7.0, 9.0 / 7.0, 1.0])
  expect sample.replace(0).index == 4
  expect are_near(sample.analysis_weights(), [35.0 / 23.0, 25.0 / 23.0, 55.0 / 23.0])
}

test "a sample's analysis weights follow their definition, through every replacement" (
  spots: List<Crowded>,
  size: u8,
  seed: Int,
) {
  candidates = grid(2) + crowded(spots.first_items(30))
  eligible = candidates.count(candidate => candidate.weight > 0.0)
  count = 1 + Int(size) % eligible
  var sample = seeded(candidates, count, seed, eligible - count)
  loop {
    expected = plain_weights(sample.sites.map(site => site.chance), eligible)
    expect are_near(sample.analysis_weights(), expected)
    if sample.reserves.is_empty() { break }
    _ = sample.replace(sample.sites[sample.reserves.size % count].index)
  }
}

// These give chances from 2^-52 to within 2^-52 of 1.
test "no candidate is lost or counted twice, however extreme the weights" {
  heavy = each(1.0, 1e15, F64.max_value())
  light = each(1.0, 1e-15, F64.from_bits(1))
  size = each(1..=5)
  var sample = seeded(row([heavy, light, 0.0, heavy, light, 1.0]), size, 1, 5 - size)
  loop {
    weights = sample.analysis_weights()
    expect weights.all(weight => weight >= 1.0) and weights.sum().is_near(5.0, 1e-12)
    if sample.reserves.is_empty() { break }
    _ = sample.replace(sample.sites[sample.reserves.size % size].index)
  }
}
