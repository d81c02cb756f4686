import sitesample { Candidate, Fraction, draw, inclusion_chances }
import ./helpers { counts_by_square, indexes, sample_of }
import ./maps { Crowded, crowded, grid, row }

test "a sample has the requested number of distinct sites, all with weight" (
  spots: List<Crowded>,
  seed: Int,
) {
  candidates = crowded(spots.first_items(30))
  for size in 1..=candidates.count(candidate => candidate.weight > 0.0) {
    sites = sample_of(candidates, size, seed: seed).sites
    chances = inclusion_chances(candidates, size)
    expect sites.size == size and Set.of(indexes(sites)).size == size
    for site in sites {
      Candidate { x, y, weight } = candidates[site.index]
      expect weight > 0.0 and site.x == x and site.y == y and site.chance == chances[site.index]
    }
  }
}

test "candidates that all coincide still give distinct sites" (seed: Int) {
  candidates = List.filled(50, Candidate { x: 3.0, y: 3.0 })
  expect Set.of(indexes(sample_of(candidates, size: 20, seed: seed).sites)).size == 20
}

test "the most extreme random numbers still give a full sample" {
  fraction = each(0.0, 1.0 - F64.epsilon() / 2.0)
  sample = draw(row([0.0, 0.1, 0.1, 0.1, 0.1, 0.1, 0.1, 0.1, 0.0]), 3, 0, () => fraction)
  expect Set.of(indexes(sample.sites)).size == 3
  expect sample.sites.all(site => 1 <= site.index <= 7)
}

test "the most extreme coordinates still spread the sites" (seed: Int) {
  unit = each(F64.from_bits(1), 1e15 / 2.0)
  candidates = grid(4).map(each => Candidate { x: (each.x - 2.0) * unit, y: (each.y - 2.0) * unit })
  sites = sample_of(candidates, size: 4, seed: seed).sites
  expect sites.map(site => (site.x < 0.0, site.y < 0.0)).sorted()
    == [(false, false), (false, true), (true, false), (true, true)]
}

test "each site is drawn as often as its weight prescribes" {
  weights = [1.0, 2.0, 0.0, 50.0, 4.0, 1.0, 3.0, 8.0, 1.0]
  expected = [0.1, 0.2, 0.0, 1.0, 0.4, 0.1, 0.3, 0.8, 0.1]
  candidates =
    List.filled_by(9, at => Candidate { x: F64(at % 3), y: F64(at % 2), weight: weights[at] })
  draws = 10_000
  var counts = [0; 9]
  for seed in 0..draws {
    for site in sample_of(candidates, size: 3, seed: seed).sites { counts[site.index] += 1 }
  }

  for at, chance in expected {
    deviation = (chance * (1.0 - chance) / F64(draws)).sqrt()
    expect (F64(counts[at]) / F64(draws)).is_near(chance, 4.0 * deviation)
  }
}

test "a site with a small chance is drawn that rarely" {
  candidates = row([1.0, 999.0])
  var count = 0
  for seed in 0..100_000 {
    count += Int(sample_of(candidates, size: 1, seed: seed).sites[0].index == 0)
  }

  expect 60 <= count <= 140  // It should be 100, with a standard deviation of 10.
}

// Draws one of two candidates in a row. The shuffle leaves them in order, and the mark is at
// `start`.
fn marked_of_two(weights: [F64], start: Fraction) -> Size {
  var numbers: List<Fraction> = [0.99, 0.99, 0.99, start, 0.0]
  draw(row(weights), 1, 0, () => numbers.remove(0)).sites[0].index
}

// No number of draws could measure the smallest of these, so this finds where the outcome changes.
test "a chance of any size is met by exactly that share of the starts" {
  light = each(0.7, 1e-3, 1e-6, 1e-9, 1e-12, 1e-15, 1e-300)
  weights = each([light, 1.0], [1.0, light])
  chance = inclusion_chances(row(weights), 1)[0]
  expect marked_of_two(weights, 0.0) == 0
  expect marked_of_two(weights, chance.nextafter(0.0)) == 0
  expect marked_of_two(weights, chance) == 1
  expect marked_of_two(weights, F64(1).nextafter(0.0)) == 1
}

test "equal quadrants get equal numbers of sites" (seed: Int) {
  sites = sample_of(grid(16), size: 16, seed: seed).sites
  expect counts_by_square(sites, 8.0) == List.filled(4, 4)
  expect counts_by_square(sites, 4.0) == List.filled(16, 1)
}

test "each quadrant gets its expected number of sites, rounded up or down" (
  weights: [u8; 64],
  size: u8,
  seed: Int,
) {
  cells = grid(8)
  candidates = List.filled_by(64, at => Candidate { ..cells[at], weight: F64(weights[at]) + 1.0 })
  chances = inclusion_chances(candidates, 1 + size % 64)
  chosen = indexes(sample_of(candidates, size: 1 + size % 64, seed: seed).sites)
  for side in [1, 2, 4] {
    var surplus = [0.0; 64]
    for at, chance in chances {
      surplus[at / 8 / side * 8 + at % 8 / side] += F64(Int(chosen.has(at))) - chance
    }

    expect surplus.all(excess => excess.abs() < 1.0)
  }
}

test "a draw refuses what has no sample" {
  expect sample_of(row([1.0, 0.0]), size: 2, seed: 1) fails :too_few_candidates(1)
  expect sample_of(row([1.0]), size: 0, seed: 1) fails :size_below_one
  expect sample_of(row([1.0, -1.0]), size: 1, seed: 1) fails :bad_weight(1)
}

test "the first sites to visit are in different quadrants" (seed: Int) {
  sites = sample_of(grid(16), size: 64, seed: seed).sites
  expect counts_by_square(sites[..4], 8.0) == List.filled(4, 1)
  expect counts_by_square(sites[..16], 4.0) == List.filled(16, 1)
}
