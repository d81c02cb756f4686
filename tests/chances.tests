import random
import sitesample { Candidate, inclusion_chances, inclusion_chances_keeping }
import ./helpers { are_near }
import ./maps { field, random_keep, row }

const tolerance = 1e-13

// The textbook method: share out in proportion, cap what's over 1, and repeat with the rest.
fn plain_chances(weights: [F64], size: Int) -> List<F64> {
  var chances = List.filled(weights.size, 0.0)
  loop {
    var total = 0.0
    for at, weight in weights {
      if chances[at] < 1.0 { total += weight }
    }

    left = F64(size - chances.count(chance => chance >= 1.0))
    for at, weight in weights {
      if weight > 0.0 and chances[at] < 1.0 { chances[at] = left * weight / total }
    }

    if chances.all(chance => chance <= 1.0) { return chances }
    chances = chances.map(chance => min(chance, 1.0))
  }
}

test "chances are in proportion to the weights" {
  expect inclusion_chances(row([1.0, 3.0, 0.0, 2.0, 2.0]), 2) == [0.25, 0.75, 0.0, 0.5, 0.5]
}

test "weights that are already chances stay as they are" {
  expect are_near(inclusion_chances(row([0.1, 1.0, 0.6, 0.3]), 2), [0.1, 1.0, 0.6, 0.3], tolerance)
}

test "capping one chance at 1 can push another over" {
  expect inclusion_chances(row([1.0, 100.0, 1.0, 10.0]), 3) == [0.5, 1.0, 0.5, 1.0]
}

test "chances agree with the textbook method" (small: List<u8>) {
  weights = small.first_items(30).map(weight => F64(weight))
  for size in 1..=weights.count(weight => weight > 0.0) {
    expect are_near(inclusion_chances(row(weights), size), plain_chances(weights, size), tolerance)
  }
}

test "small chances keep their proportions among many candidates, and all add up exactly" {
  size = each(1, 50, 5000)
  var rng = random.new(size)
  weights = List.filled_by(10_000, _ => F64(10).pow(-6.0 * rng.float()))
  chances = inclusion_chances(row(weights), size)
  for at, expected in plain_chances(weights, size) {
    expect chances[at].is_near(expected, expected * 1e-12 + 2.0 * F64.epsilon())
  }

  units = chances.map(chance => chance.ldexp(52))
  expect units.all(unit => unit == unit.floor())
  expect units.sum(unit => i128(unit.to_int() else panic("a chance is at most 1")))
    == i128(size) << 52
}

test "huge and tiny weights keep their proportions" {
  huge = F64.max_value()
  tiny = F64.from_bits(1)
  expect inclusion_chances(row([huge, huge, huge, huge]), 1) == [0.25, 0.25, 0.25, 0.25]
  expect inclusion_chances(row([tiny, huge, 3.0 * tiny]), 2) == [0.25, 1.0, 0.75]
}

test "the lightest positive weight still has a chance" {
  expect inclusion_chances(row([1e300, 1e-300]), 1) == [1.0 - F64.epsilon(), F64.epsilon()]
}

test "a bad weight is refused" {
  bad = each(-1.0, F64.nan(), F64.infinity())
  expect inclusion_chances(row([1.0, bad]), 1) fails :bad_weight(1)
}

test "a bad coordinate is refused, even with no weight" {
  bad = each(F64.nan(), F64.infinity(), -F64.infinity())
  candidate = each(Candidate { x: bad, y: 0.0 }, Candidate { x: 0.0, y: bad, weight: 0.0 })
  expect inclusion_chances(row([1.0]) + [candidate], 1) fails :bad_coordinates(1)
}

test "an impossible size is refused" {
  expect inclusion_chances(row([1.0]), each(0, -1)) fails :size_below_one
  expect inclusion_chances(row([1.0, 0.0, 1.0]), 3) fails :too_few_candidates(2)
  expect inclusion_chances([], 1) fails :too_few_candidates(0)
}

test "kept plots are certain, and the field's other candidates share the sites that are left" {
  chances = inclusion_chances_keeping(field(), 5, each([0, 12], [12, 0]))
  expect are_near(
    chances,
    List.filled_by(20, at => if at is 0 | 12 { 1.0 } else { 1.0 / 6.0 }),
    tolerance,
  )
}

test "keeping plots can leave a heavy candidate certain, or not" {
  candidates = row([20.0, 4.0, 3.0, 2.0, 1.0])
  one = inclusion_chances_keeping(candidates, 3, [4])
  expect are_near(one, [1.0, 4.0 / 9.0, 1.0 / 3.0, 2.0 / 9.0, 1.0], tolerance)
  two = inclusion_chances_keeping(candidates, 3, [3, 4])
  expect are_near(two, [20.0 / 27.0, 4.0 / 27.0, 1.0 / 9.0, 1.0, 1.0], tolerance)
  heaviest = inclusion_chances_keeping(candidates, 3, [0])
  expect are_near(heaviest, [1.0, 0.8, 0.6, 0.4, 0.2], tolerance)
  expect heaviest == inclusion_chances_keeping(candidates, 3, [])
}

test "a kept plot's own weight affects no chance" {
  weight = each(F64.from_bits(1), 1.0, F64.max_value())
  unit = each(F64.from_bits(1), F64(2).powi(1000))
  expect inclusion_chances_keeping(row([unit, weight, 3.0 * unit]), 2, [1]) == [0.25, 1.0, 0.75]
}

test "the chances beside kept plots agree with the textbook method" (small: List<u8>, seed: Int) {
  weights = small.first_items(30).map(weight => F64(weight))
  for size in 1..=weights.count(weight => weight > 0.0) {
    keep = random_keep(row(weights), size, seed)
    var others = copy weights
    for index in keep { others[index] = 0.0 }
    var expected = plain_chances(others, size - Set.of(keep).size)
    for index in keep { expected[index] = 1.0 }
    expect are_near(inclusion_chances_keeping(row(weights), size, keep), expected, tolerance)
  }
}
