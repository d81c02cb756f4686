import random
import sitesample { Candidate, draw, draw_keeping, inclusion_chances_keeping }
import ./helpers { are_near, indexes, sample_of, through_replacements }
import ./maps { Crowded, crowded, field, random_keep, row }
import ./models { defined_score, defined_weights }

test "keeping no plots gives the field's ordinary sample" {
  sample = sample_of(field(), size: 5, reserves: 2, keep: [], seed: 1)
  expect indexes(sample.sites) == [19, 5, 7, 15, 8] and indexes(sample.reserves) == [14, 11]
}

test "kept plots take their places in the visiting order, however they're listed" {
  sample = sample_of(field(), size: 5, reserves: 2, keep: each([0, 12], [12, 0]), seed: 1)
  expect indexes(sample.sites) == [16, 0, 12, 1, 9] and indexes(sample.reserves) == [19, 11]
  sixth = 1.0 / 6.0
  expect are_near(sample.sites.map(site => site.chance), [sixth, 1.0, 1.0, sixth, sixth])
  expect are_near(sample.analysis_weights(), [6.0, 1.0, 1.0, 6.0, 6.0])
  expect sample.score().is_near(sixth, 1e-9)
}

test "an inaccessible kept plot is replaced like any other site" {
  var sample = sample_of(field(), size: 5, reserves: 2, keep: [0, 12], seed: 1)
  expect sample.replace(12).index == 19
  expect indexes(sample.sites) == [16, 0, 19, 1, 9] and indexes(sample.inaccessible) == [12]
  (kept, other) = (104.0 / 89.0, 419.0 / 89.0)
  expect are_near(sample.analysis_weights(), [other, kept, other, other, other])
  expect sample.score().is_near(2.0 / 9.0, 1e-9)
}

test "the lightest plot is kept beside one that's certain by its weight" {
  sample = sample_of(row([20.0, 4.0, 3.0, 2.0, 1.0]), size: 3, reserves: 1, keep: [4], seed: 1)
  expect indexes(sample.sites) == [3, 4, 0] and indexes(sample.reserves) == [1]
  expect are_near(sample.analysis_weights(), [3.0, 1.0, 1.0])
  expect sample.score().is_near(32.0 / 243.0, 1e-9)
}

test "where candidates coincide, keeping a plot that was certain anyway can change the sample" {
  candidates = [100.0, 50.0, 1.0, 1.0].map(weight => Candidate { x: 0.0, y: 0.0, weight })
  expect indexes(sample_of(candidates, size: 3, reserves: 1, keep: [], seed: 1).sites) == [1, 3, 0]
  expect indexes(sample_of(candidates, size: 3, reserves: 1, keep: [1], seed: 1).sites) == [0, 3, 1]

  keep = [1].first_items(each(0, 1))
  expect indexes(sample_of(candidates, size: 3, reserves: 1, keep: keep, seed: 1).reserves) == [2]
  expect are_near(inclusion_chances_keeping(candidates, 3, keep), [1.0, 1.0, 0.5, 0.5])
}

test "the most extreme weights and random numbers still keep a plot" {
  fraction = each(0.0, 1.0 - F64.epsilon() / 2.0)
  candidates = row([F64.max_value(), F64.from_bits(1), F64.max_value()])
  sample = draw_keeping(candidates, 2, 1, [1], () => fraction)
  expect sample.sites.any(site => site.index == 1 and site.chance == 1.0)
}

test "keeping plots gives what a huge weight would, from the same random numbers" (
  spots: List<Crowded>,
  seed: Int,
) {
  candidates = crowded(spots.first_items(30))
  eligible = candidates.count(candidate => candidate.weight > 0.0)
  var rng = random.new(seed), faked_rng = random.new(seed), plain_rng = random.new(seed)
  for size in 1..=eligible {
    keep = random_keep(candidates, size, seed)
    var faked = copy candidates
    for index in keep { faked[index].weight = 1e30 }

    sample = draw_keeping(candidates, size, eligible - size, keep, () => rng.float())
    expected = draw(faked, size, eligible - size, () => faked_rng.float())
    expect sample.sites == expected.sites and sample.reserves == expected.reserves
    _ = draw(candidates, size, 0, () => plain_rng.float())
  }

  expect rng.float() == plain_rng.float()
}

test "the score and the analysis weights use the new chances, through every replacement" (
  spots: List<Crowded>,
  number: u8,
  seed: Int,
) {
  candidates = row([1.0]) + crowded(spots.first_items(30))
  eligible = candidates.count(candidate => candidate.weight > 0.0)
  size = 1 + Int(number) % eligible
  keep = random_keep(candidates, size, seed)
  chances = inclusion_chances_keeping(candidates, size, keep)
  drawn = sample_of(candidates, size, reserves: eligible - size, keep: keep, seed: seed)
  for sample in through_replacements(drawn) {
    expect sample.score().is_near(defined_score(candidates, chances, indexes(sample.sites)), 1e-12)
    expect sample.analysis_weights().sum().is_near(F64(eligible), 1e-12)
    expected = defined_weights(chances, indexes(sample.sites), sample.inaccessible.size)
    expect are_near(sample.analysis_weights(), expected)
  }
}
