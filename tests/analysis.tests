import ./maps { Crowded, are_near, crowded, grid, indexes, row, seeded }
import ./parks {
  field_with_lost_plot, lake_and_pond, only, park_survey, plan_of, random_park, surveyed,
}

// One stratum's analysis weights, in the ticket's words.
fn plain_weights(chances: [F64], with_weight: Int) -> List<F64> {
  others = F64(with_weight - chances.size)
  total = chances.sum(chance => 1.0 / chance - 1.0)
  chances.map(chance => if others == 0.0 {
    1.0
  } else {
    1.0 + others * (1.0 / chance - 1.0) / total
  })
}

test "sites with equal chances stand for equal numbers of candidates" {
  expect are_near(seeded(grid(5), 10, 1).analysis_weights(), List.filled(10, 2.5))
}

test "each site stands for itself if every candidate with weight is a site" {
  expect seeded(row([7.0, 0.0, 1.0]), 2, 1).analysis_weights() == [1.0, 1.0]
}

test "a certain site stands for itself, and is shared out once it's inaccessible" {
  var sample = seeded(row([20.0, 4.0, 3.0, 2.0, 1.0]), 3, 1, 1)
  expect indexes(sample.sites) == [3, 1, 0]
  expect are_near(sample.analysis_weights(), [19.0 / 7.0, 9.0 / 7.0, 1.0])
  expect sample.replace(0).index == 4
  expect are_near(sample.analysis_weights(), [35.0 / 23.0, 25.0 / 23.0, 55.0 / 23.0])
}

test "a sample's analysis weights follow their definition, through every replacement" (
  spots: List<Crowded>,
  size: u8,
  seed: Int,
) {
  candidates = grid(2) + crowded(spots.first_items(30))
  eligible = candidates.count(candidate => candidate.weight > 0.0)
  count = 1 + Int(size) % eligible
  var sample = seeded(candidates, count, seed, eligible - count)
  loop {
    expected = plain_weights(sample.sites.map(site => site.chance), eligible)
    expect are_near(sample.analysis_weights(), expected)
    if sample.reserves.is_empty() { break }
    _ = sample.replace(sample.sites[sample.reserves.size % count].index)
  }
}

// These give chances from 2^-52 to within 2^-52 of 1.
test "no candidate is lost or counted twice, however extreme the weights" {
  heavy = each(1.0, 1e15, F64.max_value())
  light = each(1.0, 1e-15, F64.from_bits(1))
  size = each(1..=5)
  var sample = seeded(row([heavy, light, 0.0, heavy, light, 1.0]), size, 1, 5 - size)
  loop {
    weights = sample.analysis_weights()
    expect weights.all(weight => weight >= 1.0) and weights.sum().is_near(5.0, 1e-12)
    if sample.reserves.is_empty() { break }
    _ = sample.replace(sample.sites[sample.reserves.size % size].index)
  }
}

test "a survey's analysis weights come in visiting order" {
  expect are_near(park_survey().analysis_weights(), [4.75, 4.75, 2.5, 4.75, 4.75, 2.5])
}

test "a replacement changes the analysis weights of its own stratum" {
  var survey = surveyed(lake_and_pond(), plan_of([("lake", 3, 1), ("pond", 2, 0)]), 1)
  expect are_near(survey.analysis_weights(), [19.0 / 7.0, 1.0, 9.0 / 7.0, 1.0, 1.0])
  expect survey.replace(0).index == 4
  expect are_near(survey.analysis_weights(), [35.0 / 23.0, 1.0, 25.0 / 23.0, 55.0 / 23.0, 1.0])
}

test "no site stands for a candidate that has no weight" {
  survey = surveyed(field_with_lost_plot(), plan_of([("all", 5, 0)]), 1)
  sample = seeded(only("all", field_with_lost_plot()), 5, 1)
  expect are_near(survey.analysis_weights(), List.filled(5, 4.0))
  expect sample.analysis_weights() == survey.analysis_weights()
}

test "a survey's analysis weights follow their definition, through every replacement" (seed: Int) {
  (candidates, plan) = random_park(seed)
  var survey = surveyed(candidates, plan, seed)
  loop {
    for wanted in plan {
      var weights = List<F64>(), chances = List<F64>()
      for place, weight in survey.analysis_weights() {
        if survey.sites[place].stratum != wanted.name { continue }
        weights.push(weight)
        chances.push(survey.sites[place].chance)
      }

      with_weight = only(wanted.name, candidates).count(each => each.weight > 0.0)
      expect are_near(weights, plain_weights(chances, with_weight))
      expect weights.all(weight => weight >= 1.0) and weights.sum().is_near(F64(with_weight), 1e-12)
    }

    stratum = survey.strata.first_where(each => each.reserves.size > 0) else break
    _ = survey.replace(stratum.sites[stratum.reserves.size % stratum.sites.size].index)
  }
}
