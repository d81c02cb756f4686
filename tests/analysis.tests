import sitesample { inclusion_chances }
import ./helpers {
  are_near, indexes, sample_of, survey_of, through_replacements, through_survey_replacements,
}
import ./maps { Crowded, crowded, grid, row }
import ./models { defined_weights }
import ./parks {
  field_with_lost_plot, lake_and_pond, lake_and_pond_plan, only, park_survey, plan_of, random_park,
}

test "sites with equal chances stand for equal numbers of candidates" {
  expect are_near(sample_of(grid(5), size: 10, seed: 1).analysis_weights(), List.filled(10, 2.5))
}

test "each site stands for itself if every candidate with weight is a site" {
  expect sample_of(row([7.0, 0.0, 1.0]), size: 2, seed: 1).analysis_weights() == [1.0, 1.0]
}

test "a certain site stands for itself, and is shared out once it's inaccessible" {
  var sample = sample_of(row([20.0, 4.0, 3.0, 2.0, 1.0]), size: 3, reserves: 2, seed: 1)
  expect indexes(sample.sites) == [3, 1, 0]
  expect are_near(sample.analysis_weights(), [19.0 / 7.0, 9.0 / 7.0, 1.0])
  expect sample.replace(0).index == 4
  expect are_near(sample.analysis_weights(), [1745.0 / 1223.0, 1465.0 / 1223.0, 2905.0 / 1223.0])
  expect are_near(sample.sites.map(site => site.chance), [0.4, 0.8, 0.2])

  // Every candidate has now been tried.
  expect sample.replace(4).index == 2
  expect are_near(sample.analysis_weights(), List.filled(3, 5.0 / 3.0))
}

test "the chances are doubled as often as the replacements need" {
  candidates = row([4.0, 4.0, 2.0, 2.0, 2.0, 2.0, 1.0, 1.0, 1.0, 1.0])
  var sample = sample_of(candidates, size: 2, reserves: 6, seed: 1)
  expect indexes(sample.sites) == [5, 0]
  expect are_near(sample.analysis_weights(), [75.0 / 11.0, 35.0 / 11.0])
  expect sample.replace(5).index == 4
  expect are_near(sample.analysis_weights(), [75.0 / 11.0, 35.0 / 11.0])
  for index in [4, 1, 3, 2, 7] { _ = sample.replace(index) }
  expect indexes(sample.sites) == [6, 0]
  expect are_near(sample.analysis_weights(), [81.0 / 13.0, 49.0 / 13.0])
}

// The four light candidates' chances of having been tried come to 1/2, then 3/4, and then 1.
test "the smallest chance is doubled all the way to 1" {
  var sample = sample_of(row([1.0, 1.0] + List.filled(4, 1e-300)), size: 2, reserves: 4, seed: 1)
  _ = sample.replace(sample.sites[0].index)
  for light in [4.0, 79.0 / 23.0, 3.0] {
    _ = sample.replace(sample.sites[0].index)
    expect are_near(sample.analysis_weights(), [light, 6.0 - light])
  }
}

test "a sample's analysis weights follow their definition, through every replacement" (
  spots: List<Crowded>,
  size: u8,
  seed: Int,
) {
  candidates = grid(2) + crowded(spots.first_items(30))
  eligible = candidates.count(candidate => candidate.weight > 0.0)
  count = 1 + Int(size) % eligible
  drawn = sample_of(candidates, size: count, reserves: eligible - count, seed: seed)
  chances = inclusion_chances(candidates, count)
  for sample in through_replacements(drawn) {
    expected = defined_weights(chances, indexes(sample.sites), sample.inaccessible.size)
    expect are_near(sample.analysis_weights(), expected)
  }
}

test "a candidate with a tiny weight is counted in full" {
  var sample = sample_of(row([1.0, 1.0, 1e-300]), size: 2, reserves: 1, seed: 1)
  expect indexes(sample.sites) == [1, 0]
  expect sample.sites.map(site => site.chance) == [1.0 - F64.epsilon(), 1.0]
  expect are_near(sample.analysis_weights(), [2.0, 1.0])
  expect sample.replace(1).index == 2
  expect are_near(sample.analysis_weights(), [1.5, 1.5])
}

// These give chances from 2^-52 to within 2^-52 of 1.
test "no candidate is lost or counted twice, however extreme the weights" {
  heavy = each(1.0, 1e15, F64.max_value())
  light = each(1.0, 1e-15, F64.from_bits(1))
  size = each(1..=5)
  drawn = sample_of(row([heavy, light, 0.0, heavy, light, 1.0]), size, reserves: 5 - size, seed: 1)
  for sample in through_replacements(drawn) {
    weights = sample.analysis_weights()
    expect weights.all(weight => weight >= 1.0) and weights.sum().is_near(5.0, 1e-12)
  }
}

test "a survey's analysis weights come in visiting order" {
  expect are_near(park_survey().analysis_weights(), [4.75, 4.75, 2.5, 4.75, 4.75, 2.5])
}

test "a replacement changes the analysis weights of its own stratum" {
  var survey = survey_of(lake_and_pond(), lake_and_pond_plan(), seed: 1)
  expect are_near(survey.analysis_weights(), [19.0 / 7.0, 1.0, 9.0 / 7.0, 1.0, 1.0])
  expect survey.replace(0).index == 4
  expected = [1745.0 / 1223.0, 1.0, 1465.0 / 1223.0, 2905.0 / 1223.0, 1.0]
  expect are_near(survey.analysis_weights(), expected)
}

test "no site stands for a candidate that has no weight" {
  survey = survey_of(field_with_lost_plot(), plan_of([("all", 5, 0)]), seed: 1)
  sample = sample_of(only("all", field_with_lost_plot()), size: 5, seed: 1)
  expect are_near(survey.analysis_weights(), List.filled(5, 4.0))
  expect sample.analysis_weights() == survey.analysis_weights()
}

test "a survey's analysis weights follow their definition, through every replacement" (seed: Int) {
  (candidates, plan) = random_park(seed)
  stages = through_survey_replacements(survey_of(candidates, plan, seed: seed))
  for stage, survey in stages {
    for wanted in plan {
      var weights = List<F64>(), chosen = List<Size>()
      for place, weight in survey.analysis_weights() {
        if survey.sites[place].stratum != wanted.name { continue }
        weights.push(weight)
        chosen.push(survey.sites[place].index)
      }

      with_weight = only(wanted.name, candidates).count(each => each.weight > 0.0)
      chances = inclusion_chances(only(wanted.name, candidates), wanted.size)
      replacements = survey.inaccessible.count(site => site.stratum == wanted.name)
      expect are_near(weights, defined_weights(chances, chosen, replacements))
      expect weights.all(weight => weight >= 1.0) and weights.sum().is_near(F64(with_weight), 1e-12)
    }

    // The latest replacement changed no other stratum's weights.
    lost = survey.inaccessible.last() else continue
    before = stages[stage - 1].analysis_weights()
    for place, weight in survey.analysis_weights() {
      expect survey.sites[place].stratum == lost.stratum or weight == before[place]
    }
  }
}
