import sitesample { inclusion_chances, survey_chances }
import ./helpers { are_near }
import ./parks { lake_and_pond, lake_and_pond_plan, only, park, plan_of, random_park }

test "each stratum's chances add up to its own size" {
  chances = survey_chances(lake_and_pond(), lake_and_pond_plan())
  expect are_near(chances, [1.0, 0.8, 0.6, 0.4, 0.2, 1.0, 1.0])
}

test "each chance is the ordinary one, if the other strata had no weight" (seed: Int) {
  (candidates, plan) = random_park(seed)
  var expected = List.filled(candidates.size, 0.0)
  for stratum in plan {
    for index, chance in inclusion_chances(only(stratum.name, candidates), stratum.size) {
      expected[index] += chance
    }
  }

  expect survey_chances(candidates, plan) == expected
}

test "the chances ignore the reserves, even those that a draw would refuse" {
  chances = survey_chances(park(), plan_of([("forest", 4, 0), ("marsh", 4, each(2, -1))]))
  expect are_near(chances, park()
    .map(each => if each.stratum == "marsh" { 0.8 } else { 4.0 / 19.0 }))
}

test "the chances are refused for a bad plan, candidate or size" {
  expect survey_chances(park(), []) fails :empty_plan
  expect survey_chances(
    park(),
    plan_of([("forest", 4, 0), ("forest", 0, 0)]),
  ) fails :repeated_stratum("forest")
  expect survey_chances(
    park(),
    plan_of([("forest", 0, 0), ("Marsh", 2, 0)]),
  ) fails :unknown_stratum(0)
  expect survey_chances(park(), plan_of([("forest", 4, -1), ("marsh", 0, 0)])) fails :bad_stratum(
    "marsh",
    :size_below_one,
  )
}
