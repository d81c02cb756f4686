import random
import sitesample { SurveySite }
import ./helpers { indexes, survey_of }
import ./parks { park_survey, random_park }

test "a site is replaced from its own stratum, which never borrows" {
  var survey = park_survey()
  expect survey.replace(0).index == 10
  expect survey.replace(15) fails :no_reserves_left
  expect survey.replace(9) fails :not_in_sample(9)
  expect survey.replace(17).index == 9
  expect indexes(survey.sites) == [9, 8, 10, 14, 19, 15]
  expect indexes(survey.inaccessible) == [0, 17]
  expect indexes(survey.strata[0].sites) == [9, 8, 14, 19]
  expect indexes(survey.strata[0].reserves) == [12]
  expect indexes(survey.strata[1].sites) == [10, 15]
}

test "a replacement in a survey can be replaced, but the site that it replaced can't" {
  var survey = park_survey()
  expect survey.replace(17).index == 9
  expect survey.replace(17) fails :not_in_sample(17)
  expect survey.replace(9).index == 12
  expect indexes(survey.inaccessible) == [17, 9]
}

test "a survey agrees with plain lists, through any reports of inaccessible sites" (seed: Int) {
  (candidates, plan) = random_park(seed)
  var survey = survey_of(candidates, plan, seed: seed), rng = random.new(seed)
  var sites = copy survey.sites, reserves = survey.strata.flat_map(stratum => stratum.reserves)
  var inaccessible = List<SurveySite>()
  for _ in 0..40 {
    index = rng.below(candidates.size + 2) - 1
    if sites.find_where(site => site.index == index) is some(place) {
      if reserves.find_where(site => site.stratum == candidates[index].stratum) is some(next) {
        inaccessible.push(sites[place])
        sites[place] = reserves.remove(next)
        expect survey.replace(index) == sites[place]
      } else {
        expect survey.replace(index) fails :no_reserves_left
      }
    } else {
      expect survey.replace(index) fails :not_in_sample(_)
    }

    expect survey.sites == sites and survey.inaccessible == inaccessible
    for at, stratum in survey.strata {
      expect stratum.sites == sites.filter(site => candidates[site.index].stratum == plan[at].name)
      expect stratum.reserves == reserves.filter(site => site.stratum == plan[at].name)
      expect Set.of(indexes(stratum.sites)).size == plan[at].size
      expect stratum.sites.all(site => candidates[site.index].weight > 0.0)
    }
  }
}
