// Draws samples and surveys for the other test files, and reads their answers.
import random
import sitesample { Candidate, Sample, Site, StratumPlan, Survey, SurveyCandidate, SurveySite }

pub fn seeded(candidates: [Candidate], size: Int, seed: Int, reserves: Int = 0) -> Sample {
  var rng = random.new(seed)
  sitesample.draw(candidates, size, reserves, () => rng.float())
}

pub fn surveyed(candidates: [SurveyCandidate], plan: [StratumPlan], seed: Int) -> Survey {
  var rng = random.new(seed)
  sitesample.draw_survey(candidates, plan, () => rng.float())
}

// A site of a sample or of a survey.
pub trait Chosen { candidate(self) -> Size }

pub Site is Chosen {
  fn candidate(self) -> Size { @index }
}

pub SurveySite is Chosen {
  fn candidate(self) -> Size { @index }
}

pub fn indexes(sites: [any Chosen]) -> List<Size> { sites.map(site => site.candidate()) }

// Counts the sites in each square of this side that has any.
pub fn counts_by_square(sites: [Site], side: F64) -> List<Int> {
  var counts = Map<(u64, u64), Int>()
  for site in sites {
    counts.increment(((site.x / side).floor().bits(), (site.y / side).floor().bits()))
  }

  counts.values()
}

// Each stratum's score, and then the whole survey's.
pub fn scores(survey: Survey) -> List<F64> {
  survey.strata.map(stratum => stratum.score()) + [survey.score()]
}

pub fn are_near(actual: [F64], expected: [F64], tolerance: F64 = 1e-9) -> Bool {
  actual.size == expected.size
    and every at, value in actual { value.is_near(expected[at], tolerance) }
}
