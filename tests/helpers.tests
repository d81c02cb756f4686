// Draws samples and surveys for the other test files, and reads their answers.
import random
import sitesample {
  Candidate, Fraction, Sample, Site, StratumPlan, Survey, SurveyCandidate, SurveySite, draw,
  draw_keeping, draw_survey, draw_survey_keeping,
}

// Draws a sample with README.md's generator. It calls `draw_keeping` if it's given a list to keep,
// even an empty one, and otherwise `draw`. With `seed: none`, using a random number panics.
pub fn sample_of(
  candidates: [Candidate],
  size: Int,
  reserves: Int = 0,
  keep: [Int]? = none,
  seed: Int?,
) -> Sample {
  var rng = seed.map(number => random.new(number))
  plots = keep else return draw(candidates, size, reserves, () => next_random(edit rng))
  draw_keeping(candidates, size, reserves, plots, () => next_random(edit rng))
}

// The same for a survey.
pub fn survey_of(
  candidates: [SurveyCandidate],
  plan: [StratumPlan],
  keep: [Int]? = none,
  seed: Int?,
) -> Survey {
  var rng = seed.map(number => random.new(number))
  plots = keep else return draw_survey(candidates, plan, () => next_random(edit rng))
  draw_survey_keeping(candidates, plan, plots, () => next_random(edit rng))
}

fn next_random(edit rng: random.Rng?) -> Fraction {
  edit seeded = rng else panic("a refusal uses no random numbers")
  seeded.float()
}

// Returns the sample as it is, and then after each replacement until its reserves run out.
pub fn through_replacements(take sample: Sample) -> List<Sample> {
  var stages: List<Sample> = [sample]
  while sample.reserves.size > 0 {
    _ = sample.replace(sample.sites[sample.reserves.size % sample.sites.size].index)
    stages.push(sample)
  }

  stages
}

// The same for a survey, one stratum after another.
pub fn through_survey_replacements(take survey: Survey) -> List<Survey> {
  var stages: List<Survey> = [survey]
  while survey.strata.first_where(each => each.reserves.size > 0) is some(stratum) {
    _ = survey.replace(stratum.sites[stratum.reserves.size % stratum.sites.size].index)
    stages.push(survey)
  }

  stages
}

// A site of a sample or of a survey.
pub trait Chosen { candidate(self) -> Size }

pub Site is Chosen {
  fn candidate(self) -> Size { @index }
}

pub SurveySite is Chosen {
  fn candidate(self) -> Size { @index }
}

pub fn indexes(sites: [any Chosen]) -> List<Size> { sites.map(site => site.candidate()) }

// Counts the sites in each square of this side that has any.
pub fn counts_by_square(sites: [Site], side: F64) -> List<Int> {
  var counts = Map<(u64, u64), Int>()
  for site in sites {
    counts.increment(((site.x / side).floor().bits(), (site.y / side).floor().bits()))
  }

  counts.values()
}

// Each stratum's score, and then the whole survey's.
pub fn scores(survey: Survey) -> List<F64> {
  survey.strata.map(stratum => stratum.score()) + [survey.score()]
}

pub fn are_near(actual: [F64], expected: [F64], tolerance: F64 = 1e-9) -> Bool {
  actual.size == expected.size
    and every at, value in actual { value.is_near(expected[at], tolerance) }
}
