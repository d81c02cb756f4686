// Surveys in strata, each of which has its own size and reserves.

part of sitesample

import ./plane { Point }
import ./strata
import ./turns { Turn }

// A place that could be sampled, and the name of its stratum:
// `SurveyCandidate { stratum, x, y, weight }`. The rest is as for a `Candidate`.
pub type SurveyCandidate = strata.SurveyCandidate

// One entry of a survey's plan: `StratumPlan { name, size, reserves }`.
pub type StratumPlan = strata.StratumPlan

// Why a survey can't be drawn.
pub type SurveyError = strata.SurveyError

// A chosen candidate. `index` is its position in the whole list of candidates, and `chance` is the
// chance that it had of being a main site.
pub data SurveySite { stratum: Text, index: Size, x: F64, y: F64, chance: F64 }

// One stratum's part of a survey.
pub type Stratum {
  pub readonly name: Text,
  // Its sites to visit, in its own order.
  pub readonly sites: List<SurveySite>,
  // Its unused reserves, in the order to use them.
  pub readonly reserves: List<SurveySite>,

  // Its candidates that have weight, by their indexes in the whole list.
  line: List<Entry>,
}

pub type Survey {
  // The strata, in the plan's order.
  pub readonly strata: List<Stratum>,
  // All the sites to visit, in an order that keeps each stratum's own. Wherever a crew stops, each
  // stratum has had its share, rounded up or down.
  pub readonly sites: List<SurveySite>,
  // The sites that have been replaced, in any stratum, earliest first.
  pub readonly inaccessible: List<SurveySite> = [],

  // Where each of `sites` is in `strata`.
  order: List<Turn>,
  // Every stratum's line on one map, which the whole survey's score is measured against.
  entries: List<Entry>,
}

// Draws the plan's strata in order. Each gets what `draw` would give from the next random numbers,
// if the other strata's candidates had no weight. How many numbers that uses depends on neither the
// size nor the reserves, so changing one stratum's moves no other's sites. A refusal uses none.
pub fn draw_survey(
  candidates: [SurveyCandidate],
  plan: [StratumPlan],
  next_random: fn() -> Fraction,
) -> Survey fails SurveyError {
  var drawn = List<Stratum>()
  for at, members in strata.members(candidates, plan) {
    drawn.push(draw_stratum(candidates, members, plan[at], next_random))
  }

  order = turns.in_order(drawn.map(stratum => stratum.sites.size))
  sites = order.map(turn => drawn[turn.stratum].sites[turn.at])
  entries = on_one_map(drawn, candidates)
  Survey { strata: drawn, sites, order, entries }
}

// Candidates with no weight don't affect a draw, so this leaves out all but the stratum's members.
fn draw_stratum(
  candidates: [SurveyCandidate],
  members: [Size],
  wanted: StratumPlan,
  next_random: fn() -> Fraction,
) -> Stratum {
  StratumPlan { name, size, reserves } = wanted
  own = members.map(index => candidates[index].plain())
  sample = draw(own, size, reserves, next_random) catch _ { panic("the stratum was checked") }
  Stratum {
    name,
    sites: sample.sites.map(site => in_survey(site, name, members)),
    reserves: sample.reserves.map(site => in_survey(site, name, members)),
    line: sample.line.map(entry => Entry { ..entry, index: members[entry.index] }),
  }
}

// Renumbers a site that was drawn from just the stratum's members.
fn in_survey(site: Site, stratum: Str, members: [Size]) -> SurveySite {
  SurveySite { stratum, index: members[site.index], x: site.x, y: site.y, chance: site.chance }
}

// Joins the strata's lines. Each was rescaled to suit itself, so their points can't be compared.
fn on_one_map(drawn: [Stratum], candidates: [SurveyCandidate]) -> List<Entry> {
  var entries = drawn.flat_map(stratum => stratum.line)
  points =
    entries.map(entry => Point { x: candidates[entry.index].x, y: candidates[entry.index].y })
  for at, point in plane.rescaled(points) { entries[at].point = point }

  // The score searches once for neighbors that coincide, so bring those of all strata together.
  entries.sort_by(entry => (entry.point.x, entry.point.y))
  entries
}

// Replaces an inaccessible site, given by its candidate's index, with its own stratum's next unused
// reserve, and returns that. It takes the same place in the stratum's order and in the survey's.
pub fn Survey.replace(edit self, index: Int) -> SurveySite fails ReplaceError {
  place = @sites.find_where(site => site.index == index) else fail :not_in_sample(index)
  turn = @order[place]
  reserve = @strata[turn.stratum].use_reserve(turn.at)
  @inaccessible.push(@sites[place])
  @sites[place] = reserve
  reserve
}

fn Stratum.use_reserve(edit self, at: Size) -> SurveySite fails ReplaceError {
  if @reserves.is_empty() { fail :no_reserves_left }

  reserve = @reserves.remove(0)
  @sites[at] = reserve
  reserve
}

// Scores the whole survey as `Sample.score` does a sample. Each candidate's chance goes to its
// nearest current sites in any stratum.
pub fn Survey.score(self) -> F64 {
  balance.score(@entries, Set.of(@sites.map(site => site.index)))
}

// Scores how evenly this stratum's current sites represent its own candidates.
pub fn Stratum.score(self) -> F64 { balance.score(@line, Set.of(@sites.map(site => site.index))) }

// Returns how many candidates each current site stands for, in visiting order. None is below 1, and
// a stratum's add up to its number of candidates with weight, including inaccessible ones.
pub fn Survey.analysis_weights(self) -> List<F64> {
  by_stratum = @strata.map(stratum => {
    analysis.weights(stratum.sites.map(site => site.chance), stratum.line.size)
  })

  @order.map(turn => by_stratum[turn.stratum][turn.at])
}

// Returns each candidate's chance of being a main site of its stratum. The plan's reserves are
// ignored, even if a draw would refuse them.
pub fn survey_chances(candidates: [SurveyCandidate], plan: [StratumPlan]) -> List<F64>
    fails SurveyError {
  groups = strata.members(candidates, plan.map(stratum => StratumPlan { ..stratum, reserves: 0 }))
  var by_index = List.filled(candidates.size, 0.0)
  for at, members in groups {
    own = members.map(index => candidates[index].plain())
    own_chances = inclusion_chances(own, plan[at].size) catch _ { panic("the stratum was checked") }
    for member, index in members { by_index[index] = own_chances[member] }
  }

  by_index
}
