// Surveys in strata, each of which has its own size and reserves.

part of sitesample

import ./plane { Point }
import ./strata { Group }
import ./turns { Turn }

// A place that could be sampled, and the name of its stratum:
// `SurveyCandidate { stratum, x, y, weight }`. The rest is as for a `Candidate`.
pub type SurveyCandidate = strata.SurveyCandidate

// One entry of a survey's plan: `StratumPlan { name, size, reserves }`.
pub type StratumPlan = strata.StratumPlan

// Why a survey can't be drawn.
pub type SurveyError = strata.SurveyError

// A chosen candidate. `index` is its position in the whole list of candidates, and `chance` is the
// chance that it had of being a main site.
pub data SurveySite { stratum: Text, index: Size, x: F64, y: F64, chance: F64 }

// One stratum's part of a survey.
pub type Stratum {
  pub readonly name: Text,
  // Its sites to visit, in its own order.
  pub readonly sites: List<SurveySite>,
  // Its unused reserves, in the order to use them.
  pub readonly reserves: List<SurveySite>,

  // Its sites that have been replaced, earliest first.
  inaccessible: List<SurveySite> = [],
  // Its candidates that have weight, by their indexes in the whole list.
  entries: List<Entry>,
}
  claim (@sites + @reserves + @inaccessible).all_distinct(site => site.index)
  claim every site in @sites + @reserves {
    site.stratum == @name and analysis.is_chance(site.chance)
  }
  claim every site in @sites + @reserves { -1e15 <= site.x <= 1e15 and -1e15 <= site.y <= 1e15 }

pub type Survey {
  // The strata, in the plan's order.
  pub readonly strata: List<Stratum>,
  // All the sites to visit, in an order that keeps each stratum's own. Wherever a crew stops, each
  // stratum has had its share, rounded up or down.
  pub readonly sites: List<SurveySite>,
  // The sites that have been replaced, in any stratum, earliest first.
  pub readonly inaccessible: List<SurveySite> = [],

  // Where each of `sites` is in `strata`.
  order: List<Turn>,
  // Every stratum's entries on one map, which the whole survey's score is measured against.
  entries: List<Entry>,
}
  // No candidate is listed in two strata.
  claim every at, stratum in @strata {
    every earlier in 0..at { stratum.is_apart_from(@strata[earlier]) }
  }
  // The visiting order always agrees with the strata's own lists.
  claim @order.size == @sites.size and @order.all_distinct(turn => turn)
  claim every place, turn in @order {
    turn.stratum < @strata.size
      and turn.at < @strata[turn.stratum].sites.size
      and identical(@sites[place], @strata[turn.stratum].sites[turn.at])
  }

spec fn Stratum.is_apart_from(self, other: Stratum) -> Bool {
  every site in @sites + @reserves {
    every each in other.sites + other.reserves { each.index != site.index }
  }
}

// The stratum has the size that was asked for, and its sites and reserves are its own candidates.
pub spec fn Stratum.meets(self, wanted: StratumPlan, candidates: [SurveyCandidate]) -> Bool {
  @name == wanted.name and @sites.size == wanted.size and every site in @sites + @reserves {
    site.index < candidates.size
      and candidates[site.index].stratum == wanted.name
      and candidates[site.index].weight > 0.0
      and identical(site.x, candidates[site.index].x)
      and identical(site.y, candidates[site.index].y)
  }
}

// The strata are those of the plan, with the sites and reserves that it asks for.
spec fn Survey.meets(self, plan: [StratumPlan], candidates: [SurveyCandidate]) -> Bool {
  @strata.size == plan.size and every at, stratum in @strata {
    stratum.meets(plan[at], candidates) and stratum.reserves.size == plan[at].reserves
  }
}

// The visiting order is fair, follows the rule in turns.stet, and keeps each stratum's own order.
spec fn Survey.is_in_order(self, plan: [StratumPlan]) -> Bool {
  is_fair_order(@sites, plan)
    and turns.follow_the_rule(@order, sizes_of(@strata))
    and turns.are_in_own_order(@order, sizes_of(@strata))
}

// Wherever a crew stops, each stratum has had its share of the sites, rounded up or down.
pub spec fn is_fair_order(sites: [SurveySite], plan: [StratumPlan]) -> Bool {
  sites.size == plan.sum(wanted => wanted.size) and every stop in 0..=sites.size {
    every wanted in plan {
      (visits_to(sites[..stop], wanted.name) * sites.size - stop * wanted.size).abs() < sites.size
    }
  }
}

spec fn is_certain_in(sites: [SurveySite], index: Int) -> Bool {
  sites.any(site => site.index == index and site.chance == 1.0)
}

spec fn sizes_of(drawn: [Stratum]) -> [Size] { drawn.map(stratum => Size(stratum.sites.size)) }

spec fn visits_to(sites: [SurveySite], stratum: Str) -> Int {
  sites.count(site => site.stratum == stratum)
}

// Draws the plan's strata in order. Each gets what `draw` would give from the next random numbers,
// if the other strata's candidates had no weight. How many numbers that uses depends on neither the
// size nor the reserves, so changing one stratum's moves no other's sites. A refusal uses none.
pub fn draw_survey(
  candidates: [SurveyCandidate],
  plan: [StratumPlan],
  next_random: fn() -> Fraction,
) -> Survey fails SurveyError {
  claim succeeds == strata.can_be_drawn(candidates, plan)
  claim if succeeds { result.meets(plan, candidates) and result.is_in_order(plan) }

  draw_survey_keeping(candidates, plan, [], next_random) catch KeepError(_) {
    panic("no plot is kept")
  }
}

// Draws as `draw_survey` does, and keeps the candidates at the indexes in `keep` as main sites.
// Each counts towards its own stratum's size, and moves no other's sites or reserves.
pub fn draw_survey_keeping(
  candidates: [SurveyCandidate],
  plan: [StratumPlan],
  keep: [Int],
  next_random: fn() -> Fraction,
) -> Survey fails SurveyError | KeepError {
  claim succeeds
    == (strata.can_be_drawn(candidates, plan) and strata.can_be_kept(candidates, plan, keep))
  claim if succeeds { result.meets(plan, candidates) and result.is_in_order(plan) }
  claim if succeeds {
    every index in keep { is_certain_in(result.sites, index) }
  }

  groups = strata.groups(candidates, plan, keep)
  drawn =
    List.filled_by(plan.size, at => { draw_stratum(candidates, groups[at], plan[at], next_random) })

  proof kept_plots_are_certain(drawn, groups, candidates, plan, keep)
  sizes: List<Size> = drawn.map(stratum => stratum.sites.size)
  order = turns.in_order(sizes)
  sites = order.map(turn => drawn[turn.stratum].sites[turn.at])
  proof turns.none_repeats(order, sizes)
  proof fair_turns_give_fair_order(order, sizes, sites, plan)
  proof certain_sites_are_visited(order, sizes, sites, drawn, keep)
  entries = on_one_map(drawn, candidates)
  Survey { strata: drawn, sites, order, entries }
}

fn draw_stratum(
  candidates: [SurveyCandidate],
  group: Group,
  wanted: StratumPlan,
  next_random: fn() -> Fraction,
) -> Stratum {
  proved require group.members == strata.members_of(candidates, wanted.name)
  claim result.meets(wanted, candidates) and result.reserves.size == wanted.reserves
  claim result.keeps(group)

  StratumPlan { name, size, reserves } = wanted
  Group { members, kept } = group
  sample = draw_keeping(group.own(candidates), size, reserves, kept, next_random) catch _ {
    panic("the stratum was checked")
  }

  Stratum {
    name,
    sites: sample.sites.map(site => in_survey(site, name, members)),
    reserves: sample.reserves.map(site => in_survey(site, name, members)),
    entries: sample.entries.map(entry => Entry { ..entry, index: members[entry.index] }),
  }
}

// Each of the group's kept plots is a main site, with a chance of 1.
spec fn Stratum.keeps(self, group: Group) -> Bool {
  every member, index in group.members {
    if group.kept.has(member) { is_certain_in(@sites, index) }
  }
}

// Renumbers a site that was drawn from just the stratum's members.
fn in_survey(site: Site, stratum: Str, members: [Size]) -> SurveySite {
  SurveySite { stratum, index: members[site.index], x: site.x, y: site.y, chance: site.chance }
}

// Joins the strata's entries. Each stratum was rescaled alone, so their points can't be compared.
fn on_one_map(drawn: [Stratum], candidates: [SurveyCandidate]) -> List<Entry> {
  var entries = drawn.flat_map(stratum => stratum.entries)
  points =
    entries.map(entry => Point { x: candidates[entry.index].x, y: candidates[entry.index].y })
  for at, point in plane.rescaled(points) { entries[at].point = point }

  // The score searches once for neighbors that coincide, so bring those of all strata together.
  entries.sort_by(entry => (entry.point.x, entry.point.y))
  entries
}

// Replaces an inaccessible site, given by its candidate's index, with its own stratum's next unused
// reserve, and returns that. It takes the same place in the stratum's order and in the survey's.
pub fn Survey.replace(edit self, index: Int) -> SurveySite fails ReplaceError {
  spec before = old self

  claim succeeds == any place, site in before.sites {
    site.index == index and before.strata[before.order[place].stratum].reserves.size > 0
  }

  claim if fails { identical(self, before) }
  claim @sites.size == before.sites.size and @strata.size == before.strata.size
  claim if succeeds {
    any place, site in before.sites {
      site.index == index and @is_after_replacing(before, place, result)
    }
  }

  place = @sites.find_where(site => site.index == index) else fail :not_in_sample(index)
  turn = @order[place]
  edit stratum = @strata[turn.stratum]
  reserve =
    use_reserve(edit stratum.sites, edit stratum.reserves, edit stratum.inaccessible, turn.at)
  @inaccessible.push(replace(edit @sites[place], reserve))
  reserve
}

// The site at this place has given way to its stratum's first reserve, and nothing else has moved.
spec fn Survey.is_after_replacing(self, before: Survey, place: Int, reserve: SurveySite) -> Bool {
  turn = before.order.get(place) else return false
  reserve.stratum == before.sites[place].stratum
    and identical(@sites, before.sites.with_item_at(place, reserve))
    and identical(@inaccessible, before.inaccessible + [before.sites[place]])
    and @strata.size == before.strata.size
    and every at, stratum in before.strata {
      if at == turn.stratum {
        @strata[at].name == stratum.name
          and identical(@strata[at].sites, stratum.sites.with_item_at(turn.at, reserve))
          and identical([reserve] + @strata[at].reserves, stratum.reserves)
      } else {
        identical(@strata[at], stratum)
      }
    }
}

// Scores the whole survey as `Sample.score` does a sample. Each candidate's chance goes to its
// nearest current sites in any stratum.
pub fn Survey.score(self) -> F64 { balance.score(@entries, @sites, site => site.index) }

// Scores how evenly this stratum's current sites represent its own candidates.
pub fn Stratum.score(self) -> F64 { balance.score(@entries, @sites, site => site.index) }

// Returns how many candidates each current site stands for, in visiting order. None is below 1, and
// a stratum's add up to its number of candidates with weight, including inaccessible ones. Each
// stratum's allow for its own replacements so far, so ask for them after the last one.
pub fn Survey.analysis_weights(self) -> List<F64> {
  claim result.size == @sites.size and every weight in result { weight >= 1.0 }

  by_stratum = @strata.map(stratum => stratum.analysis_weights())
  @order.map(turn => by_stratum[turn.stratum][turn.at])
}

fn Stratum.analysis_weights(self) -> List<F64> {
  analysis.weights(@sites.map(site => site.chance), @entries, @inaccessible.size)
}

// Returns each candidate's chance of being a main site of its stratum. The plan's reserves are
// ignored, even if a draw would refuse them.
pub fn survey_chances(candidates: [SurveyCandidate], plan: [StratumPlan]) -> List<F64>
    fails SurveyError {
  survey_chances_keeping(candidates, plan, []) catch KeepError(_) { panic("no plot is kept") }
}

// Returns the chances as `survey_chances` does, if the candidates at the indexes in `keep` are
// kept.
pub fn survey_chances_keeping(
  candidates: [SurveyCandidate],
  plan: [StratumPlan],
  keep: [Int],
) -> List<F64> fails SurveyError | KeepError {
  without_reserves = plan.map(stratum => StratumPlan { ..stratum, reserves: 0 })
  groups = strata.groups(candidates, without_reserves, keep)
  var by_index = List.filled(candidates.size, 0.0)
  for at, group in groups {
    own = inclusion_chances_keeping(group.own(candidates), plan[at].size, group.kept) catch _ {
      panic("the stratum was checked")
    }

    for member, index in group.members { by_index[index] = own[member] }
  }

  by_index
}
