// Draws a survey, one stratum at a time.

part of sitesample

import ../plane { Point }
import ../strata { Group }

// Draws the plan's strata in order. Each gets what `draw` would give from the next random numbers,
// if the other strata's candidates had no weight. How many numbers that uses depends on neither the
// size nor the reserves, so changing one stratum's moves no other's sites. A refusal uses none.
pub fn draw_survey(
  candidates: [SurveyCandidate],
  plan: [StratumPlan],
  next_random: fn() -> Fraction,
) -> Survey fails SurveyError {
  claim succeeds == strata.can_be_drawn(candidates, plan)
  claim if succeeds { result.meets(plan, candidates) and result.is_in_order(plan) }

  draw_survey_keeping(candidates, plan, [], next_random) catch KeepError(_) {
    panic("no plot is kept")
  }
}

// Draws as `draw_survey` does, and keeps the candidates at the indexes in `keep` as main sites.
// Each counts towards its own stratum's size, and moves no other's sites or reserves.
pub fn draw_survey_keeping(
  candidates: [SurveyCandidate],
  plan: [StratumPlan],
  keep: [Int],
  next_random: fn() -> Fraction,
) -> Survey fails SurveyError | KeepError {
  claim succeeds
    == (strata.can_be_drawn(candidates, plan) and strata.can_be_kept(candidates, plan, keep))
  claim if succeeds { result.meets(plan, candidates) and result.is_in_order(plan) }
  claim if succeeds {
    every index in keep { is_certain_in(result.sites, index) }
  }

  groups = strata.groups(candidates, plan, keep)
  drawn =
    List.filled_by(plan.size, at => draw_stratum(candidates, groups[at], plan[at], next_random))

  proof kept_plots_are_certain(drawn, groups, candidates, plan, keep)
  sizes: List<Size> = drawn.map(stratum => stratum.sites.size)
  order = turns.in_order(sizes)
  sites = order.map(turn => drawn[turn.stratum].sites[turn.at])
  proof turns.none_repeats(order, sizes)
  proof fair_turns_give_fair_order(order, sizes, sites, plan)
  proof certain_sites_are_visited(order, sizes, sites, drawn, keep)
  entries = on_one_map(drawn, candidates)
  Survey { strata: drawn, sites, order, entries }
}

fn draw_stratum(
  candidates: [SurveyCandidate],
  group: Group,
  wanted: StratumPlan,
  next_random: fn() -> Fraction,
) -> Stratum {
  proved require group.members == strata.members_of(candidates, wanted.name)
  claim result.meets(wanted, candidates) and result.reserves.size == wanted.reserves
  claim result.keeps(group)

  StratumPlan { name, size, reserves } = wanted
  Group { members, kept } = group
  sample = draw_keeping(group.own(candidates), size, reserves, kept, next_random) catch _ {
    panic("the stratum was checked")
  }

  Stratum {
    name,
    sites: sample.sites.map(site => in_survey(site, name, members)),
    reserves: sample.reserves.map(site => in_survey(site, name, members)),
    entries: sample.entries.map(entry => Entry { ..entry, index: members[entry.index] }),
  }
}

// Each of the group's kept plots is a main site, with a chance of 1.
spec fn Stratum.keeps(self, group: Group) -> Bool {
  every member, index in group.members {
    if group.kept.has(member) { is_certain_in(@sites, index) }
  }
}

// Renumbers a site that was drawn from just the stratum's members.
fn in_survey(site: Site, stratum: Str, members: [Size]) -> SurveySite {
  SurveySite { stratum, index: members[site.index], x: site.x, y: site.y, chance: site.chance }
}

// Joins the strata's entries. Each stratum was rescaled alone, so their points can't be compared.
fn on_one_map(drawn: [Stratum], candidates: [SurveyCandidate]) -> List<Entry> {
  var entries = drawn.flat_map(stratum => stratum.entries)
  points =
    entries.map(entry => Point { x: candidates[entry.index].x, y: candidates[entry.index].y })
  for at, point in plane.rescaled(points) { entries[at].point = point }

  // The score searches once for neighbors that coincide, so bring those of all strata together.
  entries.sort_by(entry => (entry.point.x, entry.point.y))
  entries
}

// The stratum has the size that was asked for, and its sites and reserves are its own candidates.
pub spec fn Stratum.meets(self, wanted: StratumPlan, candidates: [SurveyCandidate]) -> Bool {
  @name == wanted.name and @sites.size == wanted.size and every site in @sites + @reserves {
    site.index < candidates.size
      and candidates[site.index].stratum == wanted.name
      and candidates[site.index].weight > 0.0
      and identical(site.x, candidates[site.index].x)
      and identical(site.y, candidates[site.index].y)
  }
}

// The strata are those of the plan, with the sites and reserves that it asks for.
spec fn Survey.meets(self, plan: [StratumPlan], candidates: [SurveyCandidate]) -> Bool {
  @strata.size == plan.size and every at, stratum in @strata {
    stratum.meets(plan[at], candidates) and stratum.reserves.size == plan[at].reserves
  }
}

// The visiting order is fair, follows the rule in turns.stet, and keeps each stratum's own order.
spec fn Survey.is_in_order(self, plan: [StratumPlan]) -> Bool {
  is_fair_order(@sites, plan)
    and turns.follow_the_rule(@order, sizes_of(@strata))
    and turns.are_in_own_order(@order, sizes_of(@strata))
}

// Wherever a crew stops, each stratum has had its share of the sites, rounded up or down.
pub spec fn is_fair_order(sites: [SurveySite], plan: [StratumPlan]) -> Bool {
  sites.size == plan.sum(wanted => wanted.size) and every stop in 0..=sites.size {
    every wanted in plan {
      (visits_to(sites[..stop], wanted.name) * sites.size - stop * wanted.size).abs() < sites.size
    }
  }
}

spec fn is_certain_in(sites: [SurveySite], index: Int) -> Bool {
  sites.any(site => site.index == index and site.chance == 1.0)
}

spec fn sizes_of(drawn: [Stratum]) -> [Size] { drawn.map(stratum => Size(stratum.sites.size)) }

spec fn visits_to(sites: [SurveySite], stratum: Str) -> Int {
  sites.count(site => site.stratum == stratum)
}
