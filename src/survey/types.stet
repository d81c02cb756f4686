// The types of a survey in strata, each of which has its own size and reserves.

part of sitesample

import ../strata
import ../turns { Turn }

// A place that could be sampled, and the name of its stratum:
// `SurveyCandidate { stratum, x, y, weight }`. The rest is as for a `Candidate`.
pub type SurveyCandidate = strata.SurveyCandidate

// One entry of a survey's plan: `StratumPlan { name, size, reserves }`.
pub type StratumPlan = strata.StratumPlan

// Why a survey can't be drawn.
pub type SurveyError = strata.SurveyError

// A chosen candidate. `index` is its position in the whole list of candidates, and `chance` is the
// chance that it had of being a main site.
pub data SurveySite { stratum: Text, index: Size, x: F64, y: F64, chance: F64 }

// One stratum's part of a survey.
pub type Stratum {
  pub readonly name: Text,
  // Its sites to visit, in its own order.
  pub readonly sites: List<SurveySite>,
  // Its unused reserves, in the order to use them.
  pub readonly reserves: List<SurveySite>,

  // Its candidates that have weight, by their indexes in the whole list.
  entries: List<Entry>,
  // How many of its reserves have been used.
  replacements: Size = 0,
}
  claim (@sites + @reserves).all_distinct(site => site.index)
  claim every site in @sites + @reserves {
    site.stratum == @name and chances.is_chance(site.chance)
  }
  claim every site in @sites + @reserves { -1e15 <= site.x <= 1e15 and -1e15 <= site.y <= 1e15 }

pub type Survey {
  // The strata, in the plan's order.
  pub readonly strata: List<Stratum>,
  // All the sites to visit, in an order that keeps each stratum's own. Wherever a crew stops, each
  // stratum has had its share, rounded up or down.
  pub readonly sites: List<SurveySite>,
  // The sites that have been replaced, in any stratum, earliest first.
  pub readonly inaccessible: List<SurveySite> = [],

  // Where each of `sites` is in `strata`.
  order: List<Turn>,
  // Every stratum's entries on one map, which the whole survey's score is measured against.
  entries: List<Entry>,
}
  // No candidate is listed in two strata.
  claim every at, stratum in @strata {
    every earlier in 0..at { stratum.is_apart_from(@strata[earlier]) }
  }
  // The visiting order always agrees with the strata's own lists.
  claim @order.size == @sites.size and @order.all_distinct(turn => turn)
  claim every place, turn in @order {
    turn.stratum < @strata.size
      and turn.at < @strata[turn.stratum].sites.size
      and identical(@sites[place], @strata[turn.stratum].sites[turn.at])
  }

spec fn Stratum.is_apart_from(self, other: Stratum) -> Bool {
  every site in @sites + @reserves {
    every each in other.sites + other.reserves { each.index != site.index }
  }
}
