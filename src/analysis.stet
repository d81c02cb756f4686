// Works out how many candidates each site stands for. The steps and their names are those of
// "Analysis weights" in README.md.

import ./chances { Length, is_chance, step }
import ./frame { Entry }

// These bounds are only for the proof that no weight is below 1, which has to rule out dividing by
// zero and overflow. Each is a loose power of ten that leaves room for rounding.
//
// Doubling never lowers a chance, so this is a tenth of the least that `is_chance` allows.
const least_chance_of_being_tried = 1e-17

// Step 3 multiplies that by n / (n + k). A count is at most 2^56, so that's more than 1e-17 too.
const least_adjusted_chance = 1e-40

// The odds against a chance are less than 1 / chance.
const longest_odds = 1e41

spec fn is_adjusted_chance(chance: F64) -> Bool { least_adjusted_chance <= chance <= 1.0 }

// Takes the reported chances of one stratum's n current sites, its candidates with weight, and its
// number of replacements, k.
pub fn weights(reported: [F64], entries: [Entry], replacements: Size) -> List<F64> {
  require reported.size + replacements <= entries.size
  claim result.size == reported.size
  claim if every chance in reported { is_chance(chance) } {
    every weight in result { weight >= 1.0 }
  }

  if replacements == 0 { return share_candidates(reported, entries.size) }

  // To be a current site, a candidate had to be tried, and then be one of those that were reached.
  tried_count = reported.size + replacements
  last = last_doubling(entries, tried_count)
  share_reached = F64(reported.size) / F64(tried_count)
  adjusted = reported.map(chance => chance_of_being_tried(chance, last) * share_reached)
  share_candidates(adjusted, entries.size)
}

// Reserves come from halving the gaps between the line's marks again and again, which doubles each
// chance, up to 1. This is the last doubling that's needed. `factor` is what the earlier ones
// multiplied the chances by, and every candidate gets `fraction_of_rise` of this one.
type Doubling { factor: Length, fraction_of_rise: F64 }
  claim 0.0 <= @fraction_of_rise <= 1.0

// Steps 1 and 2, for the total: finds the doubling that takes it to `tried_count`. Every chance is
// 1 after 52 of them, so this is quick whatever the weights.
//
// It doubles the entries' lengths, which are integers. A sum of floats would lose the smallest
// chances to rounding, and could pick the wrong doubling.
fn last_doubling(entries: [Entry], tried_count: Size) -> Doubling {
  require capped_total(entries, 1) < tried_count * step, tried_count <= entries.size

  wanted = i128(tried_count) * step
  var factor: Length = 1, before = capped_total(entries, 1)
  loop {
    after = capped_total(entries, 2 * factor)
    if after >= wanted {
      return Doubling { factor, fraction_of_rise: fraction(wanted - before, after - before) }
    }

    factor *= 2
    before = after
  }
}

// The entries' total length, if each were `factor` times as long, but none longer than a step.
fn capped_total(entries: [Entry], factor: Length) -> i128 {
  entries.sum(entry => min(i128(entry.length) * factor, step))
}

// Divides, and rounds up to a multiple of 2^-52. That's done in integers, since the prover can't
// follow an i128 into an F64.
fn fraction(part: i128, whole: i128) -> F64 {
  require 0 < part <= whole
  claim 0.0 <= result <= 1.0

  units = Int(i128(step).mul_div(part, whole, :ceiling) else never)
  F64(units) / F64(step)
}

// Steps 1 and 2, for one site. This doubles a float, since a site has its chance and not its
// length. Doubling one is exact, so it agrees with `capped_total`.
fn chance_of_being_tried(chance: F64, last: Doubling) -> F64 {
  claim if is_chance(chance) { least_chance_of_being_tried <= result <= 1.0 }

  before = min(chance * F64(last.factor), 1.0)
  after = min(2.0 * before, 1.0)

  // Measuring down from `after` means that rounding can't take the result above 1.
  after - (1.0 - last.fraction_of_rise) * (after - before)
}

// Each site stands for itself, and they share the other candidates in proportion to 1 / chance - 1.
fn share_candidates(site_chances: [F64], candidate_count: Size) -> List<F64> {
  require site_chances.size <= candidate_count
  claim result.size == site_chances.size
  claim if every chance in site_chances { is_adjusted_chance(chance) } {
    every weight in result { weight >= 1.0 }
  }

  var total = 0.0
  for chance in site_chances {
    invariant if every each in site_chances { is_adjusted_chance(each) } { total >= 0.0 }

    total += odds_against(chance)
  }

  // Every site is certain just if there are no other candidates, since each has some chance.
  if total == 0.0 { return List.filled(site_chances.size, 1.0) }

  others = F64(candidate_count - site_chances.size)
  site_chances.map(chance => 1.0 + others * odds_against(chance) / total)
}

// This is 1 / chance - 1, in a form that keeps its precision for a chance near 1.
fn odds_against(chance: F64) -> F64 {
  claim if is_adjusted_chance(chance) { 0.0 <= result <= longest_odds }

  (1.0 - chance) / chance
}
