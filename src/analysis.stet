// Works out how many candidates each site stands for.

import ./chances { Length, step }
import ./frame { Entry }

// No chance is below 2^-52, so 1 / chance can't overflow.
pub spec fn is_chance(chance: F64) -> Bool { 1e-16 <= chance <= 1.0 }

// Nor can it once a chance has been adjusted for replacements.
spec fn is_adjusted_chance(chance: F64) -> Bool { 1e-40 <= chance <= 1.0 }

// Takes the reported chances of one stratum's current sites, its candidates with weight, and how
// many replacements it has had.
pub fn weights(reported: [F64], line: [Entry], replacements: Size) -> List<F64> {
  require reported.size + replacements <= line.size
  claim result.size == reported.size
  claim if every chance in reported { is_chance(chance) } {
    every weight in result { weight >= 1.0 }
  }

  if replacements == 0 { return share_candidates(reported, line.size) }

  // To be a current site, a candidate had to be tried, and then be one of those that were reached.
  tried = reported.size + replacements
  reached = F64(reported.size) / F64(tried)
  last = last_doubling(line, tried)
  share_candidates(reported.map(chance => chance_of_being_tried(chance, last) * reached), line.size)
}

// Reserves come from halving the gaps between the line's marks again and again, which doubles each
// chance, up to 1. `factor` is what the earlier doublings multiplied the chances by, and `unused`
// is the fraction of this one that isn't needed.
type Doubling { factor: Length, unused: F64 }
  claim 0.0 <= @unused <= 1.0

// Finds the doubling that takes the total of the chances to `tried`. Every chance is 1 after 52 of
// them, so this is quick whatever the weights.
fn last_doubling(line: [Entry], tried: Size) -> Doubling {
  require capped_total(line, 1) < tried * step, tried <= line.size

  wanted = i128(tried) * step
  var factor: Length = 1, before = capped_total(line, 1)
  loop {
    after = capped_total(line, 2 * factor)
    if after >= wanted {
      return Doubling { factor, unused: fraction(after - wanted, after - before) }
    }

    factor *= 2
    before = after
  }
}

// The line's length, if each entry were `factor` times as long, but none longer than a step.
fn capped_total(line: [Entry], factor: Length) -> i128 {
  line.sum(entry => min(i128(entry.length) * factor, step))
}

// Divides to 52 bits. That's done in integers, since the prover can't follow an i128 into an F64.
fn fraction(part: i128, whole: i128) -> F64 {
  require 0 <= part < whole
  claim 0.0 <= result <= 1.0

  units = Int(i128(step).mul_div(part, whole, :floor) else never)
  F64(units) / F64(step)
}

fn chance_of_being_tried(chance: F64, last: Doubling) -> F64 {
  claim if is_chance(chance) { 1e-17 <= result <= 1.0 }

  before = min(chance * F64(last.factor), 1.0)
  after = min(2.0 * before, 1.0)
  after - last.unused * (after - before)
}

// Each site stands for itself, and they share the other candidates in proportion to 1 / chance - 1.
fn share_candidates(site_chances: [F64], candidate_count: Size) -> List<F64> {
  require site_chances.size <= candidate_count
  claim result.size == site_chances.size
  claim if every chance in site_chances { is_adjusted_chance(chance) } {
    every weight in result { weight >= 1.0 }
  }

  var total = 0.0
  for chance in site_chances {
    invariant if every each in site_chances { is_adjusted_chance(each) } { total >= 0.0 }

    total += odds_against(chance)
  }

  // Every site is certain just if there are no other candidates, since each has some chance.
  if total == 0.0 { return List.filled(site_chances.size, 1.0) }

  others = F64(candidate_count - site_chances.size)
  site_chances.map(chance => 1.0 + others * odds_against(chance) / total)
}

// This is 1 / chance - 1, in a form that keeps its precision for a chance near 1.
fn odds_against(chance: F64) -> F64 {
  claim if is_adjusted_chance(chance) { 0.0 <= result <= 1e41 }

  (1.0 - chance) / chance
}
