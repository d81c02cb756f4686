// Chooses field sites that are spread across a map, each with a prescribed chance of being chosen.

pub module

part src/survey/types, src/survey/draw, src/survey/chances, src/survey/replace, src/survey/measures
part src/proofs/sample, src/proofs/survey

import ./src/analysis
import ./src/balance
import ./src/chances
import ./src/frame { Entry }
import ./src/keeping
import ./src/luck
import ./src/quadrants
import ./src/steps

// A place that could be sampled: `Candidate { x, y, weight }`. The weight is 1 if it's left out.
// With a positive weight, x and y have to be from -1e15 to 1e15.
pub type Candidate = frame.Candidate

// Why a sample can't be drawn.
pub type DrawError = frame.DrawError

// Why plots can't be kept.
pub type KeepError = keeping.KeepError

// A random number, drawn evenly from 0 up to but not including 1.
pub type Fraction = luck.Fraction

// A chosen candidate. `index` is its position in the list of candidates, and `chance` is the chance
// that it had of being a main site.
pub data Site { index: Size, x: F64, y: F64, chance: F64 }

pub type Sample {
  // The sites to visit, in order. The first few, however many, are themselves well spread,
  // unless they include replacements. So a crew that may stop early should leave those until last.
  pub readonly sites: List<Site>,
  // The unused reserves, in the order to use them. They go in the gaps between the main sites, and
  // the first ones lie near the first sites.
  pub readonly reserves: List<Site>,
  // The sites that have been replaced, earliest first.
  pub readonly inaccessible: List<Site> = [],

  // The candidates that have weight, in their order on the line.
  entries: List<Entry>,
  // How many reserves have been used.
  replacements: Size = 0,
}
  claim @replacements == @inaccessible.size
  // No site is listed twice, so one that was inaccessible never comes back.
  claim (@sites + @reserves + @inaccessible).all_distinct(site => site.index)
  // Nobody is sent beyond the limit on coordinates, where a position stands for a missing one.
  claim every site in @sites + @reserves { -1e15 <= site.x <= 1e15 and -1e15 <= site.y <= 1e15 }
  claim every site in @sites + @reserves { chances.is_chance(site.chance) }

// Why a site can't be replaced.
pub type ReplaceError = not_in_sample(Int) | no_reserves_left

ReplaceError is Shown {
  fn text(self) -> Text {
    match self {
      :not_in_sample(index) => "the candidate at index {index} isn't one of the sites to visit"
      :no_reserves_left => "there are no reserves left"
    }
  }
}

// Draws `size` main sites, spread across the map with the chances that `inclusion_chances` gives,
// and `reserves` more. The same candidates and random numbers always give the same sample, and
// asking for more reserves only adds to the end of their list.
pub fn draw(
  candidates: [Candidate],
  size: Int,
  reserves: Int,
  next_random: fn() -> Fraction,
) -> Sample fails DrawError {
  claim succeeds == frame.can_be_drawn(candidates, size, reserves, [])
  claim if succeeds {
    result.meets(candidates, size, reserves)
      and result.has_chances(inclusion_chances(candidates, size))
      and is_permutation(result.entries, frame.entries(candidates, size))
  }

  claim if succeeds { result.is_marked_from_a_fair_start() }

  draw_keeping(candidates, size, reserves, [], next_random) catch KeepError(_) {
    panic("no plot is kept")
  }
}

// Draws as `draw` does, with the chances that `inclusion_chances_keeping` gives. So the candidates
// at the indexes in `keep` are main sites, and count towards `size`.
pub fn draw_keeping(
  candidates: [Candidate],
  size: Int,
  reserves: Int,
  keep: [Int],
  next_random: fn() -> Fraction,
) -> Sample fails DrawError | KeepError {
  claim succeeds == frame.can_be_drawn(candidates, size, reserves, keep)
  claim if succeeds {
    result.meets(candidates, size, reserves)
      and result.has_chances(inclusion_chances_keeping(candidates, size, keep))
      and is_permutation(result.entries, frame.entries(candidates, size, keep))
  }

  claim if succeeds { result.is_marked_from_a_fair_start() }

  claim if succeeds {
    every index in keep {
      result.sites.any(site => site.index == index and site.chance == 1.0)
    }
  }

  frame.check_draw(candidates, size, reserves, keep)

  var line = frame.entries(candidates, size, keep)
  quadrants.line_up(edit line, next_random)
  start = luck.pick(next_random(), chances.step)
  places = steps.choose(line, start, next_random(), size, reserves)
  chosen = places.map(at => site_for(line[at], candidates))
  proof places_give_sites(chosen, places, line, candidates)
  proof marks_give_main_sites(chosen, places, line, start, size)
  Sample { sites: chosen[..size], reserves: chosen[size..], entries: line }
}

// Replaces an inaccessible site, given by its candidate's index, with the next unused reserve, and
// returns that. It takes the same place in the visiting order, and can be replaced in its turn.
pub fn Sample.replace(edit self, index: Int) -> Site fails ReplaceError {
  spec before = old self

  claim succeeds == (before.sites.any(site => site.index == index) and before.reserves.size > 0)
  claim if fails { identical(self, before) }
  claim if succeeds { identical([result] + @reserves, before.reserves) }
  claim @sites.size == before.sites.size
  claim identical(@entries, before.entries)
  claim if succeeds {
    every at, site in before.sites {
      if site.index == index {
        identical(@sites[at], result) and identical(@inaccessible, before.inaccessible + [site])
      } else {
        identical(@sites[at], site)
      }
    }
  }

  at = @sites.find_where(site => site.index == index) else fail :not_in_sample(index)
  reserve = take_reserve(edit @reserves, edit @replacements)
  @inaccessible.push(@sites[at])
  @sites[at] = reserve
  reserve
}

// Removes the next unused reserve of a sample or a stratum, and counts that as a replacement.
fn take_reserve<S: Owned>(edit reserves: List<S>, edit replacements: Size) -> S fails ReplaceError {
  claim succeeds == (old reserves.size > 0)
  claim if fails {
    identical(reserves, old reserves) and replacements == old replacements
  }

  claim if succeeds {
    identical([result] + reserves, old reserves) and replacements == old replacements + 1
  }

  if reserves.is_empty() { fail :no_reserves_left }

  replacements += 1
  reserves.remove(0)
}

// Scores how evenly the current sites represent the candidates. Lower is better, down to 0, but
// only between samples with the same candidates and chances. Each call goes through all the
// candidates.
pub fn Sample.score(self) -> F64 { balance.score(@entries, @sites, site => site.index) }

// Returns how many candidates each current site stands for, in visiting order. None is below 1, and
// they add up to the number of candidates with weight, including those that were inaccessible. They
// allow for the replacements so far, so ask for them after the last one.
pub fn Sample.analysis_weights(self) -> List<F64> {
  claim result.size == @sites.size and every weight in result { weight >= 1.0 }

  analysis.weights(@sites.map(site => site.chance), @entries, @replacements)
}

// The sample has the numbers that were asked for, and each site and reserve is a candidate whose
// weight isn't zero.
spec fn Sample.meets(self, candidates: [Candidate], size: Int, reserves: Int) -> Bool {
  @sites.size == size and @reserves.size == reserves and every site in @sites + @reserves {
    candidates.get(site.index) is some(candidate)
      and candidate.weight > 0.0
      and identical(site.x, candidate.x)
      and identical(site.y, candidate.y)
  }
}

// Each site and reserve reports its candidate's chance, and a chance of 1 is always met.
spec fn Sample.has_chances(self, by_index: [F64]) -> Bool {
  (every site in @sites + @reserves {
    site.index < by_index.size and identical(site.chance, by_index[site.index])
  })
    and every index, chance in by_index {
      if chance == 1.0 { @sites.any(site => site.index == index) }
    }
}

// The main sites are those marked from a start that was picked from a whole step. Each entry's
// length on the line is its chance, so `steps.length_is_chance` applies.
spec fn Sample.is_marked_from_a_fair_start(self) -> Bool {
  any luck.pick(_, count) returned start {
    count == chances.step and are_marked(@sites, @entries, start)
  }
}

// The sites are just the entries that the marks from this start land on.
spec fn are_marked(sites: [Site], line: [Entry], start: Int) -> Bool {
  opaque  // Only a lemma has to look inside, which keeps the proofs of the draws quick.

  every at, entry in line {
    sites.any(site => site.index == entry.index) == steps.is_marked(line, start, at)
  }
}

fn site_for(entry: Entry, candidates: [Candidate]) -> Site {
  Candidate { x, y, .. } = candidates[entry.index]
  Site { index: entry.index, x, y, chance: chances.chance(entry.length) }
}

// Returns each candidate's chance of being a main site in a sample of `size` sites. The chances are
// in proportion to the weights and add up to `size`, except that none is more than 1.
pub fn inclusion_chances(candidates: [Candidate], size: Int) -> List<F64> fails DrawError {
  claim succeeds == frame.can_be_drawn(candidates, size, 0, [])
  claim if succeeds {
    are_chances_of(result, candidates, frame.entries(candidates, size))
  }

  inclusion_chances_keeping(candidates, size, []) catch KeepError(_) { panic("no plot is kept") }
}

// Returns each candidate's chance if those at the indexes in `keep` are kept. Theirs is 1, and the
// others share the sites that are left as in `inclusion_chances`.
pub fn inclusion_chances_keeping(candidates: [Candidate], size: Int, keep: [Int]) -> List<F64>
    fails DrawError | KeepError {
  claim succeeds == frame.can_be_drawn(candidates, size, 0, keep)
  claim never panics
  claim if succeeds {
    are_chances_of(result, candidates, frame.entries(candidates, size, keep))
  }

  claim if succeeds {
    every index in keep { result[index] == 1.0 }
  }

  frame.check_draw(candidates, size, reserves: 0, keep)

  var by_index = List.filled(candidates.size, 0.0)
  entries = frame.entries(candidates, size, keep)
  for at, entry in entries {
    invariant every done in entries[..at] {
      identical(by_index[done.index], chances.chance(done.length))
    }

    invariant every index, chance in by_index {
      0.0 <= chance <= 1.0 and if chance > 0.0 { candidates[index].weight > 0.0 }
    }

    by_index[entry.index] = chances.chance(entry.length)
  }

  by_index
}

// Each candidate has a chance, which is 0 just if its weight is. They're the chances of the
// entries, whose lengths add up to a step for each site.
spec fn are_chances_of(by_index: [F64], candidates: [Candidate], entries: [Entry]) -> Bool {
  by_index.size == candidates.size
    and (every index, chance in by_index {
      0.0 <= chance <= 1.0 and (chance > 0.0) == (candidates[index].weight > 0.0)
    })
    and every entry in entries {
      entry.index < by_index.size and identical(by_index[entry.index], chances.chance(entry.length))
    }
}
