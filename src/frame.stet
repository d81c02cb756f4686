// Checks the caller's candidates, and lists those that can be chosen: the sampling frame.

import ./chances { Length, step }
import ./keeping { KeepError }
import ./plane { Point }

// A coordinate that's further than this from 0, such as -3.4e38, marks a missing position.
const coordinate_limit = 1e15

// A place that could be sampled. x and y are on a flat map, in the same unit. A candidate's chance
// is in proportion to its weight, and one with a weight of 0 is never chosen.
pub data Candidate { x: F64, y: F64, weight: F64 = 1.0 }

// Why a sample can't be drawn. An index is a position in the list of candidates.
pub type DrawError =
  | bad_coordinates(Size)
  | bad_weight(Size)
  | size_below_one
  | negative_reserves
  | too_few_candidates(Size)  // This holds the number that have a positive weight.

DrawError is Shown {
  fn text(self) -> Text {
    match self {
      :bad_coordinates(index) =>
        "the candidate at index {index} has a coordinate that isn't a number from -1e15 to 1e15"
      :bad_weight(index) => "the candidate at index {index} has a negative or non-finite weight"
      :size_below_one => "a sample needs at least one site"
      :negative_reserves => "the number of reserves is negative"
      :too_few_candidates(count) =>
        "more sites were requested than the {count} that have a positive weight"
    }
  }
}

// A candidate that has a positive weight. Its point is on the rescaled map.
pub data Entry { index: Size, point: Point, length: Length }

pub spec fn is_usable(candidate: Candidate) -> Bool {
  candidate.x.is_finite()
    and candidate.y.is_finite()
    and candidate.weight.is_finite()
    and candidate.weight >= 0.0
    and if candidate.weight > 0.0 {
      -1e15 <= candidate.x <= 1e15 and -1e15 <= candidate.y <= 1e15
    }
}

pub spec fn eligible_count(candidates: [Candidate]) -> Int {
  candidates.count(candidate => candidate.weight > 0.0)
}

// How many different candidates are kept.
spec fn kept_count(candidates: [Candidate], keep: [Int]) -> Int {
  range_list(0, candidates.size).count(index => keep.has(index))
}

spec fn have_weight(indexes: [Int], candidates: [Candidate]) -> Bool {
  every index in indexes {
    0 <= index < candidates.size and candidates[index].weight > 0.0
  }
}

// There's no reason to refuse the draw.
pub spec fn can_be_drawn(candidates: [Candidate], size: Int, reserves: Int, keep: [Int]) -> Bool {
  kept = kept_count(candidates, keep)
  size >= 1
    and reserves >= 0
    and size + reserves <= eligible_count(candidates)
    and (every each in candidates { is_usable(each) })
    and have_weight(keep, candidates)
    and kept <= size
    and if kept < eligible_count(candidates) { kept < size }
}

// Each entry stands for a different candidate, whose weight is positive.
pub spec fn are_drawn_from(entries: [Entry], candidates: [Candidate]) -> Bool {
  entries.all_distinct(entry => entry.index) and every entry in entries {
    entry.index < candidates.size and candidates[entry.index].weight > 0.0
  }
}

// Lists the candidates that have a positive weight, with their chances in a sample of `size` sites
// that keeps some plots.
pub fn entries(candidates: [Candidate], size: Int, keep: [Int] = []) -> List<Entry> {
  proved require can_be_drawn(candidates, size, 0, keep)
  claim never panics
  claim result.size == eligible_count(candidates) and are_drawn_from(result, candidates)
  claim every index, candidate in candidates {
    if candidate.weight > 0.0 {
      any entry in result { entry.index == index }
    }
  }

  claim result.sum(entry => entry.length) == size * step
  claim every entry in result {
    if keep.has(entry.index) { entry.length == step }
  }

  (kept, others) = kept_and_others(candidates, keep)
  weights = others.map(index => candidates[index].weight)
  certain = List<Length>.filled(kept.size, step)
  proof sum_bounds(certain, length => length, step, step)
  lengths = certain + chances.share_out(weights, size - kept.size)
  prove lengths.sum() == size * step

  // Where candidates coincide, this order affects which sample a seed gives.
  indexes = kept + others
  points =
    plane.rescaled(indexes.map(index => Point { x: candidates[index].x, y: candidates[index].y }))
  List.filled_by(indexes.size, at => Entry {
    index: indexes[at],
    point: points[at],
    length: lengths[at],
  })
}

// Divides the indexes of the candidates that have a positive weight. The others come heaviest
// first.
fn kept_and_others(candidates: [Candidate], keep: [Int]) -> (List<Size>, List<Size>) {
  proved require have_weight(keep, candidates)
  claim never panics
  claim result.0.size + result.1.size == eligible_count(candidates)
  claim (result.0 + result.1).all_distinct(index => index)
  claim every index in result.0 + result.1 {
    index < candidates.size and candidates[index].weight > 0.0
  }

  claim every index, candidate in candidates {
    if candidate.weight > 0.0 { (result.0 + result.1).has(index) }
  }

  claim every index in result.1 { not keep.has(index) }
  claim result.0.size == kept_count(candidates, keep)

  is_kept = keeping.flags(keep, candidates.size)
  var kept = List<Size>(), others = List<Size>()
  for index, candidate in candidates {
    invariant kept.all_distinct(each => each) and others.all_distinct(each => each)
    invariant every each in kept { each < index and keep.has(each) }
    invariant every each in others { each < index and not keep.has(each) }

    if candidate.weight > 0.0 {
      if is_kept[index] { kept.push(index) } else { others.push(index) }
    }
  }

  others.sort_by(index => -candidates[index].weight)
  (kept, others)
}

// Makes all of a draw's refusals, with those about the kept plots last.
pub fn check_draw(candidates: [Candidate], size: Int, reserves: Int, keep: [Int])
    fails DrawError | KeepError {
  claim succeeds == can_be_drawn(candidates, size, reserves, keep)
  claim never panics

  for index, candidate in candidates { check_candidate(candidate, index) }
  eligible = candidates.count(candidate => candidate.weight > 0.0)
  check_counts(size, reserves, eligible)

  keeping.check_plots(keep, candidates.map(candidate => candidate.weight))
  flags = keeping.flags(keep, candidates.size)
  prove flags == range_list(0, candidates.size).map(index => keep.has(index))
  kept = flags.count(is_kept => is_kept)
  if not keeping.has_room(kept, size, eligible) { fail KeepError.too_many_kept(kept) }
}

pub fn check_candidate(candidate: Candidate, index: Size) fails DrawError {
  claim succeeds == is_usable(candidate)

  // A candidate with no weight is never visited, so any finite position will do.
  limit = if candidate.weight > 0.0 { coordinate_limit } else { F64.max_value() }
  if not (candidate.x.abs() <= limit and candidate.y.abs() <= limit) {
    fail :bad_coordinates(index)
  }

  if not (candidate.weight.is_finite() and candidate.weight >= 0.0) { fail :bad_weight(index) }
}

// `eligible` is the number of candidates that have a positive weight.
pub fn check_counts(size: Int, reserves: Int, eligible: Size) fails DrawError {
  if size < 1 { fail :size_below_one }
  if size > eligible { fail :too_few_candidates(eligible) }
  if reserves < 0 { fail :negative_reserves }
  if reserves > eligible - size { fail :too_few_candidates(eligible) }
}
