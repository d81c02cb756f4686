// Checks the plots that a caller wants to keep as main sites.

// Why plots can't be kept. These aren't cases of `DrawError` or `SurveyError`, since a new case
// would break every program that matches on all of theirs.
pub type KeepError =
  | not_a_candidate(Int)
  | zero_weight(Size)
  | too_many_kept(Size)           // This holds the number of different plots that were to be kept.
  | too_many_kept_in(Text, Size)  // The same, for the stratum with this name.

KeepError is Shown {
  fn text(self) -> Text {
    match self {
      :not_a_candidate(index) => "there's no candidate at index {index} to keep"
      :zero_weight(index) => "the candidate at index {index} can't be kept, since its weight is 0"
      :too_many_kept(count) => "the size has to be more than the number of kept plots, {count}"
      :too_many_kept_in(name, count) =>
        "the size of the stratum \"{name}\" has to be more than its number of kept plots, {count}"
    }
  }
}

// `weights` are those of the whole list of candidates.
pub fn check_plots(keep: [Int], weights: [F64]) fails KeepError {
  claim succeeds == every index in keep { 0 <= index < weights.size and weights[index] != 0.0 }

  for index in keep {
    if not (0 <= index < weights.size) { fail :not_a_candidate(index) }
  }

  for index in keep {
    if weights[index] == 0.0 { fail :zero_weight(index) }
  }
}

// For each of `count` candidates, returns whether it's kept.
pub fn flags(keep: [Int], count: Size) -> List<Bool> {
  require every index in keep { 0 <= index < count }
  claim result.size == count and every index, is_kept in result { is_kept == keep.has(index) }

  var is_kept = List.filled(count, false)
  for index in keep { is_kept[index] = true }
  is_kept
}

// Whether this many plots can be kept, out of `eligible` candidates with weight. Any others need a
// site to share, or they'd have no chance, and nothing would stand for them in the analysis.
pub fn has_room(kept: Size, size: Int, eligible: Size) -> Bool {
  kept < size or (kept == size and size == eligible)
}
