import sitesample { Candidate, inclusion_chances_keeping }
import ./helpers { sample_of }
import ./maps { field, row }

test "the chances are refused for the first listed index that's outside the candidates" {
  expect inclusion_chances_keeping(field(), 5, [3, 20, -1]) fails :not_a_candidate(20)
  expect inclusion_chances_keeping(field(), 5, [3, -1, 20]) fails :not_a_candidate(-1)
  extreme = each(Int.min_value(), Int.max_value())
  expect inclusion_chances_keeping(field(), 5, [extreme]) fails :not_a_candidate(_)
}

test "the chances are refused for a bad candidate or size before any kept plot" {
  expect inclusion_chances_keeping(field(), 0, [3, 20, -1]) fails :size_below_one
  expect inclusion_chances_keeping(field(), 21, [20]) fails :too_few_candidates(20)
  expect inclusion_chances_keeping(row([1.0, -1.0]), 1, [2]) fails :bad_weight(1)
}

test "a plot with zero weight is refused, after a bad index and before there being too many" {
  candidates = row([0.0, 1.0, -0.0, 1.0])
  expect inclusion_chances_keeping(candidates, 2, [0]) fails :zero_weight(0)
  expect inclusion_chances_keeping(candidates, 1, [1, 3, 2, 0]) fails :zero_weight(2)
  expect inclusion_chances_keeping(candidates, 1, [1, 3, 2, 4]) fails :not_a_candidate(4)
}

test "kept plots have to leave a site for any other candidates with weight" {
  candidates = row([1.0, 2.0, 0.0, 3.0])
  expect inclusion_chances_keeping(candidates, 2, [0, 1, 3]) fails :too_many_kept(3)
  expect inclusion_chances_keeping(candidates, 2, [0, 1, 0]) fails :too_many_kept(2)
  expect inclusion_chances_keeping(candidates, 3, [0, 1, 3]) == [1.0, 1.0, 0.0, 1.0]
}

test "a plot that's listed more than once counts once" {
  expect inclusion_chances_keeping(row([1.0, 1.0, 1.0]), 2, [1, 1, 1]) == [0.5, 1.0, 0.5]
}

test "a draw is refused for its kept plots, before it uses a random number" {
  expect sample_of(field(), size: 5, keep: [3, 20, -1], seed: none) fails :not_a_candidate(20)
  expect sample_of(row([1.0, 0.0, 1.0]), size: 2, keep: [1], seed: none) fails :zero_weight(1)

  (size, reserves) = (each(1, 2), each(0, 1))
  expect sample_of(field(), size, reserves, keep: [0, 12], seed: none) fails :too_many_kept(2)
}

test "a draw's other refusals come first, including those for its reserves" {
  keep = [3, 20, -1]
  expect sample_of(field(), size: 0, keep: keep, seed: none) fails :size_below_one
  expect sample_of(field(), size: 5, reserves: -1, keep, seed: none) fails :negative_reserves
  expect sample_of(field(), size: 5, reserves: 16, keep, seed: none) fails :too_few_candidates(20)

  too_far = Candidate { x: 1e16, y: 0.0 }
  expect sample_of([too_far], size: 1, keep: keep, seed: none) fails :bad_coordinates(0)
}
