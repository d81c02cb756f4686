import sitesample { Candidate, Sample, draw_keeping, inclusion_chances_keeping }
import ./maps { field, row }

test "the chances are refused for the first listed index that's outside the candidates" {
  expect inclusion_chances_keeping(field(), 5, [3, 20, -1]) fails :not_a_candidate(20)
  expect inclusion_chances_keeping(field(), 5, [3, -1, 20]) fails :not_a_candidate(-1)
  extreme = each(Int.min_value(), Int.max_value())
  expect inclusion_chances_keeping(field(), 5, [extreme]) fails :not_a_candidate(_)
}

test "the chances are refused for a bad candidate or size before any kept plot" {
  expect inclusion_chances_keeping(field(), 0, [3, 20, -1]) fails :size_below_one
  expect inclusion_chances_keeping(field(), 21, [20]) fails :too_few_candidates(20)
  expect inclusion_chances_keeping(row([1.0, -1.0]), 1, [2]) fails :bad_weight(1)
}

test "a plot with zero weight is refused, after a bad index and before there being too many" {
  candidates = row([0.0, 1.0, -0.0, 1.0])
  expect inclusion_chances_keeping(candidates, 2, [0]) fails :zero_weight(0)
  expect inclusion_chances_keeping(candidates, 1, [1, 3, 2, 0]) fails :zero_weight(2)
  expect inclusion_chances_keeping(candidates, 1, [1, 3, 2, 4]) fails :not_a_candidate(4)
}

test "kept plots have to leave a site for any other candidates with weight" {
  candidates = row([1.0, 2.0, 0.0, 3.0])
  expect inclusion_chances_keeping(candidates, 2, [0, 1, 3]) fails :too_many_kept(3)
  expect inclusion_chances_keeping(candidates, 2, [0, 1, 0]) fails :too_many_kept(2)
  expect inclusion_chances_keeping(candidates, 3, [0, 1, 3]) == [1.0, 1.0, 0.0, 1.0]
}

test "a plot that's listed more than once counts once" {
  expect inclusion_chances_keeping(row([1.0, 1.0, 1.0]), 2, [1, 1, 1]) == [0.5, 1.0, 0.5]
}

fn without_luck(candidates: [Candidate], size: Int, reserves: Int, keep: [Int]) -> Sample {
  draw_keeping(candidates, size, reserves, keep, () => panic("a refusal uses no random numbers"))
}

test "a draw is refused for its kept plots, before it uses a random number" {
  expect without_luck(field(), 5, 0, [3, 20, -1]) fails :not_a_candidate(20)
  expect without_luck(row([1.0, 0.0, 1.0]), 2, 0, [1]) fails :zero_weight(1)
  expect without_luck(field(), each(1, 2), each(0, 1), [0, 12]) fails :too_many_kept(2)
}

test "a draw's other refusals come first, including those for its reserves" {
  keep = [3, 20, -1]
  expect without_luck(field(), 0, 0, keep) fails :size_below_one
  expect without_luck(field(), 5, -1, keep) fails :negative_reserves
  expect without_luck(field(), 5, 16, keep) fails :too_few_candidates(20)
  expect without_luck([Candidate { x: 1e16, y: 0.0 }], 1, 0, keep) fails :bad_coordinates(0)
}
