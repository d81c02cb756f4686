// Checks how many random numbers a draw uses, and which ones it accepts.
import random
import sim
import sitesample { Candidate, draw, draw_keeping }
import tasks
import ./helpers { indexes }
import ./maps { field, grid, row }

fn numbers_used(candidates: [Candidate], size: Int, reserves: Int = 0, keep: [Int] = []) -> Int {
  var rng = random.new(1), used = 0
  _ = draw_keeping(candidates, size, reserves, keep, () => {
    used += 1
    rng.float()
  })

  used
}

test "how many random numbers a draw uses depends on the map" {
  expect numbers_used(grid(1), size: 1) == 2
  expect numbers_used(List.filled(5, Candidate { x: 3.0, y: 3.0 }), size: 1) == 6
  expect numbers_used(row(List.filled(8, 1.0)), size: 1) == 23
}

test "the size, the reserves and the kept plots use no more random numbers" {
  expect numbers_used(grid(4), size: 1) == 17
  expect numbers_used(grid(4), size: 8, reserves: 8) == 17
  expect numbers_used(grid(4), size: 4, reserves: 2, keep: [0, 5]) == 17
}

test "a draw uses about 1.85 random numbers for each scattered candidate, and 3 on a transect" {
  var rng = random.new(2)
  scattered = List.filled_by(10_000, _ => Candidate { x: rng.float(), y: rng.float() })
  transect = scattered.map(each => Candidate { ..each, y: 0.0 })
  size = each(1, 5000)
  expect 18_300 <= numbers_used(scattered, size) <= 18_700
  expect 29_900 <= numbers_used(transect, size) < 30_000
}

test "a random number outside its range panics" {
  number = each(1.0, -0.5, F64.nan())
  sim.allow_panics(1)
  expect tasks.isolated(
    () => draw(field(), size: 5, reserves: 2, () => number)
  ) fails tasks.StopReport { reason: :panic, .. }
}

test "a random number of -0 counts as 0" {
  zero = each(0.0, -0.0)
  sample = draw(field(), size: 5, reserves: 2, () => zero)
  expect indexes(sample.sites) == [18, 3, 7, 14, 0] and indexes(sample.reserves) == [12, 8]
}
