// Checks README.md's figures for where the spread or the score falls short, and its advice.
import random
import sitesample { Site, draw }
import ./helpers { sample_of }
import ./maps { grid }

fn closest_gap(sites: [Site]) -> F64 {
  var gap = F64.infinity()
  for at, site in sites {
    for other in sites[..at] { gap = min(gap, (site.x - other.x).hypot(site.y - other.y)) }
  }

  gap
}

test "an early stop is well spread only if the replacements are left until last" {
  set_time_limit(120s)
  candidates = grid(100)
  var none_lost = 0.0, left_until_last = 0.0, in_place = 0.0
  for seed in 0..500 {
    var rng = random.new(seed)
    var sample = draw(candidates, size: 400, reserves: 50, () => rng.float())
    none_lost += closest_gap(sample.sites[..10])

    var reached = List<Site>()
    for at, site in copy sample.sites {
      while rng.float() < 0.25 { _ = sample.replace(sample.sites[at].index) }
      if sample.sites[at] == site { reached.push(site) }
      if reached.size == 10 { break }
    }

    left_until_last += closest_gap(reached)
    in_place += closest_gap(sample.sites[..10])
  }

  expect (none_lost / 500.0).is_near(12.5, 0.5)
  expect (left_until_last / 500.0).is_near(12.3, 0.5)
  expect (in_place / 500.0).is_near(4.7, 0.5)
}

fn score_keeping(keep: [Int], size: Int, seed: Int) -> F64 {
  sample_of(grid(20), size, keep: keep, seed: seed).score()
}

test "kept plots along one edge score better than a well-spread sample" {
  expect score_keeping(List.filled_by(20, at => at), size: 21, seed: 1).is_near(0.006, 0.0005)
  expect score_keeping([], size: 21, seed: 1).is_near(0.072, 0.0005)
}

test "new sites aren't kept away from kept plots" {
  var some_kept = 0.0, none_kept = 0.0
  for seed in 0..500 {
    earlier = sample_of(grid(20), size: 10, seed: 500 + seed).sites.map(site => Int(site.index))
    some_kept += score_keeping(earlier, size: 20, seed)
    none_kept += score_keeping([], size: 20, seed)
  }

  expect (some_kept / 500.0).is_near(0.28, 0.01)
  expect (none_kept / 500.0).is_near(0.10, 0.01)
}
