// Draws and scores large samples on maps of awkward shapes, and checks the rules at that size.
import math { tau }
import random
import sitesample { Candidate }
import ./checks { check }

const count = 1_000_000

type Shape = scattered | road | ring | one_spot | with_outlier | skewed_weights

fn candidate(shape: Shape, at: Int, edit rng: random.Rng) -> Candidate {
  (x, y) = (rng.float(), rng.float())
  match shape {
    :scattered => Candidate { x, y, weight: 1.0 + rng.float() }
    :road => Candidate { x, y: x }
    :ring => Candidate { x: (tau * x).cos(), y: (tau * x).sin() }
    :one_spot => Candidate { x: 1.0, y: 1.0 }
    :with_outlier => if at == 0 { Candidate { x: -1e15, y: 1e15 } } else { Candidate { x, y } }
    :skewed_weights => Candidate { x, y, weight: (1200.0 * rng.float() - 600.0).exp() }
  }
}

fn try_sample(shape: Shape, size: Size) {
  var rng = random.new(1)
  candidates = List.filled_by(count, at => candidate(shape, at, edit rng))

  start = Clock.monotonic()
  var sample = sitesample.draw(candidates, size, count - size, () => rng.float())
  drawn = Clock.monotonic()
  score = sample.score()
  Console.print(
    "{shape}, {size} of {count}: drawn in {drawn - start}, scored {score.to_fixed(3)} in {Clock.monotonic() - drawn}"
  )

  for at in 0..100 { _ = sample.replace(sample.sites[at].index) }
  listed = sample.sites + sample.reserves + sample.inaccessible
  check(sample.sites.size == size, "the sample has the requested size")
  check(Set.of(listed.map(site => site.index)).size == count, "each candidate is listed once")
  check(score < 0.2, "the sample is more even than a simple random one")
}

fn main() {
  for shape in Shape.all {
    for size in [100, count / 10] { try_sample(shape, size) }
  }
}
