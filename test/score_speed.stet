// A score should measure each candidate against a few sites. Here that takes at most 0.4 s, and
// measuring against them all takes over 10 s.
import math { tau }
import random
import sitesample { Candidate, Sample }
import ./checks { in_time }

const count = 100_000
const size = 30_000
const time_allowed = 4s

// The furthest marker for a missing position that's taken as a real place.
const no_data = Candidate { x: -1e15, y: -1e15 }

fn scattered(side: F64, edit rng: random.Rng) -> List<Candidate> {
  List.filled_by(count, _ => Candidate { x: side * rng.float(), y: side * rng.float() })
}

fn drawn(candidates: [Candidate], edit rng: random.Rng) -> Sample {
  sitesample.draw(candidates, size, 0, () => rng.float())
}

fn check_speed(sample: Sample, map: Str) {
  _ = in_time(time_allowed, "no score for {map}", () => sample.score())
}

// Each size of map is tried beside each size of outlier, across the whole range of coordinates.
fn check_scales(edit rng: random.Rng) {
  for side in [1e-320, 1e-299, 1e-289, 1e-150, 1e-6, 1e4, 1e15] {
    for far in [0.0, -1e-255, 1e-150, 1.0, 100.0, -1e15] {
      candidates = scattered(side, edit rng) + [Candidate { x: far, y: far }]
      check_speed(drawn(candidates, edit rng), "a side of {side} and an outlier at {far}")
    }
  }
}

// On a grid, many candidates have sites that tie.
fn check_grids(edit rng: random.Rng) {
  for origin in [0.0, 500_000.0] {
    candidates = List.filled_by(count, at => {
      Candidate { x: origin + F64(at % 300) / 10.0, y: origin + F64(at / 300) / 10.0 }
    })

    check_speed(drawn(candidates, edit rng), "a grid in tenths from {origin}")
  }
}

// Crowds that are too light to get a site, at spots from which a ring of sites all look about as
// near: in its middle, or very far away. They're shuffled in among the other candidates.
fn check_crowds(edit rng: random.Rng) {
  rings = [(1.0, 0.0), (1.0, 1e-9), (1.0, 1e7), (1e-5, 1e15), (1e-23, 1e15), (1e-293, 1e15)]
  for (radius, distance) in rings {
    for crowds in [1, 10] {
      var candidates = List.filled_by(count, _ => on_circle(radius, edit rng))
      for _ in 0..crowds {
        spot = Candidate { ..on_circle(distance, edit rng), weight: 1e-12 }
        candidates.grow_by(count / crowds, spot)
      }

      rng.shuffle(edit candidates)
      map = "{crowds} crowds, {distance} from the middle of a ring of radius {radius}"
      check_speed(drawn(candidates, edit rng), map)
    }
  }
}

fn on_circle(radius: F64, edit rng: random.Rng) -> Candidate {
  angle = tau * rng.float()
  Candidate { x: radius * angle.cos(), y: radius * angle.sin() }
}

// The crew can't go to a missing position, so they replace each site that has one. From that far
// away, all the sites that are left tie for nearest.
fn check_replaced_no_data(side: F64, edit rng: random.Rng) {
  candidates = scattered(side, edit rng) + List.filled(count / 3, no_data)
  var sample = sitesample.draw(candidates, size, size, () => rng.float())
  for at in 0..size {
    while sample.sites[at].x == no_data.x { _ = sample.replace(sample.sites[at].index) }
  }

  check_speed(sample, "a side of {side} and missing positions that were replaced")
}

fn main() {
  var rng = random.new(1)
  check_scales(edit rng)
  check_grids(edit rng)
  check_crowds(edit rng)
  for side in [1e-289, 1e4] { check_replaced_no_data(side, edit rng) }
}
