// Checks the limit on coordinates, which keeps out the markers that stand for a missing position.
import sitesample { Candidate, inclusion_chances }
import ./maps { indexes, seeded }

fn plots_and_missing(weight: F64) -> List<Candidate> {
  List.filled_by(20, at => Candidate { x: F64(at % 5), y: F64(at / 5) })
    + [Candidate { x: -3.4e38, y: -3.4e38, weight }]
}

test "a missing position is refused" {
  expect seeded(plots_and_missing(1.0), 5, 4) fails :bad_coordinates(20)
  expect inclusion_chances(plots_and_missing(1.0), 5) fails :bad_coordinates(20)
}

test "a missing position with no weight is left out" {
  sample = seeded(plots_and_missing(0.0), 5, 1)
  expect indexes(sample.sites) == [19, 5, 7, 15, 8]
  expect sample.score().is_near(0.0326388889, 1e-9)
}

test "a coordinate may be at the limit, but not beyond it" {
  origin = Candidate { x: 0.0, y: 0.0 }
  sample = seeded([origin, Candidate { x: 1e15, y: -1e15 }], 2, 1)
  expect indexes(sample.sites).sorted() == [0, 1] and sample.score() == 0.0

  beyond = Candidate { x: 0.0, y: -1_000_000_000_000_001.0 }
  expect seeded([origin, beyond], 2, 1) fails :bad_coordinates(1)
}

fn far_and_tiny(far: F64) -> List<Candidate> {
  [far, 0.0, 1e-300, 2e-300, 3e-300].map(x => Candidate { x, y: 0.0 })
}

test "a map is refused if its largest coordinate would blur its smallest" {
  expect seeded(far_and_tiny(1e308), 3, 1) fails :bad_coordinates(0)

  sample = seeded(far_and_tiny(1e15), 3, 1)
  expect indexes(sample.sites).sorted() == [0, 1, 4] and sample.score().is_near(0.08, 1e-9)
}
