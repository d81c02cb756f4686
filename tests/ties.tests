// Checks which sites share a candidate in the score.
import sitesample { Candidate }
import ./helpers { indexes, sample_of }
import ./maps { grid }

fn along_x(xs: [F64]) -> List<Candidate> { xs.map(x => Candidate { x, y: 0.0 }) }

test "a plot that's midway in tenths is shared" {
  sample = sample_of(along_x([0.1, 0.2, 0.3]), size: 2, seed: 1)
  expect indexes(sample.sites).sorted() == [0, 2] and sample.score().is_near(0.0, 1e-9)
}

test "a site ties if it's further by half a part in a million, but not by two" {
  (last, expected) = each((2.0000005, 0.0), (2.000002, 1.0 / 9.0))
  sample = sample_of(along_x([0.0, 1.0, last]), size: 2, seed: 4)
  expect indexes(sample.sites).sorted() == [0, 2] and sample.score().is_near(expected, 1e-9)
}

test "ties don't chain" {
  points = [(0.0, 0.0), (1.0, 0.0), (0.0, 1.0000008), (-1.0000016, 0.0)]
  sample = sample_of(points.map(((x, y)) => Candidate { x, y }), size: 3, seed: 5)
  expect indexes(sample.sites).sorted() == [1, 2, 3] and sample.score().is_near(0.03125, 1e-9)
}

test "a grid in tenths scores as it does in whole numbers, before and after a replacement" {
  parts = each(1.0, 10.0)
  candidates = grid(8).map(each => Candidate { x: each.x / parts, y: each.y / parts })
  var sample = sample_of(candidates, size: 8, reserves: 2, seed: 6)
  expect indexes(sample.sites) == [13, 37, 35, 25, 21, 53, 32, 18]
  expect sample.score().is_near(0.0715060764, 1e-9)
  expect sample.replace(13).index == 31
  expect sample.score().is_near(0.1030815972, 1e-9)
}
