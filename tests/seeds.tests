// Pins what seeds give. A crew picks a sample up by drawing it again, perhaps with a later version
// of this package, so a change that fails here would send them to other sites. Mend the change, and
// leave these answers alone.
import random
import sitesample { Candidate, draw }
import ./helpers { indexes, sample_of }
import ./maps { grid, row }

type Layout = regular | coinciding | clustered | weighted | projected

fn candidates_for(layout: Layout) -> List<Candidate> {
  match layout {
    // With an odd side, some candidates lie exactly between two quadrants.
    :regular => grid(5)
    :coinciding => List.filled(12, Candidate { x: 3.0, y: 3.0 })
    :clustered => List.filled_by(18, at => Candidate {
      x: F64(at % 2),
      y: F64(at % 3),
      weight: F64(1 + at % 4),
    })
    :weighted => row([1.0, 0.0, 50.0, 2.0, 2.0, 1e-9, 7.0, 0.0, 0.1, 3.0, 1e-300, 2.0])
    :projected => List.filled_by(20, at => Candidate {
      x: -500_000.0 + 0.7 * F64(at * at % 31),
      y: 4_000_000.0 - 1.3 * F64(at * at * at % 23),
    })
  }
}

// The three main sites, and then every reserve, which takes several rounds.
fn sites_and_reserves(layout: Layout, seed: Int) -> List<Size> {
  candidates = candidates_for(layout)
  eligible = candidates.count(each => each.weight > 0.0)
  sample = sample_of(candidates, size: 3, reserves: eligible - 3, seed: seed)
  indexes(sample.sites + sample.reserves)
}

test sites_and_reserves {
  :regular, 1       => [24, 21, 12, 8, 22, 1, 14, 20, 7, 3, 19, 6, 13, 15, 2, 4, 18, 5, 9, 17, 0, 23, 16, 10, 11]
  :regular, 2027    => [0, 8, 17, 10, 24, 16, 5, 9, 21, 7, 23, 14, 1, 4, 22, 12, 18, 15, 11, 19, 20, 2, 6, 13, 3]
  :coinciding, 1    => [8, 9, 11, 10, 0, 2, 3, 6, 7, 5, 1, 4]
  :coinciding, 2027 => [7, 0, 4, 1, 11, 2, 10, 6, 5, 3, 9, 8]
  :clustered, 1     => [13, 15, 5, 17, 9, 8, 7, 3, 14, 10, 6, 11, 2, 1, 12, 16, 4, 0]
  :clustered, 2027  => [11, 15, 10, 8, 7, 5, 17, 3, 13, 2, 12, 14, 6, 1, 9, 16, 0, 4]
  :weighted, 1      => [6, 9, 2, 3, 11, 0, 4, 8, 5, 10]
  :weighted, 2027   => [6, 3, 2, 9, 11, 4, 0, 8, 5, 10]
  :projected, 1     => [6, 15, 16, 3, 13, 11, 8, 10, 19, 17, 7, 1, 12, 4, 0, 18, 5, 14, 2, 9]
  :projected, 2027  => [17, 12, 3, 10, 8, 16, 7, 15, 6, 18, 5, 1, 9, 19, 11, 0, 4, 2, 13, 14]
}

// A checksum of 200 samples on maps whose coordinates are below `side` units, with any `others`
// added. It covers their sites, reserves and chances, and how many random numbers each took, since
// a caller may go on to draw the next region from the same generator.
fn checksum(side: Int, unit: F64 = 1.0, others: [Candidate] = []) -> u64 {
  var rng = random.new(side), sum: u64 = 0
  for _ in 0..200 {
    candidates = grid(1) + others + List.filled_by(rng.below(120), _ => Candidate {
      x: F64(rng.below(side)) * unit,
      y: -F64(rng.below(side)) * unit,
      weight: F64(rng.below(6).pow(3)),
    })

    eligible = candidates.count(each => each.weight > 0.0)
    size = rng.between(1, eligible)
    sample = draw(candidates, size, eligible - size, () => rng.float())
    for site in sample.sites + sample.reserves {
      sum = (sum *% 1_000_003 +% u64(site.index)) *% 1_000_003 +% site.chance.bits()
    }
  }

  sum
}

test checksum {
  1         => 13637059000369485622
  3         => 15669301552826822422
  17        => 12524448882984495754
  1_000_000 => 11857294931536151678
}

test "seeds give the same in decimal units, and at the smallest and largest coordinates" {
  expect checksum(17, 0.1) == 4419442542763348440
  expect checksum(17, 6.25e13) == 12524448882984495754
  expect checksum(17, F64.from_bits(1)) == 12524448882984495754
  expect checksum(17, F64.from_bits(1), [Candidate { x: 1e15, y: -1e15 }]) == 895502004753931615
}

test "a sample that ran out of reserves is picked up where it was left" (seed: Int) {
  candidates = candidates_for(each(Layout.all))
  var first = sample_of(candidates, size: 3, reserves: 4, seed: seed)
  for at in [2, 0, 2, 1] { _ = first.replace(first.sites[at].index) }

  var later = sample_of(candidates, size: 3, reserves: 7, seed: seed)
  unused = copy later.reserves[4..]
  for site in first.inaccessible { _ = later.replace(site.index) }
  expect later.sites == first.sites and later.inaccessible == first.inaccessible
  expect later.reserves == unused and later.score() == first.score()
}
