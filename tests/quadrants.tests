// Checks the quadrants of irregular maps against a plain version, which works in whole numbers.
import random
import sitesample { Candidate, inclusion_chances }
import /src/frame
import /src/quadrants
import ./helpers { indexes, sample_of }

data Plot { index: Size, x: Int, y: Int, weight: Int }
type Terrain = scattered | crowded | clustered | north_south | east_west | diagonal

fn plots_on(terrain: Terrain, count: Size, seed: Int) -> List<Plot> {
  var rng = random.new(seed)
  List.filled_by(count, index => {
    (a, b) = (rng.between(-1000, 1000), rng.between(-1000, 1000))
    (x, y) = match terrain {
      :scattered => (a, b)
      :crowded => (a % 4, b % 4)  // Many coincide, or lie on a dividing line.
      :clustered => (a * 10.pow(rng.below(7)), b * 10.pow(rng.below(7)))
      :north_south => (-500_000, 4_000_000 + b)
      :east_west => (a, b % 2)
      :diagonal => (a, -a)
    }

    Plot { index, x, y, weight: if index == 0 { 1 } else { rng.below(6).pow(2) } }
  })
}

fn as_candidates(plots: [Plot]) -> List<Candidate> {
  plots.map(plot => Candidate { x: F64(plot.x), y: F64(plot.y), weight: F64(plot.weight) })
}

// Lists the indexes in the whole map and in each of its quadrants, at every level.
fn plain_quadrants(plots: [Plot]) -> List<List<Size>> {
  (xs, ys) = (plots.map(plot => plot.x).sorted(), plots.map(plot => plot.y).sorted())
  if plots.is_empty() { return [] }

  var all: List<List<Size>> = [plots.map(plot => plot.index)]
  side = max(xs[xs.size - 1] - xs[0], ys[ys.size - 1] - ys[0])
  if side == 0 { return all }

  for corner in [(false, false), (false, true), (true, false), (true, true)] {
    inside =
      plots.filter(plot => (2 * (plot.x - xs[0]) > side, 2 * (plot.y - ys[0]) > side) == corner)
    all.append(plain_quadrants(inside))
  }

  all
}

test "each quadrant of an irregular map is one stretch of the line" (count: u8, seed: Int) {
  plots = plots_on(each(Terrain.all), 1 + Int(count), seed)
  var line = frame.entries(as_candidates(plots), 1), rng = random.new(seed)
  quadrants.line_up(edit line, () => rng.float())

  var place_of = List.filled(plots.size, -1)
  for place, entry in line { place_of[entry.index] = place }
  for quadrant in plain_quadrants(plots.filter(plot => plot.weight > 0)) {
    places = quadrant.map(index => place_of[index]).sorted()
    expect places == List.filled_by(places.size, at => places[0] + at)
  }
}

test "each quadrant of an irregular map gets its share, rounded up or down" (
  count: u8,
  size: u8,
  seed: Int,
) {
  plots = plots_on(each(Terrain.all), 1 + Int(count), seed)
  eligible = plots.filter(plot => plot.weight > 0)
  wanted = 1 + Int(size) % eligible.size
  chances = inclusion_chances(as_candidates(plots), wanted)
  chosen = Set.of(indexes(sample_of(as_candidates(plots), size: wanted, seed: seed).sites))
  for quadrant in plain_quadrants(eligible) {
    share = quadrant.sum(index => chances[index])
    expect share.floor() <= F64(quadrant.count(index => chosen.has(index))) <= share.ceil()
  }
}
