// Turns weights into inclusion chances.
//
// A chance is kept as a length on the sampling line, where a whole step is a chance of 1. Lengths
// are integers so that they add up exactly: with floats, rounding could gain or lose a site.

pub const step_bits = 52  // Every length is then exact as an F64.
pub const step = 1 << step_bits

// No length is longer than a step, so no site can be chosen twice.
pub type Length = Int where 1 <= it <= step

// The smallest chance is 2^-52, which is about 2.2e-16.
pub spec fn is_chance(value: F64) -> Bool { 1e-16 <= value <= 1.0 }

pub fn chance(length: Length) -> F64 {
  claim is_chance(result)
  claim (result == 1.0) == (length == step)
  claim (result * F64(step)).is_near(F64(length), F64(length) * 1e-15)

  F64(length) / F64(step)
}

// Divides a line of `size` steps in proportion to the weights, which are positive and come heaviest
// first. In that order, whatever a capped weight can't take is passed on to the lighter ones, and
// so is any rounding error.
pub fn share_out(weights: [F64], size: Int) -> List<Length> {
  require 1 <= size <= weights.size or (size == 0 and weights.is_empty())
  claim result.size == weights.size
  claim result.sum() == size * step

  var lengths = List<Length>(), left = i128(size) * step
  for at, total in relative_totals(weights) {
    invariant lengths.size == at and lengths.sum() + left == size * step
    invariant weights.size - at <= left <= (weights.size - at) * step

    // Each later weight has to get at least one unit, and can take at most one step.
    later = i128(weights.size - at - 1)
    shortest = Int(max(1, left - later * step))
    longest = Int(min(step, left - later))
    length = (F64(left) / total).round().to_int_clamped(shortest, longest)
    lengths.push(length)
    left -= length
  }

  lengths
}

// For each weight, returns the total of it and those after it, as a multiple of that weight. Unlike
// a plain total, this can't overflow, and a huge weight doesn't drown the small ones.
fn relative_totals(weights: [F64]) -> List<F64> {
  claim result.size == weights.size

  var totals = List.filled(weights.size, 1.0)
  for at in reverse 1..weights.size {
    totals[at - 1] += totals[at] * (weights[at] / weights[at - 1])
  }

  totals
}
