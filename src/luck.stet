// Makes choices from the caller's random numbers.

pub type Fraction = F64 where 0.0 <= it < 1.0

// Picks one of the numbers in `0..count`. They're equally likely if the fraction is uniform.
pub fn pick(fraction: Fraction, count: Size) -> Size {
  require count >= 1
  claim result < count
  claim F64(result) == (fraction * F64(count)).floor()

  (fraction * F64(count)).to_int(0, count - 1) else panic("a fraction of a count is below it")
}

// Puts the items in a random order, by the Fisher-Yates shuffle.
pub fn shuffle<T>(edit items: [T], next_random: fn() -> Fraction) {
  claim is_permutation(items, old items)

  for last in reverse 1..items.size { items.swap(last, pick(next_random(), last + 1)) }
}
