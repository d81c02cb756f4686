// Lemmas for the claims in steps.stet.

part of steps

// The starts that choose an entry are one run, which may wrap around from `step` to 0.
proof fn starts_below(line: [Entry], at: Int, limit: Int) {
  require 0 <= at < line.size, 0 <= limit <= step

  spec first = line[..at].sum(entry => entry.length).floor_mod(step)
  claim range_list(0, limit).count(start => is_marked(line, start, at))
    == max(0, min(limit - first, line[at].length))
      + max(0, min(limit, first + line[at].length - step))

  decreases limit

  if limit > 0 { starts_below(line, at, limit - 1) }
}

// The marked entries of a stretch are the marks before its end, less those before its beginning.
proof fn marks_between(line: [Entry], start: Offset, from: Int, to: Int) {
  require 0 <= from <= to <= line.size
  claim range_list(from, to).count(at => is_marked(line, start, at))
    == (line[..to].sum(entry => entry.length) - start).ceil_div(step)
      - (line[..from].sum(entry => entry.length) - start).ceil_div(step)
  decreases to - from

  if from < to { marks_between(line, start, from, to - 1) }
}

// If round 0 misses an entry, the shifts that land on it are one run, as long as the entry.
proof fn shifts_that_land(line: [Entry], start: Offset, at: Int, to_mark: Offset) {
  require 0 <= at < line.size
  require to_mark == (start - line[..at].sum(entry => entry.length)).floor_mod(step)
  claim if to_mark >= line[at].length {
    every round in 0..step {
      is_marked(line, start + shift_of(round), at)
        == (step - to_mark <= shift_of(round) < step - to_mark + line[at].length)
    }
  }
}

// Of the shifts in a range, the one that ends in the most zeros belongs to the earliest round.
// Reversing the bits twice undoes it, so `shift_of` also turns a shift into its round.
proof fn most_zeros_comes_first(least: Offset, most: Offset, shift: Offset, other: Offset) {
  require 1 <= least <= other <= most

  spec zeros = u64((least - 1) ^ most).bit_width() - 1

  require shift == u64(most) >> zeros << zeros

  claim shift_of(shift) <= shift_of(other) by bits
}

proof fn reverses_back(round: Offset) { claim shift_of(shift_of(round)) == round }
