// Samples the line at even steps.
//
// The entries lie end to end, each covering a stretch of its own length. Round 0 puts a mark at
// `start` and at every whole step after it, and the entries that those land on are the main sites.
// Later rounds shift the marks into the widest gaps: by 1/2 of a step, then 1/4, 3/4, 1/8, 5/8 and
// so on. The entries that they're the first to land on are the reserves. So no site depends on how
// many reserves are wanted after it.

import ./chances { step, step_bits }
import ./frame { Entry }
import ./luck { Fraction }
import ./spread

pub type Offset = Int where 0 <= it < step

// Whether a mark of round 0 lands on the entry at this place in the line. Of the `step` possible
// starts, that's so for as many as the entry is long.
pub spec fn is_marked(line: [Entry], start: Int, at: Int) -> Bool {
  0 <= at < line.size
    and (start - line[..at].sum(entry => entry.length)).floor_mod(step) < line[at].length
}

// Returns the places of the main sites and then the reserves, each in visiting order, on a line
// that's `size` steps long.
pub fn choose(
  line: [Entry],
  start: Offset,
  turn: Fraction,
  size: Size,
  reserves: Size,
) -> List<Size> {
  require size >= 1, size + reserves <= line.size
  proved require line.sum(entry => entry.length) == size * step
  claim result.size == size + reserves and result.all_distinct(at => at)
  claim every at in result { at < line.size }
  claim every at in result[..size] { is_marked(line, start, at) }

  rounds = first_rounds(line, start)
  var marked = List<Size>(), waiting = List<Size>()
  for at, round in rounds {
    if round == 0 { marked.push(at) } else { waiting.push(at) }
  }

  prove marked.all_distinct(at => at) and waiting.all_distinct(at => at)
  waiting.sort_by_int(at => rounds[at])
  spread.visiting_order(marked, turn) + spread.by_rounds(waiting, rounds, turn, reserves)
}

// For each entry, returns the first round that lands on it.
fn first_rounds(line: [Entry], start: Offset) -> List<Size> {
  claim result.size == line.size
  claim every at, round in result { (round == 0) == is_marked(line, start, at) }
  claim result.count(round => round == 0)
    == (line.sum(entry => entry.length) - start).ceil_div(step)

  var rounds = List<Size>(), to_mark: Offset = start
  for at, entry in line {
    invariant line[..at].sum(each => each.length) + to_mark
      == start + rounds.count(round => round == 0) * step

    shift = step - to_mark  // This is how far the previous mark is from the entry.
    rounds.push(
      if to_mark < entry.length { 0 } else { first_round_between(shift, shift + entry.length - 1) }
    )
    to_mark = (to_mark - entry.length).floor_mod(step)
  }

  rounds
}

// Returns the first round that shifts the marks by `least` to `most`, inclusive. A round's shift is
// its number with the bits reversed, so that's the shift in range that ends in the most zeros.
fn first_round_between(least: Offset, most: Offset) -> Size {
  require 1 <= least <= most
  claim result >= 1

  zeros = u64((least - 1) ^ most).bit_width() - 1
  shift = u64(most) >> zeros << zeros
  Int(shift.reverse_bits() >> (64 - step_bits))
}
