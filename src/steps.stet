// Samples the line at even steps.
//
// The entries lie end to end, each covering a stretch of its own length. Round 0 puts a mark at
// `start` and at every whole step after it, and the entries that those land on are the main sites.
// Later rounds shift the marks into the widest gaps: by 1/2 of a step, then 1/4, 3/4, 1/8, 5/8 and
// so on. The entries that they're the first to land on are the reserves. So no site depends on how
// many reserves are wanted after it.

part proofs/steps

import ./chances { step, step_bits }
import ./frame { Entry }
import ./luck { Fraction }
import ./spread

pub type Offset = Int where 0 <= it < step

// Whether a mark of round 0 lands on the entry at this place in the line. Of the `step` possible
// starts, that's so for as many as the entry is long.
pub spec fn is_marked(line: [Entry], start: Int, at: Int) -> Bool {
  0 <= at < line.size
    and (start - line[..at].sum(entry => entry.length)).floor_mod(step) < line[at].length
}

// How far a round shifts the marks: its number with the bits reversed.
spec fn shift_of(round: Int) -> Int {
  claim 0 <= result < step
  claim if round == 0 { result == 0 }

  Int(u64.wrap(round).reverse_bits() >> (64 - step_bits))
}

// This round lands on the entry at this place in the line, and no earlier one does.
spec fn is_first_round(line: [Entry], start: Int, at: Int, round: Int) -> Bool {
  is_marked(line, start + shift_of(round), at)
    and every earlier in 0..round { not is_marked(line, start + shift_of(earlier), at) }
}

// Returns the places of the main sites and then the reserves, each in visiting order, on a line
// that's `size` steps long.
pub fn choose(
  line: [Entry],
  start: Offset,
  turn: Fraction,
  size: Size,
  reserves: Size,
) -> List<Size> {
  require size >= 1, size + reserves <= line.size
  proved require line.sum(entry => entry.length) == size * step
  claim result.size == size + reserves and result.all_distinct(at => at)
  claim every at in result { at < line.size }
  claim every at in result[..size] { is_marked(line, start, at) }
  claim every at in 0..line.size {
    if is_marked(line, start, at) { result[..size].has(at) }
  }

  // The reserves come round by round, and none from an earlier round is left out.
  spec first = first_rounds(line, start)
  claim spread.are_by_round(result[size..], first)
  claim every at in 0..line.size {
    result.has(at) or every listed in result[size..] { first[listed] <= first[at] }
  }

  rounds = first_rounds(line, start)
  var marked = List<Size>(), waiting = List<Size>()
  for at, round in rounds {
    // Stating what the lists hold keeps the proof quick.
    invariant marked == range_list(0, at).filter(place => rounds[place] == 0)
    invariant waiting == range_list(0, at).filter(place => rounds[place] != 0)

    if round == 0 { marked.push(at) } else { waiting.push(at) }
  }

  prove marked.all_distinct(at => at) and waiting.all_distinct(at => at)

  waiting.sort_by_int(at => rounds[at])
  main = spread.visiting_order(marked, turn)

  prove every at in 0..line.size { main.has(at) or waiting.has(at) }
  extra = spread.by_rounds(waiting, rounds, turn, reserves)
  prove (main + extra)[size..] == extra
  main + extra
}

// For each entry, returns the first round that lands on it.
fn first_rounds(line: [Entry], start: Offset) -> List<Size> {
  claim result.size == line.size
  claim every at, round in result { (round == 0) == is_marked(line, start, at) }
  claim every at, round in result { is_first_round(line, start, at, round) }
  claim result.count(round => round == 0)
    == (line.sum(entry => entry.length) - start).ceil_div(step)

  var rounds = List<Size>(), to_mark: Offset = start
  for at, entry in line {
    invariant line[..at].sum(each => each.length) + to_mark
      == start + rounds.count(round => round == 0) * step
    invariant every place, round in rounds { is_first_round(line, start, place, round) }

    proof shifts_that_land(line, start, at, to_mark)
    shift = step - to_mark  // This is how far the previous mark is from the entry.
    rounds.push(
      if to_mark < entry.length { 0 } else { first_round_between(shift, shift + entry.length - 1) }
    )
    prove is_first_round(line, start, at, rounds[at])
    to_mark = (to_mark - entry.length).floor_mod(step)
  }

  rounds
}

// Returns the first round that shifts the marks by `least` to `most`, inclusive. A round's shift is
// its number with the bits reversed, so that's the shift in range that ends in the most zeros.
fn first_round_between(least: Offset, most: Offset) -> Size {
  require 1 <= least <= most
  claim 1 <= result < step and least <= shift_of(result) <= most
  claim every earlier in 0..result { not (least <= shift_of(earlier) <= most) }

  zeros = u64((least - 1) ^ most).bit_width() - 1
  shift = u64(most) >> zeros << zeros
  first = Int(shift.reverse_bits() >> (64 - step_bits))
  prove least <= shift <= most
  prove first == shift_of(Int(shift))
  prove every round in 0..step {
    if least <= shift_of(round) <= most { first <= round }
  } by {
    most_zeros_comes_first(least, most, Int(shift), shift_of(round))
    reverses_back(round)
  }

  first
}

// Of the `step` possible starts, as many choose an entry as it's long. So if the start is drawn
// evenly, its length is its chance, wherever it is on the line.
pub proof fn length_is_chance(line: [Entry], at: Int) {
  require 0 <= at < line.size
  claim range_list(0, step).count(start => is_marked(line, start, at)) == line[at].length

  starts_below(line, at, step)
}

// Any stretch of the line gets a main site for each step of its length, rounded up or down.
pub proof fn stretch_gets_its_share(line: [Entry], start: Offset, from: Int, to: Int) {
  require 0 <= from <= to <= line.size

  spec length = line[from..to].sum(entry => entry.length)
  claim length / step
    <= range_list(from, to).count(at => is_marked(line, start, at))
    <= length.ceil_div(step)

  marks_between(line, start, from, to)
}
