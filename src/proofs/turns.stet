// Lemmas for the claims in turns.stet.

part of turns

spec fn count_for(tallies: [Tally], stratum: Int) -> Int {
  tallies.count(tally => tally.stratum == stratum)
}

// There's one tally for each stratum, and it's up to date.
spec fn are_tallies(tallies: [Tally], turns: [Turn], sizes: [Size]) -> Bool {
  (every stratum in 0..sizes.size { count_for(tallies, stratum) == 1 }) and every tally in tallies {
    tally.stratum < sizes.size
      and tally.size == sizes[tally.stratum]
      and tally.had == places_of(turns, tally.stratum)
  }
}

proof fn first_due_goes_next(
  all: [Tally],
  others: [Tally],
  next: Tally,
  turns: [Turn],
  sizes: [Size],
) {
  require are_tallies(all, turns, sizes), is_permutation(others + [next], all)
  require next.had * sizes.sum() < (turns.size + 1) * next.size
  require every other in others {
    not (other.had * sizes.sum() < (turns.size + 1) * other.size and is_due_first(other, next))
  }

  claim goes_next(turns, sizes, next.stratum) and next.had == places_of(turns, next.stratum)

  prove all.has(next)
  prove every stratum in 0..sizes.size {
    any tally in all { tally.stratum == stratum }
  }
}

proof fn tallies_keep_up(
  before: [Tally],
  others: [Tally],
  next: Tally,
  after: [Tally],
  turns: [Turn],
  sizes: [Size],
) {
  require are_tallies(before, turns, sizes), is_permutation(others + [next], before)
  require next.had < 1 << 56, is_permutation(after, others + [Tally { ..next, had: next.had + 1 }])
  claim are_tallies(after, turns + [Turn { stratum: next.stratum, at: next.had }], sizes)

  spec later = Tally { ..next, had: next.had + 1 }
  prove are_tallies(others + [next], turns, sizes)
  prove count_for(others, next.stratum) == 0
  prove are_tallies(others + [later], turns + [Turn { stratum: next.stratum, at: next.had }], sizes)
}

proof fn orders_are_valid(tallies: [Tally]) {
  claim is_strict_weak_order(tallies, falls_behind_first)
  claim is_strict_weak_order(tallies, is_due_first)
}

// If a / x <= b / y <= c / z, then a / x <= c / z.
proof fn ratios_chain(a: Int, x: Int, b: Int, y: Int, c: Int, z: Int) {
  require x >= 1, y >= 1, z >= 1
  claim if a * y <= b * x and b * z <= c * y {
    a * z <= c * x and if a * y < b * x or b * z < c * y { a * z < c * x }
  }
}

// If the first to fall behind hasn't yet, none has.
proof fn none_is_behind(tallies: [Tally], place: Size, total: Size) {
  require is_heap(tallies, falls_behind_first)
  require tallies.size == 0 or not tallies[0].is_behind(place, total)
  claim every tally in tallies { not tally.is_behind(place, total) }
}

// How many more places a stratum needs by this stop, to have its share rounded down.
spec fn owed(turns: [Turn], sizes: [Size], stratum: Int, stop: Int) -> Int {
  if not (0 <= stratum < sizes.size) or sizes.sum() < 1 { return 0 }
  max(0, stop * sizes[stratum] / sizes.sum() - places_of(turns, stratum))
}

spec fn all_owed(turns: [Turn], sizes: [Size], stop: Int) -> Int {
  range_list(0, sizes.size).sum(stratum => owed(turns, sizes, stratum, stop))
}

// Before any later stop, there are enough places left for all that's owed by then.
spec fn are_on_course(turns: [Turn], sizes: [Size]) -> Bool {
  every stop in turns.size..=sizes.sum() { all_owed(turns, sizes, stop) <= stop - turns.size }
}

// If no stratum is owed more than its share of some places, those are enough for them all.
proof fn shares_fit(turns: [Turn], sizes: [Size], stop: Int, places: Int) {
  require sizes.sum() >= 1
  require every stratum in 0..sizes.size {
    owed(turns, sizes, stratum, stop) * sizes.sum() <= places * sizes[stratum]
  }

  claim all_owed(turns, sizes, stop) <= places

  prove every count in 0..=sizes.size {
    range_list(0, count).sum(stratum => owed(turns, sizes, stratum, stop)) * sizes.sum()
      <= places * sizes[..count].sum()
  }
}

proof fn starts_on_course(sizes: [Size]) {
  require every size in sizes { size >= 1 }
  claim are_on_course([], sizes) and are_fair([], sizes)

  prove every stop in 0..=sizes.sum() { all_owed([], sizes, stop) <= stop } by {
    if sizes.sum() >= 1 { shares_fit([], sizes, stop, stop) }
  }
}

proof fn stays_on_course(turns: [Turn], turn: Turn, sizes: [Size]) {
  require every size in sizes { size >= 1 }
  require turns.size < sizes.sum(), goes_next(turns, sizes, turn.stratum)
  require are_on_course(turns, sizes), are_fair(turns, sizes)
  claim are_on_course(turns + [turn], sizes) and are_fair(turns + [turn], sizes)
  claim places_of(turns, turn.stratum) < sizes[turn.stratum]

  spec longer = turns + [turn]
  prove every stop in longer.size..=sizes.sum() {
    all_owed(longer, sizes, stop) <= stop - longer.size
  } by {
    leaves_room(turns, turn, sizes, stop)
  }

  prove all_owed(longer, sizes, longer.size) <= 0
  prove every stratum in 0..sizes.size { owed(longer, sizes, stratum, longer.size) == 0 }
}

// Either the turn pays something that's owed by the stop, or no stratum that's behind is owed any.
// The others are owed at most their shares of the places that are left.
proof fn leaves_room(turns: [Turn], turn: Turn, sizes: [Size], stop: Int) {
  require every size in sizes { size >= 1 }
  require turns.size < stop <= sizes.sum(), goes_next(turns, sizes, turn.stratum)
  require all_owed(turns, sizes, stop) <= stop - turns.size
  claim all_owed(turns + [turn], sizes, stop) <= stop - turns.size - 1

  spec longer = turns + [turn]
  if owed(turns, sizes, turn.stratum, stop) > 0 {
    sum_differs_at(
      range_list(0, sizes.size),
      turn.stratum,
      stratum => owed(turns, sizes, stratum, stop),
      stratum => owed(longer, sizes, stratum, stop),
    )
  } else {
    prove every other in 0..sizes.size {
      owed(longer, sizes, other, stop) * sizes.sum() <= (stop - longer.size) * sizes[other]
    } by {
      ratios_chain(
        stop,
        sizes.sum(),
        places_of(turns, turn.stratum) + 1,
        sizes[turn.stratum],
        places_of(turns, other) + 1,
        sizes[other],
      )
    }

    shares_fit(longer, sizes, stop, stop - longer.size)
  }
}

proof fn count_grows(turns: [Turn], place: Int, later: Int) {
  require 0 <= place < later <= turns.size

  spec stratum = turns[place].stratum
  claim places_of(turns[..place], stratum) < places_of(turns[..later], stratum)

  decreases later

  if place + 1 < later { count_grows(turns, place, later - 1) }
}

proof fn has_had_its_turn(turns: [Turn], sizes: [Size], stratum: Int, at: Int, stop: Int) {
  require are_in_own_order(turns, sizes), 0 <= stop <= turns.size
  require 0 <= at < places_of(turns[..stop], stratum)
  claim turns.any(turn => turn.stratum == stratum and turn.at == at)
  decreases stop

  if at < places_of(turns[..stop - 1], stratum) {
    has_had_its_turn(turns, sizes, stratum, at, stop - 1)
  }
}
