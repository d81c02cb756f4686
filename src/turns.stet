// Gives each place in a survey's visiting order to a stratum, by Balinski and Young's quota method.
//
// A stratum's share of the first k places is k * its size / the total size. Place k goes to a
// stratum that has had less than that: the one whose next site is due first.

part proofs/turns

// A place goes to the site at `at` in this stratum's own order.
pub data Turn { stratum: Size, at: Size }

// A stratum, and how many places it has had.
type Tally { stratum: Size, size: Size, had: Size } where size >= 1

// Finds the stratum that gets each place. Looking through them all each time would be slow when
// there are many of both.
type Queue {
  total: Size,
  taken: Size = 0,
  behind: Heap<Tally> = Heap(),  // Those that are known to have had less than their share.
  waiting: Heap<Tally> = Heap(),
}
  claim is_heap(@behind.items(), is_due_first) and is_heap(@waiting.items(), falls_behind_first)
  claim every tally in @behind.items() { tally.is_behind(@taken, @total) }

pub spec fn places_of(turns: [Turn], stratum: Int) -> Int {
  turns.count(turn => turn.stratum == stratum)
}

// The stratum has had less than its share of these places and the next.
spec fn may_go_next(earlier: [Turn], sizes: [Size], stratum: Int) -> Bool {
  0 <= stratum < sizes.size
    and places_of(earlier, stratum) * sizes.sum() < (earlier.size + 1) * sizes[stratum]
}

// Of those that may go next, this is the first with the least (places so far + 1) / size.
spec fn goes_next(earlier: [Turn], sizes: [Size], stratum: Int) -> Bool {
  may_go_next(earlier, sizes, stratum) and every other in 0..sizes.size {
    if may_go_next(earlier, sizes, other) {
      (places_of(earlier, stratum) + 1) * sizes[other] + Int(other < stratum)
        <= (places_of(earlier, other) + 1) * sizes[stratum]
    }
  }
}

pub spec fn follow_the_rule(turns: [Turn], sizes: [Size]) -> Bool {
  every place, turn in turns { goes_next(turns[..place], sizes, turn.stratum) }
}

// Each stratum has had its share of these places, rounded up or down.
pub spec fn are_fair(turns: [Turn], sizes: [Size]) -> Bool {
  every stratum, size in sizes {
    (places_of(turns, stratum) * sizes.sum() - turns.size * size).abs() < sizes.sum()
  }
}

// Each stratum's turns go through its sites one by one.
pub spec fn are_in_own_order(turns: [Turn], sizes: [Size]) -> Bool {
  every place, turn in turns {
    turn.stratum < sizes.size
      and turn.at == places_of(turns[..place], turn.stratum)
      and turn.at < sizes[turn.stratum]
  }
}

// Returns the turns of strata with these sizes, in visiting order.
pub fn in_order(sizes: [Size]) -> List<Turn> {
  require every size in sizes { size >= 1 }
  claim result.size == sizes.sum() and follow_the_rule(result, sizes)
  claim every stop in 0..=result.size { are_fair(result[..stop], sizes) }
  claim are_in_own_order(result, sizes)

  var queue = Queue { total: sizes.sum() }, turns = List<Turn>()
  for stratum, size in sizes {
    invariant are_tallies(queue.tallies(), turns, sizes[..stratum])

    queue.add(Tally { stratum, size, had: 0 })
  }

  proof starts_on_course(sizes)
  while turns.size < queue.total {
    // No stratum falls short later, since the places that are left always cover what will be owed.
    invariant follow_the_rule(turns, sizes) and are_on_course(turns, sizes)

    // The queue agrees with the turns so far, so its choice is the rule's.
    invariant are_tallies(queue.tallies(), turns, sizes)

    spec before = queue.tallies()
    next = queue.take_next()
    spec others = queue.tallies()
    queue.add(Tally { ..next, had: next.had + 1 })
    turn = Turn { stratum: next.stratum, at: next.had }
    proof first_due_goes_next(before, others, next, turns, sizes)
    proof tallies_keep_up(before, others, next, queue.tallies(), turns, sizes)
    proof stays_on_course(turns, turn, sizes)
    turns.push(turn)
  }

  turns
}

spec fn Queue.tallies(self) -> [Tally] { @behind.items() + @waiting.items() }

fn Queue.add(edit self, tally: Tally) {
  claim is_permutation(@tallies(), (old self).tallies() + [tally])

  @waiting.push(tally, falls_behind_first)
}

// Removes and returns the stratum that gets the next place.
fn Queue.take_next(edit self) -> Tally {
  claim @taken == old @taken + 1 and result.is_behind(@taken, @total)
  claim is_permutation(@tallies() + [result], (old self).tallies())
  claim every other in @tallies() {
    not (other.is_behind(@taken, @total) and is_due_first(other, result))
  }

  @taken += 1
  while @waiting.peek() is some(tally) and tally.is_behind(@taken, @total) {
    invariant is_permutation(@behind.items() + @waiting.items(), (old self).tallies())
    invariant is_heap(@behind.items(), is_due_first)
    invariant is_heap(@waiting.items(), falls_behind_first)
    invariant every each in @behind.items() { each.is_behind(@taken, @total) }

    proof orders_are_valid(@behind.items() + [tally])
    proof orders_are_valid(@waiting.items())
    @behind.push(tally, is_due_first)
    @waiting.pop(falls_behind_first)
  }

  proof none_is_behind(@waiting.items(), @taken, @total)
  proof orders_are_valid(@behind.items())
  @behind.pop(is_due_first) else panic("the shares add up to more than the places so far")
}

// Whether it has had less than its share of the places up to and including this one.
fn Tally.is_behind(self, place: Size, total: Size) -> Bool {
  i128(@had) * total < i128(place) * @size
}

// Compares had / size.
fn falls_behind_first(a: Tally, b: Tally) -> Bool { i128(a.had) * b.size < i128(b.had) * a.size }

// Compares (had + 1) / size, and then the order in the plan.
fn is_due_first(a: Tally, b: Tally) -> Bool {
  (i128(a.had + 1) * b.size, a.stratum) < (i128(b.had + 1) * a.size, b.stratum)
}

// No site has two places.
pub proof fn none_repeats(turns: [Turn], sizes: [Size]) {
  require are_in_own_order(turns, sizes)
  claim turns.all_distinct(turn => turn)

  prove every later in 0..turns.size {
    every place in 0..later { turns[place] != turns[later] }
  } by {
    count_grows(turns, place, later)
  }
}

// Every site has a place.
pub proof fn none_is_missed(turns: [Turn], sizes: [Size], stratum: Int, at: Int) {
  require are_in_own_order(turns, sizes), are_fair(turns, sizes), turns.size == sizes.sum()
  require 0 <= stratum < sizes.size, 0 <= at < sizes[stratum]
  claim turns.any(turn => turn.stratum == stratum and turn.at == at)

  has_had_its_turn(turns, sizes, stratum, at, turns.size)
}
