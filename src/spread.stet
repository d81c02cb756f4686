// Orders a run of sites so that the first few, however many, are spread along the whole line.

import ./luck { Fraction }

// Reorders places on the line, which are given in ascending order. `turn` chooses the one that
// comes first, so that each is as likely as the others to be early or late.
pub fn visiting_order(places: [Size], turn: Fraction) -> List<Size> {
  require places.size > 0
  claim is_permutation(result, places)

  var turned = copy places
  turned.rotate_left(luck.pick(turn, places.size))
  by_halving(turned)
}

// No place comes ahead of one from an earlier round.
pub spec fn are_by_round(places: [Size], rounds: [Size]) -> Bool {
  every later, at in places {
    at < rounds.size and every earlier in 0..later {
      places[earlier] < rounds.size and rounds[places[earlier]] <= rounds[at]
    }
  }
}

// Returns the first `count` places, after each round of them has been put in visiting order. They
// come sorted by round, and in ascending order within one.
pub fn by_rounds(places: [Size], rounds: [Size], turn: Fraction, count: Size) -> List<Size> {
  require count <= places.size
  proved require every at in places { at < rounds.size }
  proved require are_by_round(places, rounds)
  claim result.size == count and every at in result { places.has(at) }
  claim if places.all_distinct(at => at) { result.all_distinct(at => at) }
  claim are_by_round(result, rounds)
  claim every at in places {
    result.has(at) or every listed in result { rounds[listed] <= rounds[at] }
  }

  var order = List<Size>()
  while order.size < count {
    invariant order.size <= places.size and is_permutation(order, places[..order.size])
    invariant every visit, at in order { at < rounds.size and rounds[at] == rounds[places[visit]] }

    rest = places[order.size..]
    round_size = rest.find_where(at => rounds[at] != rounds[rest[0]]) else rest.size
    order.append(visiting_order(rest[..round_size], turn))
  }

  order.truncate(count)
  order
}

// Takes from the two halves in turn, each of which is in this order itself. That's the reverse
// hierarchical order, but it stays even when the count isn't a power of two.
fn by_halving(places: [Size]) -> List<Size> {
  claim is_permutation(result, places)
  decreases places.size

  if places.size <= 2 { return copy places }

  middle = places.size.ceil_div(2)
  interleaved(by_halving(places[..middle]), by_halving(places[middle..]))
}

fn interleaved(first: [Size], second: [Size]) -> List<Size> {
  require second.size <= first.size
  claim is_permutation(result, first + second)

  var places = List<Size>()
  for at, place in first {
    invariant is_permutation(places, first[..at] + second[..min(at, second.size)])

    places.push(place)
    if at < second.size { places.push(second[at]) }
  }

  places
}
