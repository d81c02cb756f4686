// Gives each place in a survey's visiting order to a stratum, by Balinski and Young's quota method.
//
// A stratum's share of the first k places is k * its size / the total size. Place k goes to a
// stratum that has had less than that: the one whose next site is due first.

// A place goes to the site at `at` in this stratum's own order.
pub data Turn { stratum: Size, at: Size }

// A stratum, and how many places it has had.
type Tally { stratum: Size, size: Size, had: Size } where size >= 1

// Returns the turns of strata with these sizes, in visiting order.
pub fn in_order(sizes: [Size]) -> List<Turn> {
  require every size in sizes { size >= 1 }

  // Looking through every stratum for each place would be slow when there are many of both.
  total = sizes.sum()
  var behind = Heap<Tally>(), ahead = Heap<Tally>(), turns = List<Turn>()
  for stratum, size in sizes {
    ahead.push(Tally { stratum, size, had: 0 }, falls_behind_first)
  }

  for place in 1..=total {
    while ahead.peek() is some(tally) and tally.is_behind(place, total) {
      behind.push(tally, is_due_first)
      ahead.pop(falls_behind_first)
    }

    next = behind.pop(is_due_first) else panic("the shares add up to more than the places so far")
    turns.push(Turn { stratum: next.stratum, at: next.had })
    ahead.push(Tally { ..next, had: next.had + 1 }, falls_behind_first)
  }

  turns
}

// Whether it has had less than its share of the places up to and including this one.
fn Tally.is_behind(self, place: Size, total: Size) -> Bool {
  i128(@had) * total < i128(place) * @size
}

// Compares had / size.
fn falls_behind_first(a: Tally, b: Tally) -> Bool { i128(a.had) * b.size < i128(b.had) * a.size }

// Compares (had + 1) / size, and then the order in the plan.
fn is_due_first(a: Tally, b: Tally) -> Bool {
  (i128(a.had + 1) * b.size, a.stratum) < (i128(b.had + 1) * a.size, b.stratum)
}
