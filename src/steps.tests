import ./plane { Point }

// Lengths and starts in these tests are whole sixty-fourths of a step.
type Parts = Int where 1 <= it <= 64
const part = step / 64

// Lays down each round's marks in turn, and notes the first to land on each entry.
fn plain_rounds(lengths: [Parts], start: Int) -> List<Size> {
  var shifts: List<Int> = [0]
  for half in [32, 16, 8, 4, 2, 1] { shifts = shifts + shifts.map(shift => shift + half) }

  List.filled_by(lengths.size, at => {
    from: Int = lengths[..at].sum(length => Int(length))
    covered = List.filled_by(lengths[at], inside => (from + inside) % 64)
    shifts.find_where(shift => covered.has((start + shift) % 64)) else panic("all shifts are tried")
  })
}

test "rounds agree with laying down every mark" (lengths: List<Parts>, start: Parts) {
  line = lengths.map(length => Entry {
    index: 0,
    point: Point { x: 0.0, y: 0.0 },
    length: length * part,
  })

  expect first_rounds(line, (start - 1) * part) == plain_rounds(lengths, start - 1)
}

test "the first round is found at the finest shifts too" {
  expect first_round_between(1, step - 1) == 1
  expect first_round_between(1, step / 2 - 1) == 2
  expect first_round_between(step / 2 + 1, step - 1) == 3
  expect first_round_between(1, 1) == step / 2
  expect first_round_between(step - 1, step - 1) == step - 1
}
