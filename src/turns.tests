fn letters(sizes: [Size]) -> Text {
  in_order(sizes).map(turn => "ABC"[turn.stratum..turn.stratum + 1]).join("")
}

test letters {
  [5, 3, 2] => "ABACABABAC"
  [1, 1, 4] => "CCACBC"
  [2, 2, 2] => "ABCABC"
  [3]       => "AAA"
}

// Follows README.md's rule for the visiting order, looking through every stratum for each place.
fn expect_the_rule(sizes: [Size]) {
  total = sizes.sum()
  var had = List.filled(sizes.size, 0)
  for done, turn in in_order(sizes) {
    shares = sizes.map(size => F64((done + 1) * size) / F64(total))
    behind = List.filled_by(sizes.size, at => at).filter(at => F64(had[at]) < shares[at])
    expect behind.min_by(at => (F64(had[at] + 1) / F64(sizes[at]), at)) == turn.stratum
    expect turn.at == had[turn.stratum]
    had[turn.stratum] += 1
    for at, share in shares { expect share.floor() <= F64(had[at]) <= share.ceil() }
  }

  expect had == sizes.map(size => Int(size))
}

test "every small plan follows the rule, and gives each stratum its share" {
  for code in 0..6.pow(4) {
    expect_the_rule(List.filled_by(4, digit => Size(1 + code / 6.pow(digit) % 6)))
  }
}

type StratumSize = Int where 1 <= it <= 60

test "any plan follows the rule, and gives each stratum its share" (sizes: List<StratumSize>) {
  expect_the_rule(sizes.first_items(20).map(size => Size(size)))
}

test "a large stratum doesn't run ahead of many small ones" {
  small = List.filled(50, Size(1))
  expect_the_rule(each([500] + small, small + [500], small + [499, 7, 500]))
}
