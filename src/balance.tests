import ./frame { Candidate }

// Scores the chosen positions among equally weighted candidates in a row.
fn row_score(xs: [F64], chosen: [Size]) -> F64 {
  score(frame.entries(xs.map(x => Candidate { x, y: 0.0 }), chosen.size), chosen, at => at)
}

test "an even sample scores 0, and a clumped one more" {
  expect row_score([0.0, 1.0, 2.0, 3.0], [0, 3]) == 0.0
  expect row_score([0.0, 1.0, 2.0, 3.0], [0, 1]) == 0.25  // They collect 0.5 and 1.5.
}

test "a candidate that's midway is shared" {
  expect row_score([0.0, 1.0, 2.0, 3.0], [0, 2]) == 0.0625  // They collect 0.75 and 1.25.
}

test "a candidate at a site's own spot isn't shared with a site that's a hair away" {
  hair = each(1e-9, F64.from_bits(1))
  expect row_score([0.0, 0.0, 0.0, hair], [0, 3]) == 0.25  // They collect 1.5 and 0.5.
}

test "sites that coincide share what they collect" {
  expect row_score([0.0, -0.0, 0.0, 0.0], [0, 1]) == 0.0
  expect row_score([0.0, -0.0, 1.0, 9.0], [0, 1, 3]).is_near(1.0 / 32.0, 1e-15)
}
