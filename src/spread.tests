fn ordered(count: Size, turn: Fraction) -> List<Size> {
  visiting_order(List.filled_by(count, at => at), turn)
}

test ordered {
  1, 0.9 => [0]
  5, 0.0 => [0, 3, 2, 4, 1]
  8, 0.0 => [0, 4, 2, 6, 1, 5, 3, 7]
  8, 0.4 => [3, 7, 5, 1, 4, 0, 6, 2]
}

test "stopping early never leaves a gap of more than twice the average" (turn: Fraction) {
  for count in 1..40 {
    order = ordered(count, turn)
    for visited in 1..=count {
      stops = order[..visited].sorted()
      for at, stop in stops {
        next = stops.get(at + 1) else stops[0] + count
        expect next - stop <= (2 * count).ceil_div(visited)
      }
    }
  }
}

test "each place comes at each point in the order for one of the turns" {
  count = 7
  orders = List.filled_by(count, at => ordered(count, (F64(at) + 0.5) / F64(count)))
  for visit in 0..count {
    expect Set.of(orders.map(order => order[visit])).size == count
  }
}
