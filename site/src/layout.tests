import ./rules/samples { cuts_at }

test "a token steps aside for a cut that passes close, and only then" {
  unit = Unit { good: :meat, column: 4, row: 4 }
  expect token_x(unit, cuts_at([(5, 5)])) == 45.0
  expect 40.0 < token_x(unit, cuts_at([(5, 4)])) < 42.0  // The cut crosses this row at 45.6.
  expect 48.0 < token_x(unit, cuts_at([(4, 5)])) < 50.0  // This one crosses it at 44.4.
}

test "a token is always drawn inside the portion that it counts toward" (
  unit: Unit,
  moves: List<(Bool, u8, u8)>,
) {
  var cuts = Cuts.evenly(4)
  for (is_first, top, bottom) in moves {
    cuts = cuts.moved(if is_first { 0 } else { 2 }, Cut { top: top % 24, bottom: bottom % 24 })
  }

  (x, y) = (token_x(unit, cuts), F64(unit.row * peg_gap))
  expect cuts.lines.count(cut => crossing(cut, y) < x) == unit.portion(cuts)
}

test "people stand above their portions, and make room for each other at either end" {
  expect standing_places(cuts_at([(8, 3), (16, 20)])) == [40, 120, 200]
  expect standing_places(cuts_at([(1, 1), (2, 2), (3, 3)])) == [10, 37, 64, 135]
  expect standing_places(cuts_at([(21, 1), (22, 2), (23, 3)])) == [105, 176, 203, 230]
}
