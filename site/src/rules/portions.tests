import ./samples { cuts_at }

const corners: List<Unit> = [
  Unit { good: :meat, column: 4, row: 2 },
  Unit { good: :blubber, column: 9, row: 2 },
  Unit { good: :bone, column: 4, row: 7 },
  Unit { good: :bone, column: 9, row: 7 },
]

test "an upright cut parts the head from the tail" {
  expect split(corners, cuts_at([(5, 5)]))
    == [Goods { meat: 1, bone: 1 }, Goods { blubber: 1, bone: 1 }]
  expect split(corners, cuts_at([(4, 4)])) == [Goods {}, Goods { meat: 1, blubber: 1, bone: 2 }]
}

test "a slanted cut parts the back from the belly" {
  expect split(corners, cuts_at([(13, 1)])) == [Goods { meat: 1, blubber: 1 }, Goods { bone: 2 }]
  expect split(corners, cuts_at([(1, 13)])) == [Goods { bone: 2 }, Goods { meat: 1, blubber: 1 }]
}

test "a portion may be empty" {
  portions = split(corners, cuts_at([(6, 6), (7, 7)]))
  expect portions.size == 3 and portions[1] == Goods {}
}

test "a unit is on the side of a cut that plain geometry says" (
  unit: Unit,
  top: Column,
  bottom: Column,
) {
  crossing = F64(top) + F64(bottom - top) * F64(unit.row) / F64(beach_depth)
  expect unit.is_past(Cut { top, bottom }) == (F64(unit.column) + 0.5 > crossing)
}
