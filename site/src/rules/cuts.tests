import ./samples { cuts_at }

test "even cuts are upright and spread along the beach" {
  expect Cuts.evenly(1) == cuts_at([(12, 12)])
  expect Cuts.evenly(3) == cuts_at([(6, 6), (12, 12), (18, 18)])
}

test "cuts that cross, touch or leave the beach are refused" {
  expect Cuts.of([Cut { top: 3, bottom: 9 }, Cut { top: 5, bottom: 8 }]) is none
  expect Cuts.of([Cut { top: 3, bottom: 9 }, Cut { top: 3, bottom: 12 }]) is none
  expect Cuts.of([Cut { top: 0, bottom: 9 }]) is none
  expect Cuts.of([Cut { top: 3, bottom: 24 }]) is none
  expect Cuts.of([]) is none
}

test "a cut with room to move leaves the others alone" {
  moved = Cuts.evenly(3).moved(1, Cut { top: 7, bottom: 17 })
  expect moved == cuts_at([(6, 6), (7, 17), (18, 18)])
}

test "a cut pushes the others, at just the end that meets them" {
  moved = Cuts.evenly(3).moved(2, Cut { top: 5, bottom: 18 })
  expect moved == cuts_at([(3, 6), (4, 12), (5, 18)])
}

test "a cut stops where the others have run out of pegs" {
  moved = Cuts.evenly(3).moved(1, Cut { top: -40, bottom: 99 })
  expect moved == cuts_at([(1, 6), (2, 22), (18, 23)])
}
