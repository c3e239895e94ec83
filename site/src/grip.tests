import ./rules/samples { cuts_at }

test "a press takes the nearest cut, by the part that it's level with" {
  cuts = cuts_at([(4, 10), (6, 20)])
  expect grip_at(cuts, 48.0, -3.0) == Grip { index: 0, part: :top }
  expect grip_at(cuts, 52.0, -3.0) == Grip { index: 1, part: :top }
  expect grip_at(cuts, 125.0, 45.0) == Grip { index: 1, part: :middle }
  expect grip_at(cuts, 100.0, 92.0) == Grip { index: 0, part: :bottom }
}

test "a press far from every cut takes nothing" {
  cuts = cuts_at([(4, 10), (6, 20)])
  expect grip_at(cuts, 100.0, 45.0) is none
  expect grip_at(cuts, 40.0, -40.0) is none
}

test "an end slants the cut, and the middle keeps its slant even at the end of the beach" {
  cuts = cuts_at([(10, 14)])
  expect Grip { index: 0, part: :top }.slid(cuts, -3) == cuts_at([(7, 14)])
  expect Grip { index: 0, part: :bottom }.slid(cuts, 3) == cuts_at([(10, 17)])
  expect Grip { index: 0, part: :middle }.slid(cuts, 50) == cuts_at([(19, 23)])
  expect Grip { index: 0, part: :middle }.slid(cuts, -50) == cuts_at([(1, 5)])
}

expect [-16.0, -4.0, 4.0, 6.0].map(pegs_in) == [-2, 0, 0, 1]
