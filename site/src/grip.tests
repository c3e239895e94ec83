import ./rules/samples { cuts_at }

test "a press takes the nearest cut, by the part that it's level with" {
  cuts = cuts_at([(4, 10), (6, 20)])
  expect grip_at(cuts, 48.0, -3.0) == Grip { index: 0, part: :top }
  expect grip_at(cuts, 52.0, -3.0) == Grip { index: 1, part: :top }
  expect grip_at(cuts, 125.0, 45.0) == Grip { index: 1, part: :middle }
  expect grip_at(cuts, 100.0, 92.0) == Grip { index: 0, part: :bottom }
}

test "anywhere on a stake or along a rope takes that one, however close and slanted they are" {
  (top, bottom) = (each(1..=21), each(1..=21))
  cuts = cuts_at([(top, bottom), (top + 1, bottom + 1), (top + 2, bottom + 2)])
  for index, cut in cuts.lines {
    for (part, x, y) in [(Part.top, cut.top * 10, 0), (Part.bottom, cut.bottom * 10, 90)] {
      for dx in -4..=4 {
        for dy in -4..=4 {
          // A stake is drawn with a radius of 4, and an outline.
          if dx * dx + dy * dy > 20 { continue }
          expect grip_at(cuts, F64(x + dx), F64(y + dy)) == Grip { index, part }
        }
      }
    }

    for y in 5..=85 {
      expect grip_at(cuts, crossing(cut, F64(y)), F64(y))?.index == index
    }
  }
}

test "a press far from every cut takes nothing" {
  cuts = cuts_at([(4, 10), (6, 20)])
  expect grip_at(cuts, 100.0, 45.0) is none
  expect grip_at(cuts, 40.0, -40.0) is none
}

test "an end slants the cut, and the middle keeps its slant even at the end of the beach" {
  cuts = cuts_at([(10, 14)])
  expect Grip { index: 0, part: :top }.slid(cuts, -3) == cuts_at([(7, 14)])
  expect Grip { index: 0, part: :bottom }.slid(cuts, 3) == cuts_at([(10, 17)])
  expect Grip { index: 0, part: :middle }.slid(cuts, 50) == cuts_at([(19, 23)])
  expect Grip { index: 0, part: :middle }.slid(cuts, -50) == cuts_at([(1, 5)])
}

expect [-16.0, -4.0, 4.0, 6.0].map(pegs_in) == [-2, 0, 0, 1]
