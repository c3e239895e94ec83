import ./goods { Good, Goods }
import ./samples { cuts_at }

test "the beluga, cut through the middle, as counted by hand" {
  stranding = Stranding { whale: :beluga, need: :lamps, queue: [:gunnhild] }
  division = stranding.divide(cuts_at([(12, 12)]))
  expect division.portions
    == [Goods { meat: 8, blubber: 21, bone: 7 }, Goods { meat: 15, blubber: 2, bone: 3 }]

  // Gunnhild reckons both at 97, so she takes the one nearer the head.
  expect division.picks == [0] and division.tied_with(0) == [1]
  expect stranding.score(division) == 15 * 2 + 2 * 5 + 3 * 2
}

test "whoever is left with a scrap is slighted" {
  stranding = Stranding { whale: :narwhal, need: :roof, queue: [:gunnhild, :ketil] }
  expect stranding.slighted(stranding.divide(cuts_at([(3, 3), (7, 7)]))) == [:ketil]
  expect stranding.slighted(stranding.divide(cuts_at([(8, 8), (12, 12)]))) == []
}

test "every whale has plenty of every good" {
  whale = each(Whale.all)
  good = each(Good.all)
  expect whale.units().count(unit => unit.good == good) >= 10
}

// These were counted from the maps. A slip in reading one would add up just as well in the proofs.
test "every whale has the meat, blubber and bone that its map shows, each in a place of its own" {
  (whale, amounts) = each(
    (Whale.beluga, [23, 23, 10]),
    (Whale.narwhal, [21, 25, 16]),
    (Whale.orca, [31, 22, 18]),
    (Whale.right, [32, 34, 23]),
    (Whale.humpback, [29, 32, 21]),
    (Whale.sperm, [37, 40, 20]),
    (Whale.blue, [39, 28, 21]),
  )
  units = whale.units()
  expect Good.all.map(good => units.count(unit => unit.good == good)) == amounts
  expect Set.of(units.map(unit => (unit.column, unit.row))).size == units.size
}
