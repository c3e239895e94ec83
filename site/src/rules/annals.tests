import ./samples { played }

test "a year only gets a line once its seventh whale is cut" {
  var annals = Annals()
  annals.record(played(1000, whales: each(0..7)))
  expect annals.numbers().is_empty()
  annals.record(played(1000, best: 200))
  expect annals.outcomes.get(1000) == Outcome { kept: 207, possible: 1400, stars: 0 }
}

test "the lines are in order of their years, one for each" {
  var annals = Annals()
  for number in [1001, 1262, 930, 1000, 1001] { annals.record(played(number)) }
  expect annals.numbers() == [930, 1000, 1001, 1262]
  expect json.try_decode<Annals>(json.encode(annals)) == annals
}

// Whether the year 1000, cut as it lies for 207 and three stars, takes the place of this line.
fn replaces(kept: Int, stars: Int) -> Bool {
  earlier = Outcome { kept, possible: 637, stars }
  var annals = Annals()
  annals.outcomes[1000] = earlier
  annals.record(played(1000, best: 46))
  annals.outcomes.get(1000) != earlier
}

test replaces {
  206, 21 => true
  207, 2  => true
  207, 3  => false
  207, 4  => false
  208, 0  => false
}
