import random
import ./best_cuts { best_cuts }
import ./people { Neighbor }
import ./whales { Whale }

test "the first beluga has an offer for each need that's asked about, in that order" {
  beluga = Stranding { whale: :beluga, need: :lamps, queue: [:gunnhild] }
  expect offers_at(beluga, Need.all).map(offer => offer.best) == [143, 95, 95, 127, 127, 81, 111]
  expect offers_at(beluga, [:debt, :roof]).map(offer => offer.best) == [111, 95]
  expect offers_at(beluga, []).is_empty()
}

// So the hint is the same after a reload, which searches for the chosen need alone.
test "searching for several needs at once finds the same cuts as searching for each" {
  set_time_limit(120s)
  whale = each(Whale.all)
  var rng = random.new(Int(whale))
  stranding = Stranding { whale, need: :lamps, queue: rng.sample(Neighbor.all, whale.neighbors) }
  for offer in offers_at(stranding, rng.sample(Need.all, 4)) {
    expect offer.cuts == best_cuts(offer.stranding)
  }
}
