import random
import ./division { Division }
import ./people { Need, Neighbor }
import ./portions { split }
import ./samples { cuts_at }
import ./survey { starts_before }
import ./whales { Whale }

fn drawn_stranding(whale: Whale, seed: Int) -> Stranding {
  var rng = random.new(seed)
  need = Need.all[rng.below(Need.all.size)]
  Stranding { whale, need, queue: rng.sample(Neighbor.all, whale.neighbors) }
}

fn best_score(stranding: Stranding) -> Int {
  stranding.score(stranding.divide(best_cuts(stranding)))
}

// The slow, plain way: lay the cuts in every way there is, and let the neighbors pick.
fn best_of_every_way(stranding: Stranding) -> Int {
  units = stranding.whale.units()
  var choices = List<(Cut, Goods)>()
  for top in 1..=23 {
    for bottom in 1..=23 {
      choices.push((Cut { top, bottom }, split(units, cuts_at([(top, bottom)]))[1]))
    }
  }

  whole = Goods {
    meat: units.count(unit => unit.good == :meat),
    blubber: units.count(unit => unit.good == :blubber),
    bone: units.count(unit => unit.good == :bone),
  }

  best_after(stranding, choices, [], head_end, whole)
}

// Each choice is a cut and the goods beyond it. `rest` is what lies beyond the `last` one made.
fn best_after(
  stranding: Stranding,
  choices: [(Cut, Goods)],
  portions: [Goods],
  last: Cut,
  rest: Goods,
) -> Int {
  if portions.size == stranding.queue.size {
    return stranding.score(Division(portions + [rest], stranding.pickers()))
  }

  var best = 0
  for (cut, beyond) in choices {
    if not last.is_before(cut) { continue }
    portion = Goods {
      meat: rest.meat - beyond.meat,
      blubber: rest.blubber - beyond.blubber,
      bone: rest.bone - beyond.bone,
    }

    best = max(best, best_after(stranding, choices, portions + [portion], cut, beyond))
  }

  best
}

test "with one or two neighbors, the search does as well as trying everything" {
  set_time_limit(120s)
  stranding = drawn_stranding(each(Whale.beluga, Whale.narwhal, Whale.orca), each(0..8))
  expect best_score(stranding) == best_of_every_way(stranding)
}

test "with three neighbors, the search does as well as trying everything" {
  set_time_limit(120s)
  stranding = drawn_stranding(each(Whale.right, Whale.humpback), 1)
  expect best_score(stranding) == best_of_every_way(stranding)
}

// These are what `best_of_every_way` gives, which takes it nearly a minute for each.
test "with four neighbors, the search finds the scores that trying everything did" {
  set_time_limit(120s)
  (stranding, best) = each(
    (Stranding { whale: :sperm, need: :sledge, queue: [:gunnhild, :thora, :ketil, :ulf] }, 77),
    (Stranding { whale: :blue, need: :debt, queue: [:gunnhild, :thora, :ketil, :ulf] }, 60),
    (Stranding { whale: :sperm, need: :boat, queue: [:ketil, :thora, :gunnhild, :ulf] }, 80),
  )
  expect best_score(stranding) == best
}

// This is the slowest stranding that any year can reach. The search found these cuts before it
// learned to skip starts, too.
test "skipping the starts that content nobody changes no answer" {
  set_time_limit(120s)
  stranding = Stranding { whale: :sperm, need: :boat, queue: [:hrafn, :gunnhild, :asa, :ulf] }
  expect best_cuts(stranding) == cuts_at([(1, 9), (2, 16), (3, 21), (6, 23)])
}

test "with four neighbors, no move of one cut improves on the search" {
  set_time_limit(120s)
  stranding = drawn_stranding(each(Whale.sperm, Whale.blue), each(0..3))
  cuts = best_cuts(stranding)
  best = stranding.score(stranding.divide(cuts))
  for index in 0..4 {
    for cut in starts_before(tail_end) {
      expect stranding.score(stranding.divide(cuts.moved(index, cut))) <= best
    }
  }
}

test "a fair share of the first whale can always be had, whoever the neighbor is" {
  stranding = Stranding { whale: :beluga, need: each(Need.all), queue: [each(Neighbor.all)] }
  division = stranding.divide(best_cuts(stranding))
  expect stranding.score(division) >= division.fair_share(stranding.need.tastes)
}
