// How the neighbors choose among the portions, what they leave, and who is slighted.
import ./cuts { most_cuts }
import ./goods { Goods, Tastes }
import ./portions { most_units }

// Whether these could all have come off one beach, in which case no sum of their worths overflows.
fn fit_a_beach(portions: [Goods]) -> Bool {
  portions.size <= most_cuts + 1
    and portions.all(it => max(it.meat, max(it.blubber, it.bone)) <= most_units)
}

// Whether `pick` is what someone must take: it's still there, and every other portion that's still
// there is worth less to them, or is worth the same and is further from the head.
spec fn is_favorite(pick: Int, portions: [Goods], taken: [Int], tastes: Tastes) -> Bool {
  0 <= pick < portions.size and not taken.has(pick) and every other, goods in portions {
    taken.has(other)
      or tastes.worth(goods) < tastes.worth(portions[pick])
      or (tastes.worth(goods) == tastes.worth(portions[pick]) and pick <= other)
  }
}

// The neighbors' picks, in turn. A portion is known by its index, counting from the head.
pub type Division {
  pub readonly portions: List<Goods>,
  pub readonly pickers: List<Tastes>,
  pub readonly picks: List<Int>,
  pub readonly leftover: Int,
}
  claim @picks.size == @pickers.size and @portions.size == @pickers.size + 1
  claim fit_a_beach(@portions)
  claim every turn, pick in @picks { is_favorite(pick, @portions, @picks[..turn], @pickers[turn]) }
  claim 0 <= @leftover < @portions.size
  claim every portion in 0..@portions.size { @picks.has(portion) == (portion != @leftover) }

pub fn Division.new(portions: [Goods], pickers: [Tastes]) -> Division {
  require portions.size == pickers.size + 1, fit_a_beach(portions)
  claim result.portions == portions and result.pickers == pickers

  var remaining = List.filled_by(portions.size, i => i), picks = List<Int>()
  for turn, tastes in pickers {
    invariant picks.size == turn and remaining.size == portions.size - turn
    invariant every i in 0..portions.size { remaining.has(i) != picks.has(i) }
    invariant every j in 0..remaining.size {
      every i in 0..j { remaining[i] < remaining[j] }
    }

    invariant every t, pick in picks { is_favorite(pick, portions, picks[..t], pickers[t]) }

    picks.push(remaining.remove(favorite_among(remaining, portions, tastes)))
  }

  Division { portions, pickers, picks, leftover: remaining[0] }
}

// The position in `choices` of the first one that's worth the most.
fn favorite_among(choices: [Int], portions: [Goods], tastes: Tastes) -> Int {
  require choices.size > 0, every choice in choices { 0 <= choice < portions.size }
  claim 0 <= result < choices.size
  claim every at, choice in choices {
    tastes.worth(portions[choice]) < tastes.worth(portions[choices[result]])
      or (tastes.worth(portions[choice]) == tastes.worth(portions[choices[result]])
        and result <= at)
  }

  var best = 0
  for at, choice in choices {
    if tastes.worth(portions[choice]) > tastes.worth(portions[choices[best]]) { best = at }
  }

  best
}

// The turn on which a portion was taken. The leftover goes on the turn after all the neighbors'.
pub fn Division.turn_of(self, portion: Int) -> Size {
  claim if 0 <= portion < @portions.size {
    result <= @picks.size and @portion_on(result) == portion
  }

  @picks.find(portion) else @picks.size
}

// The portion that goes on a turn.
pub fn Division.portion_on(self, turn: Int) -> Int { @picks.get(turn) else @leftover }

// What a neighbor's own portion is worth to them.
pub fn Division.worth_taken(self, turn: Int) -> Int {
  require 0 <= turn < @picks.size

  // No neighbor ever wishes that they had the cutter's portion, or that of anyone who chose later.
  claim result >= @pickers[turn].worth(@portions[@leftover])
  claim every later in turn..@picks.size {
    result >= @pickers[turn].worth(@portions[@picks[later]])
  }

  @pickers[turn].worth(@portions[@picks[turn]])
}

// The other portions that a neighbor could have taken, and liked just as well.
pub fn Division.tied_with(self, turn: Int) -> List<Int> {
  require 0 <= turn < @picks.size
  claim every other: Int {
    result.has(other)
      == (0 <= other < @portions.size
        and not @picks[..turn + 1].has(other)
        and @pickers[turn].worth(@portions[other]) == @pickers[turn].worth(@portions[@picks[turn]]))
  }

  // So it's true to tell the player that the one taken was nearer the head.
  claim every other in result { other > @picks[turn] }

  tastes = @pickers[turn]
  List.filled_by(@portions.size, i => i).filter(i => {
    @turn_of(i) > turn and tastes.worth(@portions[i]) == @worth_taken(turn)
  })
}

// An even share of the whole whale by these tastes, rounded up to a whole number.
pub fn Division.fair_share(self, tastes: Tastes) -> Int {
  spec whole = @portions.sum(portion => tastes.worth(portion))
  claim never panics
  claim (result - 1) * @portions.size < whole <= result * @portions.size

  prove every portion in @portions { 0 <= tastes.worth(portion) <= 27 * most_units }
  @portions.sum(portion => tastes.worth(portion)).ceil_div(@portions.size)
}

pub fn Division.is_slighted(self, turn: Int) -> Bool {
  require 0 <= turn < @picks.size
  spec whole = @portions.sum(portion => @pickers[turn].worth(portion))
  claim never panics
  claim result == (@pickers[turn].worth(@portions[@picks[turn]]) * @portions.size < whole)

  // Whoever had first pick can't be slighted, so there's always someone to move ahead of.
  claim if turn == 0 { not result }

  @worth_taken(turn) < @fair_share(@pickers[turn])
}
