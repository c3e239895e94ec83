// Why the same needs and cuts give the same scores, bests and stars, with a plan or without.
part of year

pub type Play = choose(Need) | set_cuts(Cuts) | divide(best: u16) | advance

// Makes the same moves in a year with this plan and in one with none, and compares the two. Nothing
// calls this, since it's proved to be true.
pub fn plan_changes_no_score(number: YearNumber, take plan: Plan?, moves: [Play]) -> Bool {
  claim result

  var planned = Year(number, plan: plan), plain = Year(number)
  for move in moves {
    invariant are_alike(planned, plain)

    make(edit planned, move)
    make(edit plain, move)
  }

  // A whale's best is searched for from its stranding alone, and its score and stars are worked out
  // from its entry alone.
  planned.stranding() == plain.stranding()
    and planned.needs_left() == plain.needs_left()
    and planned.log == plain.log
}

fn make(edit year: Year, move: Play) {
  match move {
    :choose(need) => year.choose(need)
    :set_cuts(cuts) => year.set_cuts(cuts)
    // allow(slow-guard): this never runs.
    :divide(best) => year.divide(best)
    :advance => year.advance()
  }
}

spec fn are_alike(a: Year, b: Year) -> Bool {
  (a.number, a.whale, a.is_choosing) == (b.number, b.whale, b.is_choosing)
    and a.needs == b.needs
    and a.queue == b.queue
    and a.cuts == b.cuts
    and a.log == b.log
}
