// Why the search can't be beaten.
//
// An *allotment* gives everyone a share, from the tail to the head, so that each would pick their
// own. Cuts leave the cutter a heap exactly when they come from an allotment for that heap. The
// frontiers rule out no allotment, and `share_out` tries all that they leave, so it finds one if
// there is one.
part of best_cuts

spec fn left_by(stranding: Stranding, cuts: Cuts) -> Goods {
  require cuts.lines.size == stranding.queue.size

  division = stranding.divide(cuts)
  division.portions[division.leftover]
}

spec fn are_never_left(heaps: Set<Goods>, stranding: Stranding) -> Bool {
  every rival: Cuts {
    if rival.lines.size == stranding.queue.size { not heaps.has(left_by(stranding, rival)) }
  }
}

spec fn is_survey_of(survey: Survey, whale: Whale) -> Bool {
  every cuts: Cuts {
    every i, goods in split(whale.units(), cuts) { survey.holds(span_of(cuts, i), goods) }
  }
}

// Whether every portion is listed under the heap that it holds, and only portions are listed.
spec fn has_all_places(places: Map<Goods, List<Span>>, survey: Survey) -> Bool {
  (every span: Span {
    every goods: Goods {
      if span.is_portion() and survey.holds(span, goods) {
        places.get(goods) is some(spans) and spans.has(span)
      }
    }
  })
    and every _, spans in places {
      every span in spans { span.is_portion() }
    }
}

// Whether this is how the attempt's neighbors divide its whale at these cuts.
spec fn Attempt.is_about(self, cuts: Cuts, division: Division) -> Bool {
  cuts.lines.size == @pickers.size
    and division.pickers == @pickers
    and every i, goods in division.portions { @survey.holds(span_of(cuts, i), goods) }
}

// Whether these cuts leave the cutter the heap.
spec fn Attempt.is_met_by(self, cuts: Cuts) -> Bool {
  cuts.lines.size == @pickers.size and every division: Division {
    if @is_about(cuts, division) { division.portions[division.leftover] == @leftover }
  }
}

// Whether all cuts leave the cutter something else.
spec fn Attempt.is_hopeless(self) -> Bool {
  every cuts: Cuts {
    every division: Division {
      if @is_about(cuts, division) { division.portions[division.leftover] != @leftover }
    }
  }
}

spec fn size_of(group: Group) -> Int {
  (group & 1) + ((group >> 1) & 1) + ((group >> 2) & 1) + ((group >> 3) & 1) + ((group >> 4) & 1)
}

spec fn Attempt.contents(self, share: Share) -> Bool {
  tastes = @pickers.get(share.turn) else return @survey.holds(share.span, @leftover)
  @survey.worth(share.span, tastes) >= tastes.worth(@leftover)
}

spec fn Attempt.agree(self, nearer: Share, further: Share) -> Bool {
  tastes = @pickers.get(min(nearer.turn, further.turn)) else return false
  (@survey.worth(nearer.span, tastes) >= @survey.worth(further.span, tastes))
    == (nearer.turn < further.turn)
}

// Where the next share has to end.
spec fn edge_after(shares: [Share]) -> Cut { edge_at(shares, shares.size) }

spec fn edge_at(shares: [Share], i: Int) -> Cut {
  require 0 <= i <= shares.size

  if i == 0 { tail_end } else { shares[i - 1].span.from }
}

// Whether these could be the first shares of an allotment.
spec fn Attempt.is_under_way(self, shares: [Share]) -> Bool {
  shares.size <= @pickers.size + 1
    and (every i, share in shares {
      share.turn <= @pickers.size
        and share.span.is_portion()
        and share.span.to == edge_at(shares, i)
        and (share.span.from == head_end) == (i == @pickers.size)
        and @contents(share)
    })
    and every i in 0..shares.size {
      every j in 0..i {
        shares[i].turn != shares[j].turn and @agree(shares[i], shares[j])
      }
    }
}

spec fn serves(shares: [Share], turn: Int) -> Bool {
  any share in shares { share.turn == turn }
}

spec fn Attempt.is_allotment(self, allotment: [Share]) -> Bool {
  @is_under_way(allotment)
    and allotment.size == @pickers.size + 1
    and every turn in 0..=@pickers.size { serves(allotment, turn) }
}

spec fn Attempt.completes(self, allotment: [Share], shares: [Share]) -> Bool {
  @is_allotment(allotment)
    and shares.size <= allotment.size
    and every i, share in shares { allotment[i] == share }
}

spec fn Attempt.still_to_serve(self, shares: [Share], group: Group) -> Bool {
  group < 2 << @pickers.size
    and shares.size + size_of(group) == @pickers.size + 1
    and every turn in 0..=@pickers.size { has(group, turn) != serves(shares, turn) }
}

// Whether a frontier has the end of every portion that contents someone and starts within `others`.
spec fn Attempt.can_end_at(self, frontier: Frontier, turn: Turn, others: Frontier) -> Bool {
  every span: Span {
    if span.is_portion() and others.holds(span.from) and @contents(Share { turn, span }) {
      frontier.holds(span.to)
    }
  }
}

spec fn Attempt.miss_nothing(self, frontiers: [Frontier]) -> Bool {
  1 <= frontiers.size <= 2 << @pickers.size
    and (every cut: Cut { frontiers[0].holds(cut) == cut.is_on_beach() })
    and every group in 1..frontiers.size {
      every turn in 0..=@pickers.size {
        if has(group, turn) {
          @can_end_at(frontiers[group], turn, frontiers[without(group, turn)])
        }
      }
    }
}

// Whether `share_out` comes to this share, and accepts it.
spec fn Attempt.could_be_next(
  self,
  share: Share,
  group: Group,
  end: Cut,
  frontiers: [Frontier],
  shares: [Share],
) -> Bool {
  require group < frontiers.size

  share.turn <= @pickers.size
    and has(group, share.turn)
    and share.span.to == end
    and share.span.is_portion()
    and (share.span.from == head_end) == (without(group, share.turn) == 0)
    and frontiers[without(group, share.turn)].holds(share.span.from)
    and @contents(share)
    and every further in shares { @agree(share, further) }
}

proof fn one_more_share(attempt: Attempt, shares: [Share], group: Group, share: Share) {
  require attempt.is_under_way(shares), attempt.still_to_serve(shares, group)
  require share.turn <= attempt.pickers.size, has(group, share.turn)
  require share.span.is_portion(), share.span.to == edge_after(shares)
  require (share.span.from == head_end) == (without(group, share.turn) == 0)
  require attempt.contents(share), every further in shares { attempt.agree(share, further) }
  claim attempt.is_under_way(shares + [share])
  claim attempt.still_to_serve(shares + [share], without(group, share.turn))
}

// If an allotment serves a group with the shares from `i` on, the group's frontier has the edge
// there.
proof fn frontier_has_allotment(
  attempt: Attempt,
  frontiers: [Frontier],
  allotment: [Share],
  i: Int,
  group: Group,
) {
  require attempt.miss_nothing(frontiers),
    attempt.is_allotment(allotment),
    group < frontiers.size,
    0 <= i <= allotment.size
  require every j in 0..i { not has(group, allotment[j].turn) }
  claim frontiers[group].holds(edge_at(allotment, i))
  decreases allotment.size - i

  if i == allotment.size {
    prove every turn in 0..=attempt.pickers.size { not has(group, turn) }
    prove group == 0
    return
  }

  share = allotment[i]
  if has(group, share.turn) {
    frontier_has_allotment(attempt, frontiers, allotment, i + 1, without(group, share.turn))
  } else {
    frontier_has_allotment(attempt, frontiers, allotment, i + 1, group)
  }
}

proof fn next_share_is_tried(
  attempt: Attempt,
  frontiers: [Frontier],
  allotment: [Share],
  shares: [Share],
  group: Group,
) {
  require frontiers.size == 2 << attempt.pickers.size, attempt.miss_nothing(frontiers)
  require attempt.completes(allotment, shares), attempt.still_to_serve(shares, group), group != 0
  claim shares.size < allotment.size
  claim attempt.could_be_next(allotment[shares.size], group, edge_after(shares), frontiers, shares)

  next = allotment[shares.size]
  frontier_has_allotment(attempt, frontiers, allotment, shares.size + 1, without(group, next.turn))
}

proof fn hopeless_without_an_allotment(attempt: Attempt) {
  require every allotment: List<Share> { not attempt.is_allotment(allotment) }
  claim attempt.is_hopeless()

  prove every cuts: Cuts {
    every division: Division {
      if attempt.is_about(cuts, division) {
        division.portions[division.leftover] != attempt.leftover
      }
    }
  } by {
    if division.portions[division.leftover] == attempt.leftover {
      division_is_an_allotment(attempt, cuts, division)
    }
  }
}

// Cuts that leave the heap come from an allotment, which is to give everyone what they took.
proof fn division_is_an_allotment(attempt: Attempt, cuts: Cuts, division: Division) {
  require attempt.is_about(cuts, division), division.portions[division.leftover] == attempt.leftover
  claim any allotment: List<Share> { attempt.is_allotment(allotment) }

  last = attempt.pickers.size
  allotment = List.filled_by(last + 1, i => Share {
    turn: division.turn_of(last - i),
    span: span_of(cuts, last - i),
  })

  prove every i, goods in division.portions {
    every tastes in attempt.pickers {
      attempt.survey.worth(span_of(cuts, i), tastes) == tastes.worth(goods)
    }
  }

  prove every share in allotment { attempt.contents(share) }
  prove every i in 0..allotment.size {
    every j in 0..i { allotment[i].turn != allotment[j].turn }
  }

  prove every i in 0..allotment.size {
    every j in 0..i { attempt.agree(allotment[i], allotment[j]) }
  } by {
    if allotment[i].turn < allotment[j].turn {
      earlier_pick_is_preferred(division, last - i, last - j)
    } else {
      earlier_pick_is_preferred(division, last - j, last - i)
    }
  }

  prove every turn in 0..=last { allotment[last - division.portion_on(turn)].turn == turn }
  prove attempt.is_allotment(allotment)
}

proof fn earlier_pick_is_preferred(division: Division, first: Int, second: Int) {
  require 0 <= first < division.portions.size, 0 <= second < division.portions.size
  require division.turn_of(first) < division.turn_of(second)

  spec tastes = division.pickers[division.turn_of(first)]
  spec lead = tastes.worth(division.portions[first]) - tastes.worth(division.portions[second])
  claim lead > 0 or (lead == 0 and first < second)
}

// At an allotment's cuts, everyone takes the share that it gave them.
proof fn allotment_is_followed(attempt: Attempt, allotment: [Share], cuts: Cuts) {
  require attempt.is_allotment(allotment), cuts.lines.size == attempt.pickers.size
  require every i, share in allotment { share.span == span_of(cuts, attempt.pickers.size - i) }
  claim attempt.is_met_by(cuts)

  last = attempt.pickers.size
  prove every division: Division {
    if attempt.is_about(cuts, division) { division.portions[division.leftover] == attempt.leftover }
  } by {
    picks_follow_allotment(attempt, allotment, cuts, division, last)
    prove allotment[last - division.leftover].turn == last
  }
}

proof fn picks_follow_allotment(
  attempt: Attempt,
  allotment: [Share],
  cuts: Cuts,
  division: Division,
  turns: Int,
) {
  require attempt.is_allotment(allotment),
    attempt.is_about(cuts, division),
    0 <= turns <= attempt.pickers.size
  require every i, share in allotment { share.span == span_of(cuts, attempt.pickers.size - i) }
  claim every turn in 0..turns {
    allotment[attempt.pickers.size - division.picks[turn]].turn == turn
  }

  if turns == 0 { return }
  (last, turn) = (attempt.pickers.size, turns - 1)
  picks_follow_allotment(attempt, allotment, cuts, division, turn)
  prove serves(allotment, turn)
  if allotment.find_where(share => share.turn == turn) is some(own) {
    (pick, tastes) = (division.picks[turn], attempt.pickers[turn])
    prove not division.picks[..turn].has(last - own)
    prove not division.picks[..turn].has(pick)
    prove allotment[last - pick].turn >= turn
    prove attempt.survey.worth(allotment[own].span, tastes)
      == tastes.worth(division.portions[last - own])
    prove attempt.survey.worth(allotment[last - pick].span, tastes)
      == tastes.worth(division.portions[pick])
    prove own == last - pick
  }
}
