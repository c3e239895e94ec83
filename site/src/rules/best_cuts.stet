// Finds the cuts that leave the cutter the most, so that a player can be told how near they are.
//
// Four cuts can be laid in 78 million ways, so the search works from the other end. It lists the
// heaps of goods that one portion could hold, best first, and asks of each whether the rest of the
// whale can be cut so that every neighbor takes something else.
import ./cuts { Cut, Cuts, head_end, most_cuts, tail_end }
import ./division { Division }
import ./frontier { Frontier }
import ./goods { Goods, Tastes }
import ./people { Need }
import ./portions { split }
import ./stranding { Stranding }
import ./survey { Span, Survey, all_spans, span_of }
import ./whales { Whale }

part proofs/best_cuts

pub fn best_cuts(stranding: Stranding) -> Cuts {
  // It always has an answer. The recursion is only as deep as there are people.
  claim never panics except ["deep recursion"]
  claim terminates
  claim result.lines.size == stranding.queue.size

  // Nothing can beat it.
  claim every rival: Cuts {
    if rival.lines.size == stranding.queue.size {
      stranding.score(stranding.divide(rival)) <= stranding.score(stranding.divide(result))
    }
  }

  best_cuts_by_need(stranding, [stranding.need])[0]
}

// The best cuts for each of these needs, in place of the stranding's own. Whether a heap can be
// left doesn't depend on who wants it, so one that's been found hopeless isn't tried again.
pub fn best_cuts_by_need(stranding: Stranding, needs: [Need]) -> List<Cuts> {
  claim never panics except ["deep recursion"]
  claim terminates
  claim result.size == needs.size
  claim every i, cuts in result { are_unbeatable(cuts, stranding.with_need(needs[i])) }

  survey = Survey(stranding.whale.units())
  places = places_of_heaps(survey)
  var hopeless = Set<Goods>(), found = List<Cuts>()
  for need in needs {
    invariant are_never_left(hopeless, stranding)

    found.push(search(stranding.with_need(need), survey, places, edit hopeless))
  }

  found
}

// Whether these cuts are for this stranding, and no others would leave the cutter more.
pub spec fn are_unbeatable(cuts: Cuts, stranding: Stranding) -> Bool {
  cuts.lines.size == stranding.queue.size and every rival: Cuts {
    if rival.lines.size == stranding.queue.size {
      stranding.score(stranding.divide(rival)) <= stranding.score(stranding.divide(cuts))
    }
  }
}

fn search(
  stranding: Stranding,
  survey: Survey,
  places: Map<Goods, List<Span>>,
  edit hopeless: Set<Goods>,
) -> Cuts {
  proved require is_survey_of(survey, stranding.whale) and has_all_places(places, survey)
  proved require are_never_left(hopeless, stranding)
  claim never panics except ["deep recursion"]
  claim terminates
  claim are_unbeatable(result, stranding) and are_never_left(hopeless, stranding)

  pickers = stranding.pickers()
  heaps = places.keys().sorted_by(goods => -stranding.need.tastes.worth(goods))
  prove every rival: Cuts {
    if rival.lines.size == stranding.queue.size { heaps.has(left_by(stranding, rival)) }
  } by {
    prove survey.holds(span_of(rival, stranding.divide(rival).leftover), left_by(stranding, rival))
    prove places.has(left_by(stranding, rival))
  }

  for at, leftover in heaps {
    invariant are_never_left(hopeless, stranding)
    invariant every rival: Cuts {
      if rival.lines.size == stranding.queue.size { not heaps[..at].has(left_by(stranding, rival)) }
    }

    if hopeless.has(leftover) { continue }
    attempt = Attempt { survey, pickers, leftover, places: places[leftover] }
    if attempt.find_cuts() is some(cuts) {
      prove attempt.is_about(cuts, stranding.divide(cuts))
      prove left_by(stranding, cuts) == leftover
      return cuts
    }

    prove every rival: Cuts {
      if rival.lines.size == stranding.queue.size { left_by(stranding, rival) != leftover }
    } by {
      prove attempt.is_about(rival, stranding.divide(rival))
    }

    hopeless.add(leftover)
  }

  prove heaps.has(left_by(stranding, Cuts.evenly(stranding.whale.neighbors)))
  panic("every way of cutting leaves something")
}

// For each heap of goods that one portion could hold, all the places where it can be cut out.
fn places_of_heaps(survey: Survey) -> Map<Goods, List<Span>> {
  claim has_all_places(result, survey)

  var places = Map<Goods, List<Span>>()
  all = all_spans()
  for at, span in all {
    invariant every done in all[..at] {
      every goods: Goods {
        if survey.holds(done, goods) { places.get(goods) is some(spans) and spans.has(done) }
      }
    }

    invariant every _, spans in places {
      every it in spans { it.is_portion() }
    }

    places.get_or_insert(survey.goods_in(span), []).push(span)
  }

  places
}

// A try at leaving the cutter exactly `leftover`, which can be cut out at any of `places`. People
// are known by their turn, so the cutter is the one after the last picker.
type Attempt { survey: read Survey, pickers: [Tastes], leftover: Goods, places: [Span] }
  claim 1 <= @pickers.size <= most_cuts
  claim every span in @places { span.is_portion() }
  claim every span: Span {
    if span.is_portion() and @survey.holds(span, @leftover) { @places.has(span) }
  }

type Turn = Int where 0 <= it <= most_cuts

// A set of people, with a bit for each turn.
type Group = Int where 0 <= it < 2 << most_cuts

fn has(group: Group, turn: Turn) -> Bool { (group & (1 << turn)) != 0 }

fn without(group: Group, turn: Turn) -> Group {
  proved require has(group, turn)
  claim result < group and size_of(result) == size_of(group) - 1
  claim every other in 0..=most_cuts { has(result, other) == (has(group, other) and other != turn) }

  group - (1 << turn)
}

data Share { turn: Turn, span: Span }

fn Attempt.find_cuts(self) -> Cuts? {
  claim match result {
    some(cuts) => @is_met_by(cuts)
    none => @is_hopeless()
  }

  allotment = @find_allotment() else {
    proof hopeless_without_an_allotment(self)
    return none
  }

  lines = List.filled_by(@pickers.size, i => allotment[@pickers.size - i].span.to)
  cuts = Cuts.of(lines) else panic("an allotment's cuts are in order")
  proof allotment_is_followed(self, allotment, cuts)
  cuts
}

// An allotment is everyone's share of this whale, from the tail to the head.
fn Attempt.find_allotment(self) -> List<Share>? {
  claim match result {
    some(allotment) => @is_allotment(allotment)
    none => every allotment: List<Share> { not @is_allotment(allotment) }
  }

  frontiers = try @frontiers()
  var shares = List<Share>()
  everyone = frontiers.size - 1
  if not @share_out(everyone, tail_end, frontiers, edit shares) { return none }
  shares
}

// For every group, the cuts that have enough whale before them to content all of its members. This
// ignores what they'd rather have, and is none if the whole whale isn't enough for some group.
fn Attempt.frontiers(self) -> List<Frontier>? {
  claim match result {
    some(frontiers) => frontiers.size == 2 << @pickers.size and @miss_nothing(frontiers)
    none => every allotment: List<Share> { not @is_allotment(allotment) }
  }

  var frontiers: List<Frontier> = [Frontier.everywhere()]
  for group in 1..(2 << @pickers.size) {
    invariant frontiers.size == group and @miss_nothing(frontiers)

    var frontier = Frontier.nowhere()
    for turn in 0..=@pickers.size {
      invariant every served in 0..turn {
        if has(group, served) {
          @can_end_at(frontier, served, frontiers[without(group, served)])
        }
      }

      if has(group, turn) {
        @serve_last(turn, frontiers[without(group, turn)], edit frontier)
      }
    }

    frontiers.push(frontier)
    prove @miss_nothing(frontiers)
    if not frontiers[group].has(tail_end) {
      prove every allotment: List<Share> { not @is_allotment(allotment) } by {
        if @is_allotment(allotment) { frontier_has_allotment(self, frontiers, allotment, 0, group) }
      }

      return none
    }
  }

  frontiers
}

// Adds the cuts at which this person's portion could end, if it starts within `others`.
fn Attempt.serve_last(self, turn: Turn, others: Frontier, edit frontier: Frontier) {
  claim frontier.covers(old frontier) and @can_end_at(frontier, turn, others)

  if turn < @pickers.size {
    frontier.add_ends(others, @survey, @pickers[turn], @pickers[turn].worth(@leftover))
    return
  }

  for at, span in @places {
    invariant every done in @places[..at] {
      if others.holds(done.from) { frontier.holds(done.to) }
    }

    if others.has(span.from) { frontier.add(span.to) }
  }
}

// A neighbor needs a portion that's worth at least as much to them as the leftover.
fn Attempt.is_content(self, share: Share) -> Bool {
  proved require share.span.is_portion()
  claim result == @contents(share)

  tastes = @pickers.get(share.turn) else return @survey.goods_in(share.span) == @leftover
  @survey.worth_of(share.span, tastes) >= tastes.worth(@leftover)
}

// Divides the whale before `end` among a group, working toward the head. If that can be done, it
// adds their portions to `shares`, and returns true.
fn Attempt.share_out(
  self,
  group: Group,
  end: Cut,
  frontiers: [Frontier],
  edit shares: List<Share>,
) -> Bool {
  proved require frontiers.size == 2 << @pickers.size and @miss_nothing(frontiers)
  proved require @is_under_way(shares)
    and @still_to_serve(shares, group)
    and end == edge_after(shares)
  claim if result { @is_allotment(shares) } else { identical(shares, old shares) }
  claim if not result {
    every allotment: List<Share> { not @completes(allotment, old shares) }
  }

  decreases group

  if group == 0 { return true }

  spec given = shares
  prove every allotment: List<Share> {
    if @completes(allotment, given) {
      @could_be_next(allotment[given.size], group, end, frontiers, given)
    }
  } by {
    next_share_is_tried(self, frontiers, allotment, given, group)
  }

  for turn in 0..(@pickers.size + 1) {
    invariant every allotment: List<Share> {
      if @completes(allotment, given) { allotment[given.size].turn >= turn }
    }

    if not has(group, turn) { continue }
    others = without(group, turn)
    starts = @starts_for(turn, end, others == 0, frontiers[others])
    for at, start in starts {
      invariant identical(shares, given)
      invariant every allotment: List<Share> {
        if @completes(allotment, given) and allotment[given.size].turn == turn {
          not starts[..at].has(allotment[given.size].span.from)
        }
      }

      share = Share { turn, span: Span { from: start, to: end } }
      prove share.span.is_portion()
      if not shares.all(further => @would_be_picked(share, further)) { continue }

      proof one_more_share(self, given, group, share)
      shares.push(share)
      if @share_out(others, start, frontiers, edit shares) { return true }
      _ = shares.pop()
    }
  }

  false
}

// Where a portion that stops at `end` could start, if it's to content this person. That's at the
// head if they're the last to be served, and otherwise within the frontier of the others.
fn Attempt.starts_for(self, turn: Turn, end: Cut, is_last: Bool, others: Frontier) -> List<Cut> {
  proved require end == tail_end or end.is_inside()
  claim every from: Cut {
    share = Share { turn, span: Span { from, to: end } }
    result.has(from)
      == (share.span.is_portion()
        and @contents(share)
        and if is_last { from == head_end } else { from != head_end and others.holds(from) })
  }

  var starts = List<Cut>()
  if is_last {
    if @is_content(Share { turn, span: Span { from: head_end, to: end } }) { starts.push(head_end) }
  } else if @pickers.get(turn) is some(tastes) {
    starts = others.cuts_before(end, @survey, tastes, tastes.worth(@leftover))
  } else {
    // The leftover has few places, so it's quicker to look those up than to try every cut.
    for at, span in @places {
      invariant every from: Cut {
        share = Share { turn, span: Span { from, to: end } }
        starts.has(from)
          == (@places[..at].has(share.span)
            and @contents(share)
            and from != head_end
            and others.holds(from))
      }

      if span.to != end or span.from == head_end or not others.has(span.from) { continue }
      if @is_content(Share { turn, span }) { starts.push(span.from) }
    }
  }

  starts
}

// Whether the one who picks first, of these two, would take their own share and not the other's.
fn Attempt.would_be_picked(self, nearer: Share, further: Share) -> Bool {
  proved require nearer.span.is_portion() and further.span.is_portion()
  proved require min(nearer.turn, further.turn) < @pickers.size
  claim result == @agree(nearer, further)

  tastes = @pickers[min(nearer.turn, further.turn)]
  takes_nearer = @survey.worth_of(nearer.span, tastes) >= @survey.worth_of(further.span, tastes)
  takes_nearer == (nearer.turn < further.turn)
}
