// Finds the cuts that leave the cutter the most, so that a player can be told how near they are.
//
// Four cuts can be laid in 78 million ways, so the search works from the other end. It lists the
// heaps of goods that one portion could hold, best first, and asks of each whether the rest of the
// whale can be cut so that every neighbor takes something else.
import ./cuts { Cut, Cuts, head_end, tail_end }
import ./frontier { Frontier }
import ./goods { Goods, Tastes }
import ./stranding { Stranding }
import ./survey { Span, Survey, all_spans }

pub fn best_cuts(stranding: Stranding) -> Cuts {
  survey = Survey(stranding.whale.units())
  var places = Map<Goods, List<Span>>()
  for span in all_spans() { places.get_or_insert(survey.goods_in(span), []).push(span) }

  pickers = stranding.pickers()
  for leftover in places.keys().sorted_by(goods => -stranding.need.tastes.worth(goods)) {
    attempt = Attempt { survey, pickers, leftover, places: places[leftover] }
    if attempt.find_cuts() is some(cuts) { return cuts }
  }

  panic("every way of cutting leaves something")
}

// A try at leaving the cutter exactly `leftover`, which can be cut out at any of `places`. People
// are known by their turn, so the cutter is the one after the last picker.
type Attempt { survey: read Survey, pickers: [Tastes], leftover: Goods, places: [Span] }

// A set of people, with a bit for each turn.
type Group = Int

fn has(group: Group, turn: Int) -> Bool { (group & (1 << turn)) != 0 }
fn without(group: Group, turn: Int) -> Group { group - (1 << turn) }

data Share { turn: Int, span: Span }

fn Attempt.find_cuts(self) -> Cuts? {
  frontiers = try @frontiers()
  var shares = List<Share>()
  everyone = frontiers.size - 1
  if not @share_out(everyone, tail_end, frontiers, edit shares) { return none }
  Cuts.of(shares[1..].reversed().map(share => share.span.to))
}

// For every group, the cuts that have enough whale before them to content all of its members. This
// ignores what they'd rather have, and is none if the whole whale isn't enough for some group.
fn Attempt.frontiers(self) -> List<Frontier>? {
  var frontiers: List<Frontier> = [Frontier.everywhere()]
  for group in 1..(2 << @pickers.size) {
    var frontier = Frontier.nowhere()
    for turn in 0..=@pickers.size {
      if has(group, turn) {
        @serve_last(turn, frontiers[without(group, turn)], edit frontier)
      }
    }

    if not frontier.has(tail_end) { return none }
    frontiers.push(frontier)
  }

  frontiers
}

// Adds the cuts at which this person's portion could end, if it starts within `others`.
fn Attempt.serve_last(self, turn: Int, others: Frontier, edit frontier: Frontier) {
  if turn < @pickers.size {
    frontier.add_ends(others, @survey, @pickers[turn], @pickers[turn].worth(@leftover))
    return
  }

  for span in @places {
    if others.has(span.from) { frontier.add(span.to) }
  }
}

// A neighbor needs a portion that's worth at least as much to them as the leftover.
fn Attempt.is_content(self, turn: Int, span: Span) -> Bool {
  tastes = @pickers.get(turn) else return @survey.goods_in(span) == @leftover
  @survey.worth_of(span, tastes) >= tastes.worth(@leftover)
}

// Divides the whale before `end` among a group, working toward the head. If that can be done, it
// adds their portions to `shares`, and returns true.
fn Attempt.share_out(
  self,
  group: Group,
  end: Cut,
  frontiers: [Frontier],
  edit shares: List<Share>,
) -> Bool {
  if group == 0 { return true }

  for turn in 0..=@pickers.size {
    if not has(group, turn) { continue }
    others = without(group, turn)
    for start in if others == 0 { [head_end] } else { frontiers[others].cuts_before(end) } {
      share = Share { turn, span: Span { from: start, to: end } }
      if not @is_content(turn, share.span) { continue }
      if not shares.all(further => @would_be_picked(share, further)) { continue }

      shares.push(share)
      if @share_out(others, start, frontiers, edit shares) { return true }
      _ = shares.pop()
    }
  }

  false
}

// Whether the one who picks first, of these two, would take their own share and not the other's.
fn Attempt.would_be_picked(self, nearer: Share, further: Share) -> Bool {
  tastes = @pickers[min(nearer.turn, further.turn)]
  takes_nearer = @survey.worth_of(nearer.span, tastes) >= @survey.worth_of(further.span, tastes)
  takes_nearer == (nearer.turn < further.turn)
}
