// A table that gives the goods between any two cuts at once, without counting the units again.
import ./cuts { Cut, Cuts, beach_width, head_end, tail_end }
import ./goods { Good, Goods, Tastes }
import ./portions { Unit, most_units, split }

// The part of the beach between two edges.
pub data Span { from: Cut, to: Cut }

pub spec fn Span.is_on_beach(self) -> Bool {
  @from.is_on_beach() and @to.is_on_beach() and @from.is_before(@to)
}

// Whether a portion could lie here.
pub spec fn Span.is_portion(self) -> Bool {
  (@from == head_end or @from.is_inside())
    and (@to == tail_end or @to.is_inside())
    and @from.is_before(@to)
}

// Where a portion lies, counting from the head.
pub spec fn span_of(cuts: Cuts, portion: Int) -> Span {
  require 0 <= portion <= cuts.lines.size
  claim result.is_portion()

  Span {
    from: if portion == 0 { head_end } else { cuts.lines[portion - 1] },
    to: if portion == cuts.lines.size { tail_end } else { cuts.lines[portion] },
  }
}

const pegs = beach_width + 1

// `before` has the goods on the head's side of each cut.
pub type Survey { before: List<Goods>, units: ProofOnly<List<Unit>> }
  claim @before.size == pegs * pegs and @units.size <= most_units
  claim every i, goods in @before {
    are_before(goods, @units, Cut { top: i / pegs, bottom: i % pegs })
  }

spec fn count_before(units: [Unit], cut: Cut, good: Good) -> Int {
  units.count(unit => unit.good == good and not unit.lies_past(cut))
}

spec fn are_before(goods: Goods, units: [Unit], cut: Cut) -> Bool {
  goods.meat == count_before(units, cut, :meat)
    and goods.blubber == count_before(units, cut, :blubber)
    and goods.bone == count_before(units, cut, :bone)
}

spec fn count_in(units: [Unit], span: Span, good: Good) -> Int {
  count_before(units, span.to, good) - count_before(units, span.from, good)
}

// Whether these are the goods that lie in a span.
pub spec fn Survey.holds(self, span: Span, goods: Goods) -> Bool {
  goods.meat == count_in(@units, span, :meat)
    and goods.blubber == count_in(@units, span, :blubber)
    and goods.bone == count_in(@units, span, :bone)
}

pub spec fn Survey.worth(self, span: Span, tastes: Tastes) -> Int {
  opaque

  tastes.meat * count_in(@units, span, :meat)
    + tastes.blubber * count_in(@units, span, :blubber)
    + tastes.bone * count_in(@units, span, :bone)
}

pub fn Survey.new(units: [Unit]) -> Survey {
  require units.size <= most_units

  // However the whale is cut, the table gives the same portions as counting does.
  claim every cuts: Cuts {
    every i, goods in split(units, cuts) { result.holds(span_of(cuts, i), goods) }
  }

  prove every cuts: Cuts {
    every i, goods in split(units, cuts) {
      every good: Good {
        goods.amount(good) == count_in(units, span_of(cuts, i), good)
      }
    }
  }

  Survey {
    before: List.filled_by(pegs * pegs, i => goods_before(units, Cut {
      top: i / pegs,
      bottom: i % pegs,
    })),
    units: proof_only(units),
  }
}

fn goods_before(units: [Unit], cut: Cut) -> Goods {
  claim are_before(result, units, cut)

  var goods = Goods {}
  for unit in units {
    if not unit.is_past(cut) { goods.add_one(unit.good) }
  }

  goods
}

pub fn Survey.goods_in(self, span: Span) -> Goods {
  proved require span.is_on_beach()
  claim never panics
  claim @holds(span, result)

  start = @before[span.from.top * pegs + span.from.bottom]
  end = @before[span.to.top * pegs + span.to.bottom]
  Goods {
    meat: end.meat - start.meat,
    blubber: end.blubber - start.blubber,
    bone: end.bone - start.bone,
  }
}

pub fn Survey.worth_of(self, span: Span, tastes: Tastes) -> Int {
  proved require span.is_on_beach()
  claim result == @worth(span, tastes)

  tastes.worth(@goods_in(span))
}

// A span is worth at least as much as any that lies within it.
pub proof fn wider_is_worth_more(survey: Survey, inner: Span, outer: Span, tastes: Tastes) {
  require outer.from.is_at_or_before(inner.from), inner.to.is_at_or_before(outer.to)
  claim survey.worth(inner, tastes) <= survey.worth(outer, tastes)

  prove every good: Good {
    count_in(survey.units, inner, good) <= count_in(survey.units, outer, good)
  } by {
    // Moving either edge outward takes in units, and lets none go.
    more_before_later(survey.units, outer.from, inner.from, good)
    more_before_later(survey.units, inner.to, outer.to, good)
  }
}

proof fn more_before_later(units: [Unit], near: Cut, far: Cut, good: Good) {
  require near.is_at_or_before(far)
  claim count_before(units, near, good) <= count_before(units, far, good)
}

// Every edge at which a portion that stops at `end` could start.
pub fn starts_before(end: Cut) -> List<Cut> {
  claim result.first() == head_end
  claim every cut in result[1..] { head_end.is_before(cut) and cut.is_before(end) }
  claim every cut: Cut {
    if head_end.is_before(cut) and cut.is_before(end) { result[1..].has(cut) }
  }

  var starts: List<Cut> = [head_end]
  for top in 1..end.top {
    for bottom in 1..end.bottom { starts.push(Cut { top, bottom }) }
  }

  starts
}

// Every place where a portion could lie.
pub fn all_spans() -> List<Span> {
  claim every span: Span { result.has(span) == span.is_portion() }

  ends = starts_before(tail_end)[1..] + [tail_end]
  var spans = List<Span>()
  for at, to in ends {
    starts = starts_before(to)
    for done, from in starts {
      invariant every span: Span {
        spans.has(span)
          == (span.is_portion()
            and (ends[..at].has(span.to) or (span.to == to and starts[..done].has(span.from))))
      }

      spans.push(Span { from, to })
    }
  }

  spans
}
