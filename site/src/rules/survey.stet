// A table that gives the goods between any two cuts at once, without counting the units again.
import ./cuts { Cut, beach_width, head_end, tail_end }
import ./goods { Goods }
import ./portions { Unit }

// The part of the beach between two edges.
pub data Span { from: Cut, to: Cut }

const pegs = beach_width + 1

// `before` has the goods on the head's side of each cut.
pub type Survey { before: List<Goods> }

pub fn Survey.new(units: [Unit]) -> Survey {
  Survey {
    before: List.filled_by(pegs * pegs, i => goods_before(units, Cut {
      top: i / pegs,
      bottom: i % pegs,
    })),
  }
}

fn goods_before(units: [Unit], cut: Cut) -> Goods {
  var goods = Goods {}
  for unit in units {
    if not unit.is_past(cut) { goods.add_one(unit.good) }
  }

  goods
}

pub fn Survey.goods_in(self, span: Span) -> Goods {
  start = @before[span.from.top * pegs + span.from.bottom]
  end = @before[span.to.top * pegs + span.to.bottom]
  Goods {
    meat: end.meat - start.meat,
    blubber: end.blubber - start.blubber,
    bone: end.bone - start.bone,
  }
}

// Every edge at which a portion that stops at `end` could start.
pub fn starts_before(end: Cut) -> List<Cut> {
  var starts: List<Cut> = [head_end]
  for top in 1..end.top {
    for bottom in 1..end.bottom { starts.push(Cut { top, bottom }) }
  }

  starts
}

// Every place where a portion could lie.
pub fn all_spans() -> List<Span> {
  ends = starts_before(tail_end)[1..] + [tail_end]
  ends.flat_map(to => starts_before(to).map(from => Span { from, to }))
}
