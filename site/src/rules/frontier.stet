// A set of cuts that, along with any cut, has all those that are further toward the tail. "The cuts
// with enough whale before them" is such a set, since moving a cut tailward never takes any away.
import ./cuts { Cut, beach_width }
import ./goods { Tastes }
import ./survey { Span, Survey, wider_is_worth_more }

const past_the_end = beach_width + 1

// For each top peg, the first bottom peg that's in the set.
pub type Frontier { first_bottoms: List<Int> }
  claim @first_bottoms.size == past_the_end
  claim every bottom in @first_bottoms { 0 <= bottom <= past_the_end }
  // These never rise from head to tail.
  claim every far in 0..past_the_end {
    every near in 0..far { @first_bottoms[far] <= @first_bottoms[near] }
  }

pub spec fn Frontier.holds(self, cut: Cut) -> Bool {
  cut.is_on_beach() and cut.bottom >= @first_bottoms[cut.top]
}

pub spec fn Frontier.covers(self, other: Frontier) -> Bool {
  every top in 0..past_the_end { @first_bottoms[top] <= other.first_bottoms[top] }
}

pub fn Frontier.everywhere() -> Frontier {
  claim every cut: Cut { result.holds(cut) == cut.is_on_beach() }

  Frontier { first_bottoms: List.filled(past_the_end, 0) }
}

pub fn Frontier.nowhere() -> Frontier {
  Frontier { first_bottoms: List.filled(past_the_end, past_the_end) }
}

pub fn Frontier.has(self, cut: Cut) -> Bool {
  proved require cut.is_on_beach()
  claim result == @holds(cut)

  cut.bottom >= @first_bottoms[cut.top]
}

// The cuts in the set that are on the beach, and far enough before `end` for the span between to be
// worth at least `least`.
pub fn Frontier.cuts_before(
  self,
  end: Cut,
  survey: Survey,
  tastes: Tastes,
  least: Int,
) -> List<Cut> {
  proved require end.is_on_beach()
  claim every cut: Cut {
    result.has(cut) == @starts_enough(cut, end, survey, tastes, least)
  }

  var cuts = List<Cut>()
  for top in 1..end.top {
    for bottom in max(@first_bottoms[top], 1)..end.bottom {
      invariant every cut: Cut {
        cuts.has(cut)
          == ((cut.top < top or (cut.top == top and cut.bottom < bottom))
            and @starts_enough(cut, end, survey, tastes, least))
      }

      span = Span { from: Cut { top, bottom }, to: end }
      if survey.worth_of(span, tastes) < least {
        // The rest of this row would leave a narrower span still.
        prove every from: Cut {
          if span.from.is_at_or_before(from) {
            survey.worth(Span { from, to: end }, tastes) < least
          }
        } by {
          wider_is_worth_more(survey, Span { from, to: end }, span, tastes)
        }

        break
      }

      cuts.push(span.from)
    }
  }

  cuts
}

pub spec fn Frontier.starts_enough(
  self,
  from: Cut,
  end: Cut,
  survey: Survey,
  tastes: Tastes,
  least: Int,
) -> Bool {
  @holds(from)
    and from.is_inside()
    and from.is_before(end)
    and survey.worth(Span { from, to: end }, tastes) >= least
}

pub fn Frontier.add(edit self, cut: Cut) {
  proved require cut.is_on_beach()
  claim @holds(cut) and @covers(old self)

  for top in cut.top..past_the_end {
    if @first_bottoms[top] <= cut.bottom { return }
    @first_bottoms[top] = cut.bottom
  }
}

// Adds the end of every span that starts in `starts` and is worth at least `least`. A span that
// holds such a span is one too, so only the corners of `starts` need to be tried.
pub fn Frontier.add_ends(edit self, starts: Frontier, survey: Survey, tastes: Tastes, least: Int) {
  claim @covers(old self)
  claim every span: Span {
    if span.is_on_beach() and starts.holds(span.from) and survey.worth(span, tastes) >= least {
      @holds(span.to)
    }
  }

  corners = starts.corners()
  for at, from in corners {
    invariant every span: Span {
      if span.is_on_beach()
          and corners[..at].has(span.from)
          and survey.worth(span, tastes) >= least {
        @holds(span.to)
      }
    }

    @add_ends_from(from, survey, tastes, least)
  }

  prove every span: Span {
    if span.is_on_beach() and starts.holds(span.from) and survey.worth(span, tastes) >= least {
      @holds(span.to)
    }
  } by {
    if corners.first_where(it => it.is_at_or_before(span.from)) is some(corner) {
      wider_is_worth_more(survey, span, Span { from: corner, to: span.to }, tastes)
    }
  }
}

fn Frontier.add_ends_from(edit self, from: Cut, survey: Survey, tastes: Tastes, least: Int) {
  proved require from.is_on_beach()
  claim @covers(old self)
  claim every to: Cut {
    if to.is_on_beach()
        and from.is_before(to)
        and survey.worth(Span { from, to }, tastes) >= least {
      @holds(to)
    }
  }

  for top in (from.top + 1)..past_the_end {
    invariant @covers(old self)
    invariant every to: Cut {
      if to.top < top
          and to.is_on_beach()
          and from.is_before(to)
          and survey.worth(Span { from, to }, tastes) >= least {
        @holds(to)
      }
    }

    loop {
      decreases @first_bottoms[top]

      to = Cut { top, bottom: @first_bottoms[top] - 1 }
      if not from.is_before(to) or survey.worth_of(Span { from, to }, tastes) < least { break }
      @add(to)
    }

    spec last_tried = Span { from, to: Cut { top, bottom: @first_bottoms[top] - 1 } }
    prove every to: Cut {
      if to.top == top
          and to.is_on_beach()
          and from.is_before(to)
          and survey.worth(Span { from, to }, tastes) >= least {
        @holds(to)
      }
    } by {
      if not @holds(to) {
        wider_is_worth_more(survey, Span { from, to }, last_tried, tastes)
      }
    }
  }
}

// The cuts in the set that would leave it if either end moved toward the head.
fn Frontier.corners(self) -> List<Cut> {
  claim every corner in result { corner.is_on_beach() }
  claim every cut: Cut {
    if @holds(cut) {
      any corner in result { corner.is_at_or_before(cut) }
    }
  }

  var corners = List<Cut>()
  for top, bottom in @first_bottoms {
    invariant every corner in corners { corner.is_on_beach() and corner.top < top }
    invariant every i in 0..top {
      @first_bottoms[i] == past_the_end
        or any corner in corners { corner.top <= i and corner.bottom <= @first_bottoms[i] }
    }

    if bottom < (corners.last()?.bottom else past_the_end) { corners.push(Cut { top, bottom }) }
  }

  corners
}
