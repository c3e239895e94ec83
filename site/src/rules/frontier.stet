// A set of cuts that, along with any cut, has all those that are further toward the tail. "The cuts
// with enough whale before them" is such a set, since moving a cut tailward never takes any away.
import ./cuts { Cut, beach_width }
import ./survey { Span }

const past_the_end = beach_width + 1

// For each top peg, the first bottom peg that's in the set. These never rise from head to tail.
pub type Frontier { first_bottoms: List<Int> }

pub fn Frontier.everywhere() -> Frontier {
  Frontier { first_bottoms: List.filled(past_the_end, 0) }
}

pub fn Frontier.nowhere() -> Frontier {
  Frontier { first_bottoms: List.filled(past_the_end, past_the_end) }
}

pub fn Frontier.has(self, cut: Cut) -> Bool { cut.bottom >= @first_bottoms[cut.top] }

// The cuts in the set that are on the beach, and nearer the head than `end`.
pub fn Frontier.cuts_before(self, end: Cut) -> List<Cut> {
  var cuts = List<Cut>()
  for top in 1..end.top {
    for bottom in max(@first_bottoms[top], 1)..end.bottom { cuts.push(Cut { top, bottom }) }
  }

  cuts
}

pub fn Frontier.add(edit self, cut: Cut) {
  for top in cut.top..past_the_end {
    if @first_bottoms[top] <= cut.bottom { return }
    @first_bottoms[top] = cut.bottom
  }
}

// Adds the end of every span that starts in `starts` and is enough. A span that holds another that
// is enough has to be enough too, so only the corners of `starts` need to be tried.
pub fn Frontier.add_ends(edit self, starts: Frontier, is_enough: fn(Span) -> Bool) {
  for from in starts.corners() {
    for top in (from.top + 1)..past_the_end {
      loop {
        to = Cut { top, bottom: @first_bottoms[top] - 1 }
        if not from.is_before(to) or not is_enough(Span { from, to }) { break }
        @add(to)
      }
    }
  }
}

// The cuts in the set that would leave it if either end moved toward the head.
fn Frontier.corners(self) -> List<Cut> {
  var corners = List<Cut>()
  for top, bottom in @first_bottoms {
    if bottom < (corners.last()?.bottom else past_the_end) { corners.push(Cut { top, bottom }) }
  }

  corners
}
