// Two rows of pegs stand in the sand, one above the whale and one below it. A cut is a straight
// line from a peg in the top row to a peg in the bottom row. The whale's head is at the left.
import json { Json }

// The beach is measured in the distance between two pegs.
pub const beach_width = 24
pub const beach_depth = 9

pub const most_cuts = 4
pub type CutCount = Int where 1 <= it <= most_cuts

pub data Cut is Json { top: Int, bottom: Int }

// The two ends of the beach bound the first portion and the last, and no cut can lie on them.
pub const head_end = Cut { top: 0, bottom: 0 }
pub const tail_end = Cut { top: beach_width, bottom: beach_width }

// Whether this cut is nearer the head than the other one, all along its length.
pub fn Cut.is_before(self, other: Cut) -> Bool { @top < other.top and @bottom < other.bottom }

// Whether no part of this cut is further from the head than the other one.
pub spec fn Cut.is_at_or_before(self, other: Cut) -> Bool {
  @top <= other.top and @bottom <= other.bottom
}

// Whether it runs between two pegs, which may be those at the ends of the beach.
pub spec fn Cut.is_on_beach(self) -> Bool {
  head_end.is_at_or_before(self) and @is_at_or_before(tail_end)
}

// Whether a rope could lie here.
pub spec fn Cut.is_inside(self) -> Bool { head_end.is_before(self) and @is_before(tail_end) }

// The cuts, from head to tail. They never cross or touch, so n cuts always make n + 1 portions.
pub type Cuts { pub readonly lines: List<Cut> }
  claim 1 <= @lines.size <= most_cuts
  claim every cut in @lines { head_end.is_before(cut) and cut.is_before(tail_end) }
  // allow(slow-guard): there are at most four cuts.
  claim every later in 0..@lines.size {
    every earlier in 0..later { @lines[earlier].is_before(@lines[later]) }
  }

pub Cuts is Json

// Returns none unless the lines are on the beach, in order and apart.
pub fn Cuts.of(lines: [Cut]) -> Cuts? {
  claim (result is not none)
    == (1 <= lines.size <= most_cuts
      and (every cut in lines { cut.is_inside() })
      and every later in 0..lines.size {
        every earlier in 0..later { lines[earlier].is_before(lines[later]) }
      })

  claim if result is some(cuts) { cuts.lines == lines }

  if not 1 <= lines.size <= most_cuts { return none }
  for later, cut in lines {
    if not head_end.is_before(cut) or not cut.is_before(tail_end) { return none }
    if not lines[..later].all(earlier => earlier.is_before(cut)) { return none }
  }

  Cuts { lines }
}

// Upright cuts at even distances.
pub fn Cuts.evenly(count: CutCount) -> Cuts {
  claim result.lines.size == count

  gap = beach_width / (count + 1)
  Cuts { lines: List.filled_by(count, i => Cut { top: (i + 1) * gap, bottom: (i + 1) * gap }) }
}

// The cuts with the two ends of the beach, so that portion i lies between edges i and i + 1.
pub fn Cuts.edges(self) -> List<Cut> { [head_end] + @lines + [tail_end] }

// The first and last pegs that a cut can reach, while leaving a peg for each of the others.
pub fn Cuts.reach(self, index: Int) -> (Int, Int) { (index + 1, beach_width - @lines.size + index) }

// Moves a cut as near to `wanted` as it can go. It pushes along any cuts that are in its way.
pub fn Cuts.moved(self, index: Int, wanted: Cut) -> Cuts {
  require 0 <= index < @lines.size
  claim result.lines.size == @lines.size

  // Each end goes where it's wanted, or else stops with one peg left for each cut beyond it.
  claim result.lines[index].top == wanted.top.clamp(1 + index, beach_width - @lines.size + index)
  claim result.lines[index].bottom
    == wanted.bottom.clamp(1 + index, beach_width - @lines.size + index)

  // Any other end stays where it was, unless the next cut toward the mover has reached it. Then it
  // gives way by no more than it has to.
  claim every i in 0..index {
    result.lines[i].top == min(@lines[i].top, result.lines[i + 1].top - 1)
      and result.lines[i].bottom == min(@lines[i].bottom, result.lines[i + 1].bottom - 1)
  }

  claim every i in (index + 1)..@lines.size {
    result.lines[i].top == max(@lines[i].top, result.lines[i - 1].top + 1)
      and result.lines[i].bottom == max(@lines[i].bottom, result.lines[i - 1].bottom + 1)
  }

  // Touching a cut without moving it disturbs nothing.
  claim if wanted == @lines[index] { result == self }

  (first, last) = @reach(index)
  top = wanted.top.clamp(first, last)
  bottom = wanted.bottom.clamp(first, last)
  Cuts {
    lines: List.filled_by(@lines.size, i => Cut {
      top: pushed(@lines[i].top, top, i - index),
      bottom: pushed(@lines[i].bottom, bottom, i - index),
    }),
  }
}

// Where one end of a cut goes when the cut that's `places` before it moves to the peg `mover`.
fn pushed(peg: Int, mover: Int, places: Int) -> Int {
  if places < 0 { return min(peg, mover + places) }
  if places > 0 { return max(peg, mover + places) }
  mover
}
