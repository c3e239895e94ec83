// How a hand takes hold of a cut and slides it.
import ./layout { bottom_y, crossing, peg_gap }
import ./rules/cuts { Cut, Cuts }

// Holding an end slants the cut, and holding the middle slides all of it.
pub type Part = top | middle | bottom

pub data Grip { index: Int, part: Part }

// How far from a cut a press may be. It's generous, since on a phone the pegs are close together.
const reach = 16.0
const end_length = 20.0

// What a press at this point of the picture takes hold of. That's the stake that it's on, or else
// the nearest cut within reach.
pub fn grip_at(cuts: Cuts, x: F64, y: F64) -> Grip? {
  // At the edge of a stake, a slanted neighbor can be nearer than the stake's own rope.
  for index, cut in cuts.lines {
    if is_on_stake(x, y, cut.top, 0) { return Grip { index, part: :top } }
    if is_on_stake(x, y, cut.bottom, bottom_y) { return Grip { index, part: :bottom } }
  }

  depth = F64(bottom_y)
  if not -reach <= y <= depth + reach { return none }

  distances = cuts.lines.map(cut => (crossing(cut, y.clamp(0.0, depth)) - x).abs())
  var index = 0
  for i, distance in distances {
    if distance < distances[index] { index = i }
  }

  if distances[index] > reach { return none }
  part: Part = if y < end_length {
    :top
  } else if y > depth - end_length {
    :bottom
  } else {
    :middle
  }

  Grip { index, part }
}

// A stake reaches halfway to the next peg, so no two overlap.
fn is_on_stake(x: F64, y: F64, peg: Int, peg_y: Int) -> Bool {
  (x - F64(peg * peg_gap)).hypot(y - F64(peg_y)) < F64(peg_gap) / 2.0
}

// The nearest whole number of pegs to a distance in the picture.
pub fn pegs_in(distance: F64) -> Int { (distance / F64(peg_gap)).round().to_int_clamped(-99, 99) }

// The cuts after this grip has moved some pegs toward the tail, or back if that's negative.
pub fn Grip.slid(self, cuts: Cuts, pegs: Int) -> Cuts {
  require 0 <= @index < cuts.lines.size
  claim result.lines.size == cuts.lines.size
  spec top_shift = result.lines[@index].top - cuts.lines[@index].top
  spec bottom_shift = result.lines[@index].bottom - cuts.lines[@index].bottom

  // Holding one end moves no cut's other end, and holding the middle keeps the slant.
  claim match @part {
    :top => every i, cut in cuts.lines { result.lines[i].bottom == cut.bottom }
    :middle => top_shift == bottom_shift
    :bottom => every i, cut in cuts.lines { result.lines[i].top == cut.top }
  }

  // What's held follows the hand, and only falls short if it's against the end of its reach.
  spec shift = if @part == :bottom { bottom_shift } else { top_shift }
  spec limit = if pegs < 0 { cuts.reach(@index).0 } else { cuts.reach(@index).1 }
  claim min(pegs, 0) <= shift <= max(pegs, 0)
  claim shift == pegs
    or (@part != :bottom and result.lines[@index].top == limit)
    or (@part != :top and result.lines[@index].bottom == limit)

  cut = cuts.lines[@index]
  (first, last) = cuts.reach(@index)

  // A whole cut stops when either end does, so that it keeps its slant.
  both = pegs.clamp(first - min(cut.top, cut.bottom), last - max(cut.top, cut.bottom))
  cuts.moved(@index, match @part {
    :top => Cut { ..cut, top: cut.top + pegs }
    :middle => Cut { top: cut.top + both, bottom: cut.bottom + both }
    :bottom => Cut { ..cut, bottom: cut.bottom + pegs }
  })
}
