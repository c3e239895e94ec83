// How cuts share out the units of a whale. A unit is never split: it goes with its center.
import ./cuts { Cut, Cuts, beach_depth, beach_width }
import ./goods { Good, Goods }

pub type Column = Int where 0 <= it < beach_width
pub type Row = Int where 0 < it < beach_depth

// A beach has room for no more than this.
pub const most_units = beach_width * beach_depth

// A unit's center is halfway between pegs `column` and `column + 1`, and `row` below the top pegs.
pub data Unit { good: Good, column: Column, row: Row }

// How far the unit is to the right of the cut, in steps of 1 / (2 * beach_depth) of a peg. The
// depth is odd, so this is too, and no cut ever runs through a unit's center.
pub fn Unit.distance_past(self, cut: Cut) -> Int {
  claim result != 0

  crossing = cut.top * beach_depth + (cut.bottom - cut.top) * @row
  (2 * @column + 1) * beach_depth - 2 * crossing
}

// Whether the unit's center is on the tail's side of the line. This is the sign of a cross product,
// of the line and the way from its top peg to the center, with distances along the beach doubled.
pub spec fn Unit.lies_past(self, cut: Cut) -> Bool {
  (2 * @column + 1 - 2 * cut.top) * beach_depth > 2 * (cut.bottom - cut.top) * @row
}

pub fn Unit.is_past(self, cut: Cut) -> Bool {
  claim result == @lies_past(cut)

  @distance_past(cut) > 0
}

// Which portion the unit is in, counting from 0 at the head.
pub fn Unit.portion(self, cuts: Cuts) -> Size {
  claim never panics
  claim result <= cuts.lines.size

  // It's to the right of every cut before its portion, and to the left of all the rest.
  claim every i, cut in cuts.lines { @lies_past(cut) == (i < result) }

  cuts.lines.find_where(cut => not @is_past(cut)) else cuts.lines.size
}

// The goods in each portion, from head to tail.
pub fn split(units: [Unit], cuts: Cuts) -> List<Goods> {
  require units.size <= most_units
  claim never panics
  claim result.size == cuts.lines.size + 1

  // Each portion holds just the units that lie in it.
  claim every i, portion in result {
    every good: Good {
      portion.amount(good) == units.count(unit => unit.good == good and unit.portion(cuts) == i)
    }
  }

  // Nothing is lost under the knife, and nothing is made up.
  claim every good: Good {
    result.sum(portion => portion.amount(good)) == units.count(unit => unit.good == good)
  }

  var portions = List.filled(cuts.lines.size + 1, Goods {})
  for at, unit in units {
    invariant portions.size == cuts.lines.size + 1
    invariant every it in portions { it.meat <= at and it.blubber <= at and it.bone <= at }

    portions[unit.portion(cuts)].add_one(unit.good)
  }

  portions
}
