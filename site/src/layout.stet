// Where things go in the picture of the beach. Its origin is the first of the top pegs.
import ./rules/cuts { Cut, Cuts, beach_depth, beach_width }
import ./rules/portions { Unit }

pub const peg_gap = 10
pub const bottom_y = beach_depth * peg_gap

pub const scene_left = -8
pub const scene_top = -58
pub const scene_width = 256
pub const scene_height = 164

pub fn letter(portion: Int) -> Str { ["A", "B", "C", "D", "E"][portion] }

// How far along the beach a cut is at the height y.
pub fn crossing(cut: Cut, y: F64) -> F64 {
  F64(peg_gap) * (F64(cut.top) + F64(cut.bottom - cut.top) * y / F64(bottom_y))
}

pub fn cut_path(cut: Cut) -> Text { "M{cut.top * peg_gap} 0L{cut.bottom * peg_gap} {bottom_y}" }

// The ground between two edges. The first and last portions run on to the sides of the picture.
pub fn portion_path(from: Cut, to: Cut) -> Text {
  "M{edge_x(from.top)} 0H{edge_x(to.top)}L{edge_x(to.bottom)} {bottom_y}H{edge_x(from.bottom)}Z"
}

fn edge_x(peg: Int) -> Int {
  if peg == 0 { return scene_left }
  if peg == beach_width { return scene_left + scene_width }
  peg * peg_gap
}

pub const feet_y = -9

const elbow_room = 27

// Where the taker of each portion stands: above its middle, unless that's too near someone else.
pub fn standing_places(cuts: Cuts) -> List<Int> {
  edges = cuts.edges()
  var places = List.filled_by(edges.size - 1, i => (edges[i].top + edges[i + 1].top) * peg_gap / 2)
  var least = peg_gap, most = (beach_width - 1) * peg_gap
  for edit place in places {
    place = max(place, least)
    least = place + elbow_room
  }

  for i in reverse 0..places.size {
    places[i] = min(places[i], most)
    most = places[i] - elbow_room
  }

  places
}

// A portion's ground, which narrows from the top pegs to the feet of whoever stands at x.
pub fn claim_path(from: Cut, to: Cut, x: Int) -> Text {
  "{portion_path(from, to)}M{edge_x(from.top)} 0L{x - 8} {feet_y}h16L{edge_x(to.top)} 0Z"
}

// A token keeps this far from a cut, so that it's plain which side it's on.
const clearance = 3.8

// Where a unit is drawn, which is its own place unless it has to step aside for a cut.
pub fn token_x(unit: Unit, cuts: Cuts) -> F64 {
  (edges, portion, y) = (cuts.edges(), unit.portion(cuts), F64(unit.row * peg_gap))
  left = crossing(edges[portion], y) + room_beside(edges[portion])
  right = crossing(edges[portion + 1], y) - room_beside(edges[portion + 1])
  (F64(unit.column * peg_gap) + F64(peg_gap) / 2.0).clamp(left, right)
}

// A slanted cut needs more room along a row, though never more than half the narrowest portion.
fn room_beside(cut: Cut) -> F64 {
  slope = F64(cut.bottom - cut.top) / F64(beach_depth)
  min(clearance * (1.0 + slope * slope).sqrt(), 4.9)
}
