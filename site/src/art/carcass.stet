// The whales' outlines, drawn around the maps in rules/whales. Two pegs are ten units apart here.
import ../rules/goods { Good }
import ../rules/portions { Unit }
import ../rules/whales { Whale }

// `fins` go behind the body, `face` is drawn in lines, and the flukes start at `tail_x`.
data Outline { body: Literal, fins: Literal, face: Literal, tail_x: Int }

table outline(whale: Whale) -> Outline {
  :beluga   => Outline {
    body: "M24 51C17 34 32 20 54 21C64 21 70 23 78 22C114 18 156 26 192 44V55C154 73 110 80 76 76C54 73 32 68 21 60C18 57 20 52 24 51Z",
    fins: "M58 68C58 80 66 87 78 87C80 82 78 76 74 70Z",
    face: "M31 45Q34 48 37 45M21 57Q31 61 38 56",
    tail_x: 188,
  }
  :narwhal  => Outline {
    body: "M46 46C46 29 66 22 88 22C130 19 176 25 212 44V55C176 73 132 80 94 77C68 75 46 66 46 46Z",
    fins: "M72 68C72 79 79 86 90 86C92 81 90 76 87 70Z",
    face: "M52 50Q55 53 58 50M50 59Q56 62 62 60",
    tail_x: 208,
  }
  :orca     => Outline {
    body: "M4 53C10 34 42 23 84 22C130 20 176 26 212 44V55C176 73 130 80 84 78C50 76 18 69 5 59C3 57 3 55 4 53Z",
    fins: "M98 26C106 18 112 8 124 3C123 12 125 20 132 27ZM48 68C46 80 56 89 68 88C72 82 70 76 66 70Z",
    face: "M19 43Q22 46 25 43M5 56Q12 59 19 57",
    tail_x: 208,
  }
  :right    => Outline {
    body: "M3 54C3 28 32 13 70 12C124 9 176 20 213 44V55C176 75 134 81 84 80C42 79 4 79 3 54Z",
    fins: "M66 72C66 82 76 89 92 88C93 82 90 77 86 72Z",
    face: "M21 38Q24 41 27 38M4 59Q9 47 18 49",
    tail_x: 209,
  }
  :humpback => Outline {
    body: "M2 46C16 31 50 24 84 20C104 12 130 10 150 16C176 23 196 35 215 44V55C180 69 140 80 84 80C42 80 8 69 2 46Z",
    fins: "M152 20C158 15 164 14 170 15C168 20 170 25 174 29ZM70 72C80 84 104 91 130 87C116 83 104 78 98 70Z",
    face: "M36 31Q39 34 42 31M3 46Q10 49 18 47",
    tail_x: 211,
  }
  :sperm    => Outline {
    body: "M4 28C4 16 14 12 32 12C80 10 130 14 160 22C182 28 200 38 216 44V55C184 71 146 81 104 79C70 79 38 78 16 76C12 75 12 71 17 69C7 67 4 62 4 52Z",
    fins: "M160 25C164 19 172 19 176 24C179 24 183 27 185 33ZM86 72C88 82 96 87 106 86C107 81 105 76 102 72Z",
    face: "M42 49Q45 52 48 49M17 69Q24 68 30 66",
    tail_x: 212,
  }
  :blue     => Outline {
    body: "M1 44C12 27 46 15 92 13C140 11 186 24 218 44V55C184 73 140 80 88 80C42 80 8 68 1 44Z",
    fins: "M182 28C187 23 192 21 198 22C195 26 195 30 197 35ZM72 73C80 83 94 89 110 88C106 83 100 78 96 72Z",
    face: "M26 31Q29 34 32 31M2 44Q15 45 27 41",
    tail_x: 214,
  }
}

// The path is left open, so that no line is drawn where it joins the body.
const flukes = "M2 -6.3C11 -3 11 -21 28 -25C28 -14 25 -4 20 0C25 4 28 14 28 25C11 21 11 3 2 6.3"

// The whale, with its meat, blubber and bone marked out like countries on a map.
pub view Carcass(whale: Whale) {
  live shape = outline(whale)

  <g class="skin-{whale.name}">
    <path class="fin" d={@shape.fins}/>
    <path class="skin" d={@shape.body}/>
    <path class="skin" d={flukes} transform="translate({@shape.tail_x} 49.5)"/>
    for good in Good.all {
      <path class="region region-{good.name}" d={region(whale.units(), good)}/>
    }
    if whale == :narwhal {
      <path class="tusk" d="M52 35.2L2 36.6L-7 40L2 43.4L52 44.8"/>
    }
    <path class="face" d={@shape.face}/>
  </g>
}

// A path that joins each unit of a good to those beside it. A thick stroke turns it into a region.
fn region(units: [Unit], good: Good) -> Text {
  cells =
    Set.of(units.filter(unit => unit.good == good).map(unit => (Int(unit.column), Int(unit.row))))
  var path = ""
  for (column, row) in cells {
    start = "M{column * 10 + 5} {row * 10}"
    (right, below) = (cells.has((column + 1, row)), cells.has((column, row + 1)))
    path.add(if right { "{start}h10" } else { "{start}h0" })
    if below { path.add("{start}v10") }
    if right and below and cells.has((column + 1, row + 1)) { path.add("{start}l10 10") }
  }

  path
}
