// The picture of the whale on the beach, with the cuts across it.
import ./art/carcass { Carcass }
import ./art/shore { Shore }
import ./art/tokens { Token }
import ./art/figure { colors }
import ./crowd { Crowd }
import ./game
import ./layout {
  bottom_y, crossing, letter, peg_gap, scene_height, scene_left, scene_top, scene_width,
}
import ./rope { Rope }
import ./rules/cuts { Cut, beach_width }
import ./rules/portions { Unit }

live whale = game.stranding.whale
live edges = game.cuts.edges()
live places = layout.standing_places(game.cuts)

fn is_taken(portion: Int) -> Bool { game.division.turn_of(portion) < game.taken }

pub view Beach() {
  <svg
    class="beach"
    viewBox="{scene_left} {scene_top} {scene_width} {scene_height}"
    role="group"
    aria-label="The beach"
    on.pointerdown={press(event)}
    on.pointermove={game.move_drag(event.id, scene_point(event).0)}
    on.pointerup={game.end_drag(event.id)}
    on.pointercancel={game.cancel_drag()}
  >
    <Shore whale={@whale}/>
    if game.phase == :choosing {
      <Carcass whale={@whale}/>
    } else {
      for portion in 0..=game.cuts.lines.size {
        <Portion portion={portion} from={@edges[portion]} to={@edges[portion + 1]}/>
      }
      <Pegs/>
      <Rings/>
      if game.shows_hint { <Hint/> }
      for index, cut in game.cuts.lines key index { <Rope index={index} cut={cut}/> }
    }
    <Units/>
    <Crowd/>
  </svg>
}

fn scene_point(event: PointerEvent) -> (F64, F64) {
  scale = F64(scene_width) / event.width
  (F64(scene_left) + event.x * scale, F64(scene_top) + event.y * scale)
}

fn press(event: PointerEvent) {
  (x, y) = scene_point(event)
  if event.button == 0 { game.start_drag(event.id, x, y) }
}

// The ground between two edges, and the part of the whale that lies on it.
view Portion(portion: Int, from: Cut, to: Cut) {
  live path = layout.portion_path(from, to)
  live taker = game.stranding.queue.get(game.division.turn_of(portion))
  live letter_y = F64(bottom_y) - 4.5

  <g class="portion {colors(@taker)}" class.taken={is_taken(portion)}>
    <clipPath id="portion-{portion}"><path d={@path}/></clipPath>
    <path class="ground" d={layout.claim_path(from, to, @places[portion])}/>
    <g class="flesh" clip-path="url(#portion-{portion})"><Carcass whale={@whale}/></g>
    <text
      class="letter"
      x={(crossing(from, @letter_y) + crossing(to, @letter_y)) / 2.0}
      y={@letter_y}
    >
      {letter(portion)}
    </text>
  </g>
}

// The outline of what the best cuts would leave.
view Hint() {
  (best, kept) = (game.best.edges(), game.best_division.leftover)

  <path class="hint" d={layout.portion_path(best[kept], best[kept + 1])}/>
}

view Pegs() {
  for peg in 1..beach_width {
    <circle class="peg" cx={peg * peg_gap} cy="0" r=".8"/>
    <circle class="peg" cx={peg * peg_gap} cy={bottom_y} r=".8"/>
  }
}

// A ring for each unit that's left for the player. They lie under the hint, the ropes and every
// token, so they hide none of those.
view Rings() {
  <g key={@whale}>
    for i, unit in @whale.units() key i {
      if unit.portion(game.cuts) == game.division.leftover {
        <circle class="ring" cx={layout.token_x(unit, game.cuts)} cy={unit.row * peg_gap} r="4.6"/>
      }
    }
  </g>
}

view Units() {
  live units = @whale.units()

  <g key={@whale} aria-hidden="true">
    for i, unit in @units key i { <UnitToken unit={unit}/> }
  </g>
}

// A unit lies on the whale until its portion is taken, and then flies into the taker's arms.
view UnitToken(unit: Unit) {
  live portion = unit.portion(game.cuts)
  live x = if is_taken(@portion) { F64(@places[@portion]) } else { layout.token_x(unit, game.cuts) }
  live y = if is_taken(@portion) { layout.feet_y - 9 } else { unit.row * peg_gap }

  <g
    class="unit"
    class.taken={is_taken(@portion)}
    data-portion={letter(@portion)}
    style.translate="{@x}px {@y}px"
    style.transition-delay="{if is_taken(@portion) { unit.row * 70 + unit.column % 5 * 25 } else { 0 }}ms"
  >
    <Token good={unit.good}/>
  </g>
}
