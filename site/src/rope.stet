// A cut, drawn as a rope between two stakes, with a knot in the middle.
import math
import ./game
import ./grip { Grip, Part }
import ./layout { bottom_y, peg_gap }
import ./rules/cuts { Cut, beach_width }

// Puts the keyboard where the cutting of a new whale starts.
pub fn focus_first_stake() { Window.focus("cut-0-top") }

pub view Rope(index: Int, cut: Cut) {
  live is_untouched = game.stranding.whale == :beluga and not game.can_undo and game.held is none

  <g class="rope" class.held={game.held?.index == index} class.beckoning={@is_untouched}>
    <path class="gap" d={layout.cut_path(cut)}/>
    <path class="cord" d={layout.cut_path(cut)}/>
    if game.phase == :cutting {
      <path class="reach" d={layout.cut_path(cut)}/>
      for part in Part.all { <Handle grip={Grip { index, part }} cut={cut}/> }
    }
  </g>
}

// The beach hears the pointer, so that a press goes to the nearest cut. This hears the keys.
view Handle(grip: Grip, cut: Cut) {
  live y = F64(Int(grip.part) * bottom_y) / 2.0
  live x = layout.crossing(cut, @y)

  <g
    id="cut-{grip.index}-{grip.part.name}"
    class="handle handle-{grip.part.name}"
    style.translate="{@x}px {@y}px"
    role="slider"
    tabindex="0"
    aria-label="Cut {grip.index + 1}, {grip.part.name}"
    aria-valuemin="1"
    aria-valuemax={beach_width - 1}
    aria-valuenow={@x / F64(peg_gap)}
    on.keydown.left.prevent={game.slide(grip, -1)}
    on.keydown.right.prevent={game.slide(grip, 1)}
  >
    <circle class="halo" r="6.2"/>
    if grip.part == :middle {
      <rect
        class="wood"
        x="-1.2"
        y="-3.4"
        width="2.4"
        height="6.8"
        rx="1.2"
        transform="rotate({lean(cut)})"
      />
    } else {
      <circle class="wood" r="4"/>
      <path class="arrows" d="M-1 -1.4L-2.5 0L-1 1.4M1 -1.4L2.5 0L1 1.4"/>
    }
  </g>
}

// How many degrees the cut leans to the right of upright.
fn lean(cut: Cut) -> F64 {
  (F64((cut.top - cut.bottom) * peg_gap) / F64(bottom_y)).atan() * 180.0 / math.pi
}
