// The scenery: fells and farms behind the beach, and the sea in front of it.
import ../rules/whales { Whale }

// Each whale comes in its own season, which the style sheet paints.
pub view Shore(whale: Whale) {
  <g class="weather-{whale.name}" aria-hidden="true">
    <rect class="sky" x="-10" y="-60" width="260" height="50"/>
    <circle class="sun" cx="196" cy="-46" r="6"/>
    <path
      class="far-fells"
      d="M-10 -34L8 -46L18 -41L36 -55L56 -40L68 -45L88 -33L112 -42L126 -52L140 -52L158 -38L172 -43L196 -34L222 -50L236 -42L250 -47V-20H-10Z"
    />
    <path
      class="snow"
      d="M28 -48.8L36 -55L45 -48.3L40 -49.5L37 -46.5L33 -49.5ZM119 -47L126 -52H140L147 -46.6L140 -48L135 -45L130 -48.5L125 -46ZM215 -45.7L222 -50L230 -45.4L224 -46.4L221 -44Z"
    />
    <path class="hills" d="M-10 -31Q20 -40 52 -32T120 -32T186 -33T250 -33V-10H-10Z"/>
    for x in [6, 74, 152, 232] { <Farm x={x}/> }
    <path class="meadow" d="M-10 -24Q40 -28 100 -24T250 -25V-8H-10Z"/>
    <path class="sand" d="M-10 -14Q20 -18 60 -15T140 -15T250 -16V110H-10Z"/>
    <path class="wet-sand" d="M-10 96Q30 93 70 96T160 95T250 95V110H-10Z"/>
    <g class="surf">
      <path class="sea" d="M-40 100{"q7.5 -3 15 0t15 0".repeat(11)}V112H-40Z"/>
    </g>
  </g>
}

// A longhouse with a roof of turf.
view Farm(x: Int) {
  <g transform="translate({x} -29)">
    <path class="smoke" d="M2 -6q-2 -2 0 -4t0 -4"/>
    <path class="turf" d="M-8 0Q-7 -5.5 -2 -5.5H5Q10 -5.5 11 0Z"/>
    <path class="gable" d="M-5.5 0V-3L-2.5 -6.5L.5 -3V0Z"/>
    <rect class="door" x="-3.3" y="-2.6" width="1.6" height="2.6"/>
  </g>
}
