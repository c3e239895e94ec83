// The pictures of the three goods. Each has its own shape, so none relies on its color.
import ../rules/goods { Good, Tastes }

// One unit, about seven across and centered on the origin.
pub view Token(good: Good) {
  match good {
    :meat => <g class="meat">
      <path
        class="body"
        d="M-3.3 -.4C-3.4 -2.6 -1.2 -3.3 .8 -2.9C3 -2.5 3.8 -.8 3.3 1C2.8 2.9 .8 3.4 -.4 2.3C-1.3 1.5 -3.2 1.9 -3.3 -.4Z"
      />
      <path class="shine" d="M-1.9 -.7Q-1.2 -1.8 .2 -1.6"/>
      <circle class="marrow" cx="1.3" cy=".5" r=".8"/>
    </g>
    :blubber => <g class="blubber">
      <path
        class="body"
        d="M0 -3.7C1.3 -1.9 2.8 -.7 2.8 .9A2.8 2.6 0 0 1 -2.8 .9C-2.8 -.7 -1.3 -1.9 0 -3.7Z"
      />
      <path class="shine" d="M-1.5 .6Q-1.5 1.9 -.4 2.2"/>
    </g>
    :bone => <g class="bone" transform="rotate(-40)">
      <path
        class="body"
        d="M-1.7 -.8H1.7A1.25 1.25 0 1 1 3.4 0A1.25 1.25 0 1 1 1.7 .8H-1.7A1.25 1.25 0 1 1 -3.4 0A1.25 1.25 0 1 1 -1.7 -.8Z"
      />
    </g>
  }
}

// A token to set beside a number.
pub view GoodIcon(good: Good) {
  <svg class="good-icon" viewBox="-4.2 -4.2 8.4 8.4" role="img" aria-label={good.name}>
    <Token good={good}/>
  </svg>
}

// What one unit of each good is worth to someone.
pub view Likings(tastes: Tastes) {
  <span class="tastes">
    for good in Good.all {
      <span><GoodIcon good={good}/>"{tastes.liking(good)}"</span>
    }
  </span>
}
