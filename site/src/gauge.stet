// The score that the cuts would leave, measured against the three marks.
import ./art/tokens { GoodIcon }
import ./game
import ./rules/goods { Good }

pub view Gauge() {
  live leftover = game.division.portions[game.division.leftover]

  <div class="gauge">
    <div class="score">
      <output aria-label="Left for you">"{game.score}"</output>
      <div>
        <b>
          if game.phase == :reviewing { "was possible" } else { "left for you" }
        </b>
        <div class="haul">
          for good in Good.all {
            <span>"{@leftover.amount(good)}"<GoodIcon good={good}/></span>
          }
        </div>
      </div>
    </div>
    <ol class="marks">
      <Mark label="Fair share" from={0} to={game.marks.fair}/>
      <Mark label="Shrewd" from={game.marks.fair} to={game.marks.shrewd}/>
      <Mark label="Best possible" from={game.marks.shrewd} to={game.marks.best}/>
    </ol>
  </div>
}

// One stretch of the bar. Each is as long as the others, since the last points are the hardest won.
view Mark(label: Str, from: Int, to: Int) {
  live percent = if game.score >= to {
    100
  } else {
    max(game.score - from, 0) * 100 / max(to - from, 1)
  }

  <li class.reached={game.score >= to}>
    <div class="track"><div class="fill" style.width="{@percent}%"></div></div>
    <Star is_lit={game.score >= to}/>
    <span class="label">"{label} " <b>"{to}"</b></span>
  </li>
}

pub view Stars(count: Int) {
  <span class="stars" role="img" aria-label="{count} of 3 stars">
    for i in 0..3 { <Star is_lit={i < count}/> }
  </span>
}

view Star(is_lit: Bool) {
  <svg class="star" class.lit={is_lit} viewBox="-12 -12.5 24 24" aria-hidden="true">
    <path d="M0 -10.5L3.2 -4L10.3 -3L5.2 2L6.4 9.2L0 5.8L-6.4 9.2L-5.2 2L-10.3 -3L-3.2 -4Z"/>
  </svg>
}
