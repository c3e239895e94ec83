// The bar along the top, with the stars won at each whale and the year's total.
import icons { Icon }
import ./dialogs
import ./game
import ./gauge { Stars }
import ./rules/whales { Whale }

pub view Masthead() {
  <header class="masthead">
    <h1>"The Cutter Chooses Last"</h1>
    <ol class="progress" aria-label="The year's whales">
      for whale in Whale.all {
        <li aria-current={whale == game.year.whale}>
          <span>{whale.title}</span>
          <Stars count={game.year.log.get(Int(whale))?.stars() else 0}/>
        </li>
      }
    </ol>
    <nav>
      <button on.click={dialogs.open(:saga, from: :bar)}>
        <Icon name={icons.scroll_text}/>
        <span class="tally">"Year {game.year.number} · {game.year.total()} kept"</span>
      </button>
      <button
        class="icon"
        aria-label="How to play"
        data-tip="How to play"
        on.click={dialogs.open(:help, from: :bar)}
      >
        <Icon name={icons.circle_help}/>
      </button>
    </nav>
  </header>
}
