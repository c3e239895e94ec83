// What's under the beach: the choice of a need, then the tools while cutting, then the picks as
// they're made, then the verdict.
import icons { Icon }
import ./art/figure { Portrait }
import ./choice { Choice }
import ./crowd { mood_on }
import ./dialogs
import ./game
import ./steps { take_step }
import ./words

pub view Controls() {
  <div class="controls" class.choosing={game.phase == :choosing}>
    match game.phase {
      :choosing => <Choice on.begin={take_step(() => game.begin_cutting())}/>
      :cutting => <Tools/>
      :taking(turn) => <Taking turn={turn}/>
      :divided | :reviewing => <Verdict/>
    }
  </div>
}

view Tools() {
  <div class="tools">
    <Tool label="Undo" icon={icons.undo_2} disabled={not game.can_undo} on.click={game.undo_cut()}/>
    <Tool label="Redo" icon={icons.redo_2} disabled={not game.can_redo} on.click={game.redo_cut()}/>
    <Tool label="Straighten the cuts" icon={icons.columns_3} on.click={game.straighten()}/>
    <Tool
      label="Hint"
      icon={icons.lightbulb}
      aria-pressed={game.shows_hint}
      on.click={game.toggle_hint()}
    />
  </div>
  <p class="advice" aria-live="polite">
    if game.shows_hint {
      {words.hint(game.stranding, game.best_division)}
    } else {
      {words.advice(game.stranding.whale, game.marks.stars(game.score))}
    }
  </p>

  <button class="primary" on.click={await ask_and_divide()}>
    <Icon name={icons.slice}/>"Cut, and let them choose"
  </button>
}

view Tool(label: Str, icon: icons.Drawing, ...button) {
  <button class="ghost icon" aria-label={label} data-tip={label} ...><Icon name={icon}/></button>
}

fn ask_and_divide() {
  // A drag would otherwise go on behind the question, and change what was asked about.
  if not game.settle_cuts() { return }

  if game.score < game.marks.fair {
    is_sure = await dialogs.ask(
      "Keep only {game.score}?",
      detail: "A fair share would be worth {game.marks.fair} to you, and a whale can't be cut twice.",
      accept: "Cut anyway",
      decline: "Keep trying",
    )
    if not is_sure { return }
  }

  game.divide()
}

view Taking(turn: Int) {
  neighbor = game.stranding.queue.get(turn) else return

  // This is where the verdict's words will be, so that a late or second click hits no button.
  <button id="go-on" class="skip" autofocus on.click={take_step(() => game.skip_picks())}>
    "Skip"<Icon name={icons.chevrons_right}/>
  </button>
  <p class="speech" role="status">
    <Portrait person={neighbor} mood={mood_on(turn)}/>
    <span>
      <b>{words.taking(game.stranding, game.division, turn)}</b>
      " “{words.remark(neighbor, game.division.is_slighted(turn))}”"
    </span>
  </p>
}

view Verdict() {
  live is_reviewing = game.phase == :reviewing
  live kept = game.stranding.score(game.year.division())

  <p class="verdict" role="status">
    if @is_reviewing {
      "These cuts would have left you {game.marks.best}. You kept {@kept}."
    } else {
      {words.verdict(@kept, game.marks, game.stranding.slighted(game.division))}
    }
  </p>
  if @kept < game.marks.best {
    <button on.click={game.toggle_review()}>
      if @is_reviewing { "Back to my cuts" } else { "See the best cuts" }
    </button>
  }
  if game.year.is_over() {
    <button id="go-on" class="primary" autofocus on.click={dialogs.open(:saga, from: :step)}>
      <Icon name={icons.scroll_text}/>"Hear your saga"
    </button>
  } else {
    <button id="go-on" class="primary" autofocus on.click={take_step(() => game.next_whale())}>
      "Next whale"<Icon name={icons.arrow_right}/>
    </button>
  }
}
