// The one way to open a dialog or to ask a question. To add a dialog, give it a `Kind`, put its
// content in a `Frame`, and draw it from app.stet.
import icons { Icon }
import widgets/dialog
import ./game { Phase }
import ./presses
import ./rules/deal { YearNumber }
import ./rules/whales { Whale }
import ./steps

pub type Kind = saga | help

// A dialog gives the focus back to what had it. The bar along the top is always there to take it,
// but a step's own controls are gone if the game has moved on meanwhile.
pub type Opener = step | bar

data Step { year: YearNumber, whale: Whale, phase: Phase }

live step = Step { year: game.year.number, whale: game.year.whale, phase: game.phase }

pub var shown: Kind? = none
var opened_at: Step? = none

pub fn open(kind: Kind, from: Opener) {
  @shown = kind
  @opened_at = if from == :step { @step } else { none }
}

pub fn close() {
  @shown = none
  if @opened_at.take() is some(earlier) { resume_if_past(earlier) }
}

// Whether the player agrees, and the year is still the one that they were asked about, since
// another tab may play on while the question is open. With `is_step`, clicks wait until it's seen.
pub fn ask(
  question: Str,
  detail: Str = "",
  accept: Str? = none,
  decline: Str? = none,
  is_destructive: Bool = false,
  is_step: Bool = false,
) -> Bool {
  (asked_about, asked_at) = (copy game.year, copy @step)
  if is_step { presses.note_change(is_new_step: true) }
  is_sure = await dialog.confirm(
    question,
    detail: detail,
    accept: accept,
    decline: decline,
    is_destructive: is_destructive,
  )

  // A question that was asked in a dialog gives the focus back to that.
  if @shown is none { resume_if_past(asked_at) }
  is_sure and game.year == asked_about
}

fn resume_if_past(earlier: Step) {
  if earlier != @step { steps.resume() }
}

pub view Frame(title: Str, children: view(), ...dialog) {
  <dialog.Dialog on.close={close()} ...>
    <header>
      <h2>{title}</h2>
      <button class="ghost icon" aria-label="Close" on.click={close()}>
        <Icon name={icons.x}/>
      </button>
    </header>
    children()
  </dialog.Dialog>
}
