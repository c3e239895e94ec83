// The one way for a button to take the game a step on. It looks after the focus and stray clicks,
// so that no caller has to. dialogs.stet does the same for dialogs and questions.
import ./dialogs
import ./focus
import ./presses

// Makes the move, gives the focus to what it brings, and drops clicks until that has been seen.
pub fn take_step(move: fn()) {
  move()
  presses.note_change(is_new_step: true)
  if dialogs.shown is none { focus.go_to_step() }
}

// Brings the player back to the game's step, when what had the focus has gone. There's no wait.
pub fn resume() {
  presses.note_change(is_new_step: false)
  focus.go_to_step()
}
