// Keeps the keyboard at the step that the game has come to.
import ./choice
import ./game { Phase }
import ./presses
import ./rope
import ./rules/deal { YearNumber }
import ./rules/whales { Whale }

data Step { year: YearNumber, whale: Whale, phase: Phase }

live step = Step { year: game.year.number, whale: game.year.whale, phase: game.phase }
var step_behind_dialog: Step? = none

// Gives the focus to the selected need, to the first stake or, once the whale is cut, to the button
// that goes on.
pub fn next_step() {
  @step_behind_dialog = none
  presses.drop_second_click()
  match game.phase {
    :choosing => choice.focus_selected()
    :cutting => rope.focus_first_stake()
    else => Window.focus("go-on")
  }
}

// A dialog gives the focus back to what had it, which is gone if the game has moved on meanwhile.
// So one that's opened from a step calls these two.
pub fn before_dialog() { @step_behind_dialog = @step }

pub fn after_dialog() {
  if @step_behind_dialog.take() is some(earlier) and earlier != @step { next_step() }
}
