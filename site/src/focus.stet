// Where the keyboard belongs at each step. steps.stet says when it's put there.
import ./choice
import ./game
import ./rope

// Gives the focus to the selected need, to the first stake or, once the whale is cut, to the button
// that goes on.
pub fn go_to_step() {
  match game.phase {
    :choosing => choice.focus_selected()
    :cutting => rope.focus_first_stake()
    else => Window.focus("go-on")
  }
}
