// The state of the game, and the moves that change it.
import extra/undo
import ./grip { Grip }
import ./rules/best_cuts { best_cuts }
import ./rules/cuts { Cuts }
import ./rules/marks { Marks }
import ./rules/year { Year, first_year }

// A drag is kept apart from the year until it ends, so one that's interrupted changes nothing.
data Drag { pointer: Int, grip: Grip, start_x: F64, pegs: Int = 0 }

pub var year = Year(first_year)
var drag: Drag? = none
var history = undo.History<Cuts>.new()

pub live stranding = @year.stranding()
pub live held: Grip? = @drag?.grip
pub live cuts = if @drag is some(drag) { drag.grip.slid(@year.cuts, drag.pegs) } else { @year.cuts }
pub live division = @stranding.divide(@cuts)
pub live score = @stranding.score(@division)

// The search only runs again when there's a new stranding.
live best = best_cuts(@stranding)
pub live marks = Marks(@stranding, @stranding.score(@stranding.divide(@best)))

pub live can_undo = @history.can_undo()
pub live can_redo = @history.can_redo()

pub fn start_drag(pointer: Int, x: F64, y: F64) {
  if @drag is not none { return }
  @drag = grip.grip_at(@cuts, x, y).map(found => Drag { pointer, grip: found, start_x: x })
}

pub fn move_drag(pointer: Int, x: F64) {
  if edit @drag is some(drag) and drag.pointer == pointer {
    drag.pegs = grip.pegs_in(x - drag.start_x)
  }
}

pub fn end_drag(pointer: Int) {
  if @drag?.pointer == pointer { lay_cuts(copy @cuts) }
}

pub fn cancel_drag() { @drag = none }

pub fn slide(by: Grip, pegs: Int) {
  if @drag is none { lay_cuts(by.slid(@cuts, pegs)) }
}

pub fn straighten() { lay_cuts(Cuts.evenly(@stranding.whale.neighbors)) }

// Puts the cuts in place, as one step that can be undone.
fn lay_cuts(laid: Cuts) {
  @drag = none
  if laid == @year.cuts { return }
  @history.record(@year.cuts)
  @year.set_cuts(laid)
}

pub fn undo_cut() {
  @drag = none
  var earlier = copy @year.cuts
  if @history.undo(edit earlier) { @year.set_cuts(earlier) }
}

pub fn redo_cut() {
  @drag = none
  var later = copy @year.cuts
  if @history.redo(edit later) { @year.set_cuts(later) }
}
