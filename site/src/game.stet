// The state of the game, and the moves that change it.
import storage
import extra/undo
import ./grip { Grip }
import ./notice
import ./past
import ./rules/best_cuts { best_cuts }
import ./rules/cuts { Cuts }
import ./rules/deal { first_year }
import ./rules/marks { Marks }
import ./rules/offer { Offer, offers_at }
import ./rules/outlook { whales_ahead }
import ./rules/people { Need }
import ./rules/year { Year }

// While `reviewing`, the whale has been divided, and the best cuts are shown in place of the
// player's.
pub type Phase = choosing | cutting | taking(turn: Int) | divided | reviewing

// A drag is kept apart from the year until it ends, so one that's interrupted changes nothing.
data Drag { pointer: Int, grip: Grip, start_x: F64, pegs: Int = 0 }

const time_to_pick = 1.7s

live saved = storage.slot("year", Year(first_year), on.outside_change: drop_everything())
var selection: Need? = none
var accepted: Offer? = none
var drag: Drag? = none
var wants_hint = false
var history = undo.History<Cuts>.new()

// The year records a division at once, so this only says how the page is showing it.
var aftermath = Phase.divided

pub live year = @saved.value
live is_lost = notice.is_lost(@saved)

pub live phase: Phase = if @year.is_choosing {
  :choosing
} else if @year.is_divided() {
  @aftermath
} else {
  :cutting
}

pub live stranding = @year.stranding()
pub live held: Grip? = @drag?.grip

pub live cuts = match (@phase, @drag) {
  (:reviewing, _) => @best
  (:cutting, some(drag)) => drag.grip.slid(@year.cuts, drag.pegs)
  else => @year.cuts
}

pub live division = @stranding.divide(@cuts)
pub live score = @stranding.score(@division)

pub live offers: List<Offer> = if @year.is_choosing {
  offers_at(@stranding, @year.needs_left())
} else {
  []
}

pub live selected = @selection else @year.suggested_need()

// The search only runs again when there's a new stranding, and not if it was just run for an offer.
pub live best = if @accepted is some(offer) and offer.stranding == @stranding {
  offer.cuts
} else {
  best_cuts(@stranding)
}

pub live best_division = @stranding.divide(@best)
pub live marks = Marks(@stranding, @stranding.score(@best_division))
pub live shows_hint = @wants_hint and @phase == :cutting

// A drag counts here. The best cuts don't, since a whale that's divided takes no others.
pub live ahead = {
  var as_laid = copy @year
  as_laid.set_cuts(@cuts)
  whales_ahead(as_laid)
}

pub live can_undo = @history.can_undo()
pub live can_redo = @history.can_redo()

// How many of the neighbors have carried their portions off the beach.
pub live taken = match @phase {
  :choosing | :cutting | :reviewing => 0
  :taking(turn) => turn + 1
  :divided => @stranding.queue.size
}

task look_after_saves {
  restart on @year, @is_lost, past.is_lost

  // These come first, since a new line writes over past years that can't be read.
  notice.report(:year, @is_lost)
  notice.report(:past_years, past.is_lost)

  // A finished year gets its line, whether it was just cut, saved earlier or played in another tab.
  past.keep(@year)
}

// A move is dropped if another tab has played on unheard, since it was meant for what's shown here.
// Returns whether it was made.
fn play(move: pure fn(edit Year)) -> ignorable Bool {
  seen = copy @year
  @saved.change(it => {
    is_current = it == seen
    if is_current { move(edit it) }
    is_current
  })
}

// Forgets whatever was under way, when the whale on the beach may no longer be the same one.
fn drop_everything() {
  divide.stop()
  @selection = none
  @wants_hint = false
  @drag = none
  @history.clear()
  @aftermath = :divided
}

pub fn select(need: Need) { @selection = need }

pub fn begin_cutting() {
  need = copy @selected
  @accepted = @offers.first_where(offer => offer.stranding.need == need)
  play(it => it.choose(need))
}

pub fn start_drag(pointer: Int, x: F64, y: F64) {
  if @phase != :cutting or @drag is not none { return }
  @drag = grip.grip_at(@cuts, x, y).map(found => Drag { pointer, grip: found, start_x: x })
}

pub fn move_drag(pointer: Int, x: F64) {
  if edit @drag is some(drag) and drag.pointer == pointer {
    drag.pegs = grip.pegs_in(x - drag.start_x)
  }
}

pub fn end_drag(pointer: Int) {
  if @drag?.pointer == pointer { settle_cuts() }
}

// Ends any drag where it is. Returns false if another tab has played on unheard.
pub fn settle_cuts() -> ignorable Bool { lay_cuts(copy @cuts) }

pub fn cancel_drag() { @drag = none }

pub fn slide(by: Grip, pegs: Int) {
  if @drag is none { lay_cuts(by.slid(@cuts, pegs)) }
}

pub fn straighten() { lay_cuts(Cuts.evenly(@stranding.whale.neighbors)) }

// Puts the cuts in place, as one step that can be undone. Returns false if the move was dropped.
fn lay_cuts(laid: Cuts) -> ignorable Bool {
  @drag = none
  if @phase != :cutting or laid == @year.cuts { return true }
  @history.record(@year.cuts)
  play(it => it.set_cuts(laid))
}

pub fn undo_cut() {
  @drag = none
  var earlier = copy @year.cuts
  if @history.undo(edit earlier) { play(it => it.set_cuts(earlier)) }
}

pub fn redo_cut() {
  @drag = none
  var later = copy @year.cuts
  if @history.redo(edit later) { play(it => it.set_cuts(later)) }
}

// Makes the cuts that are on the screen, and shows the neighbors picking one at a time.
pub action divide() {
  skip if running

  // This is one move, so that it can't go on to divide a whale that another tab has brought ashore.
  (laid, best_score) = (copy @cuts, u16(@marks.best))
  @drag = none
  @history.clear()
  is_made = play(it => {
    it.set_cuts(laid)
    it.divide(best_score)
  })

  if not is_made { return }
  for turn in 0..@stranding.queue.size {
    @aftermath = :taking(turn)
    await sleep(time_to_pick)
  }

  @aftermath = :divided
}

// The division is on record before the first pick is shown, so there's only the wait to end.
pub fn skip_picks() {
  divide.stop()
  @aftermath = :divided
}

pub fn toggle_hint() {
  if @phase == :cutting { @wants_hint = not @wants_hint }
}

pub fn toggle_review() {
  @aftermath = if @aftermath == :reviewing { :divided } else { :reviewing }
}

pub fn next_whale() {
  drop_everything()
  play(it => it.advance())
}

// Returns false if another tab has played on unheard, in which case its year is kept.
pub fn begin_year(fresh: Year) -> Bool {
  drop_everything()
  ended = copy @year
  is_begun = play(it => it = copy fresh)

  // If storage was too full for the last year's line, there's room now that the year has gone.
  past.keep(ended)
  is_begun
}
