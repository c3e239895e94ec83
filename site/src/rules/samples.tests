// Helpers that the tests share.
import ./cuts { Cut, Cuts }

// Each pair is a cut's top peg and its bottom peg.
pub fn cuts_at(pegs: [(Int, Int)]) -> Cuts {
  Cuts.of(pegs.map(((top, bottom)) => Cut { top, bottom })) else panic("the cuts must be in order")
}
