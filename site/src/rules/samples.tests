// Helpers that the tests share.
import ./cuts { Cut, Cuts }
import ./deal { YearNumber }
import ./year { Plan, Year }

// Each pair is a cut's top peg and its bottom peg.
pub fn cuts_at(pegs: [(Int, Int)]) -> Cuts {
  Cuts.of(pegs.map(((top, bottom)) => Cut { top, bottom })) else panic("the cuts must be in order")
}

// A made-up best that no score reaches, which spares a test the search.
pub const out_of_reach: u16 = 999

// The best plan for the year 1000.
pub const plan_for_1000: Plan = [:lamps, :boat, :roof, :feast, :debt, :larder, :sledge]

// Takes the need that's suggested, if the choice is open.
pub fn accept_need(edit year: Year) { year.choose(year.suggested_need()) }

// A year whose first whales have been cut as they lie, with the needs that were suggested, and
// whose next is ready to cut.
pub fn played(number: YearNumber, whales: Int = 7, best: u16 = out_of_reach) -> Year {
  var year = Year(number)
  accept_need(edit year)
  for _ in 0..whales {
    year.divide(best)
    year.advance()
    accept_need(edit year)
  }

  year
}
