// Helpers that the tests share.
import ./cuts { Cut, Cuts }
import ./deal { YearNumber }
import ./people { Need }
import ./year { Plan, Year }

// Each pair is a cut's top peg and its bottom peg.
pub fn cuts_at(pegs: [(Int, Int)]) -> Cuts {
  Cuts.of(pegs.map(((top, bottom)) => Cut { top, bottom })) else panic("the cuts must be in order")
}

// A made-up best that no score reaches, which spares a test the search.
pub const out_of_reach: u16 = 999

// The best plan for the year 1000.
pub const plan_for_1000: Plan = [:lamps, :boat, :roof, :feast, :debt, :larder, :sledge]

// Takes the need that's suggested, if the choice is open.
pub fn accept_need(edit year: Year) { year.choose(year.suggested_need()) }

// A year whose first whales have been cut as they lie, with the needs that were suggested, and
// whose next is ready to cut.
pub fn played(number: YearNumber, whales: Int = 7, best: u16 = out_of_reach) -> Year {
  var year = Year(number)
  accept_need(edit year)
  for _ in 0..whales {
    year.divide(best)
    year.advance()
    accept_need(edit year)
  }

  year
}

// The needs of the first six whales, in a better order than the year 1000 deals.
pub const better_order: List<Need> = [:lamps, :boat, :roof, :feast, :larder, :debt]

// These are the best cuts for that order.
pub const cuts_for_650: List<List<(Int, Int)>> = [
  [(16, 9)],
  [(6, 13), (15, 14)],
  [(17, 3), (22, 6)],
  [(3, 7), (6, 12), (15, 13)],
  [(5, 6), (14, 7), (20, 9)],
  [(4, 3), (6, 7), (13, 8), (17, 13)],
  [(1, 10), (2, 15), (3, 21), (9, 22)],
]

// The year that those needs and cuts leave saved, which spares a test the playing of it.
pub fn year_of_650() -> Year {
  var year = Year(1000)
  for i, cuts in cuts_for_650 {
    if better_order.get(i) is some(need) { year.choose(need) }
    year.set_cuts(cuts_at(cuts))
    year.divide(u16(year.stranding().score(year.division())))
    year.advance()
  }

  year
}
