// The years that have been played to their end. This is saved apart from the year in play.
import json { Json }
import ./deal { YearNumber }
import ./year { Year }

// What a finished year's saga said.
pub data Outcome is Json { kept: Int, possible: Int, stars: Int }

pub type Annals { pub readonly outcomes: Map<YearNumber, Outcome> }
  // No past year is ever lost, or has its total lowered.
  claim every method {
    every number, earlier in old @outcomes {
      @outcomes.get(number) is some(later) and later.kept >= earlier.kept
    }
  }

pub Annals is Json

pub fn Annals.new() -> Annals {
  claim result.outcomes.size == 0

  Annals { outcomes: Map() }
}

// Gives a finished year its line, unless it has one that's as good.
pub fn Annals.record(edit self, year: Year) {
  spec kept = year.log.sum(entry => entry.score())
  spec possible = year.log.sum(entry => Int(entry.best))
  spec stars = year.log.sum(entry => entry.stars())
  spec is_better = if old @outcomes.get(year.number) is some(earlier) {
    kept > earlier.kept or (kept == earlier.kept and stars > earlier.stars)
  }

  claim if year.log.size == 7 and is_better {
    @outcomes.get(year.number) is some(line)
      and line.kept == kept
      and line.possible == possible
      and line.stars == stars
  } else {
    identical(self, old self)
  }

  claim every other: YearNumber {
    other == year.number or @outcomes.get(other) == old @outcomes.get(other)
  }

  if not year.is_over() { return }
  outcome = Outcome { kept: year.total(), possible: year.possible(), stars: year.stars() }
  prove outcome.kept == kept and outcome.possible == possible and outcome.stars == stars
  if @outcomes.get(year.number) is some(earlier)
      and (earlier.kept, earlier.stars) >= (outcome.kept, outcome.stars) {
    return
  }

  @outcomes[year.number] = outcome
}

// Each past year once, in order of their numbers.
pub fn Annals.numbers(self) -> List<YearNumber> {
  claim is_permutation(result, @outcomes.keys())
  claim every i in 1..result.size { result[i - 1] <= result[i] }

  @outcomes.keys().sorted()
}
