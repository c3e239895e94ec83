// The three scores to aim for at a stranding, each of which earns a star.
import ./cuts { Cuts }
import ./stranding { Stranding }

pub data Marks { fair: Int, shrewd: Int, best: Int }

// A fair share is what the neighbors expect for themselves, and shrewd is halfway from there to
// the best possible.
pub fn Marks.new(stranding: Stranding, best: Int) -> Marks {
  claim result.fair <= result.shrewd <= result.best and result.best == best
  claim (result.shrewd - result.fair) - (best - result.shrewd) is 0 | 1

  // A fair share is an even part of the whole whale, rounded up, unless that's out of reach.
  spec whole = stranding.whale.worth_to(stranding.need.tastes)
  claim result.fair == min(whole.ceil_div(stranding.queue.size + 1), best)

  division = stranding.divide(Cuts.evenly(stranding.whale.neighbors))
  fair = min(division.fair_share(stranding.need.tastes), best)
  Marks { fair, shrewd: (fair + best).ceil_div(2), best }
}

pub fn Marks.stars(self, score: Int) -> Int {
  claim 0 <= result <= 3
  claim if @fair <= @shrewd <= @best {
    (result >= 1) == (score >= @fair)
      and (result >= 2) == (score >= @shrewd)
      and (result == 3) == (score >= @best)
  }

  [@fair, @shrewd, @best].count(mark => score >= mark)
}

test "each mark that's reached earns a star" {
  // This whale has 23 meat, 23 blubber and 10 bone, which are worth 181 to someone with dry lamps.
  marks = Marks(Stranding { whale: :beluga, need: :lamps, queue: [:gunnhild] }, 140)
  expect marks == Marks { fair: 91, shrewd: 116, best: 140 }
  expect [90, 91, 115, 116, 139, 140].map(score => marks.stars(score)) == [0, 1, 1, 2, 2, 3]
}
