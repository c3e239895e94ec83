// What a year's number decides, for whoever plays it.
import random
import ./cuts { most_cuts }
import ./people { Need, Neighbor }

// The years of the Icelandic Commonwealth.
pub type YearNumber = Int where 930 <= it <= 1262, "Choose a year from 930 to 1262."

pub const first_year = 1000

// The year's neighbors in the order in which they first come, and the needs in the order in which
// they're offered.
pub data Deal { queue: List<Neighbor>, needs: List<Need> } where queue.size == most_cuts

pub fn Deal.new(number: YearNumber) -> Deal {
  claim is_permutation(result.needs, Need.all)
  claim every neighbor in result.queue { result.queue.count(it => it == neighbor) <= 1 }

  var neighbors = Neighbor.all.list(), needs = Need.all.list()

  // The first year keeps the order of the tables, which starts with the plainest tastes.
  if number != first_year {
    var rng = random.new(number)
    rng.shuffle(edit neighbors)
    rng.shuffle(edit needs)
  }

  prove every neighbor: Neighbor { Neighbor.all.count(it => it == neighbor) <= 1 }
  prove every neighbor: Neighbor { neighbors.count(it => it == neighbor) <= 1 }
  prove neighbors == neighbors[..most_cuts] + neighbors[most_cuts..]
  Deal { queue: neighbors[..most_cuts], needs }
}

// Whether the first of these needs is dealt before the second.
pub fn Deal.has_before(self, first: Need, second: Need) -> Bool {
  claim result == any at, need in @needs {
    need == first and not @needs[..at + 1].has(second) and @needs.has(second)
  }

  @needs.find(first) is some(earlier) and @needs.find(second) is some(later) and earlier < later
}
