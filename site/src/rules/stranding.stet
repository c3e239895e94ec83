// One whale on the beach, and the people who have come for it.
import json { Json }
import ./cuts { Cuts }
import ./division { Division }
import ./goods { Good, Tastes }
import ./people { Need, Neighbor }
import ./portions { split }
import ./whales { Whale }

// `queue` has the neighbors in the order in which they pick.
pub data Stranding is Json { whale: Whale, need: Need, queue: List<Neighbor> }
  where queue.size == whale.neighbors

pub fn Stranding.pickers(self) -> List<Tastes> { @queue.map(neighbor => neighbor.tastes) }

pub fn Stranding.divide(self, cuts: Cuts) -> Division {
  require cuts.lines.size == @queue.size
  claim result.portions == split(@whale.units(), cuts)

  // Everyone picks in their place in the queue, by the tastes that they're known to have.
  claim result.pickers.size == @queue.size
  claim every turn, neighbor in @queue { result.pickers[turn] == neighbor.tastes }

  Division(split(@whale.units(), cuts), @pickers())
}

// What the leftover is worth to the cutter.
pub fn Stranding.score(self, division: Division) -> Int {
  claim any untaken, goods in division.portions {
    not division.picks.has(untaken) and result == @need.tastes.worth(goods)
  }

  @need.tastes.worth(division.portions[division.leftover])
}

pub fn Stranding.slighted(self, division: Division) -> List<Neighbor> {
  require division.picks.size == @queue.size
  claim every neighbor: Neighbor {
    result.has(neighbor)
      == any turn, queued in @queue { queued == neighbor and division.is_slighted(turn) }
  }

  var slighted = List<Neighbor>()
  for turn, neighbor in @queue {
    if division.is_slighted(turn) { slighted.push(neighbor) }
  }

  slighted
}
