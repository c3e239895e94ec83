// One whale on the beach, and the people who have come for it.
import json { Json }
import ./cuts { Cuts }
import ./division { Division }
import ./goods { Tastes, worths_add_up }
import ./people { Need, Neighbor }
import ./portions { split }
import ./queue { slighted_first }
import ./whales { Whale }

// `queue` has the neighbors in the order in which they pick.
pub data Stranding is Json { whale: Whale, need: Need, queue: List<Neighbor> }
  where queue.size == whale.neighbors

// A year only makes such strandings.
pub spec fn Stranding.has_nobody_twice(self) -> Bool {
  every later in 0..@queue.size {
    every earlier in 0..later { @queue[earlier] != @queue[later] }
  }
}

// The same whale and the same queue, had the cutter wanted something else.
pub fn Stranding.with_need(self, need: Need) -> Stranding {
  claim result.whale == @whale and result.need == need and result.queue == @queue

  Stranding { ..self, need }
}

pub fn Stranding.pickers(self) -> List<Tastes> { @queue.map(neighbor => neighbor.tastes) }

pub fn Stranding.divide(self, cuts: Cuts) -> Division {
  require cuts.lines.size == @queue.size
  claim result.portions == split(@whale.units(), cuts)

  // Everyone picks in their place in the queue, by the tastes that they're known to have.
  claim result.pickers.size == @queue.size
  claim every turn, neighbor in @queue { result.pickers[turn] == neighbor.tastes }

  // No way of cutting changes what the whole is worth to anyone, and so nor what a fair share is.
  claim every tastes: Tastes {
    result.portions.sum(portion => tastes.worth(portion)) == @whale.worth_to(tastes)
  }

  spec portions = split(@whale.units(), cuts)
  prove every tastes: Tastes {
    portions.sum(portion => tastes.worth(portion)) == @whale.worth_to(tastes)
  } by {
    worths_add_up(portions, tastes)
  }

  Division(split(@whale.units(), cuts), @pickers())
}

// What the leftover is worth to the cutter.
pub fn Stranding.score(self, division: Division) -> Int {
  claim any untaken, goods in division.portions {
    not division.picks.has(untaken) and result == @need.tastes.worth(goods)
  }

  @need.tastes.worth(division.portions[division.leftover])
}

pub fn Stranding.slighted(self, division: Division) -> List<Neighbor> {
  require division.picks.size == @queue.size
  claim never panics
  claim every neighbor: Neighbor {
    result.has(neighbor)
      == any turn, queued in @queue { queued == neighbor and division.is_slighted(turn) }
  }

  var slighted = List<Neighbor>()
  for turn, neighbor in @queue {
    if division.is_slighted(turn) { slighted.push(neighbor) }
  }

  slighted
}

// The order in which these same neighbors pick at the next whale.
pub fn Stranding.next_queue(self, division: Division) -> List<Neighbor> {
  require division.picks.size == @queue.size
  spec slighted = @slighted(division)
  claim is_permutation(result, @queue)

  // The slighted move to the front. They keep their order, and so do the rest.
  claim result == @queue.filter(it => slighted.has(it)) + @queue.filter(it => not slighted.has(it))

  // Anyone who is slighted picks strictly earlier.
  claim every turn, neighbor in @queue {
    if @has_nobody_twice() and division.is_slighted(turn) { result[..turn].has(neighbor) }
  }

  claim if every turn in 0..@queue.size { not division.is_slighted(turn) } { result == @queue }

  slighted_first(@queue, @slighted(division))
}

// When the neighbor who has this turn will pick next time. It's none at the year's last whale.
pub fn Stranding.next_turn(self, division: Division, turn: Int) -> Int? {
  require division.picks.size == @queue.size, 0 <= turn < @queue.size
  claim (result is none) == (@whale == :blue)
  claim if result is some(next) {
    0 <= next < @queue.size
      and @next_queue(division)[next] == @queue[turn]
      and if @has_nobody_twice() and division.is_slighted(turn) { next < turn }
  }

  if @whale.next() is none { return none }
  @next_queue(division).find(@queue[turn]) else panic("nobody leaves the queue")
}
