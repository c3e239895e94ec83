// A year of seven strandings, which is one whole game. This is the value that the page saves.
import json { Json }
import random
import ./cuts { Cuts, most_cuts }
import ./division { Division }
import ./marks { Marks }
import ./people { Need, Neighbor }
import ./stranding { Stranding }
import ./whales { Whale }

// The years of the Icelandic Commonwealth. The number decides the neighbors and the needs.
pub type YearNumber = Int where 930 <= it <= 1262, "Choose a year from 930 to 1262."

pub const first_year = 1000

// A whale that has been divided. `best` is the most that any cuts would have left the cutter.
pub data Entry is Json { stranding: Stranding, cuts: Cuts, best: u16 }
  where cuts.lines.size == stranding.queue.size

pub fn Entry.division(self) -> Division { @stranding.divide(@cuts) }
pub fn Entry.score(self) -> Int { @stranding.score(@division()) }
pub fn Entry.stars(self) -> Int { Marks(@stranding, @best).stars(@score()) }

// `queue` has all of the year's neighbors. Those at the back only come for the bigger whales.
pub type Year {
  pub readonly number: YearNumber,
  pub readonly needs: List<Need>,
  pub readonly queue: List<Neighbor>,
  pub readonly whale: Whale,
  pub readonly cuts: Cuts,
  pub readonly log: List<Entry>,
}
  claim @needs.size == Whale.all.size and @queue.size == most_cuts
  // allow(slow-guard): the queue has four people in it.
  claim every neighbor in @queue { @queue.count(it => it == neighbor) <= 1 }
  claim @cuts.lines.size == @whale.neighbors
  claim Int(@whale) <= @log.size <= Int(@whale) + 1
  // No move changes the year's number or its needs, or rewrites a whale that has been divided.
  claim every method {
    @number == old @number and @needs == old @needs and @log.starts_with(old @log)
  }

pub Year is Json

pub fn Year.new(number: YearNumber) -> Year {
  claim result.number == number and result.whale == :beluga and result.log.is_empty()

  var neighbors = Neighbor.all.list(), needs = Need.all.list()

  // The first year keeps the order of the tables, which starts with the plainest tastes.
  if number != first_year {
    var rng = random.new(number)
    rng.shuffle(edit neighbors)
    rng.shuffle(edit needs)
  }

  Year {
    number,
    needs,
    queue: neighbors[..most_cuts],
    whale: :beluga,
    cuts: Cuts.evenly(1),
    log: [],
  }
}

pub fn Year.stranding(self) -> Stranding {
  claim result.whale == @whale and every turn, neighbor in result.queue { neighbor == @queue[turn] }
  claim result.need == @needs[Int(@whale)]
  claim result.has_nobody_twice()

  Stranding { whale: @whale, need: @needs[Int(@whale)], queue: @queue[..@whale.neighbors] }
}

pub fn Year.division(self) -> Division { @stranding().divide(@cuts) }
pub fn Year.is_divided(self) -> Bool { @log.size > Int(@whale) }
pub fn Year.is_over(self) -> Bool { @log.size == Whale.all.size }
pub fn Year.total(self) -> Int { @log.sum(entry => entry.score()) }
pub fn Year.possible(self) -> Int { @log.sum(entry => Int(entry.best)) }
pub fn Year.stars(self) -> Int { @log.sum(entry => entry.stars()) }

// Does nothing once the whale is divided, or if these cuts are for a different number of people.
pub fn Year.set_cuts(edit self, cuts: Cuts) {
  // Cutting changes nobody's tastes, nor their place in the queue, nor any earlier score.
  claim @stranding() == old @stranding() and @log == old @log
  claim @whale == old @whale and @queue == old @queue
  claim @cuts
    == if old @is_divided() or cuts.lines.size != @whale.neighbors { old @cuts } else { cuts }

  if not @is_divided() and cuts.lines.size == @whale.neighbors { @cuts = cuts }
}

// Lets the neighbors take their portions. A whale can only be divided once.
pub fn Year.divide(edit self, best: u16) {
  // They pick by the same tastes that the cutter saw, from the same cuts.
  claim @stranding() == old @stranding() and @cuts == old @cuts and @is_divided()
  claim @whale == old @whale and @queue == old @queue
  claim if old @is_divided() {
    @log == old @log
  } else {
    @log == old @log + [Entry { stranding: @stranding(), cuts: @cuts, best }]
  }

  if not @is_divided() {
    @log.push(Entry { stranding: @stranding(), cuts: @cuts, best })
  }
}

// The queue at the next stranding, if the cuts stay as they are.
pub fn Year.next_queue(self) -> List<Neighbor> {
  claim is_permutation(result, @queue)

  // Anyone who is slighted picks strictly earlier.
  claim every turn in 0..@whale.neighbors {
    if @division().is_slighted(turn) { result[..turn].has(@queue[turn]) }
  }

  claim if every turn in 0..@whale.neighbors { not @division().is_slighted(turn) } {
    result == @queue
  }

  // Those who haven't come yet stay at the back, in the order that they had.
  claim result == @stranding().next_queue(@division()) + @queue[@whale.neighbors..]

  @stranding().next_queue(@division()) + @queue[@whale.neighbors..]
}

// Goes on to the next whale, if there is one and this one has been divided.
pub fn Year.advance(edit self) {
  claim @log == old @log
  claim if old @is_divided() and not old @is_over() {
    Int(@whale) == Int(old @whale) + 1
      and @queue == old @next_queue()
      and @whale.neighbors >= old @whale.neighbors
      and @cuts == Cuts.evenly(@whale.neighbors)
      and not @is_divided()
  } else {
    identical(self, old self)
  }

  // Everyone gets the turn that they were told they would.
  claim every turn, neighbor in old @stranding().queue {
    if old @is_divided() and old @stranding().next_turn(old @division(), turn) is some(promised) {
      @stranding().queue.get(promised) == neighbor
    }
  }

  if not @is_divided() { return }
  whale = @whale.next() else return
  self = Year { ..self, whale, queue: @next_queue(), cuts: Cuts.evenly(whale.neighbors) }
}
