// A year of seven strandings, which is one whole game. This is the value that the page saves.
import json { Json }
import ./cuts { Cuts, most_cuts }
import ./deal { Deal, YearNumber }
import ./division { Division }
import ./marks { Marks }
import ./people { Need, Neighbor }
import ./portions { split }
import ./stranding { Stranding }
import ./whales { Whale }

part proofs/year

// A whale that has been divided. `best` is the most that any cuts would have left the cutter.
pub data Entry is Json { stranding: Stranding, cuts: Cuts, best: u16 }
  where cuts.lines.size == stranding.queue.size

pub fn Entry.division(self) -> Division {
  claim result.portions == split(@stranding.whale.units(), @cuts)
  claim every turn, neighbor in @stranding.queue { result.pickers[turn] == neighbor.tastes }

  @stranding.divide(@cuts)
}

pub fn Entry.score(self) -> Int {
  // The record credits the cutter with the portion that nobody took, by that whale's need.
  claim any untaken, goods in @division().portions {
    not @division().picks.has(untaken) and result == @stranding.need.tastes.worth(goods)
  }

  @stranding.score(@division())
}

pub fn Entry.stars(self) -> Int {
  spec whole = @stranding.whale.worth_to(@stranding.need.tastes)
  spec fair = min(whole.ceil_div(@stranding.queue.size + 1), Int(@best))
  claim 0 <= result <= 3
  claim (result >= 1) == (@score() >= fair)
  claim (result >= 2) == (2 * @score() >= fair + @best)
  claim (result == 3) == (@score() >= @best)

  Marks(@stranding, @best).stars(@score())
}

// The order in which this whale leaves all of the year's neighbors.
fn Entry.queue_after(self, deal: Deal) -> List<Neighbor> {
  claim never panics
  claim terminates
  claim result.size == most_cuts

  @stranding.next_queue(@division()) + deal.queue[@stranding.queue.size..]
}

// A need for each whale, in their order. Seven that include every need have each just once.
pub type Plan = List<Need> where it.size == Whale.all.size and Need.all.all(need => it.has(need))

// `queue` has all of the year's neighbors. Those at the back only come for the bigger whales.
// `needs` starts with those that are fixed, one for each whale, and goes on with those that are
// left. A year that was saved before there was any choosing has a fixed need at the whale on the
// beach. `plan` has the need that's suggested for each whale, if the year was begun to try one.
pub type Year {
  pub readonly number: YearNumber,
  pub readonly needs: List<Need>,
  pub readonly queue: List<Neighbor>,
  pub readonly whale: Whale,
  pub readonly cuts: Cuts,
  pub readonly log: List<Entry>,
  pub readonly is_choosing: Bool = false,
  pub readonly plan: Plan? = none,
}
  claim @needs.size == Whale.all.size and @queue.size == most_cuts
  // allow(slow-guard): the queue has four people in it.
  claim every neighbor in @queue { @queue.count(it => it == neighbor) <= 1 }
  claim @cuts.lines.size == @whale.neighbors
  claim Int(@whale) <= @log.size <= Int(@whale) + 1
  // A saved year is tested against all of these as it's read, so it has to be one that could have
  // been played. It has each need once, and those that are left are in the order that its number
  // deals.
  claim every need in Need.all { @needs.has(need) }
  // allow(slow-guard): there are seven needs.
  claim every later in 0..@needs.size {
    every earlier in 0..later { @needs[earlier] != @needs[later] }
  }
  // allow(slow-guard): there are seven needs.
  claim every later in 0..@needs.size {
    every earlier in fixed_needs(@whale, @is_choosing)..later {
      Deal(@number).has_before(@needs[earlier], @needs[later])
    }
  }
  // Nothing is cut before the need is chosen, and the last need takes no choosing.
  claim if @is_choosing {
    @log.size == Int(@whale) and @cuts == Cuts.evenly(@whale.neighbors) and @whale != :blue
  }
  // The record has each whale in its turn, with the need that was fixed for it.
  claim every i, entry in @log {
    Int(entry.stranding.whale) == i and entry.stranding.need == @needs[i]
  }
  // The queue began as it was dealt, and each whale has had the one that the whale before it left.
  claim if @log.first() is some(entry) { entry.stranding.queue == [Deal(@number).queue[0]] }
  claim every i in 1..@log.size {
    @log[i].stranding.queue
      == @log[i - 1].queue_after(Deal(@number))[..@log[i].stranding.queue.size]
  }
  claim if @whale == :beluga {
    @queue == Deal(@number).queue
  } else {
    @queue == @log[Int(@whale) - 1].queue_after(Deal(@number))
  }
  // Nobody has kept more than was possible.
  claim every entry in @log { entry.score() <= entry.best }
  // A divided whale is shown with the cuts that were scored.
  claim if @log.get(Int(@whale)) is some(entry) { entry.cuts == @cuts }
  // No move changes the year's number or its plan, or rewrites a whale that has been divided.
  claim every method {
    @number == old @number and @plan == old @plan and @log.starts_with(old @log)
  }
  // Once cutting has begun at a whale, its choice is never reopened and its need never changes.
  claim every method {
    fixed_needs(@whale, @is_choosing) >= fixed_needs(old @whale, old @is_choosing)
      and every i in 0..fixed_needs(old @whale, old @is_choosing) { @needs[i] == (old @needs)[i] }
  }

pub Year is Json

// How many whales have a need that can't be changed.
fn fixed_needs(whale: Whale, is_choosing: Bool) -> Int {
  claim result == Whale.all.count(it => Int(it) < Int(whale) or (it == whale and not is_choosing))

  if is_choosing { Int(whale) } else { Int(whale) + 1 }
}

pub proof fn each_need_is_met_once(year: Year) {
  claim every later in 0..year.log.size {
    every earlier in 0..later {
      year.log[earlier].stranding.need != year.log[later].stranding.need
    }
  }

  claim if year.is_over() {
    every need: Need {
      any entry in year.log { entry.stranding.need == need }
    }
  }
}

pub fn Year.new(number: YearNumber, plan: Plan? = none) -> Year {
  claim result.number == number and result.whale == :beluga and result.log.is_empty()
  claim result.is_choosing and result.needs == Deal(number).needs and result.plan == plan

  Deal { queue, needs } = Deal(number)
  proof permutation_distinct(needs, Need.all, need => need)
  Year {
    number,
    needs,
    queue,
    whale: :beluga,
    cuts: Cuts.evenly(1),
    log: [],
    is_choosing: true,
    plan,
  }
}

// While the choice is open, this has the first need that's left.
pub fn Year.stranding(self) -> Stranding {
  claim result.whale == @whale and every turn, neighbor in result.queue { neighbor == @queue[turn] }
  claim result.need == @needs[Int(@whale)]
  claim result.has_nobody_twice()

  Stranding { whale: @whale, need: @needs[Int(@whale)], queue: @queue[..@whale.neighbors] }
}

pub fn Year.division(self) -> Division {
  claim result.portions == split(@whale.units(), @cuts)
  claim every turn in 0..@whale.neighbors { result.pickers[turn] == @queue[turn].tastes }

  @stranding().divide(@cuts)
}

pub fn Year.is_divided(self) -> Bool { @log.size > Int(@whale) }
pub fn Year.is_over(self) -> Bool { @log.size == Whale.all.size }
pub fn Year.total(self) -> Int { @log.sum(entry => entry.score()) }
pub fn Year.possible(self) -> Int { @log.sum(entry => Int(entry.best)) }
pub fn Year.stars(self) -> Int { @log.sum(entry => entry.stars()) }

// The needs that no whale has been given yet, in the order that the year deals them.
pub fn Year.needs_left(self) -> List<Need> {
  claim every need: Need {
    result.has(need)
      == ((every entry in @log { entry.stranding.need != need })
        and (@is_choosing or need != @stranding().need))
  }

  claim every later in 0..result.size {
    every earlier in 0..later { Deal(@number).has_before(result[earlier], result[later]) }
  }

  @needs[fixed_needs(@whale, @is_choosing)..]
}

// The plan stays as it was, so an earlier whale may have been given this need since.
pub fn Year.planned_need(self, whale: Whale) -> Need? {
  claim (result is none) == (@plan is none)
  claim if @plan is some(plan) { result == plan[Int(whale)] }

  @plan.map(plan => plan[Int(whale)])
}

// The need that's selected as a whale comes ashore.
pub fn Year.suggested_need(self) -> Need {
  claim never panics
  claim if not @is_choosing { result == @stranding().need }
  claim if @is_choosing and @plan is none { result == @needs_left()[0] }
  claim if @is_choosing and @plan is some(plan) {
    if @needs_left().has(plan[Int(@whale)]) {
      result == plan[Int(@whale)]
    } else {
      // Every need that's left and is dealt before this one is planned for a later whale.
      any at, need in @needs_left() {
        need == result and every earlier in @needs_left()[..at] {
          any later in Int(@whale) + 1..plan.size { plan[later] == earlier }
        }
      }
    }
  }

  // A player who has kept to the plan is led on by it, and the blue whale gets its last need.
  claim if @plan is some(plan) and (@is_choosing or @whale == :blue) {
    (any i in 0..Int(@whale) { @log[i].stranding.need != plan[i] }) or result == plan[Int(@whale)]
  }

  // No plan leads the player to a need that can't be chosen.
  claim if @is_choosing {
    every entry in @log { entry.stranding.need != result }
  }

  // Nor does it lead them to take a later whale's need.
  claim if @is_choosing and @plan is some(plan) {
    every later in Int(@whale) + 1..plan.size { plan[later] != result }
  }

  // A plan has no need twice.
  proof if @plan is some(plan) { pigeonhole(Need.all, need => need, plan) }
  plan = @plan else return @stranding().need
  if not @is_choosing { return @stranding().need }

  (left, planned, kept_for_later) = (@needs_left(), plan[Int(@whale)], plan[Int(@whale) + 1..])
  if left.has(planned) { return planned }

  proof if left.all(need => kept_for_later.has(need)) {
    pigeonhole(left, need => need, kept_for_later)
  }

  left.first_where(need => not kept_for_later.has(need))
    else panic("more needs are left than whales are to come")
}

// Fixes the need of the whale on the beach. Does nothing if it has one, or this one has been met.
pub fn Year.choose(edit self, need: Need) {
  spec is_met = any entry in old @log { entry.stranding.need == need }
  claim if old @is_choosing and not is_met {
    not @is_choosing and @stranding().need == need
  } else {
    identical(self, old self)
  }

  claim @whale == old @whale and @queue == old @queue and @cuts == old @cuts and @log == old @log

  at = @needs.find(need) else panic("a year has every need")
  if not @is_choosing or at < Int(@whale) { return }
  @needs.insert(Int(@whale), @needs.remove(at))
  @is_choosing = false
}

// Does nothing before the need is chosen, once the whale is divided, or if these cuts are for a
// different number of people.
pub fn Year.set_cuts(edit self, cuts: Cuts) {
  // Cutting changes nobody's tastes, nor their place in the queue, nor any earlier score.
  claim @stranding() == old @stranding() and @log == old @log
  claim @whale == old @whale and @queue == old @queue and @is_choosing == old @is_choosing
  claim @cuts
    == if @is_choosing or old @is_divided() or cuts.lines.size != @whale.neighbors {
      old @cuts
    } else {
      cuts
    }

  if not @is_choosing and not @is_divided() and cuts.lines.size == @whale.neighbors { @cuts = cuts }
}

// Lets the neighbors take their portions. A whale can only be divided once, and not before its need
// is chosen.
pub fn Year.divide(edit self, best: u16) {
  require @is_divided() or best >= @stranding().score(@division())

  // They pick by the same tastes that the cutter saw, from the same cuts.
  claim @stranding() == old @stranding() and @cuts == old @cuts
  claim @whale == old @whale and @queue == old @queue and @is_choosing == old @is_choosing
  claim @is_divided() == not @is_choosing
  claim if @is_choosing or old @is_divided() {
    @log == old @log
  } else {
    @log == old @log + [Entry { stranding: @stranding(), cuts: @cuts, best }]
  }

  if not @is_choosing and not @is_divided() {
    @log.push(Entry { stranding: @stranding(), cuts: @cuts, best })
  }
}

// The queue at the next stranding, if the cuts stay as they are.
pub fn Year.next_queue(self) -> List<Neighbor> {
  claim is_permutation(result, @queue)

  // Anyone who is slighted picks strictly earlier.
  claim every turn in 0..@whale.neighbors {
    if @division().is_slighted(turn) { result[..turn].has(@queue[turn]) }
  }

  claim if every turn in 0..@whale.neighbors { not @division().is_slighted(turn) } {
    result == @queue
  }

  // Those who haven't come yet stay at the back, in the order that they had.
  claim result[..@whale.neighbors] == @stranding().next_queue(@division())
  claim result[@whale.neighbors..] == @queue[@whale.neighbors..]

  @stranding().next_queue(@division()) + @queue[@whale.neighbors..]
}

// Goes on to the next whale, if there is one and this one has been divided.
pub fn Year.advance(edit self) {
  claim @log == old @log
  claim if old @is_divided() and not old @is_over() {
    Int(@whale) == Int(old @whale) + 1
      and @queue == old @next_queue()
      and @whale.neighbors >= old @whale.neighbors
      and @cuts == Cuts.evenly(@whale.neighbors)
      and not @is_divided()
      and @is_choosing == (@whale != :blue)
  } else {
    identical(self, old self)
  }

  // Everyone gets the turn that they were told they would.
  claim every turn, neighbor in old @stranding().queue {
    if old @is_divided() and old @stranding().next_turn(old @division(), turn) is some(promised) {
      @stranding().queue.get(promised) == neighbor
    }
  }

  if not @is_divided() { return }
  whale = @whale.next() else return

  // The record's last entry is this stranding, so it leaves the same queue.
  proof next_queue_is_on_record(self)
  self = Year {
    ..self,
    whale,
    queue: @next_queue(),
    cuts: Cuts.evenly(whale.neighbors),
    is_choosing: whale != :blue,
  }
}

proof fn next_queue_is_on_record(year: Year) {
  require year.is_divided()

  spec entry = year.log[Int(year.whale)]
  spec deal = Deal(year.number)
  claim year.next_queue() == entry.queue_after(deal)

  prove entry.stranding == year.stranding() and entry.cuts == year.cuts
  prove year.queue[year.whale.neighbors..] == deal.queue[year.whale.neighbors..]
}
