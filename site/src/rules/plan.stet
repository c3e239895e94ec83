// With hindsight, the order of the needs that would have offered a finished year the most.
import ./offer { Offer }
import ./people { Need }
import ./whales { Whale }
import ./year { Year }

// A need for one whale, and the best possible that it would give there.
pub data Match { need: Need, best: Int }

// Each has a match for each whale, in their order.
pub data Plans { mine: List<Match>, best: List<Match> }

pub fn total(plan: [Match]) -> Int { plan.sum(it => it.best) }

// `offers` has a row for each whale, with what it would have offered for every need.
pub fn plans_for(year: Year, offers: [List<Offer>]) -> Plans {
  require year.is_over() and offers.size == year.log.size
  require every i, row in offers {
    row.size == Need.all.size and every need in Need.all {
      row[Int(need)].stranding == year.log[i].stranding.with_need(need)
    }
  }

  claim is_plan_for(result.mine, year) and is_plan_for(result.best, year)
  claim every i, entry in year.log { result.mine[i].need == entry.stranding.need }

  // No order of the needs beats the best plan.
  claim every rival: List<Match> {
    if is_plan_for(rival, year) { rival.sum(it => it.best) <= result.best.sum(it => it.best) }
  }

  prove every rival: List<Match> {
    if is_plan_for(rival, year) { is_drawn_from(rival, offers, Need.all) }
  }

  mine = List.filled_by(offers.size, i => match_in(offers[i], year.log[i].stranding.need))
  Plans { mine, best: best_matches(offers, Need.all) }
}

// The same year afresh, with this plan to try.
pub fn year_to_try(year: Year, plan: [Match]) -> Year {
  claim result.number == year.number and result.is_choosing and result.log.is_empty()
  claim every whale: Whale { result.planned_need(whale) == plan[Int(whale)].need }

  Year(year.number, plan: plan.map(it => it.need))
}

// Whether this gives each whale a different need, with the best for the queue that it really had.
spec fn is_plan_for(plan: [Match], year: Year) -> Bool {
  plan.size == year.log.size and has_no_need_twice(plan) and every i, it in plan {
    any offer: Offer {
      offer.stranding == year.log[i].stranding.with_need(it.need) and offer.best == it.best
    }
  }
}

spec fn has_no_need_twice(plan: [Match]) -> Bool {
  every later in 0..plan.size {
    every earlier in 0..later { plan[earlier].need != plan[later].need }
  }
}

fn match_in(row: [Offer], need: Need) -> Match { Match { need, best: row[Int(need)].best } }

// Whether this takes one offer from each row, each for a different one of these needs.
spec fn is_drawn_from(plan: [Match], offers: [List<Offer>], needs: [Need]) -> Bool {
  plan.size == offers.size and has_no_need_twice(plan) and every i, it in plan {
    needs.has(it.need) and offers[i].get(Int(it.need))?.best == it.best
  }
}

// Tries every order of the needs. Seven have only 5,040.
fn best_matches(offers: [List<Offer>], needs: [Need]) -> List<Match> {
  proved require needs.size == offers.size and every row in offers { row.size == Need.all.size }
  proved require every later in 0..needs.size {
    every earlier in 0..later { needs[earlier] != needs[later] }
  }

  claim is_drawn_from(result, offers, needs)
  claim every rival: List<Match> {
    if is_drawn_from(rival, offers, needs) { rival.sum(it => it.best) <= result.sum(it => it.best) }
  }

  decreases needs.size

  var best = List<Match>()
  for at, need in needs {
    invariant at == 0 or is_drawn_from(best, offers, needs)
    invariant every rival: List<Match> {
      if at > 0 and is_drawn_from(rival, offers, needs) and needs[..at].has(rival[0].need) {
        rival.sum(it => it.best) <= best.sum(it => it.best)
      }
    }

    others = needs[..at] + needs[at + 1..]
    plan = [match_in(offers[0], need)] + best_matches(offers[1..], others)
    prove is_drawn_from(plan, offers, needs)
    prove every rival: List<Match> {
      if is_drawn_from(rival, offers, needs) and rival[0].need == need {
        rival.sum(it => it.best) <= plan.sum(it => it.best)
      }
    } by {
      prove is_drawn_from(rival[1..], offers[1..], others)
      prove rival == [rival[0]] + rival[1..]
    }

    if at == 0 or total(plan) > total(best) { best = plan }
  }

  best
}
