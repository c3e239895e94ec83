// With hindsight, the `Plan` that would have offered a finished year the most.
import ./offer { Offer }
import ./people { Need }
import ./whales { Whale }
import ./year { Plan, Year }

// A need for one whale, and the best possible that it would give there.
pub data Match { need: Need, best: Int }

// What a plan would have offered, with a match for each whale, in their order.
pub type Appraisal = List<Match>

// `mine` is of the needs that the player met, and `best` is of the best plan.
pub data Appraisals { mine: Appraisal, best: Appraisal }

pub fn total(matches: [Match]) -> Int { matches.sum(it => it.best) }

// `offers` has a row for each whale, with what it would have offered for every need.
pub fn appraise(year: Year, offers: [List<Offer>]) -> Appraisals {
  require year.is_over() and offers.size == year.log.size
  require every i, row in offers {
    row.size == Need.all.size and every need in Need.all {
      row[Int(need)].stranding == year.log[i].stranding.with_need(need)
    }
  }

  claim is_appraisal_of(result.mine, year) and is_appraisal_of(result.best, year)
  claim every i, entry in year.log { result.mine[i].need == entry.stranding.need }

  // No order of the needs beats the best plan.
  claim every rival: List<Match> {
    if is_appraisal_of(rival, year) { rival.sum(it => it.best) <= result.best.sum(it => it.best) }
  }

  prove every rival: List<Match> {
    if is_appraisal_of(rival, year) { is_drawn_from(rival, offers, Need.all) }
  }

  mine = List.filled_by(offers.size, i => match_in(offers[i], year.log[i].stranding.need))
  Appraisals { mine, best: best_matches(offers, Need.all) }
}

// The same year afresh, to try the plan that was appraised.
pub fn year_to_try(year: Year, appraisal: Appraisal) -> Year {
  claim result.number == year.number and result.is_choosing and result.log.is_empty()
  claim every whale: Whale { result.planned_need(whale) == appraisal[Int(whale)].need }

  plan: Plan = appraisal.map(it => it.need)
  Year(year.number, plan: plan)
}

// Whether these give each whale a different need, with the best for the queue that it really had.
spec fn is_appraisal_of(matches: [Match], year: Year) -> Bool {
  matches.size == year.log.size and has_no_need_twice(matches) and every i, it in matches {
    any offer: Offer {
      offer.stranding == year.log[i].stranding.with_need(it.need) and offer.best == it.best
    }
  }
}

spec fn has_no_need_twice(matches: [Match]) -> Bool {
  every later in 0..matches.size {
    every earlier in 0..later { matches[earlier].need != matches[later].need }
  }
}

fn match_in(row: [Offer], need: Need) -> Match { Match { need, best: row[Int(need)].best } }

// Whether these take one offer from each row, each for a different one of the needs.
spec fn is_drawn_from(matches: [Match], offers: [List<Offer>], needs: [Need]) -> Bool {
  matches.size == offers.size and has_no_need_twice(matches) and every i, it in matches {
    needs.has(it.need) and offers[i].get(Int(it.need))?.best == it.best
  }
}

// Tries every order of the needs. Seven have only 5,040.
fn best_matches(offers: [List<Offer>], needs: [Need]) -> List<Match> {
  proved require needs.size == offers.size and every row in offers { row.size == Need.all.size }
  proved require every later in 0..needs.size {
    every earlier in 0..later { needs[earlier] != needs[later] }
  }

  claim is_drawn_from(result, offers, needs)
  claim every rival: List<Match> {
    if is_drawn_from(rival, offers, needs) { rival.sum(it => it.best) <= result.sum(it => it.best) }
  }

  decreases needs.size

  var best = List<Match>()
  for at, need in needs {
    invariant at == 0 or is_drawn_from(best, offers, needs)
    invariant every rival: List<Match> {
      if at > 0 and is_drawn_from(rival, offers, needs) and needs[..at].has(rival[0].need) {
        rival.sum(it => it.best) <= best.sum(it => it.best)
      }
    }

    others = needs[..at] + needs[at + 1..]
    tried = [match_in(offers[0], need)] + best_matches(offers[1..], others)
    prove is_drawn_from(tried, offers, needs)
    prove every rival: List<Match> {
      if is_drawn_from(rival, offers, needs) and rival[0].need == need {
        rival.sum(it => it.best) <= tried.sum(it => it.best)
      }
    } by {
      prove is_drawn_from(rival[1..], offers[1..], others)
      prove rival == [rival[0]] + rival[1..]
    }

    if at == 0 or total(tried) > total(best) { best = tried }
  }

  best
}
