import ./offer { offers_at }
import ./samples { played }

fn hindsight(year: Year) -> List<List<Offer>> {
  year.log.map(entry => offers_at(entry.stranding, Need.all))
}

test "the year 1000, cut as it lies, could have offered 653 in place of 637" {
  set_time_limit(120s)
  year = played(1000)
  Appraisals { mine, best } = appraise(year, hindsight(year))
  expect mine.map(it => it.need) == Need.all and (total(mine), total(best)) == (637, 653)
  told = best.map(it => "{it.need.name} {it.best}").join(", ")
  expect ["larder 88, debt 72", "debt 75, larder 85"].any(
    middle => told == "lamps 143, boat 84, roof 89, feast 107, {middle}, sledge 70"
  )
}

// Another way to the same total: the most that each set of needs could give the first whales.
fn best_total_by_sets(offers: [List<Offer>]) -> Int {
  var most = List.filled(128, 0)
  for set in 1..128 {
    members = [0, 1, 2, 3, 4, 5, 6].filter(need => ((set >> need) & 1) == 1)
    for need in members {
      most[set] = max(most[set], most[set - (1 << need)] + offers[members.size - 1][need].best)
    }
  }

  most[127]
}

test "in other years, the best plan has each need once, and totals what another way finds" {
  set_time_limit(120s)
  year = played(each(930, 1066, 1262))
  offers = hindsight(year)
  Appraisals { mine, best } = appraise(year, offers)
  expect best.map(it => it.need).sorted_by(need => Int(need)) == Need.all
  expect total(best) == best_total_by_sets(offers) and total(best) >= total(mine)
}
