// What can be known of the whales that are still to come.
import ./deal { Deal }
import ./goods { Good, Goods }
import ./people { Neighbor }
import ./whales { Whale }
import ./year { Year }

// The newcomers are those of the neighbors who didn't come to the whale before this one.
pub data Forecast {
  whale: Whale,
  goods: Goods,
  neighbors: List<Neighbor>,
  newcomers: List<Neighbor>,
}

// Only the next whale's neighbors are in the order in which they'll pick. A later one's could still
// be slighted, so they're in the order in which they first came.
pub fn whales_ahead(year: Year) -> List<Forecast> {
  claim result.size == Whale.all.size - 1 - Int(year.whale)
  claim every i, forecast in result {
    Int(forecast.whale) == Int(year.whale) + 1 + i and every good: Good {
      forecast.goods.amount(good) == forecast.whale.units().count(unit => unit.good == good)
    }
  }

  // There are no ropes to slight anyone while the choice is open.
  claim if result.first() is some(next) {
    next.neighbors
      == if year.is_choosing {
        year.queue[..next.whale.neighbors]
      } else {
        year.next_queue()[..next.whale.neighbors]
      }
  }

  dealt = Deal(year.number).queue
  next_queue = if year.is_choosing { year.queue } else { year.next_queue() }
  List.filled_by(Whale.all.size - 1 - Int(year.whale), i => {
    (before, whale) = (Whale.all[Int(year.whale) + i], Whale.all[Int(year.whale) + i + 1])
    Forecast {
      whale,
      goods: whale.goods(),
      neighbors: if i == 0 { next_queue[..whale.neighbors] } else { dealt[..whale.neighbors] },
      newcomers: dealt[before.neighbors..whale.neighbors],
    }
  })
}
