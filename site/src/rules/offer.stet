// What a whale and its queue could give toward one of the cutter's needs.
import ./best_cuts { are_unbeatable, best_cuts_by_need }
import ./cuts { Cuts }
import ./people { Need }
import ./stranding { Stranding }

pub type Offer {
  pub readonly stranding: Stranding,
  pub readonly cuts: Cuts,
  pub readonly best: Int,
}
  // The best is what real cuts leave, and no others leave more.
  claim are_unbeatable(@cuts, @stranding) and @best == @stranding.score(@stranding.divide(@cuts))

// An offer for each of these needs, in their order.
pub fn offers_at(stranding: Stranding, needs: [Need]) -> List<Offer> {
  claim result.size == needs.size
  claim every i, offer in result { offer.stranding == stranding.with_need(needs[i]) }

  found = best_cuts_by_need(stranding, needs)
  List.filled_by(needs.size, i => {
    (wanting, cuts) = (stranding.with_need(needs[i]), found[i])
    Offer { stranding: wanting, cuts, best: wanting.score(wanting.divide(cuts)) }
  })
}
