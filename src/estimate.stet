// What can be known for certain about a dancer's reserves, from the steps that they've shown.
import ./dancer { Dancer }
import ./deals { Deal }
import ./reserves { Muscle, Reserves }
import ./steps { Danced, can_pay, cost_of, left_after }

// The deals that could have paid for these steps.
pub fn possible_deals(shown: [Danced]) -> List<Deal> {
  claim every deal: Deal { result.has(deal) == can_pay(deal, shown) }

  spent = cost_of(shown)
  deals.all().filter(deal => deal.covers(spent))
}

// Whether a real dancer could have shown these steps.
pub spec fn is_possible(shown: [Danced]) -> Bool {
  any deal: Deal { can_pay(deal, shown) }
}

pub data Range { least: Int, most: Int }

// How much may be left in a muscle.
pub fn range(shown: [Danced], muscle: Muscle) -> Range {
  proved require is_possible(shown)

  claim never panics
  claim terminates

  // It leaves out no deal that could have paid, and it's no wider than those deals make it.
  claim every deal: Deal {
    if can_pay(deal, shown) {
      result.least <= left_after(deal, shown, muscle) <= result.most
    }
  }

  claim any deal: Deal {
    can_pay(deal, shown) and left_after(deal, shown, muscle) == result.least
  }

  claim any deal: Deal {
    can_pay(deal, shown) and left_after(deal, shown, muscle) == result.most
  }

  amounts = possible_deals(shown).map(deal => deal.in_muscle(muscle))
  spent = cost_of(shown).in_muscle(muscle)
  least = amounts.min() else panic("the dancer's own deal paid for the steps")
  most = amounts.max() else panic("the dancer's own deal paid for the steps")
  Range { least: least - spent, most: most - spent }
}

pub proof fn includes_the_truth(dancer: Dancer, muscle: Muscle) {
  claim possible_deals(dancer.shown).has(dancer.dealt)
  claim range(dancer.shown, muscle).least
    <= dancer.left.in_muscle(muscle)
    <= range(dancer.shown, muscle).most
}
