// What can be known for certain about a dancer's reserves, from the steps that they've shown.
import ./dancer { Dancer }
import ./deals { Deal }
import ./reserves { Muscle, Reserves }
import ./steps { Danced, cost_of }

// The deals that could have paid for these steps.
pub fn possible_deals(shown: [Danced]) -> List<Deal> {
  claim every deal: Deal { result.has(deal) == deal.covers(cost_of(shown)) }

  spent = cost_of(shown)
  deals.all().filter(deal => deal.covers(spent))
}

pub data Range { least: Int, most: Int }

// How much may be left in a muscle. Some deal has to be able to pay for the steps.
pub fn range(shown: [Danced], muscle: Muscle) -> Range {
  amounts = possible_deals(shown).map(deal => deal.in_muscle(muscle))
  spent = cost_of(shown).in_muscle(muscle)
  least = amounts.min() else panic("the dancer's own deal paid for the steps")
  most = amounts.max() else panic("the dancer's own deal paid for the steps")
  Range { least: least - spent, most: most - spent }
}

pub proof fn includes_the_truth(dancer: Dancer, muscle: Muscle) {
  claim possible_deals(dancer.shown).has(dancer.dealt)
  claim range(dancer.shown, muscle).least
    <= dancer.left.in_muscle(muscle)
    <= range(dancer.shown, muscle).most
}
