// A guess at a dancer's weak spot, from their substitutions. Unlike the estimate, it can be fooled.
import random
import ./deals { Deal }
import ./estimate
import ./reserves { Muscle, Reserves }
import ./steps { Danced, can_pay }

// A muscle is named as the weak spot once it's this likely, which is just above a toss-up.
const enough_to_suspect = 0.55

// `weights` says how well each of the possible deals explains the substitutions.
pub data Suspicion { deals: List<Deal>, weights: List<F64> }

pub fn Suspicion.new(shown: [Danced]) -> Suspicion {
  // No bluff takes the true deal off the list.
  claim every deal: Deal { result.deals.has(deal) == can_pay(deal, shown) }

  deals = estimate.possible_deals(shown)
  Suspicion { deals, weights: deals.map(deal => likelihood(deal, shown)) }
}

// Dancers tend to move work from a tired muscle to a fresher one. Any substitution may be a bluff,
// so none of them brings this to 0.
fn likelihood(deal: Deal, shown: [Danced]) -> F64 {
  var left: Reserves = deal, weight = 1.0
  for danced in shown {
    if danced.role is :replacing(asked) {
      spared = F64(left.in_muscle(asked.muscle))
      used = F64(left.in_muscle(danced.step.muscle))
      weight *= (used / (used + spared)).powi(2)
    }

    left = left.minus(danced.cost())
  }

  weight
}

// The chance that this muscle was dealt the least.
fn Suspicion.chance(self, muscle: Muscle) -> F64 {
  var weight = 0.0
  for at, deal in @deals {
    if deal.weakest() == muscle { weight += @weights[at] }
  }

  weight / @weights.sum()
}

pub fn Suspicion.weak_spot(self) -> Muscle? {
  Muscle.all.first_where(muscle => @chance(muscle) >= enough_to_suspect)
}

// Whether this muscle was the guess after any of the dancer's moves.
pub fn was_ever_suspected(shown: [Danced], muscle: Muscle) -> Bool {
  for at, danced in shown {
    // An answer is judged as a whole, and the next step that's danced after one is an added step.
    ends_move = danced.role is :added or at == shown.size - 1 or shown[at + 1].role is :added
    if ends_move and Suspicion.new(shown[..at + 1]).weak_spot() == muscle { return true }
  }

  false
}

// Picks a deal, each as often as it's suspected.
pub fn Suspicion.draw(self, edit rng: random.Rng) -> Deal {
  @deals[rng.weighted(@weights) else panic("the dancer's own deal has some weight")]
}
