// What can be known for certain about a dancer's reserves, from the steps that they've shown.
import ./dancer { Dancer }
import ./reserves { Muscle }
import ./rounds { Rounds }
import ./secrets { Secret }

// The deals and choices that could have paid for these steps, each in its own round.
pub fn possible_secrets(shown: Rounds) -> List<Secret> {
  claim every secret: Secret { result.has(secret) == secret.explains(shown) }

  secrets.all(shown.rest_count()).filter(secret => secret.reserves_left(shown) is not none)
}

// Whether a real dancer could have shown these steps.
pub spec fn is_possible(shown: Rounds) -> Bool {
  any secret: Secret { secret.explains(shown) }
}

pub data Range { least: Int, most: Int }

// How much may be left in a muscle.
pub fn range(shown: Rounds, muscle: Muscle) -> Range {
  proved require is_possible(shown)

  claim never panics
  claim terminates

  // It leaves out no secret that could have paid, and it's no wider than those secrets make it.
  claim every secret: Secret {
    if secret.explains(shown) {
      result.least <= secret.amount_left(shown, muscle) <= result.most
    }
  }

  claim any secret: Secret {
    secret.explains(shown) and secret.amount_left(shown, muscle) == result.least
  }

  claim any secret: Secret {
    secret.explains(shown) and secret.amount_left(shown, muscle) == result.most
  }

  amounts = secrets.all(shown.rest_count())
    .filter_map(secret => secret.reserves_left(shown)?.in_muscle(muscle))
  least = amounts.min() else panic("the dancer's own secret paid for the steps")
  most = amounts.max() else panic("the dancer's own secret paid for the steps")
  Range { least, most }
}

pub proof fn includes_the_truth(dancer: Dancer, muscle: Muscle) {
  claim possible_secrets(dancer.shown).has(dancer.secret)
  claim range(dancer.shown, muscle).least
    <= dancer.left.in_muscle(muscle)
    <= range(dancer.shown, muscle).most
}
