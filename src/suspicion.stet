// A guess at a dancer's weak spot in the current round, from their substitutions in every round.
// Unlike the estimate, it can be fooled.
import random
import ./estimate
import ./reserves { Muscle, Reserves }
import ./rests
import ./rounds { Rounds }
import ./secrets { Secret }
import ./steps { Danced }

// A muscle is named as the weak spot once it's this likely, which is just above a toss-up.
const enough_to_suspect = 0.55

// The next three are judgments of how people choose, and no rule gives them. Changing one changes
// the computer's moves, and so the duel that a seed plays.

// A muscle's need of tending is reckoned as if it had this much more, so that even an empty one
// isn't sure to be tended.
const need_cushion = 10

// How sharply that need grows as a muscle tires. With half as much, counting the cushion, it's four
// times as likely to be tended.
const need_power = 2

// How much a substitution counts for. Squared, a single one is enough to raise a suspicion, and a
// couple of bluffs can still turn it elsewhere.
const substitution_power = 2

// For each possible secret, this has how likely it seems, and the weak spot that it would mean.
pub data Suspicion { secrets: List<Secret>, weights: List<F64>, weak_spots: List<Muscle> }

pub fn Suspicion.new(shown: Rounds) -> Suspicion {
  // No bluff takes the true secret off the list.
  claim every secret: Secret { result.secrets.has(secret) == secret.explains(shown) }

  possible = estimate.possible_secrets(shown)
  weights = possible.map(secret => likelihood(secret, shown))
  weak_spots = possible.map(secret => secret.weak_spot_after(shown.earlier))
  Suspicion { secrets: possible, weights, weak_spots }
}

fn likelihood(secret: Secret, shown: Rounds) -> F64 {
  var left: Reserves = secret.dealt, weight = 1.0
  for round, steps in shown.earlier {
    weight *= weigh_and_spend(steps, edit left)
    weight *= chance_of_tending(secret.tended[round], left)
    left = rests.rested(left, secret.tended[round])
  }

  weight * weigh_and_spend(shown.current, edit left)
}

// Dancers mostly tend a tired muscle, but may tend any.
fn chance_of_tending(muscle: Muscle, left: Reserves) -> F64 {
  need(left.in_muscle(muscle)) / Muscle.all.sum(choice => need(left.in_muscle(choice)))
}

fn need(amount_left: Int) -> F64 { 1.0 / F64(amount_left + need_cushion).powi(need_power) }

// Dancers tend to move work from a tired muscle to a fresher one. Any substitution may be a bluff,
// so none of them brings this to 0.
fn weigh_and_spend(steps: [Danced], edit left: Reserves) -> F64 {
  var weight = 1.0
  for danced in steps {
    if danced.role is :replacing(asked) {
      spared = F64(left.in_muscle(asked.muscle))
      used = F64(left.in_muscle(danced.step.muscle))
      weight *= (used / (used + spared)).powi(substitution_power)
    }

    left = left.minus(danced.cost())
  }

  weight
}

// The chance that this muscle had least when the round began.
fn Suspicion.chance(self, muscle: Muscle) -> F64 {
  var weight = 0.0
  for at, weak_spot in @weak_spots {
    if weak_spot == muscle { weight += @weights[at] }
  }

  weight / @weights.sum()
}

pub fn Suspicion.weak_spot(self) -> Muscle? {
  Muscle.all.first_where(muscle => @chance(muscle) >= enough_to_suspect)
}

// Whether this muscle was the guess when the current round began, or after any move in it.
pub fn was_ever_suspected(shown: Rounds, muscle: Muscle) -> Bool {
  steps = shown.current
  var so_far = Rounds { earlier: shown.earlier }
  if Suspicion.new(so_far).weak_spot() == muscle { return true }
  for at, danced in steps {
    so_far.current.push(danced)

    // An answer is judged as a whole, and the next step that's danced after one is an added step.
    ends_move = danced.role is :added or at == steps.size - 1 or steps[at + 1].role is :added
    if ends_move and Suspicion.new(so_far).weak_spot() == muscle { return true }
  }

  false
}

// Picks a secret, each as often as it's suspected.
pub fn Suspicion.draw(self, edit rng: random.Rng) -> Secret {
  @secrets[rng.weighted(@weights) else panic("the dancer's own secret has some weight")]
}
