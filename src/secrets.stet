// All that a dancer hides. With the steps that they've shown, it decides their reserves.
part proofs/rest_lemmas

import ./deals { Deal }
import ./reserves { Muscle, Reserves }
import ./rests
import ./rounds { Rounds }
import ./rules
import ./steps { Danced, cost_of, listed_total }

// `tended` has a muscle for each rest.
pub data Secret { dealt: Deal, tended: List<Muscle> = [] }

// Every deal, with every choice at each of this many rests.
pub fn all(rest_count: Size) -> List<Secret> {
  claim every secret: Secret { result.has(secret) == (secret.tended.size == rest_count) }
  claim never panics
  claim terminates

  var secrets = deals.all().map(dealt => Secret { dealt })
  for done in 0..rest_count {
    // The list always has just the secrets that a dancer could have after `done` rests.
    invariant every secret: Secret { secrets.has(secret) == (secret.tended.size == done) }

    secrets = one_rest_later(secrets, done)
  }

  secrets
}

fn one_rest_later(secrets: [Secret], done: Size) -> List<Secret> {
  proved require every secret: Secret { secrets.has(secret) == (secret.tended.size == done) }

  claim every secret: Secret { result.has(secret) == (secret.tended.size == done + 1) }

  later = secrets.flat_map(secret => secret.choices())
  prove every secret: Secret {
    if secret.tended.size == done + 1 { later.has(secret) }
  } by {
    prove if secret.tended.size == done + 1 {
      earlier = Secret { dealt: secret.dealt, tended: secret.tended[..done] }
      secrets.has(earlier) and secret.follows(earlier)
    }
  }

  later
}

// What this secret may become at the next rest.
fn Secret.choices(self) -> List<Secret> {
  claim every next: Secret { result.has(next) == next.follows(self) }

  Muscle.all.map(muscle => Secret { dealt: @dealt, tended: @tended + [muscle] })
}

pub spec fn Secret.follows(self, was: Secret) -> Bool {
  @dealt == was.dealt and @tended.last() is some(muscle) and @tended == was.tended + [muscle]
}

// What a muscle has after these rounds, each followed by its rest.
pub spec fn Secret.rested_amount(self, earlier: [List<Danced>], muscle: Muscle) -> Int {
  steps = earlier.last() else return @dealt.in_muscle(muscle)
  round = earlier.size - 1
  left = @rested_amount(earlier[..round], muscle) - listed_total(steps, muscle)
  rules.after_rest(left, @tended.get(round) == muscle)
}

pub spec fn Secret.amount_left(self, shown: Rounds, muscle: Muscle) -> Int {
  @rested_amount(shown.earlier, muscle) - listed_total(shown.current, muscle)
}

// Whether a round's steps can be paid for from what the rounds and rests before it leave.
spec fn Secret.pays_for(self, steps: [Danced], earlier: [List<Danced>]) -> Bool {
  listed_total(steps, :legs) <= @rested_amount(earlier, :legs)
    and listed_total(steps, :back) <= @rested_amount(earlier, :back)
    and listed_total(steps, :hands) <= @rested_amount(earlier, :hands)
}

spec fn Secret.pays_for_each(self, earlier: [List<Danced>]) -> Bool {
  every round, steps in earlier { @pays_for(steps, earlier[..round]) }
}

// Whether a dancer with this secret could have shown these steps in these rounds.
pub spec fn Secret.explains(self, shown: Rounds) -> Bool {
  @tended.size == shown.rest_count()
    and @pays_for_each(shown.earlier)
    and @pays_for(shown.current, shown.earlier)
}

// The reserves after these rounds, each followed by its rest, or none if one can't be paid for.
pub fn Secret.rested_after(self, earlier: [List<Danced>]) -> Reserves? {
  require earlier.size <= @tended.size

  claim (result is not none) == @pays_for_each(earlier)
  claim if result is some(rested) {
    every muscle: Muscle { rested.in_muscle(muscle) == @rested_amount(earlier, muscle) }
  }

  var reserves: Reserves = @dealt
  for round, steps in earlier {
    cost = cost_of(steps)
    if not reserves.covers(cost) { return none }
    reserves = rests.rested(reserves.minus(cost), @tended[round])
  }

  reserves
}

// The reserves that these steps leave, or none if they can't be paid for.
pub fn Secret.reserves_left(self, shown: Rounds) -> Reserves? {
  require shown.rest_count() == @tended.size

  claim never panics
  claim terminates
  claim (result is not none) == @explains(shown)
  claim if result is some(left) {
    every muscle: Muscle { left.in_muscle(muscle) == @amount_left(shown, muscle) }
  }

  began = try @rested_after(shown.earlier)
  cost = cost_of(shown.current)
  if began.covers(cost) { began.minus(cost) } else { none }
}

// The weak spot in the round that follows these, which the secret has to pay for.
pub fn Secret.weak_spot_after(self, earlier: [List<Danced>]) -> Muscle {
  claim every muscle: Muscle {
    @rested_amount(earlier, result) <= @rested_amount(earlier, muscle)
  }

  began = @rested_after(earlier) else panic("the secret pays for the earlier rounds")
  began.weakest()
}
