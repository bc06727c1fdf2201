// Quickly imagines how a duel might go on, with both dancers following simple habits.
// This only advises the computer, and never touches a real dancer.
import random
import ./duel { Side, rounds_to_win }
import ./reserves { Muscle, Reserves }
import ./rests
import ./steps { Step }

// These numbers are judgments of how people dance, and no rule gives them. Changing one changes the
// computer's moves, and so the duel that a seed plays.

// The part of a round's strength that a dancer will put into one turn. It's drawn each time, from
// 30% to all of it, so that the rehearsals have both cautious dancers and stubborn ones.
const least_stake = 0.3
const stake_spread = 0.7

// In choosing a step, one's own strain counts for a little more than the other's. It's certain,
// while the other may substitute or yield.
const own_strain_weight = 1.2

// The most that chance adds to a step's appeal. It's enough to vary the choice among steps that are
// nearly as good, and too little to pass over one that's clearly best.
const most_whim = 0.05

// Strain treats a muscle as having this much more, so that an empty one doesn't divide by zero, and
// a nearly empty one doesn't drown out the other two.
const strain_cushion = 10

pub data Imagined { side: Side, left: Reserves, rounds_won: Int }

// It's the mover's turn to answer the sequence, which is empty if they open the round.
pub data Rehearsal { mover: Imagined, waiter: Imagined, sequence: List<Step> }

pub fn imagined_winner(take rehearsal: Rehearsal, edit rng: random.Rng) -> Side {
  while rehearsal.waiter.rounds_won < rounds_to_win {
    if rehearsal.dances_on(edit rng) {
      swap(edit rehearsal.mover, edit rehearsal.waiter)
    } else {
      rehearsal.yield_round()
    }
  }

  rehearsal.waiter.side
}

// The mover gives up the round. Unless that ends the duel, each dancer tends their weakest muscle.
pub fn Rehearsal.yield_round(edit self) {
  @waiter.rounds_won += 1
  @sequence.clear()
  if @waiter.rounds_won == rounds_to_win { return }
  @mover.left = rests.rested(@mover.left, @mover.left.weakest())
  @waiter.left = rests.rested(@waiter.left, @waiter.left.weakest())
}

// Answers and adds a step, or returns false to yield. The sequence is of no use after a yield.
fn Rehearsal.dances_on(edit self, edit rng: random.Rng) -> Bool {
  var left = @mover.left
  for edit step in @sequence {
    answer = easiest_answer(step, left) else return false
    left = left.minus(answer.in_answer_to(step).cost())
    step = answer
  }

  added = @best_attack(left, edit rng) else return false
  left = left.minus(added.cost())
  if not @is_worth_it(left, edit rng) { return false }
  @mover.left = left
  @sequence.push(added)
  true
}

// A dancer who can spare a round gives it up when one turn would take too much of what they have,
// counting the rest that would come between two wins.
fn Rehearsal.is_worth_it(self, would_leave: Reserves, edit rng: random.Rng) -> Bool {
  if @waiter.rounds_won == rounds_to_win - 1 or @sequence.is_empty() { return true }
  rounds_needed = rounds_to_win - @mover.rounds_won
  cost = @mover.left.total() - would_leave.total()
  to_come = (rounds_needed - 1) * (rests.tended_gain + 2 * rests.other_gain)
  stake = least_stake + stake_spread * rng.float()
  F64(cost * rounds_needed) < F64(@mover.left.total() + to_come) * stake
}

fn easiest_answer(asked: Step, left: Reserves) -> Step? {
  var easiest: Step? = none, least = F64.infinity()
  for step in Step.all {
    cost = step.in_answer_to(asked).cost()
    if not step.answers(asked) or not left.covers(cost) { continue }

    // The step's plain cost counts too, as it will come back on the dancer's next turn.
    felt = strain(cost, left) + strain(step.cost(), left)
    if felt < least {
      easiest = step
      least = felt
    }
  }

  easiest
}

// Prefers a step that's hard on the other dancer and easy on oneself, with some whim.
fn Rehearsal.best_attack(self, left: Reserves, edit rng: random.Rng) -> Step? {
  var best: Step? = none, most = -F64.infinity()
  for step in Step.all {
    cost = step.cost()
    if not step.can_follow(@sequence) or not left.covers(cost) { continue }
    whim = most_whim * rng.float()
    appeal = strain(cost, @waiter.left) - own_strain_weight * strain(cost, left) + whim
    if appeal > most {
      best = step
      most = appeal
    }
  }

  best
}

// How much a cost hurts. It hurts more in a muscle that has little left.
pub fn strain(cost: Reserves, left: Reserves) -> F64 {
  Muscle.all.sum(
    muscle => F64(cost.in_muscle(muscle)) / F64(left.in_muscle(muscle) + strain_cushion)
  )
}
