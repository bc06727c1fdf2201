// The computer's dancer. It tries each move against reserves that it suspects the other to have.
import random
import ./answers { Answer }
import ./duel { Move }
import ./rehearsal { Imagined, Rehearsal, mover_wins, strain }
import ./reserves { Reserves }
import ./steps { Step, cost_of }
import ./suspicion { Suspicion }
import ./view { View }

// How many rehearsals each move gets in a real game.
pub const full_effort = 300

// Only the least tiring answers are rehearsed.
const answers_tried = 6

type Plan = dance(answer: Answer, added: Step) | yield

// Returns the moves of a whole turn. Call it at the start of one.
pub fn take_turn(view: View, effort: Int, edit rng: random.Rng) -> List<Move> uses nothing {
  suspicion = Suspicion(view.other_shown)
  spent = cost_of(view.other_shown)
  plans = plans_for(view)
  var wins = List.filled(plans.size, 0)
  for _ in 0..effort {
    other_left = suspicion.draw(edit rng).minus(spent)

    // Every plan meets the same luck, so that a few rehearsals are enough to compare them.
    luck = rng.next()
    for at, plan in plans {
      var plan_rng = random.new(luck)
      if plan.wins_rehearsal(view, other_left, edit plan_rng) { wins[at] += 1 }
    }
  }

  // The first plan wins a tie, so the computer dances on when nothing seems to help.
  best = wins.find_max_by(count => count) else panic("yielding is always a plan")
  match plans[best] {
    :dance(_, added) if view.floor.sequence.is_empty() => [:add(added)]
    :dance(answer, added) => [:answer(answer.steps), :add(added)]
    :yield => [:yield]
  }
}

fn plans_for(view: View) -> List<Plan> {
  sequence = view.floor.sequence
  var options = answers.with_a_step_to_spare(sequence, view.left), plans = List<Plan>()
  options.sort_by(answer => strain(answer.cost, view.left))
  for answer in options.first_items(answers_tried) {
    for added in answers.additions(sequence, view.left.minus(answer.cost)) {
      plans.push(:dance(answer, added))
    }
  }

  plans + [Plan.yield]
}

fn Plan.wins_rehearsal(self, view: View, other_left: Reserves, edit rng: random.Rng) -> Bool {
  var me = Imagined { left: view.left, rounds_won: view.floor.rounds_won(view.side) }
  var other = Imagined { left: other_left, rounds_won: view.floor.rounds_won(view.side.other()) }
  match self {
    :dance(answer, added) => {
      me.left = me.left.minus(answer.cost.plus(added.cost()))
      sequence = answer.steps + [added]
      not mover_wins(Rehearsal { mover: other, waiter: me, sequence }, edit rng)
    }
    :yield => {
      other.rounds_won += 1
      mover_wins(Rehearsal { mover: me, waiter: other, sequence: [] }, edit rng)
    }
  }
}
