// The computer's dancer. It tries each move against reserves that it suspects the other to have.
import random
import ./answers { Answer }
import ./duel { Move }
import ./rehearsal { Imagined, Rehearsal, mover_wins, strain }
import ./reserves { Muscle, Reserves }
import ./rules
import ./steps { Danced, Step, can_pay }
import ./suspicion { Suspicion }
import ./view { View }

// How many rehearsals each move gets in a real game.
pub const full_effort = 300

// Only the least tiring answers are rehearsed.
const answers_tried = 6

type Plan = dance(answer: Answer, added: Step) | yield

spec fn can_add(step: Step, sequence: [Step], left: Reserves, answered: [Danced]) -> Bool {
  rules.is_hard_enough(step, sequence.size + 1)
    and can_pay(left, answered + [Danced { step, role: :added }])
}

spec fn can_answer_and_add(answer: [Step], step: Step, sequence: [Step], left: Reserves) -> Bool {
  rules.is_answer_to(sequence, answer)
    and can_add(step, sequence, left, rules.answer_steps(sequence, answer))
}

// Whether these moves make up a whole turn that the rules allow, and that `left` can pay for.
pub spec fn is_legal_turn(moves: [Move], sequence: [Step], left: Reserves) -> Bool {
  match moves {
    [:yield] => true
    [:add(step)] => sequence.is_empty() and can_add(step, sequence, left, [])
    [:answer(answer), :add(step)] =>
      not sequence.is_empty() and can_answer_and_add(answer, step, sequence, left)
    else => false
  }
}

// Returns the moves of a whole turn. Call it at the start of one.
pub fn take_turn(view: View, effort: Int, edit rng: random.Rng) -> List<Move> uses nothing {
  claim is_legal_turn(result, view.floor.sequence, view.left)
  claim before Suspicion.new(shown) { shown == view.other_shown }

  suspicion = Suspicion(view.other_shown)
  plans = plans_for(view)
  var wins = List.filled(plans.size, 0)
  for _ in 0..effort {
    other_left = suspicion.draw(edit rng).left_after(view.other_shown)
      else panic("only secrets that pay are suspected")

    // Every plan meets the same luck, so that a few rehearsals are enough to compare them.
    luck = rng.next()
    for at, plan in plans {
      var plan_rng = random.new(luck)
      if plan.wins_rehearsal(view, other_left, edit plan_rng) { wins[at] += 1 }
    }
  }

  // The first plan wins a tie, so the computer dances on when nothing seems to help.
  best = wins.find_max_by(count => count) else panic("yielding is always a plan")
  match plans[best] {
    :dance(_, added) if view.floor.sequence.is_empty() => [:add(added)]
    :dance(answer, added) => [:answer(answer.steps), :add(added)]
    :yield => [:yield]
  }
}

pub fn muscle_to_tend(view: View) -> Muscle uses nothing { view.left.weakest() }

spec fn Plan.is_legal(self, view: View) -> Bool {
  match self {
    :dance(answer, added) => can_answer_and_add(answer.steps, added, view.floor.sequence, view.left)
    :yield => true
  }
}

fn plans_for(view: View) -> List<Plan> {
  claim every plan in result { plan.is_legal(view) }

  sequence = view.floor.sequence
  var options = answers.with_a_step_to_spare(sequence, view.left), plans = List<Plan>()
  options.sort_by(answer => strain(answer.cost, view.left))
  for answer in options.first_items(answers_tried) {
    invariant every plan in plans { plan.is_legal(view) }

    for added in answers.additions(sequence, view.left.minus(answer.cost)) {
      invariant every plan in plans { plan.is_legal(view) }

      plans.push(:dance(answer, added))
    }
  }

  plans + [Plan.yield]
}

fn Plan.wins_rehearsal(self, view: View, other_left: Reserves, edit rng: random.Rng) -> Bool {
  var me = Imagined { left: view.left, rounds_won: view.floor.rounds_won(view.side) }
  var other = Imagined { left: other_left, rounds_won: view.floor.rounds_won(view.side.other()) }
  match self {
    :dance(answer, added) => {
      me.left = me.left.minus(answer.cost.plus(added.cost()))
      sequence = answer.steps + [added]
      not mover_wins(Rehearsal { mover: other, waiter: me, sequence }, edit rng)
    }
    :yield => {
      other.rounds_won += 1
      mover_wins(Rehearsal { mover: me, waiter: other, sequence: [] }, edit rng)
    }
  }
}
