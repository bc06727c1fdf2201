// The computer's dancer. It tries each choice against reserves that it suspects the other to have.
import random
import ./answers { Answer }
import ./duel { Move, Side }
import ./rehearsal { Imagined, Rehearsal, imagined_winner, strain }
import ./reserves { Muscle, Reserves }
import ./rounds { Rounds }
import ./rules
import ./steps { Danced, Step, can_pay }
import ./suspicion { Suspicion }
import ./view { View }
import ./rests

// How many rehearsals each choice gets in a real game.
pub const full_effort = 300

// Only the least tiring answers are rehearsed.
const answers_tried = 6

type Plan = dance(answer: Answer, added: Step) | yield

spec fn can_add(step: Step, sequence: [Step], left: Reserves, answered: [Danced]) -> Bool {
  rules.is_hard_enough(step, sequence.size + 1)
    and can_pay(left, answered + [Danced { step, role: :added }])
}

spec fn can_answer_and_add(answer: [Step], step: Step, sequence: [Step], left: Reserves) -> Bool {
  rules.is_answer_to(sequence, answer)
    and can_add(step, sequence, left, rules.answer_steps(sequence, answer))
}

// Whether these moves make up a whole turn that the rules allow, and that `left` can pay for.
pub spec fn is_legal_turn(moves: [Move], sequence: [Step], left: Reserves) -> Bool {
  match moves {
    [:yield] => true
    [:add(step)] => sequence.is_empty() and can_add(step, sequence, left, [])
    [:answer(answer), :add(step)] =>
      not sequence.is_empty() and can_answer_and_add(answer, step, sequence, left)
    else => false
  }
}

// Returns the moves of a whole turn. Call it at the start of one.
pub fn take_turn(view: View, effort: Int, edit rng: random.Rng) -> List<Move> uses nothing {
  claim is_legal_turn(result, view.floor.sequence, view.left)
  claim before Suspicion.new(shown) { shown == view.other_shown }

  // The first plan wins a tie, so the computer dances on when nothing seems to help.
  plans = plans_for(view)
  best = most_often_winning(
    plans.size,
    view.other_shown,
    effort,
    edit rng,
    (at, other_left, edit luck) => plans[at].wins_rehearsal(view, other_left, edit luck),
  )
  match plans[best] {
    :dance(_, added) if view.floor.sequence.is_empty() => [:add(added)]
    :dance(answer, added) => [:answer(answer.steps), :add(added)]
    :yield => [:yield]
  }
}

// Call this at a rest, before either dancer has had it.
pub fn muscle_to_tend(view: View, effort: Int, edit rng: random.Rng) -> Muscle uses nothing {
  spec other_shown = view.other_shown.after_rest()

  // Each guess is drawn from all the secrets that fit the other dancer's steps and this rest.
  claim before Suspicion.draw(weighed, _) {
    last Suspicion.new(other_shown) returned suspected and identical(weighed, suspected)
  }

  // Each is rehearsed, with the other dancer having just the reserves that it would leave them.
  claim after Suspicion.draw(_, _) returned _ { imagined_winner called }
  claim before imagined_winner(rehearsal, _) {
    other = if view.floor.turn == view.side { rehearsal.waiter } else { rehearsal.mover }
    last Suspicion.draw returned guess and every muscle: Muscle {
      other.left.in_muscle(muscle) == guess.amount_left(other_shown, muscle)
    }
  }

  // The most tired muscle wins a tie.
  muscles = Muscle.all.sorted_by(muscle => view.left.in_muscle(muscle))
  best = most_often_winning(
    muscles.size,
    view.other_shown.after_rest(),
    effort,
    edit rng,
    (at, other_left, edit luck) => wins_after_tending(muscles[at], view, other_left, edit luck),
  )
  muscles[best]
}

// Rehearses each choice against reserves that the other dancer is suspected to have, and returns
// the number of the first that wins most often.
fn most_often_winning(
  choice_count: Size,
  other_shown: Rounds,
  effort: Int,
  edit rng: random.Rng,
  wins_rehearsal: fn(Size, Reserves, edit random.Rng) -> Bool,
) -> Size {
  suspicion = Suspicion(other_shown)
  var wins = List.filled(choice_count, 0)
  for _ in 0..effort {
    other_left = suspicion.draw(edit rng).reserves_left(other_shown)
      else panic("only secrets that pay are suspected")

    // Every choice meets the same luck, so that a few rehearsals are enough to compare them.
    luck = rng.next()
    for at in 0..choice_count {
      var choice_rng = random.new(luck)
      if wins_rehearsal(at, other_left, edit choice_rng) { wins[at] += 1 }
    }
  }

  wins.find_max_by(count => count) else panic("there's always a choice")
}

spec fn Plan.is_legal(self, view: View) -> Bool {
  match self {
    :dance(answer, added) => can_answer_and_add(answer.steps, added, view.floor.sequence, view.left)
    :yield => true
  }
}

fn plans_for(view: View) -> List<Plan> {
  claim every plan in result { plan.is_legal(view) }

  sequence = view.floor.sequence
  var options = answers.with_a_step_to_spare(sequence, view.left), plans = List<Plan>()
  options.sort_by(answer => strain(answer.cost, view.left))
  for answer in options.first_items(answers_tried) {
    invariant every plan in plans { plan.is_legal(view) }

    for added in answers.additions(sequence, view.left.minus(answer.cost)) {
      invariant every plan in plans { plan.is_legal(view) }

      plans.push(:dance(answer, added))
    }
  }

  plans + [Plan.yield]
}

fn Plan.wins_rehearsal(self, view: View, other_left: Reserves, edit rng: random.Rng) -> Bool {
  rehearsal = match self {
    :dance(answer, added) => {
      left = view.left.minus(answer.cost.plus(added.cost()))
      imagine(view, left, other_left, mover: view.side.other(), sequence: answer.steps + [added])
    }
    :yield => {
      var yielded = imagine(view, view.left, other_left, mover: view.side, sequence: [])
      yielded.yield_round()
      yielded
    }
  }

  imagined_winner(rehearsal, edit rng) == view.side
}

// `other_left` is what the other dancer has after the same rest.
fn wins_after_tending(
  muscle: Muscle,
  view: View,
  other_left: Reserves,
  edit rng: random.Rng,
) -> Bool {
  left = rests.rested(view.left, muscle)
  rehearsal = imagine(view, left, other_left, mover: view.floor.turn, sequence: [])
  imagined_winner(rehearsal, edit rng) == view.side
}

// The duel at its present score, if the dancers had these reserves and `mover` faced this sequence.
fn imagine(
  view: View,
  left: Reserves,
  other_left: Reserves,
  mover: Side,
  take sequence: List<Step>,
) -> Rehearsal {
  (side, other_side) = (view.side, view.side.other())
  me = Imagined { side, left, rounds_won: view.floor.rounds_won(side) }
  other = Imagined {
    side: other_side,
    left: other_left,
    rounds_won: view.floor.rounds_won(other_side),
  }

  if mover == side {
    Rehearsal { mover: me, waiter: other, sequence }
  } else {
    Rehearsal { mover: other, waiter: me, sequence }
  }
}
