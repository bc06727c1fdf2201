// The rules of a duel as README.md gives them, for claims to use. They repeat its numbers and call
// none of the code that enforces them, so that one slip can't change both.
import ./duel { Floor, Move, Side }
import ./reserves { Reserves }
import ./steps { Danced, Step, can_pay }

pub spec fn is_answer_to(sequence: [Step], answer: [Step]) -> Bool {
  answer.size == sequence.size
    and every at in 0..answer.size { answer[at].difficulty == sequence[at].difficulty }
}

// The third and fourth steps have to be of difficulty 2 or more, and later ones of 3.
pub spec fn is_hard_enough(step: Step, position: Int) -> Bool {
  (position < 3 or step.difficulty >= 2) and (position < 5 or step.difficulty == 3)
}

// A step is charged as a substitute just when it differs from the one that was asked for.
pub spec fn answering(asked: Step, given: Step) -> Danced {
  Danced { step: given, role: if given != asked { :replacing(asked) } else { :matching } }
}

pub spec fn answer_steps(sequence: [Step], answer: [Step]) -> [Danced] {
  range_list(0, min(sequence.size, answer.size)).map(at => answering(sequence[at], answer[at]))
}

// The steps that a move is charged for.
pub spec fn steps_of(move: Move, sequence: [Step]) -> [Danced] {
  match move {
    :answer(answer) => answer_steps(sequence, answer)
    :add(step) => [Danced { step, role: :added }]
    :yield => []
  }
}

pub spec fn is_legal(move: Move, floor: Floor) -> Bool {
  match move {
    :answer(answer) => floor.stage is :answering and is_answer_to(floor.sequence, answer)
    :add(step) => floor.stage is :adding and is_hard_enough(step, floor.sequence.size + 1)
    :yield => floor.stage is :answering | :adding
  }
}

pub spec fn allows(move: Move, floor: Floor, left: Reserves) -> Bool {
  is_legal(move, floor) and (move is :yield or can_pay(left, steps_of(move, floor.sequence)))
}

// Whether there's anything to do but yield.
pub spec fn has_a_dance(floor: Floor, left: Reserves) -> Bool {
  (any answer: List<Step> { allows(:answer(answer), floor, left) })
    or any step: Step { allows(:add(step), floor, left) }
}

pub spec fn has_won(floor: Floor, side: Side) -> Bool { floor.round_winners.count_of(side) >= 2 }

pub spec fn rounds_begun(floor: Floor) -> Int {
  floor.round_winners.size + if floor.stage is :answering | :adding { 1 } else { 0 }
}

// What a move does to the sequence, the turn and the score.
pub spec fn leads_to(move: Move, was: Floor, now: Floor) -> Bool {
  match move {
    :answer(answer) => now.sequence == answer
      and now.turn == was.turn
      and now.stage is :adding
      and now.round_winners == was.round_winners
    :add(step) => now.sequence == was.sequence + [step]
      and now.turn != was.turn
      and now.stage is :answering
      and now.round_winners == was.round_winners
    :yield => {
      winner: Side = if was.turn is :computer { :player } else { :computer }
      now.sequence.is_empty()
        and now.turn == was.turn
        and now.round_winners == was.round_winners + [winner]
        and if has_won(now, winner) { now.stage is :finished } else { now.stage is :resting }
    }
  }
}

// At a rest the tended muscle gains 16 and the others 4, but none goes above 45.
pub spec fn after_rest(left: Int, is_tended: Bool) -> Int {
  min(left + if is_tended { 16 } else { 4 }, 45)
}
