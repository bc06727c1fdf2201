import ./duel { as_danced }
import ./steps { cost_of }

test "an exact match comes first, when it can be paid for" {
  answers = affordable([:leap, :tap], Reserves { legs: 20, back: 20, hands: 20 })
  expect answers[0]
    == Answer { steps: [:leap, :tap], cost: Reserves { legs: 6, back: 1, hands: 1 } }
}

test "with tired legs and back, only a vault answers a leap" {
  expect affordable([:leap], Reserves { legs: 3, back: 6, hands: 7 }).map(answer => answer.steps)
    == [[:vault]]
  expect affordable([:leap], Reserves { legs: 3, back: 6, hands: 6 }).is_empty()
}

type Amount = Int where 0 <= it <= 20
type ShortSequence = List<Step> where it.size <= 5

fn every_answer(sequence: [Step]) -> List<List<Step>> {
  last = sequence.last() else return [[]]
  substitutes = Step.all.filter(step => step.difficulty == last.difficulty)
  every_answer(sequence[..sequence.size - 1])
    .flat_map(start => substitutes.map(step => start + [step]))
}

test "merging answers loses no cost that can be paid" (
  sequence: ShortSequence,
  legs: Amount,
  back: Amount,
  hands: Amount,
) {
  left = Reserves { legs, back, hands }
  costs = every_answer(sequence).map(steps => cost_of(as_danced(sequence, steps)))
  answers = affordable(sequence, left)
  expect Set.of(answers.map(answer => answer.cost))
    == Set.of(costs.filter(cost => left.covers(cost)))
  expect answers.all(answer => answer.cost == cost_of(as_danced(sequence, answer.steps)))
}

// The advice to a tired player, and the computer's choice to dance on, both rest on this.
test "no answer that leaves enough for a new step is overlooked" {
  sequence: List<Step> = each([:tap, :sway], [:chime, :tap, :arch], [:tap, :leap, :ring, :kick])
  left = Reserves { legs: each(0..14), back: each(0..14), hands: each(0..14) }
  costs = every_answer(sequence).map(steps => cost_of(as_danced(sequence, steps)))
  next_steps = Step.all.filter(step => step.can_follow(sequence))
  expect Set.of(with_a_step_to_spare(sequence, left).map(answer => answer.cost))
    == Set.of(costs.filter(cost => next_steps.any(step => left.covers(cost.plus(step.cost())))))
}
