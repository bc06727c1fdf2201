// The terms and the lemma by which answers are proved right as they grow.
part of answers

spec fn continues(next: Answer, answer: Answer, asked: Step) -> Bool {
  next.steps.last() is some(step)
    and step.difficulty == asked.difficulty
    and next.steps == answer.steps + [step]
    and adds_up(answer.cost, answering(asked, step), next.cost)
}

spec fn continues_one(next: Answer, answers: [Answer], asked: Step) -> Bool {
  any answer in answers { continues(next, answer, asked) }
}

// If `step` may come next and can be paid for, one of `longer` has the cost that results.
spec fn is_continued(
  answer: Answer,
  asked: Step,
  step: Step,
  longer: [Answer],
  left: Reserves,
) -> Bool {
  danced = answering(asked, step)
  step.difficulty != asked.difficulty
    or answer.cost.legs + listed_amount(danced, :legs) > left.legs
    or answer.cost.back + listed_amount(danced, :back) > left.back
    or answer.cost.hands + listed_amount(danced, :hands) > left.hands
    or any next in longer { adds_up(answer.cost, danced, next.cost) }
}

spec fn adds_up(cost: Reserves, danced: Danced, total: Reserves) -> Bool {
  total.legs == cost.legs + listed_amount(danced, :legs)
    and total.back == cost.back + listed_amount(danced, :back)
    and total.hands == cost.hands + listed_amount(danced, :hands)
}

proof fn stays_affordable(
  next: Answer,
  answers: [Answer],
  sequence: [Step],
  at: Int,
  left: Reserves,
) {
  require 0 <= at < sequence.size
  require every answer in answers { is_affordable(answer, sequence[..at], left) }
  require left.covers(next.cost) and continues_one(next, answers, sequence[at])

  claim is_affordable(next, sequence[..at + 1], left)

  prove next.steps.size == at + 1
  prove answer_steps(sequence[..at + 1], next.steps)
    == answer_steps(sequence[..at], next.steps[..at]) + [answering(sequence[at], next.steps[at])]
}
