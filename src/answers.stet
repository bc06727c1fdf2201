// Finds the ways in which a dancer can get through a sequence.
part proofs/answers

import ./reserves { Reserves }
import ./rules { answer_steps, answering, is_answer_to, is_hard_enough }
import ./steps { Danced, Step, can_pay, is_cost_of, listed_amount }

pub data Answer { steps: List<Step>, cost: Reserves }

// Returns one answer for each cost that can be paid, with the lowest total first. Answers that cost
// the same are merged as they grow, since there are 3^n of them in all.
pub fn affordable(sequence: [Step], left: Reserves) -> List<Answer> {
  claim every answer in result { is_affordable(answer, sequence, left) }

  // No cost that can be paid is lost in merging.
  claim every steps: List<Step> {
    if is_answer_to(sequence, steps) { is_found(answer_steps(sequence, steps), result, left) }
  }

  var answers: List<Answer> = [Answer { steps: [], cost: Reserves {} }]
  for at, asked in sequence {
    invariant every answer in answers { is_affordable(answer, sequence[..at], left) }
    invariant every steps: List<Step> {
      if is_answer_to(sequence, steps) {
        is_found(answer_steps(sequence, steps)[..at], answers, left)
      }
    }

    longer = one_step_longer(answers, asked, left)
    prove every next in longer { is_affordable(next, sequence[..at + 1], left) } by {
      stays_affordable(next, answers, sequence, at, left)
    }

    answers = first_of_each_cost(longer)
  }

  answers.sorted_by(answer => answer.cost.total())
}

// The answer is a legal one, and its cost is right and can be paid.
pub spec fn is_affordable(answer: Answer, sequence: [Step], left: Reserves) -> Bool {
  is_answer_to(sequence, answer.steps)
    and is_cost_of(answer.cost, answer_steps(sequence, answer.steps))
    and (sequence.is_empty() or left.covers(answer.cost))
}

spec fn is_found(danced: [Danced], answers: [Answer], left: Reserves) -> Bool {
  not can_pay(left, danced) or any answer in answers { is_cost_of(answer.cost, danced) }
}

fn one_step_longer(answers: [Answer], asked: Step, left: Reserves) -> List<Answer> {
  claim every next in result {
    left.covers(next.cost) and continues_one(next, answers, asked)
  }

  claim every answer in answers {
    every step: Step { is_continued(answer, asked, step, result, left) }
  }

  answers.flat_map(answer => answer.continuations(asked, left))
}

fn Answer.continuations(self, asked: Step, left: Reserves) -> List<Answer> {
  claim every next in result { left.covers(next.cost) and continues(next, self, asked) }
  claim every step: Step { is_continued(self, asked, step, result, left) }

  Step.all
    .filter(step => step.answers(asked))
    .map(step => @followed_by(step, asked))
    .filter(next => left.covers(next.cost))
}

fn Answer.followed_by(self, step: Step, asked: Step) -> Answer {
  claim result.steps == @steps + [step] and adds_up(@cost, answering(asked, step), result.cost)

  Answer { steps: @steps + [step], cost: @cost.plus(step.in_answer_to(asked).cost()) }
}

fn first_of_each_cost(answers: [Answer]) -> List<Answer> {
  claim every kept in result { answers.has(kept) }
  claim every answer in answers {
    any kept in result { kept.cost == answer.cost }
  }

  var by_cost = Map<Reserves, Answer>()
  for answer in answers {
    invariant every cost, kept in by_cost { kept.cost == cost and answers.has(kept) }

    if not by_cost.has(answer.cost) { by_cost[answer.cost] = answer }
  }

  by_cost.values()
}

// The steps that may be added to the sequence, and can be paid for.
pub fn additions(sequence: [Step], left: Reserves) -> List<Step> {
  claim every step: Step {
    result.has(step)
      == (is_hard_enough(step, sequence.size + 1)
        and can_pay(left, [Danced { step, role: :added }]))
  }

  Step.all.filter(step => step.can_follow(sequence) and left.covers(step.cost()))
}

// The affordable answers after which a step can still be added.
pub fn with_a_step_to_spare(sequence: [Step], left: Reserves) -> List<Answer> {
  claim every answer in result { is_affordable(answer, sequence, left) }

  affordable(sequence, left)
    .filter(answer => not additions(sequence, left.minus(answer.cost)).is_empty())
}
