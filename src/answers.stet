// Finds the ways in which a dancer can get through a sequence.
import ./reserves { Reserves }
import ./steps { Step }

pub data Answer { steps: List<Step>, cost: Reserves }

// Returns one answer for each cost that can be paid, with the lowest total first. Answers that cost
// the same are merged as they grow, since there are 3^n of them in all.
pub fn affordable(sequence: [Step], left: Reserves) -> List<Answer> {
  var answers: List<Answer> = [Answer { steps: [], cost: Reserves {} }]
  for asked in sequence {
    var longer = Map<Reserves, Answer>()
    for answer in answers {
      for step in Step.all.filter(step => step.answers(asked)) {
        cost = answer.cost.plus(step.in_answer_to(asked).cost())
        if left.covers(cost) and not longer.has(cost) {
          longer[cost] = Answer { steps: answer.steps + [step], cost }
        }
      }
    }

    answers = longer.values()
  }

  answers.sorted_by(answer => answer.cost.total())
}

// The steps that may be added to the sequence, and can be paid for.
pub fn additions(sequence: [Step], left: Reserves) -> List<Step> {
  Step.all.filter(step => step.can_follow(sequence) and left.covers(step.cost()))
}

// The affordable answers after which a step can still be added.
pub fn with_a_step_to_spare(sequence: [Step], left: Reserves) -> List<Answer> {
  affordable(sequence, left)
    .filter(answer => not additions(sequence, left.minus(answer.cost)).is_empty())
}
