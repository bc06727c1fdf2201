// The steps, and what each one costs.
import ./reserves { Muscle, Reserves }

// The hardest steps need every muscle, so that no dancer can afford to let one run out.
// `extra` is added to the step's main muscle when the step replaces another.
pub table Step | difficulty: Int | muscle: Muscle | legs: Int | back: Int | hands: Int
    | extra: Int {
  tap   | 1 | :legs  | 2 | 0 | 0 | 1
  sway  | 1 | :back  | 0 | 2 | 0 | 1
  chime | 1 | :hands | 0 | 0 | 2 | 1
  kick  | 2 | :legs  | 3 | 1 | 0 | 2
  arch  | 2 | :back  | 0 | 3 | 1 | 2
  ring  | 2 | :hands | 1 | 0 | 3 | 2
  leap  | 3 | :legs  | 4 | 1 | 1 | 3
  flip  | 3 | :back  | 1 | 4 | 1 | 3
  vault | 3 | :hands | 1 | 1 | 4 | 3
}

pub fn Step.cost(self) -> Reserves { Reserves { legs: @legs, back: @back, hands: @hands } }

pub fn Step.cost_as_substitute(self) -> Reserves {
  @cost().plus(Reserves.of_muscle(@muscle, @extra))
}

// A step is answered by itself, or by another that's just as difficult.
pub fn Step.answers(self, asked: Step) -> Bool { @difficulty == asked.difficulty }

// The easiest step that may be added to a sequence of this length.
pub table least_difficulty(length: Int) -> Int {
  0..=1 => 1
  2..=3 => 2
  else  => 3
}

pub fn Step.can_follow(self, sequence: [Step]) -> Bool {
  @difficulty >= least_difficulty(sequence.size)
}

pub proof fn substitution_costs_more(asked: Step, substitute: Step) {
  require substitute.answers(asked)

  claim substitute.cost_as_substitute().total() > asked.cost().total()

  // The same goes for what a dancer is really charged.
  claim if substitute != asked {
    cost_of([substitute.in_answer_to(asked)]).total() > cost_of([asked.in_answer_to(asked)]).total()
  }
}

// Why a step was danced.
pub type Role = matching | replacing(Step) | added

// One step as the audience saw it.
pub data Danced { step: Step, role: Role }

pub fn Danced.cost(self) -> Reserves {
  if @role is :replacing(_) { @step.cost_as_substitute() } else { @step.cost() }
}

// What the table above says that a step takes from one muscle.
pub spec fn listed_amount(danced: Danced, muscle: Muscle) -> Int {
  step = danced.step
  amount = match muscle {
    :legs => step.legs
    :back => step.back
    :hands => step.hands
  }

  if danced.role is :replacing(_) and muscle == step.muscle { amount + step.extra } else { amount }
}

pub spec fn listed_total(steps: [Danced], muscle: Muscle) -> Int {
  steps.sum(danced => listed_amount(danced, muscle))
}

pub spec fn is_cost_of(cost: Reserves, steps: [Danced]) -> Bool {
  cost.legs == listed_total(steps, :legs)
    and cost.back == listed_total(steps, :back)
    and cost.hands == listed_total(steps, :hands)
}

pub spec fn amount_after_paying(reserves: Reserves, steps: [Danced], muscle: Muscle) -> Int {
  reserves.in_muscle(muscle) - listed_total(steps, muscle)
}

pub spec fn can_pay(reserves: Reserves, steps: [Danced]) -> Bool {
  listed_total(steps, :legs) <= reserves.legs
    and listed_total(steps, :back) <= reserves.back
    and listed_total(steps, :hands) <= reserves.hands
}

pub fn cost_of(steps: [Danced]) -> Reserves {
  claim result.legs == listed_total(steps, :legs)
  claim result.back == listed_total(steps, :back)
  claim result.hands == listed_total(steps, :hands)

  var total = Reserves {}
  for danced in steps { total = total.plus(danced.cost()) }
  total
}

pub fn Step.in_answer_to(self, asked: Step) -> Danced {
  Danced { step: self, role: if self == asked { :matching } else { :replacing(asked) } }
}

// `position` counts from 1, as the player does.
pub data Substitution { position: Int, asked: Step, given: Step }

pub fn substitutions_in(answer: [Danced]) -> List<Substitution> {
  var found = List<Substitution>()
  for at, danced in answer {
    if danced.role is :replacing(asked) {
      found.push(Substitution { position: at + 1, asked, given: danced.step })
    }
  }

  found
}
