// Shows how the dancers stand, and asks for an answer, a new step or a muscle to tend.
part of screen

pub fn prompt(view: View) -> Text {
  proved require estimate.is_possible(view.shown) and estimate.is_possible(view.other_shown)

  claim standing(view) called

  request = match view.floor.stage {
    :answering => ask_for_answer(view)
    :resting => ask_for_rest(view.left)
    :adding | :finished => ask_for_step(view)
  }

  "\n{standing(view)}\n\n{request}"
}

// The table that heads a prompt.
fn standing(view: View) -> Text {
  proved require estimate.is_possible(view.shown) and estimate.is_possible(view.other_shown)

  // What the rival thinks is put into words without a look at the player's reserves.
  claim any inferences(shown, rivals_shown, _) returned inferred {
    shown == view.shown and rivals_shown == view.other_shown and result.ends_with(inferred)
  }

  [
    heading_row(),
    reserves_row("You have", view.left),
    inferences(view.shown, view.other_shown, view.floor.stage),
  ].join("\n")
}

// What can be told of each dancer from their steps alone.
fn inferences(shown: Rounds, rivals_shown: Rounds, stage: Stage) -> Text {
  proved require estimate.is_possible(shown) and estimate.is_possible(rivals_shown)

  claim estimate_row("Your rival thinks you have", shown) called
  claim estimate_row("Your rival may have", rivals_shown) called

  var lines: List<Text> = [
    estimate_row("Your rival thinks you have", shown),
    estimate_row("Your rival may have", rivals_shown),
  ]
  if stage is not :resting and Suspicion(shown).weak_spot() is some(muscle) {
    lines.push("  Your rival is eyeing your {muscle.name}.")
  }

  lines.join("\n")
}

// A step with its cost, as in "kick  3/1/0".
fn priced(step: Step, cost: Reserves) -> Text { "{step.name.pad_end(6)}{slashed(cost)}" }

fn ask_for_answer(view: View) -> Text {
  var lines: List<Text> = ["     sequence        substitutes     (costs are legs/back/hands)"]
  for at, asked in view.floor.sequence {
    lines.push("{"{at + 1}".pad_start(3)}  {priced_answers(asked)}")
  }

  if advice(view.floor.sequence, view.left) is some(line) { lines.push(line) }
  lines.push("Your answer? Type `match`, a number and its substitute, or `yield`.")
  lines.join("\n")
}

// A step of the sequence, and then its substitutes.
fn priced_answers(asked: Step) -> Text {
  // Each price is what `Duel.play` charges for that step in this place.
  claim before priced(step, cost) {
    step.difficulty == asked.difficulty and is_cost_of(cost, [rules.answering(asked, step)])
  }

  others = Step.all.filter(step => step != asked and step.answers(asked))
  choices = others.map(step => priced(step, step.cost_as_substitute())).join("   ")
  "{priced(asked, asked.cost())}     {choices}"
}

// Warns the player when `match` wouldn't get them through the turn.
fn advice(sequence: [Step], left: Reserves) -> Text? {
  answer = answers.with_a_step_to_spare(sequence, left).first()
    else return "No answer would leave you enough for a new step."
  if answer.steps == sequence { return none }
  wrapped([
    "You need a substitute to get through this turn.",
    "One way is `{commands.spell_answer(sequence, answer.steps)}`.",
  ])
}

fn ask_for_step(view: View) -> Text {
  // Each price is what `Duel.play` charges for adding that step.
  claim before priced(step, cost) {
    is_cost_of(cost, rules.steps_of(:add(step), view.floor.sequence))
  }

  choices = answers.additions(view.floor.sequence, view.left)
  var lines = List<Text>()
  for group in choices.chunks_by(step => step.difficulty) {
    listed = group.map(step => priced(step, step.cost())).join("   ")
    lines.push("  difficulty {group[0].difficulty}:   {listed}")
  }

  lines.push("Your new step? Type its name, or `yield`. (Costs are legs/back/hands.)")
  lines.join("\n")
}

fn ask_for_rest(left: Reserves) -> Text {
  choices = Muscle.all.map(muscle => rest_choice(muscle, left)).join("\n")
  """
      choice       would leave you (legs/back/hands)
    {choices}
    Your rest? Type `tend legs`, `tend back` or `tend hands`.
    """
}

fn rest_choice(tended: Muscle, left: Reserves) -> Text {
  // What's offered is what `Duel.rest` gives.
  claim before slashed(offered) {
    every muscle: Muscle {
      offered.in_muscle(muscle) == rules.after_rest(left.in_muscle(muscle), muscle == tended)
    }
  }

  "  tend {tended.name.pad_end(8)}{slashed(rests.rested(left, tended))}"
}
