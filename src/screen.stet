// Everything that the player reads. Each function returns whole lines, and prints nothing.
part recap

import ./answers
import ./commands { Mistake }
import ./dancer { Dancer }
import ./deals
import ./duel { Floor, Move, Played, Refusal, Side, Stage, as_danced, rounds_to_win }
import ./estimate
import ./reserves { Muscle, Reserves }
import ./rests
import ./rounds { Rounds }
import ./rules
import ./steps { Danced, Step, cost_of, is_cost_of, listed_total }
import ./suspicion { Suspicion }
import ./view { View }
import ./wrapping { listing, wrapped }

pub fn welcome() -> Text {
  """
    ANSWER ME IN STEPS

    In the scissors dance of Peru's Andes, dancers take turns answering and
    surpassing each other's feats, to harp, violin and the ring of their blades.
    This game borrows that idea. Its steps and rules are invented.

    {help()}
    """
}

pub fn help() -> Text {
  """
    You and your rival each have {deals.total} strength, split in secret among legs, back
    and hands. One muscle is weak, with {deals.weak_least} to {deals.weak_most}, and none has more than {deals.strong_most}.
    The duel goes to the first to win {rounds_to_win} rounds.

    On your turn, answer the sequence and add a step, or yield the round. A third
    step must be of difficulty 2 or more, and a fifth of 3. A substitute spares a
    muscle and stays in the sequence, but costs extra, and your rival is watching.

    Between rounds you both rest, and each tends one muscle in secret. It gains {rests.tended_gain}
    and the other two gain {rests.other_gain}, but anything above {rests.most} is lost. Your weak spot is the
    muscle that had least when the round began, so a rest can move it.

      match           dance the sequence as it stands
      1 sway 3 ring   dance it with substitutes for steps 1 and 3
      leap            add a step, once you have answered
      yield           give up the round, and open the next
      tend legs       at a rest, tend your legs (or back, or hands)
      recap           look back on the duel so far
      steps           list what each step costs
      help, quit      (a first letter will do for any word but `recap` and `steps`)
    """
}

// Leaves out the muscles that aren't used, as in "legs 3, back 1".
fn cost_text(cost: Reserves) -> Text {
  used = Muscle.all.filter(muscle => cost.in_muscle(muscle) > 0)
  used.map(muscle => "{muscle.name} {cost.in_muscle(muscle)}").join(", ")
}

pub fn step_list() -> Text {
  var lines: List<Text> = ["  step    difficulty   cost                       cost as a substitute"]
  for step in Step.all {
    difficulty = "{step.difficulty}".pad_end(13)
    cost = cost_text(step.cost()).pad_end(27)
    lines.push("  {step.name.pad_end(8)}{difficulty}{cost}{cost_text(step.cost_as_substitute())}")
  }

  lines.join("\n")
}

// Amounts in legs, back and hands, as in "3/1/0".
fn slashed(amounts: Reserves) -> Text { "{amounts.legs}/{amounts.back}/{amounts.hands}" }

// A step with its cost, as in "kick  3/1/0".
fn priced(step: Step, cost: Reserves) -> Text { "{step.name.pad_end(6)}{slashed(cost)}" }

fn row(label: Str, cell: fn(Muscle) -> Text) -> Text {
  "  " + label.pad_end(28) + Muscle.all.map(muscle => cell(muscle).pad_start(8)).join("")
}

fn heading_row() -> Text { row("", muscle => muscle.name) }

fn reserves_row(label: Str, reserves: Reserves) -> Text {
  row(label, muscle => "{reserves.in_muscle(muscle)}")
}

fn estimate_row(label: Str, shown: Rounds) -> Text {
  proved require estimate.is_possible(shown)

  row(label, muscle => {
    range = estimate.range(shown, muscle)
    if range.least == range.most { "{range.least}" } else { "{range.least}-{range.most}" }
  })
}

fn score(floor: Floor) -> Text {
  "you {floor.rounds_won(:player)}, rival {floor.rounds_won(:computer)}"
}

pub fn round_heading(floor: Floor) -> Text {
  "\n=== Round {floor.round_winners.size + 1}: {score(floor)} ==="
}

table description(step: Step) -> Str {
  :tap   => "heel and toe, quick as the violin"
  :sway  => "a slow lean, with ribbons trailing"
  :chime => "the blades keep time with the harp"
  :kick  => "low kicks from a deep crouch"
  :arch  => "a bend until the hat brushes the ground"
  :ring  => "the blades circle overhead and never miss a beat"
  :leap  => "a high spring that lands on the tips of the toes"
  :flip  => "from flat on the ground to standing, in one snap"
  :vault => "over on one hand, while the other keeps ringing"
}

pub fn narrate(played: Played) -> Text {
  told = move_text(played.was.turn, played.move, played.was.sequence)
  if played.now.stage is :resting { "{told}\n\n=== Rest: {score(played.now)} ===" } else { told }
}

// `view` is the player's, from just before the rest.
pub fn narrate_rest(tended: Muscle, view: View) -> Text {
  """
    You tend your {tended.name}, and gain {slashed(rests.gain(view.left, tended))}.
    Your rival has rested too.
    {round_heading(view.floor)}
    """
}

// Tells of moves that weren't typed. Any of the player's among them is a yield that was forced.
pub fn narrate_untyped(moves: [Played]) -> List<Text> {
  moves.map(played => match played.was.turn {
    :computer => narrate(played)
    :player => "{out_of_strength(played.was)}\n{narrate(played)}"
  })
}

fn move_text(side: Side, move: Move, asked: [Step]) -> Text {
  match (side, move) {
    (:player, :answer(answer)) => answer_text("You answer: ", asked, answer)
    (:computer, :answer(answer)) => answer_text("Your rival answers: ", asked, answer)
    (:player, :add(step)) => "You add {step.name}: {description(step)}."
    (:computer, :add(step)) => "Your rival adds {step.name}: {description(step)}."
    (:player, :yield) => "You lower your blades, and yield the round."
    (:computer, :yield) => "Your rival bows, and yields the round."
  }
}

fn answer_text(start: Str, asked: [Step], answer: [Step]) -> Text {
  var parts = List<Text>()
  for at, step in answer {
    parts.push(
      if step == asked[at] { step.name } else { "{step.name} (instead of {asked[at].name})" }
    )
  }

  wrapped(listing(start, parts, "."))
}

pub fn prompt(view: View) -> Text {
  proved require estimate.is_possible(view.shown) and estimate.is_possible(view.other_shown)

  claim standing(view) called

  request = match view.floor.stage {
    :answering => ask_for_answer(view)
    :resting => ask_for_rest(view.left)
    :adding | :finished => ask_for_step(view)
  }

  "\n{standing(view)}\n\n{request}"
}

// The table that heads a prompt.
fn standing(view: View) -> Text {
  proved require estimate.is_possible(view.shown) and estimate.is_possible(view.other_shown)

  // What the rival thinks is put into words without a look at the player's reserves.
  claim any inferences(shown, rivals_shown, _) returned inferred {
    shown == view.shown and rivals_shown == view.other_shown and result.ends_with(inferred)
  }

  [
    heading_row(),
    reserves_row("You have", view.left),
    inferences(view.shown, view.other_shown, view.floor.stage),
  ].join("\n")
}

// What can be told of each dancer from their steps alone.
fn inferences(shown: Rounds, rivals_shown: Rounds, stage: Stage) -> Text {
  proved require estimate.is_possible(shown) and estimate.is_possible(rivals_shown)

  claim estimate_row("Your rival thinks you have", shown) called
  claim estimate_row("Your rival may have", rivals_shown) called

  var lines: List<Text> = [
    estimate_row("Your rival thinks you have", shown),
    estimate_row("Your rival may have", rivals_shown),
  ]
  if stage is not :resting and Suspicion(shown).weak_spot() is some(muscle) {
    lines.push("  Your rival is eyeing your {muscle.name}.")
  }

  lines.join("\n")
}

fn ask_for_answer(view: View) -> Text {
  var lines: List<Text> = ["     sequence        substitutes     (costs are legs/back/hands)"]
  for at, asked in view.floor.sequence {
    lines.push("{"{at + 1}".pad_start(3)}  {priced_answers(asked)}")
  }

  if advice(view.floor.sequence, view.left) is some(line) { lines.push(line) }
  lines.push("Your answer? Type `match`, a number and its substitute, or `yield`.")
  lines.join("\n")
}

// A step of the sequence, and then its substitutes.
fn priced_answers(asked: Step) -> Text {
  // Each price is what `Duel.play` charges for that step in this place.
  claim before priced(step, cost) {
    step.difficulty == asked.difficulty and is_cost_of(cost, [rules.answering(asked, step)])
  }

  others = Step.all.filter(step => step != asked and step.answers(asked))
  choices = others.map(step => priced(step, step.cost_as_substitute())).join("   ")
  "{priced(asked, asked.cost())}     {choices}"
}

// Warns the player when `match` wouldn't get them through the turn.
fn advice(sequence: [Step], left: Reserves) -> Text? {
  answer = answers.with_a_step_to_spare(sequence, left).first()
    else return "No answer would leave you enough for a new step."
  if answer.steps == sequence { return none }
  wrapped([
    "You need a substitute to get through this turn.",
    "One way is `{commands.spell_answer(sequence, answer.steps)}`.",
  ])
}

fn out_of_strength(floor: Floor) -> Text {
  what = if floor.stage is :answering { "any answer" } else { "a new step" }
  "You haven't the strength for {what}."
}

fn ask_for_step(view: View) -> Text {
  // Each price is what `Duel.play` charges for adding that step.
  claim before priced(step, cost) {
    is_cost_of(cost, rules.steps_of(:add(step), view.floor.sequence))
  }

  choices = answers.additions(view.floor.sequence, view.left)
  var lines = List<Text>()
  for group in choices.chunks_by(step => step.difficulty) {
    listed = group.map(step => priced(step, step.cost())).join("   ")
    lines.push("  difficulty {group[0].difficulty}:   {listed}")
  }

  lines.push("Your new step? Type its name, or `yield`. (Costs are legs/back/hands.)")
  lines.join("\n")
}

fn ask_for_rest(left: Reserves) -> Text {
  choices = Muscle.all.map(muscle => rest_choice(muscle, left)).join("\n")
  """
      choice       would leave you (legs/back/hands)
    {choices}
    Your rest? Type `tend legs`, `tend back` or `tend hands`.
    """
}

fn rest_choice(tended: Muscle, left: Reserves) -> Text {
  // What's offered is what `Duel.rest` gives.
  claim before slashed(offered) {
    every muscle: Muscle {
      offered.in_muscle(muscle) == rules.after_rest(left.in_muscle(muscle), muscle == tended)
    }
  }

  "  tend {tended.name.pad_end(8)}{slashed(rests.rested(left, tended))}"
}

pub fn mistake(kind: Mistake, stage: Stage) -> Text {
  if stage is :resting { return out_of_place(stage) }
  match kind {
    :unknown_command => "That isn't a command. Type `help` to see them."
    :no_such_position => "The sequence has no step with that number."
    :repeated_position => "Give each number only once."
    :no_such_muscle => out_of_place(stage)
  }
}

// Refuses `tend` during a round, or a line that has no use at a rest.
pub table out_of_place(stage: Stage) -> Str {
  :answering => "That's for a rest. Type `match`, a number and its substitute, or `yield`."
  :adding    => "That's for a rest. Type the name of a step, or `yield`."
  :resting   => "That won't do at a rest. Type `tend legs`, `tend back` or `tend hands`."
  :finished  => "The duel is over."
}

pub fn refusal(reason: Refusal, floor: Floor) -> Text {
  match reason {
    :wrong_stage if floor.stage is :answering => "Answer the sequence before you add a step."
    :wrong_stage => "There's nothing to answer now. Add a step, or yield."
    :wrong_length(asked) => "The sequence has {asked.with_noun("step", "steps")}."
    :wrong_difficulty(asked, given) =>
      "A substitute has to be just as difficult, so {given.name} can't replace {asked.name}."
    :too_easy(least) => "By now a new step has to be of difficulty {least} or more."
    :too_tired(tired) => {
      short =
        Muscle.all.filter(muscle => tired.cost.in_muscle(muscle) > tired.left.in_muscle(muscle))
      needs = short.map(
        muscle => "{tired.cost.in_muscle(muscle)} from your {muscle.name}, where you have {tired.left.in_muscle(muscle)}"
      )
      wrapped(listing("That would take ", needs, ".", conjunction: "and "))
    }
  }
}

pub fn outcome(floor: Floor) -> Text {
  verdict = if floor.stage is not :finished {
    "You leave the duel unfinished"
  } else if floor.rounds_won(:player) == rounds_to_win {
    "You win the duel"
  } else {
    "Your rival wins the duel"
  }

  "\n=== {verdict}: {score(floor)} ==="
}

// This is the only text that's made from the computer's reserves.
pub fn reveal_reserves(player: Dancer, computer: Dancer) -> Text {
  claim reserves_row("You began with", player.secret.dealt) called
  claim reserves_row("You end with", player.left) called
  claim estimate_row("Your rival thought you had", player.shown) called
  claim reserves_row("Your rival began with", computer.secret.dealt) called
  claim reserves_row("Your rival ends with", computer.left) called

  weak_spot = player.weak_spot()
  reading: List<Text> = match Suspicion(player.shown).weak_spot() {
    none if suspicion.was_ever_suspected(player.shown, weak_spot) => [
      "and your rival found it",
      "but then lost track of it",
    ]
    none => ["and your rival never found it"]
    some(guess) if guess == weak_spot => ["and your rival found it"]
    some(guess) => ["but your rival took it for your {guess.name}"]
  }

  [
    heading_row(),
    reserves_row("You began with", player.secret.dealt),
    reserves_row("You end with", player.left),
    estimate_row("Your rival thought you had", player.shown),
    reserves_row("Your rival began with", computer.secret.dealt),
    reserves_row("Your rival ends with", computer.left),
    "",
    reveal_rounds(player, computer),
    "",
    wrapped(listing("Your weak spot was ", ["your {weak_spot.name}"] + reading, ".")),
    "Your rival's weak spot was the {computer.weak_spot().name}.",
  ].join("\n")
}

// Each round that was begun, with the rests between them.
fn reveal_rounds(player: Dancer, computer: Dancer) -> Text {
  var lines = List<Text>()
  for round in 0..player.shown.earlier.size {
    (you, rival) = (player.at_end_of(round), computer.at_end_of(round))
    lines.push(reveal_round(you, rival))
    lines.push(
      "  Rest {round + 1}    You tended your {tending(player.secret.tended[round], you.left)}."
    )
    lines.push(
      "            Your rival tended the {tending(computer.secret.tended[round], rival.left)}."
    )
  }

  lines.push(reveal_round(player, computer))
  lines.join("\n")
}

fn tending(tended: Muscle, left: Reserves) -> Text {
  "{tended.name} and gained {slashed(rests.gain(left, tended))}"
}

// The dancers are as the round left them.
fn reveal_round(player: Dancer, computer: Dancer) -> Text {
  guess = match Suspicion(player.shown).weak_spot() {
    some(muscle) => "suspected your {muscle.name}"
    none => "had no suspicion"
  }

  (yours, rivals) = (player.weak_spot(), computer.weak_spot())
  """
      Round {player.shown.earlier.size + 1}   Weak spots: your {yours.name}, and your rival's {rivals.name}.
                At its end, your rival {guess}.
    """
}
