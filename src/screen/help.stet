// The opening text, and the replies to `help` and `steps`.
part of screen

pub fn welcome() -> Text {
  """
    ANSWER ME IN STEPS

    In the scissors dance of Peru's Andes, dancers take turns answering and
    surpassing each other's feats, to harp, violin and the ring of their blades.
    This game borrows that idea. Its steps and rules are invented.

    {help()}
    """
}

pub fn help() -> Text {
  """
    You and your rival each have {deals.total} strength, split in secret among legs, back
    and hands. One muscle is weak, with {deals.weak_least} to {deals.weak_most}, and none has more than {deals.strong_most}.
    The duel goes to the first to win {rounds_to_win} rounds.

    On your turn, answer the sequence and add a step, or yield the round. A third
    step must be of difficulty 2 or more, and a fifth of 3. A substitute spares a
    muscle and stays in the sequence, but costs extra, and your rival is watching.

    Between rounds you both rest, and each tends one muscle in secret. It gains {rests.tended_gain}
    and the other two gain {rests.other_gain}, but anything above {rests.most} is lost. Your weak spot is the
    muscle that had least when the round began, so a rest can move it.

      match           dance the sequence as it stands
      1 sway 3 ring   dance it with substitutes for steps 1 and 3
      leap            add a step, once you have answered
      yield           give up the round, and open the next
      tend legs       at a rest, tend your legs (or back, or hands)
      recap           look back on the duel so far
      steps           list what each step costs
      help, quit      (a first letter will do for any word but `recap` and `steps`)
    """
}

pub fn step_list() -> Text {
  var lines: List<Text> = ["  step    difficulty   cost                       cost as a substitute"]
  for step in Step.all {
    difficulty = "{step.difficulty}".pad_end(13)
    cost = cost_text(step.cost()).pad_end(27)
    lines.push("  {step.name.pad_end(8)}{difficulty}{cost}{cost_text(step.cost_as_substitute())}")
  }

  lines.join("\n")
}

// Leaves out the muscles that aren't used, as in "legs 3, back 1".
fn cost_text(cost: Reserves) -> Text {
  used = Muscle.all.filter(muscle => cost.in_muscle(muscle) > 0)
  used.map(muscle => "{muscle.name} {cost.in_muscle(muscle)}").join(", ")
}
