// Everything that the player reads. Each function returns whole lines, and prints nothing.
import ./reserves { Muscle, Reserves }
import ./steps { Step }

// Leaves out the muscles that aren't used, as in "legs 3, back 1".
fn cost_text(cost: Reserves) -> Text {
  used = Muscle.all.filter(muscle => cost.in_muscle(muscle) > 0)
  used.map(muscle => "{muscle.name} {cost.in_muscle(muscle)}").join(", ")
}

pub fn step_list() -> Text {
  var lines: List<Text> = ["  step    difficulty   cost                       cost as a substitute"]
  for step in Step.all {
    difficulty = "{step.difficulty}".pad_end(13)
    cost = cost_text(step.cost()).pad_end(27)
    lines.push("  {step.name.pad_end(8)}{difficulty}{cost}{cost_text(step.cost_as_substitute())}")
  }

  lines.join("\n")
}
