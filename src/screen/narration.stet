// Tells each round, move and rest as it comes.
part of screen

pub fn round_heading(floor: Floor) -> Text {
  "\n=== Round {floor.round_winners.size + 1}: {score(floor)} ==="
}

pub fn narrate(played: Played) -> Text {
  told = move_text(played.was.turn, played.move, played.was.sequence)
  if played.now.stage is :resting { "{told}\n\n=== Rest: {score(played.now)} ===" } else { told }
}

// Tells of moves that weren't typed. Any of the player's among them is a yield that was forced.
pub fn narrate_untyped(moves: [Played]) -> List<Text> {
  moves.map(played => match played.was.turn {
    :computer => narrate(played)
    :player => "{out_of_strength(played.was)}\n{narrate(played)}"
  })
}

fn out_of_strength(floor: Floor) -> Text {
  what = if floor.stage is :answering { "any answer" } else { "a new step" }
  "You haven't the strength for {what}."
}

fn move_text(side: Side, move: Move, asked: [Step]) -> Text {
  match (side, move) {
    (:player, :answer(answer)) => answer_text("You answer: ", asked, answer)
    (:computer, :answer(answer)) => answer_text("Your rival answers: ", asked, answer)
    (:player, :add(step)) => "You add {step.name}: {description(step)}."
    (:computer, :add(step)) => "Your rival adds {step.name}: {description(step)}."
    (:player, :yield) => "You lower your blades, and yield the round."
    (:computer, :yield) => "Your rival bows, and yields the round."
  }
}

fn answer_text(start: Str, asked: [Step], answer: [Step]) -> Text {
  parts = as_danced(asked, answer).map(danced => match danced.role {
    :replacing(replaced) => "{danced.step.name} (instead of {replaced.name})"
    :matching | :added => "{danced.step.name}"
  })

  wrapped(listing(start, parts, "."))
}

table description(step: Step) -> Str {
  :tap   => "heel and toe, quick as the violin"
  :sway  => "a slow lean, with ribbons trailing"
  :chime => "the blades keep time with the harp"
  :kick  => "low kicks from a deep crouch"
  :arch  => "a bend until the hat brushes the ground"
  :ring  => "the blades circle overhead and never miss a beat"
  :leap  => "a high spring that lands on the tips of the toes"
  :flip  => "from flat on the ground to standing, in one snap"
  :vault => "over on one hand, while the other keeps ringing"
}

// `view` is the player's, from just before the rest.
pub fn narrate_rest(tended: Muscle, view: View) -> Text {
  """
    You tend your {tended.name}, and gain {slashed(rests.gain(view.left, tended))}.
    Your rival has rested too.
    {round_heading(view.floor)}
    """
}
