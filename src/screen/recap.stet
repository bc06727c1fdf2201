// The duel so far, as the player may look back on it.
part of screen

// This is given nothing of the rival's but its moves, since all else is secret until the finish.
pub fn recap(history: [Played], player: Dancer, rivals_shown: Rounds) -> Text {
  proved require rivals_shown.current_round() == player.shown.current_round()

  claim before round_recap(told, moves, yours, rivals) {
    moves == history
      and yours == player.shown.in_round(told)
      and rivals == rivals_shown.in_round(told)
  }

  claim before rest_recap(told, rested) { rested == player and last round_recap(told) returned _ }

  var lines: List<Text> = ["\n=== The duel so far (amounts are legs/back/hands) ==="]
  for round, steps in player.shown.earlier {
    lines.append(round_recap(round, history, steps, rivals_shown.earlier[round]))
    lines.push(rest_recap(round, player))
  }

  round = player.shown.current_round()
  lines.append(round_recap(round, history, player.shown.current, rivals_shown.current))
  lines.join("\n")
}

// Rounds count from 0. `yours` and `rivals` are the steps that each dancer paid for in this one.
fn round_recap(round: Size, history: [Played], yours: [Danced], rivals: [Danced]) -> List<Text> {
  spec made = history.filter(played => played.round() == round)

  // The entries are this round's moves, each as it was made and with the sequence that it faced.
  claim result.size == max(made.size, 1) + 2
  claim every at, played in made { result[at + 1] == move_entry(played.move, played.was) }

  // Each total stands beside the dancer who paid it.
  claim result[result.size - 1].ends_with("you {spent_text(yours)}, rival {spent_text(rivals)}")

  moves = history.filter(played => played.round() == round)
  var lines: List<Text> = ["Round {round + 1}"]
  if moves.is_empty() { lines.push("  No moves yet.") }
  for played in moves { lines.push(move_entry(played.move, played.was)) }
  lines.push("  Spent this round: you {spent_text(yours)}, rival {spent_text(rivals)}")
  lines
}

fn spent_text(steps: [Danced]) -> Text {
  claim before slashed(spent) { is_cost_of(spent, steps) }
  claim last slashed returned amount and result == amount

  slashed(cost_of(steps))
}

// The rest that followed a round. Even the rival's gain is left out, since it would give away what
// was tended, and any reserve that reached the limit.
fn rest_recap(round: Size, player: Dancer) -> Text {
  proved require round < player.shown.current_round()

  // The gain is what the player began the next round with, less what this one had left them.
  claim before slashed(gained) {
    every muscle: Muscle {
      earlier = player.shown.earlier
      began = player.secret.rested_amount(earlier[..round], muscle)
      began - listed_total(earlier[round], muscle) + gained.in_muscle(muscle)
        == player.secret.rested_amount(earlier[..round + 1], muscle)
    }
  }

  claim last slashed returned amount and result.contains("+{amount}\n")

  tended = player.secret.tended[round]
  gain = rests.gain(player.at_end_of(round).left, tended)
  """
    Rest {round + 1}
      You tended your {tended.name}: +{slashed(gain)}
      Your rival tended a muscle in secret.
    """
}

// `floor` is as it was before the move.
fn move_entry(move: Move, floor: Floor) -> Text {
  // The amount is what `Duel.play` charged for this move, and only a yield has none.
  claim before slashed(cost) { is_cost_of(cost, rules.steps_of(move, floor.sequence)) }
  claim if move is :yield {
    slashed never called
  } else {
    last slashed returned amount and result.ends_with("-{amount}")
  }

  who = if floor.turn is :player { "You" } else { "Your rival" }
  match move {
    :add(step) => "  {who} added {step.name}: -{slashed(step.cost())}"
    :yield => "  {who} yielded the round."
    :answer(answer) => {
      danced = as_danced(floor.sequence, answer)
      cost = "-{slashed(cost_of(danced))}"
      swaps = substitutions_in(danced)
        .map(swapped => "{swapped.given.name} for {swapped.asked.name} at {swapped.position}")
      if swaps.is_empty() { return "  {who} matched the sequence: {cost}" }
      wrapped(listing("  {who} answered with ", swaps, ": {cost}"), indent: "      ")
    }
  }
}
