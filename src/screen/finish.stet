// The end of a duel, when all that was hidden is told.
part of screen

pub fn outcome(floor: Floor) -> Text {
  verdict = if floor.stage is not :finished {
    "You leave the duel unfinished"
  } else if floor.rounds_won(:player) == rounds_to_win {
    "You win the duel"
  } else {
    "Your rival wins the duel"
  }

  "\n=== {verdict}: {score(floor)} ==="
}

// This is the only text that's made from the computer's reserves.
pub fn reveal_all(player: Dancer, computer: Dancer) -> Text {
  claim reserves_row("You began with", player.secret.dealt) called
  claim reserves_row("You end with", player.left) called
  claim estimate_row("Your rival thought you had", player.shown) called
  claim reserves_row("Your rival began with", computer.secret.dealt) called
  claim reserves_row("Your rival ends with", computer.left) called

  """
    {reveal_reserves(player, computer)}

    {reveal_rounds(player, computer)}

    {judge_rivals_guess(player)}
    Your rival's weak spot was the {computer.weak_spot().name}.
    """
}

fn reveal_reserves(player: Dancer, computer: Dancer) -> Text {
  [
    heading_row(),
    reserves_row("You began with", player.secret.dealt),
    reserves_row("You end with", player.left),
    estimate_row("Your rival thought you had", player.shown),
    reserves_row("Your rival began with", computer.secret.dealt),
    reserves_row("Your rival ends with", computer.left),
  ].join("\n")
}

// Each round that was begun, with the rests between them.
fn reveal_rounds(player: Dancer, computer: Dancer) -> Text {
  var lines = List<Text>()
  for round in 0..player.shown.current_round() {
    (you, rival) = (player.at_end_of(round), computer.at_end_of(round))
    lines.push(reveal_round(you, rival))
    lines.push(
      "  Rest {round + 1}    You tended your {tending(player.secret.tended[round], you.left)}."
    )
    lines.push(
      "            Your rival tended the {tending(computer.secret.tended[round], rival.left)}."
    )
  }

  lines.push(reveal_round(player, computer))
  lines.join("\n")
}

fn tending(tended: Muscle, left: Reserves) -> Text {
  "{tended.name} and gained {slashed(rests.gain(left, tended))}"
}

// The dancers are as the round left them.
fn reveal_round(player: Dancer, computer: Dancer) -> Text {
  guess = match Suspicion(player.shown).weak_spot() {
    some(muscle) => "suspected your {muscle.name}"
    none => "had no suspicion"
  }

  (yours, rivals) = (player.weak_spot(), computer.weak_spot())
  """
      Round {player.shown.current_round() + 1}   Weak spots: your {yours.name}, and your rival's {rivals.name}.
                At its end, your rival {guess}.
    """
}

// Names the player's weak spot in the last round begun, and says whether the rival found it.
fn judge_rivals_guess(player: Dancer) -> Text {
  weak_spot = player.weak_spot()
  reading: List<Text> = match Suspicion(player.shown).weak_spot() {
    none if suspicion.was_ever_suspected(player.shown, weak_spot) => [
      "and your rival found it",
      "but then lost track of it",
    ]
    none => ["and your rival never found it"]
    some(guess) if guess == weak_spot => ["and your rival found it"]
    some(guess) => ["but your rival took it for your {guess.name}"]
  }

  wrapped(listing("Your weak spot was ", ["your {weak_spot.name}"] + reading, "."))
}
