import ../helpers { check_breaks, reply_to }

test "the rival's long answer carries on below, and a short one stays on its line" {
  expect reply_to(35, ["chime", "1 chime 2 chime"])
    .starts_with("You answer: chime (instead of sway), chime (instead of sway).\n\n")
  expect reply_to(35, ["chime", "1 chime 2 chime", "ring"]).contains("""

    Your rival answers: sway (instead of chime), sway (instead of chime),
      kick (instead of ring).

    """)
}

test "the player's long answer carries on below, and a refusal before it costs nothing" {
  answer = "3 vault 4 ring 5 vault 6 vault"
  reply = reply_to(341, ["arch", "match", "flip", "match", "leap", "match", answer])
  expect reply == reply_to(341, ["arch", "match", "flip", "match", "leap", answer])
  expect reply.starts_with("""
    You answer: arch, tap, vault (instead of flip), ring (instead of kick),
      vault (instead of leap), vault (instead of leap).

    """)
}

// Cuts a sentence after each comma.
fn clauses_of(sentence: Str) -> List<Text> {
  sentence.replace(", ", ",\n").lines().map(clause => "{clause}")
}

test "an answer of any length is broken only between two steps, and loses no word" (
  side: Side,
  first: (Step, Step),
  later: List<(Step, Step)>,
) {
  pairs = [first] + later
  named = pairs.map(((asked, given)) => if given == asked {
    "{given.name}"
  } else {
    "{given.name} (instead of {asked.name})"
  })

  who = if side is :player { "You answer" } else { "Your rival answers" }
  told = move_text(side, :answer(pairs.map(pair => pair.1)), pairs.map(pair => pair.0))
  check_breaks(told, clauses_of("{who}: {named.join(", ")}."))
}
