// The width of every line of a duel. The screen's own tests check where a long one is broken.
import random
import ../commands
import ../helpers { Exchange, check_widths, legal_line, whole_duel }
import ../steps { Step }

// Any answer that the rules allow, whether or not it can be paid for.
fn any_answer(sequence: [Step], edit rng: random.Rng) -> Text {
  answer = sequence.map(
    asked => rng.choice(Step.all.filter(step => step.answers(asked)))
      else panic("a step answers itself")
  )
  commands.spell_answer(sequence, answer)
}

test "whatever is typed, no line of a duel passes 80 columns or ends in a space" {
  // Every other line is an answer that may well be refused.
  var is_reckless = false
  exchanges = whole_duel(each(0..40), next_line: (duel, edit rng) => {
    is_reckless = not is_reckless
    if is_reckless { any_answer(duel.floor.sequence, edit rng) } else { legal_line(duel, edit rng) }
  })

  check_widths(exchanges[0].shown)
  for Exchange { asking, reply, .. } in exchanges {
    check_widths(reply)
    for line in [
      "help", "steps", "recap", "quit", "?!", "match", "1 chime", "1 vault", "99 tap", "1 t 1 t",
      "tap", "vault", "yield", "tend hands",
    ] {
      var other = copy asking
      check_widths(other.respond(line))
    }
  }
}
