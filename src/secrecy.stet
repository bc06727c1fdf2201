// Proves that nothing the player reads before the finish depends on the computer's reserves, on
// what it tended or on the seed, except by way of the moves that it makes. Nothing has to call
// these.
part of game

// The two games may differ in the computer's secret and reserves, and in its generator.
fn look_alike(one: Game, other: Game) -> Bool {
  a = one.contest.duel
  b = other.contest.duel
  a.player == b.player
    and a.computer.shown == b.computer.shown
    and a.floor == b.floor
    and a.history == b.history
}

fn read_alike(a: Game, text_a: Str, b: Game, text_b: Str) -> Bool {
  a.is_over() == b.is_over() and (a.is_over() or text_a == text_b)
}

pub fn opening_keeps_the_secret(edit a: Game, edit b: Game) -> Bool fails nothing {
  claim result

  if a.is_over() or b.is_over() or not look_alike(a, b) { return true }
  text_a = a.begin()
  text_b = b.begin()
  not look_alike(a, b) or read_alike(a, text_a, b, text_b)
}

pub fn reply_keeps_the_secret(edit a: Game, edit b: Game, line: Str) -> Bool fails nothing {
  proved require a.awaits_player() and b.awaits_player()

  claim result

  if not look_alike(a, b) { return true }

  // A reply is made from the player's view before the line, and their view after it.
  prove identical(View(a.contest.duel, :player), View(b.contest.duel, :player))

  text_a = a.respond(line)
  text_b = b.respond(line)
  prove if look_alike(a, b) {
    identical(View(a.contest.duel, :player), View(b.contest.duel, :player))
  }

  not look_alike(a, b) or read_alike(a, text_a, b, text_b)
}
