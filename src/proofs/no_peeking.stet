// Proves that neither dancer learns the other's secret or reserves, except by way of their moves.
// Each proof takes two games that look alike to one dancer, does the same in both, and finds that
// this dancer still can't tell them apart. Nothing has to call them.
part of game

// The two duels may differ only in the other dancer's secret and reserves.
spec fn look_alike(a: Duel, b: Duel, side: Side) -> Bool {
  a.dancer(side) == b.dancer(side)
    and a.dancer(side.other()).shown == b.dancer(side.other()).shown
    and a.floor == b.floor
    and a.history == b.history
}

// The step that both dancers' proofs share: a View hides whatever two such duels differ in.
pub proof fn hides_the_others_reserves(a: Duel, b: Duel, side: Side) {
  require a.floor == b.floor
  require a.dancer(side) == b.dancer(side)
  require a.dancer(side.other()).shown == b.dancer(side.other()).shown

  claim identical(View(a, side), View(b, side))
}

// Besides the duel, the computer knows its own effort and generator.
spec fn look_alike_to_computer(a: Contest, b: Contest) -> Bool {
  look_alike(a.duel, b.duel, :computer) and a.effort == b.effort and identical(a.rng, b.rng)
}

// The computer makes the same moves, and is left in the same state of mind.
pub fn turn_never_peeks(edit a: Contest, edit b: Contest) -> ProofOnly<Bool> fails nothing {
  proved require a.duel.floor.turn is :computer and a.duel.floor.stage is :answering | :adding
  proved require look_alike_to_computer(a, b)

  claim result

  // This is all that the computer is given.
  proof hides_the_others_reserves(a.duel, b.duel, :computer)

  a.take_computers_turn()
  b.take_computers_turn()
  proof_only(
    a.effort == b.effort
      and identical(a.rng, b.rng)
      and a.duel.history.size == b.duel.history.size
      and every at, played in a.duel.history { played.move == b.duel.history[at].move },
  )
}

// It tends the same muscle, even if the player tends something else in each contest.
pub fn rest_never_peeks(
  edit a: Contest,
  edit b: Contest,
  tended_in_a: Muscle,
  tended_in_b: Muscle,
) -> ProofOnly<Bool> fails nothing {
  proved require a.duel.floor.stage is :resting
  proved require look_alike_to_computer(a, b)

  claim result

  // This is all that the computer is given.
  proof hides_the_others_reserves(a.duel, b.duel, :computer)

  a.rest(tended_in_a)
  b.rest(tended_in_b)
  proof_only(look_alike_to_computer(a, b))
}

// The games may differ in the computer's generator too, and so in their seeds.
spec fn look_alike_to_player(a: Game, b: Game) -> Bool {
  look_alike(a.contest.duel, b.contest.duel, :player)
}

// The texts are the same, unless the computer has moved differently or the finish has come.
spec fn read_alike(a: Game, text_a: Str, b: Game, text_b: Str) -> Bool {
  not look_alike_to_player(a, b)
    or (a.is_over() == b.is_over() and (a.is_over() or text_a == text_b))
}

pub fn opening_never_peeks(edit a: Game, edit b: Game) -> ProofOnly<Bool> fails nothing {
  proved require not a.is_over() and not b.is_over()
  proved require look_alike_to_player(a, b)

  claim result

  text_a = a.begin()
  text_b = b.begin()
  proof_only(read_alike(a, text_a, b, text_b))
}

pub fn reply_never_peeks(edit a: Game, edit b: Game, line: Str) -> ProofOnly<Bool> fails nothing {
  proved require a.awaits_player() and b.awaits_player()
  proved require look_alike_to_player(a, b)

  claim result

  // A reply is made from the player's view before the line, and their view after it.
  proof hides_the_others_reserves(a.contest.duel, b.contest.duel, :player)

  text_a = a.respond(line)
  text_b = b.respond(line)
  prove if look_alike_to_player(a, b) {
    identical(View(a.contest.duel, :player), View(b.contest.duel, :player))
  } by {
    hides_the_others_reserves(a.contest.duel, b.contest.duel, :player)
  }

  proof_only(read_alike(a, text_a, b, text_b))
}
