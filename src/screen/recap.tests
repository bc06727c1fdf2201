import ../duel { Duel }
import ../helpers { amounts, check_widths, game_after, play, reply_to }

// Asks for a recap after these lines. It has to be followed by the prompt that came before it.
fn recap_after(seed: u32, lines: [Str], command: Str = "recap") -> Text {
  var (game, asked) = play(seed, lines)
  reply = game.respond(command)
  title = "\n=== The duel so far (amounts are legs/back/hands) ===\n"
  body = reply.strip_prefix(title) else panic("a recap has a title")
  (told, some(again)) = body.cut_text("\n\n") else panic("a prompt follows")
  expect asked.ends_with("\n\n{again}") and again.contains("  You have  ")
  told
}

test "a round with no moves yet says so" {
  expect recap_after(2, []) == """
    Round 1
      No moves yet.
      Spent this round: you 0/0/0, rival 0/0/0
    """
  reply = reply_to(2, ["recap"])
  expect reply.contains("You have                          40      36      14\n")
  expect reply.contains("\nYour new step?")
}

test "only the whole word asks for a recap" {
  expect reply_to(2, ["recap", each("recap 1", "rec")])
    == "That isn't a command. Type `help` to see them."
  expect reply_to(2, ["recap", "recap 1", "rec", "r"]).starts_with("You add ring:")
}

test "the rival's opening step is in the recap" {
  expect recap_after(1, [], "RECAP") == """
    Round 1
      Your rival added sway: -0/2/0
      Spent this round: you 0/0/0, rival 0/2/0
    """
  expect reply_to(1, ["RECAP"]).contains("\nYour answer?")
}

test "each move is an entry, and an answer has its whole cost" {
  expect recap_after(2, ["leap", "2 flip", "kick"]) == """
    Round 1
      You added leap: -4/1/1
      Your rival matched the sequence: -4/1/1
      Your rival added vault: -1/1/4
      You answered with flip for vault at 2: -5/8/2
      You added kick: -3/1/0
      Your rival answered with arch for kick at 3: -5/10/3
      Your rival added vault: -1/1/4
      Spent this round: you 12/10/3, rival 11/13/12
    """
}

test "recaps and refused lines change nothing that follows" {
  var (plain, opening) = play(2, []), (curious, same_opening) = play(2, [])
  expect opening == same_opening
  for line in ["leap", "2 flip", "kick"] {
    _ = curious.respond("recap")
    expect curious.respond("9 tap") == "The sequence has no step with that number."
    expect curious.respond(line) == plain.respond(line)
  }

  expect curious.respond("recap") == plain.respond("recap")
}

test "a long answer carries on, indented, on the next line" {
  lines = ["ring", "match", "vault", "1 kick 2 tap 3 leap 4 kick"]
  expect recap_after(2, lines).ends_with("""
      You answered with kick for ring at 1, tap for chime at 2, leap for vault at 3,
          kick for ring at 4: -20/3/1
      Spent this round: you 23/4/13, rival 4/1/17
    """)
  reply = reply_to(2, ["ring", "match", "vault", "1 kick 2 tap 3 leap 4 kick", "recap"])
  check_widths(reply)
  expect reply.contains("\nYour new step?")
}

test "an answer of any length fits in 80 columns, and loses no word" (pairs: List<(Step, Step)>) {
  floor = Floor { turn: :computer, stage: :answering, sequence: pairs.map(pair => pair.0) }
  told = move_entry(:answer(pairs.map(pair => pair.1)), floor)
  check_widths(told)
  lines = told.lines()
  expect lines[1..].all(line => line.starts_with("      "))
  entry = lines.map(line => "{line.trim()}").join(" ")
  expect entry.count(" for ") == pairs.count(pair => pair.0 != pair.1)
  for at, (asked, given) in pairs {
    named = "{given.name} for {asked.name} at {at + 1}"
    expect (entry.contains("{named},") or entry.contains("{named}: -")) == (asked != given)
  }
}

test "a forced yield has no amount, and a rest that's still to be taken isn't listed" {
  expect recap_after(2, ["arch", "match", "vault", "3 leap"]).ends_with("""
      You answered with leap for vault at 3: -9/9/7
      You yielded the round.
      Spent this round: you 11/20/14, rival 4/16/12
    """)
  reply = reply_to(2, ["arch", "match", "vault", "3 leap", "recap"])
  expect reply.contains("You have                          29      16       0\n")
  expect reply.contains("\nYour rest?")
}

test "a rest gives what the player tended and really gained" {
  (line, entry) = each(("t l", "legs: +5/4/4"), ("t b", "back: +4/9/4"), ("t h", "hands: +4/4/16"))
  expect recap_after(2, ["yield", line]) == """
    Round 1
      You yielded the round.
      Spent this round: you 0/0/0, rival 0/0/0
    Rest 1
      You tended your {entry}
      Your rival tended a muscle in secret.
    Round 2
      No moves yet.
      Spent this round: you 0/0/0, rival 0/0/0
    """
}

test "the rival's rest has no muscle and no amount" {
  expect recap_after(2, ["arch", "match", "vault", "3 leap", "tend hands"]).contains("""
    Rest 1
      You tended your hands: +4/4/16
      Your rival tended a muscle in secret.
    Round 2
    """)
}

test "each round and rest has its own amounts, and none tells what the rival tended" {
  var duel = Duel(amounts(40, 36, 14), amounts(13, 41, 36), :player)
  first: List<Move> = [:add(:leap), :answer([:flip]), :add(:tap), :answer([:flip, :tap]), :yield]
  for move in first { duel.play(move) }
  duel.rest(:legs, each(Muscle.all))
  duel.play(:add(:kick))
  duel.play(:yield)
  duel.rest(:back, each(Muscle.all))
  duel.play(:add(:chime))
  expect recap(duel.history, duel.player, duel.computer.shown) == """

    === The duel so far (amounts are legs/back/hands) ===
    Round 1
      You added leap: -4/1/1
      Your rival answered with flip for leap at 1: -1/7/1
      Your rival added tap: -2/0/0
      You matched the sequence: -3/4/1
      You yielded the round.
      Spent this round: you 7/5/2, rival 3/7/1
    Rest 1
      You tended your legs: +12/4/4
      Your rival tended a muscle in secret.
    Round 2
      You added kick: -3/1/0
      Your rival yielded the round.
      Spent this round: you 3/1/0, rival 0/0/0
    Rest 2
      You tended your back: +3/11/4
      Your rival tended a muscle in secret.
    Round 3
      Your rival added chime: -0/0/2
      Spent this round: you 0/0/0, rival 0/0/2
    """
}
