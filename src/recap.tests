import ./game { Game }

// The reply to the last of these lines.
fn reply_to(seed: u32, lines: [Str]) -> Text {
  var game = Game(seed), reply = game.begin()
  for line in lines { reply = game.respond(line) }
  reply
}

// Asks for a recap after these lines. It has to be followed by the prompt that came before it.
fn recap_after(seed: u32, lines: [Str], command: Str = "recap") -> Text {
  var game = Game(seed), asked = game.begin()
  for line in lines { asked = game.respond(line) }
  reply = game.respond(command)
  title = "\n=== The duel so far (amounts are legs/back/hands) ===\n"
  body = reply.strip_prefix(title) else panic("a recap has a title")
  (told, some(again)) = body.cut_text("\n\n") else panic("a prompt follows")
  expect asked.ends_with("\n\n{again}") and again.contains("  You have  ")
  told
}

test "a round with no moves yet says so" {
  expect recap_after(2, []) == """
    Round 1
      No moves yet.
      Spent this round: you 0/0/0, rival 0/0/0
    """
  reply = reply_to(2, ["recap"])
  expect reply.contains("You have                          40      36      14\n")
  expect reply.contains("\nYour new step?")
}

test "only the whole word asks for a recap" {
  expect reply_to(2, ["recap", each("recap 1", "rec")])
    == "That isn't a command. Type `help` to see them."
  expect reply_to(2, ["recap", "recap 1", "rec", "r"]).starts_with("You add ring:")
}

test "the rival's opening step is in the recap" {
  expect recap_after(1, [], "RECAP") == """
    Round 1
      Your rival added sway: -0/2/0
      Spent this round: you 0/0/0, rival 0/2/0
    """
  expect reply_to(1, ["RECAP"]).contains("\nYour answer?")
}

test "each move is an entry, and an answer has its whole cost" {
  expect recap_after(2, ["leap", "2 flip", "kick"]) == """
    Round 1
      You added leap: -4/1/1
      Your rival matched the sequence: -4/1/1
      Your rival added vault: -1/1/4
      You answered with flip for vault at 2: -5/8/2
      You added kick: -3/1/0
      Your rival answered with arch for kick at 3: -5/10/3
      Your rival added vault: -1/1/4
      Spent this round: you 12/10/3, rival 11/13/12
    """
}

test "recaps and refused lines change nothing that follows" {
  var plain = Game(2), curious = Game(2)
  expect plain.begin() == curious.begin()
  for line in ["leap", "2 flip", "kick"] {
    _ = curious.respond("recap")
    expect curious.respond("9 tap") == "The sequence has no step with that number."
    expect curious.respond(line) == plain.respond(line)
  }

  expect curious.respond("recap") == plain.respond("recap")
}

test "a long answer carries on, indented, on the next line" {
  lines = ["ring", "match", "vault", "1 kick 2 tap 3 leap 4 kick"]
  expect recap_after(2, lines).ends_with("""
      You answered with kick for ring at 1, tap for chime at 2, leap for vault at 3,
          kick for ring at 4: -20/3/1
      Spent this round: you 23/4/13, rival 4/1/17
    """)
  reply = reply_to(2, ["ring", "match", "vault", "1 kick 2 tap 3 leap 4 kick", "recap"])
  expect reply.lines().all(line => line.size <= 80) and reply.contains("\nYour new step?")
}

test "an answer of any length fits in 80 columns, and loses no word" (pairs: List<(Step, Step)>) {
  floor = Floor { turn: :computer, stage: :answering, sequence: pairs.map(pair => pair.0) }
  lines = move_entry(:answer(pairs.map(pair => pair.1)), floor)
  expect lines.all(line => line.size <= 80) and lines[1..].all(line => line.starts_with("      "))
  entry = lines.map(line => "{line.trim()}").join(" ")
  expect entry.count(" for ") == pairs.count(pair => pair.0 != pair.1)
  for at, (asked, given) in pairs {
    named = "{given.name} for {asked.name} at {at + 1}"
    expect (entry.contains("{named},") or entry.contains("{named}: -")) == (asked != given)
  }
}

test "a forced yield has no amount, and a rest that's still to be taken isn't listed" {
  expect recap_after(2, ["arch", "match", "vault", "3 leap"]).ends_with("""
      You answered with leap for vault at 3: -9/9/7
      You yielded the round.
      Spent this round: you 11/20/14, rival 4/16/12
    """)
  reply = reply_to(2, ["arch", "match", "vault", "3 leap", "recap"])
  expect reply.contains("You have                          29      16       0\n")
  expect reply.contains("\nYour rest?")
}
