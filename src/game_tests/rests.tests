// A rest, as the player meets it.
import ../game { duel_of }
import ../helpers { Exchange, game_after, reply_to, whole_duel }
import ../reserves { Muscle }
import ../screen
import ../suspicion { Suspicion }
import ../view { View }

const rest_question = "\nYour rest? Type `tend legs`, `tend back` or `tend hands`."

// With seed 2, the player is dealt 40/36/14 and opens. The rival is dealt 13/41/36.
test "a round that doesn't end the duel is followed by a rest" {
  var game = game_after(2, [])
  expect game.respond("tend legs") == "That's for a rest. Type the name of a step, or `yield`."
  expect game.respond("yield") == """
    You lower your blades, and yield the round.

    === Rest: you 0, rival 1 ===

                                      legs    back   hands
      You have                          40      36      14
      Your rival thinks you have      8-45    8-45    8-45
      Your rival may have             8-45    8-45    8-45

      choice       would leave you (legs/back/hands)
      tend legs    45/40/18
      tend back    44/45/18
      tend hands   44/40/30
    Your rest? Type `tend legs`, `tend back` or `tend hands`.
    """
}

test "whatever is tended, the estimates are the same, and whoever yielded opens" {
  (line, gain, left) = each(
    ("tend legs", "legs, and gain 5/4/4", "45      40      18"),
    ("T B", "back, and gain 4/9/4", "44      45      18"),
    ("tend hands", "hands, and gain 4/4/16", "44      40      30"),
  )
  var game = game_after(2, ["yield"])
  expect game.respond(line).starts_with("""
    You tend your {gain}.
    Your rival has rested too.

    === Round 2: you 0, rival 1 ===

                                      legs    back   hands
      You have                          {left}
      Your rival thinks you have     12-45   12-45   12-45
      Your rival may have            12-45   12-45   12-45

      difficulty 1:
    """)
  rested = duel_of(game)
  expect game.respond(line) == "That's for a rest. Type the name of a step, or `yield`."
  expect duel_of(game) == rested
  expect game.respond("yield")
    .contains("round.\n\n=== Your rival wins the duel: you 0, rival 2 ===")
}

test "at a rest, any other line is refused, and changes nothing" {
  var game = game_after(2, ["yield"])
  line =
    each("leap", "l", "match", "yield", "tend", "tend feet", "tend legs back", "t", "1 tap", "")
  expect game.respond(line)
    == "That won't do at a rest. Type `tend legs`, `tend back` or `tend hands`."
  expect duel_of(game) == duel_of(game_after(2, ["yield"]))
}

test "at a rest, `help` and `steps` are followed by the prompt again" {
  var game = game_after(2, ["yield"])
  prompt = screen.prompt(View(duel_of(game), :player))
  expect prompt.ends_with(rest_question)
  expect game.respond("help") == "{screen.help()}\n{prompt}"
  expect game.respond("steps") == "{screen.step_list()}\n{prompt}"
}

test "yielding after an answer gives nothing back" {
  reply = reply_to(2, ["leap", "2 flip", "yield"])
  expect reply.contains("You have                          31      27      11\n")
  expect reply.contains("""
      tend legs    45/31/15
      tend back    35/43/15
      tend hands   35/31/27
    Your rest?
    """)
}

test "a player whose answer leaves too little for a new step goes straight to the rest" {
  reply = reply_to(2, ["leap", "match", "flip", "match"])
  expect reply.starts_with("""
    You answer: leap, vault, flip, arch.
    You haven't the strength for a new step.
    You lower your blades, and yield the round.

    """)
  expect reply.contains("You have                          24      20       0\n")
  expect reply.ends_with(rest_question)
}

test "a player who can't dance yields without being asked, but is asked at the rest" {
  var forced = List<Text>()
  for seed in 0..40 {
    for Exchange { replied, reply, .. } in whole_duel(seed) {
      if reply.contains("You haven't the strength for any answer.\nYou lower your blades") {
        expect replied.is_over() or reply.ends_with(rest_question)
        forced.push(reply)
      }
    }
  }

  expect forced.any(reply => reply.contains("=== Rest: you 1, rival 1 ==="))
}

// Had the rival weighed its own steps in this duel, it would have tended the back.
test "the rival chooses what to tend by the player's steps" {
  expect reply_to(109, ["match", "arch", "match", "arch", "tend back", "quit"])
    .contains("Your rival tended the legs and")
}

test "at every rest, the player's true secret has some weight, whatever they tend" {
  for Exchange { asking, .. } in whole_duel(each(0..20)) {
    if duel_of(asking).floor.stage is not :resting { continue }
    for muscle in Muscle.all {
      var player = copy duel_of(asking).player
      player.rest(muscle)
      weighed = Suspicion(player.shown)
      expect weighed.weights[weighed.secrets.find(player.secret) else panic("ruled out")] > 0.0
    }
  }
}
