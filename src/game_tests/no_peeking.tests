// Neither dancer learns anything of the other's reserves, except from the steps that are danced.
import random
import ../deals
import ../duel { Duel, Side }
import ../estimate
import ../game { Game, contest_of, duel_of, with_duel }
import ../helpers { Exchange, whole_duel }
import ../screen
import ../steps { Step }
import ../view { View }

// The same duel, had one dancer been dealt and tended something else that pays for their steps.
fn redealt(duel: Duel, side: Side, edit rng: random.Rng) -> Duel {
  secret = rng.choice(estimate.possible_secrets(duel.dancer(side).shown)) else panic("no deal fits")
  opener = duel.history.first()?.was.turn else duel.floor.turn
  (players, computers) = match side {
    :player => (secret, duel.computer.secret)
    :computer => (duel.player.secret, secret)
  }

  var again = Duel(players.dealt, computers.dealt, opener)
  for played in duel.history {
    again.play(played.move)
    rest = again.player.secret.tended.size
    if again.floor.stage is :resting and rest < players.tended.size {
      again.rest(players.tended[rest], computers.tended[rest])
    }
  }

  again
}

test "no reply before the finish depends on the computer's reserves" {
  seed = each(0..12)
  var rng = random.new(seed)
  for Exchange { asking, .. } in whole_duel(seed) {
    for line in [
      "help", "steps", "recap", "?!", "match", "1 leap", "vault", "tap", "yield", "t l", "t b",
      "t h",
    ] {
      var real = copy asking
      var other = with_duel(asking, redealt(duel_of(asking), :computer, edit rng))
      replies = (real.respond(line), other.respond(line))
      if duel_of(real).history == duel_of(other).history and not real.is_over() {
        expect replies.0 == replies.1
      }
    }
  }
}

test "in every round, the computer's moves don't depend on the player's reserves" {
  seed = each(0..40)
  var rng = random.new(seed)
  for Exchange { asking, line, replied, .. } in whole_duel(seed, effort: 3) {
    var other = with_duel(asking, redealt(duel_of(asking), :player, edit rng))
    _ = other.respond(line)

    // The duels may only part where one player can make a move that the other can't.
    (ours, theirs) = (duel_of(replied).history, duel_of(other).history)
    for at, played in ours {
      if theirs.get(at) != played {
        expect played.was.turn is :player
        break
      }
    }

    if ours == theirs {
      expect duel_of(replied).computer == duel_of(other).computer
      expect contest_of(replied).rng.stand_in() == contest_of(other).rng.stand_in()
    }
  }
}

type DealNumber = Int where 0 <= it < 351

// The test above has 40 seeds, and a player who only opens with steps of difficulty 1. This has any
// seed and any opening step, which any deal can pay for.
test "after any opening step, the computer's turn doesn't depend on the player's reserves" (
  seed: u32,
  first: DealNumber,
  second: DealNumber,
  opening: Step,
) {
  computers_deal = duel_of(Game(seed)).computer.secret.dealt
  replies = [first, second].map(number => {
    var game = with_duel(Game(seed, 5), Duel(deals.all()[number], computers_deal, :player))
    _ = game.respond(opening.name)
    duel_of(game).computer.shown
  })

  expect replies[0] == replies[1]
}

fn rivals_thoughts(reply: Str) -> List<Text> {
  reply.lines().filter(line => line.starts_with("  Your rival")).map(line => "{line}")
}

test "nothing that the rival does or thinks depends on what the player tends" {
  for Exchange { asking, replied, reply, .. } in whole_duel(each(0..20), effort: 3) {
    if duel_of(asking).floor.stage is not :resting { continue }
    var other = copy asking
    expect rivals_thoughts(other.respond("tend legs")) == rivals_thoughts(reply)
    expect duel_of(other).computer == duel_of(replied).computer
    expect contest_of(other).rng.stand_in() == contest_of(replied).rng.stand_in()
  }
}

test "in every round, what the rival is said to think doesn't depend on the player's reserves" {
  seed = each(0..40)
  var rng = random.new(seed)
  for Exchange { asking, .. } in whole_duel(seed) {
    other = redealt(duel_of(asking), :player, edit rng)
    thoughts = rivals_thoughts(screen.prompt(View(duel_of(asking), :player)))
    expect thoughts.size >= 2 and thoughts == rivals_thoughts(screen.prompt(View(other, :player)))
  }
}
