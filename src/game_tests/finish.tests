// What the finish reveals, and whether it agrees with the duel that came before it.
import ../commands
import ../duel { Duel, Move }
import ../game { Game, contest_of, duel_of, with_duel }
import ../helpers { Exchange, game_after, reply_to, whole_duel }
import ../reserves { Muscle }
import ../suspicion { Suspicion }

test "the finish reveals both dancers' reserves, and whether a bluff worked" {
  expect reply_to(1, ["1 tap", "quit"]) == """

    === You leave the duel unfinished: you 0, rival 0 ===
                                      legs    back   hands
      You began with                    36      39      15
      You end with                      33      39      15
      Your rival thought you had      5-42    8-45    8-45
      Your rival began with             37      40      13
      Your rival ends with              37      38      13

      Round 1   Weak spots: your hands, and your rival's hands.
                At its end, your rival suspected your back.

    Your weak spot was your hands, but your rival took it for your back.
    Your rival's weak spot was the hands.
    """
}

test "the finish tells what each dancer tended and really gained" {
  (tended, gain, left) = each(
    (Muscle.legs, "16/4/4", "29      45      40"),
    (Muscle.back, "4/4/4", "17      45      40"),
    (Muscle.hands, "4/4/9", "17      45      45"),
  )
  var duel = duel_of(game_after(2, ["yield"]))
  duel.rest(:hands, tended)
  var game = with_duel(Game(2), duel)
  expect game.respond("yield").ends_with("""
    === Your rival wins the duel: you 0, rival 2 ===
                                      legs    back   hands
      You began with                    40      36      14
      You end with                      44      40      30
      Your rival thought you had     12-45   12-45   12-45
      Your rival began with             13      41      36
      Your rival ends with              {left}

      Round 1   Weak spots: your hands, and your rival's legs.
                At its end, your rival had no suspicion.
      Rest 1    You tended your hands and gained 4/4/16.
                Your rival tended the {tended.name} and gained {gain}.
      Round 2   Weak spots: your hands, and your rival's legs.
                At its end, your rival had no suspicion.

    Your weak spot was your hands, and your rival never found it.
    Your rival's weak spot was the legs.
    """)
}

test "the player can win in three rounds, and the finish tells of both rests" {
  finish = reply_to(64, [
    "leap", "match", "leap", "match", "leap", "tend hands", "match", "flip", "match", "leap",
    "tend hands", "vault", "match", "vault", "match", "leap",
  ])
  expect finish.contains("\n=== You win the duel: you 2, rival 1 ===\n")
  expect finish.contains("You end with                       2       0       2\n")
  expect finish.contains("Your rival ends with               0       8       4\n")
  (first, some(second)) = finish.cut_text("  Rest 2") else panic("there were two rests")
  expect first.contains("Your rival tended the legs")
    and second.contains("Your rival tended the back")
  expect finish.ends_with("""

    Your weak spot was your back, and your rival found it.
    Your rival's weak spot was the legs.
    """)
}

// Makes these moves for both dancers, whatever the computer would have chosen.
fn after_moves(game: Game, moves: [Move]) -> Game {
  var duel = duel_of(game)
  for move in moves { duel.play(move) }
  with_duel(game, duel)
}

test "the finish remembers a weak spot that the rival found and then lost" {
  var game = after_moves(Game(15), [:add(:chime)])
  expect game.respond("1 tap").contains("Your rival is eyeing your hands.")
  game = after_moves(game, [:add(:tap), :answer([:sway, :chime]), :add(:arch)])
  expect not game.respond("1 tap").contains("Your rival is eyeing")
  expect game.respond("quit").contains(
    "Your weak spot was your hands, and your rival found it,\n  but then lost track of it."
  )
}

test "a long closing sentence is broken after a comma" {
  lines = [
    "match", "sway", "3 kick", "kick", "5 flip", "leap", "tend hands", "match", "sway", "match",
    "arch", "3 vault", "vault",
  ]
  expect reply_to(48, lines).contains("""

    Your weak spot was your hands, and your rival found it,
      but then lost track of it.

    """)
}

fn eyed_in(reply: Str) -> Muscle? {
  Muscle.all.first_where(muscle => reply.contains("Your rival is eyeing your {muscle.name}."))
}

// What a test notes of a round as it's danced.
data Noted { weak_spot: Muscle, rivals_weak_spot: Muscle, guesses: List<Muscle?> = [] }

fn note_start(duel: Duel) -> Noted {
  Noted { weak_spot: duel.player.left.weakest(), rivals_weak_spot: duel.computer.left.weakest() }
}

// The closing words that are true of a rival who made these guesses, in this order.
fn true_verdict(weak_spot: Muscle, guesses: [Muscle?]) -> Text {
  match guesses[guesses.size - 1] {
    some(guess) if guess == weak_spot => "and your rival found it."
    some(guess) => "but your rival took it for your {guess.name}."
    none if guesses.has(weak_spot) => "and your rival found it,\n  but then lost track of it."
    none => "and your rival never found it."
  }
}

fn check_finish(finish: Str, noted: [Noted]) {
  expect finish.count("  Round ") == noted.size and finish.count("  Rest ") == noted.size - 1
  for at, round in noted {
    guess = round.guesses[round.guesses.size - 1].map(muscle => "suspected your {muscle.name}")
    expect finish.contains("""
      Round {at + 1}   Weak spots: your {round.weak_spot.name}, and your rival's {round.rivals_weak_spot.name}.
                  At its end, your rival {guess else "had no suspicion"}.
      """)
  }

  last = noted[noted.size - 1]
  expect finish.ends_with("""
    Your weak spot was your {last.weak_spot.name}, {true_verdict(last.weak_spot, last.guesses)}
    Your rival's weak spot was the {last.rivals_weak_spot.name}.
    """)
}

test "whenever the duel ends, the finish agrees with the guesses that were shown" {
  seed = each(0..200)
  exchanges = whole_duel(seed)
  var noted: List<Noted> = [note_start(duel_of(Game(u32(seed))))]
  for Exchange { asking, shown, line, .. } in exchanges {
    duel = duel_of(asking)
    is_resting = duel.floor.stage is :resting

    // A rest's prompt doesn't show the guess that the round's last move led to.
    expect not (is_resting and shown.contains("eyeing"))
    guess = if is_resting { Suspicion(duel.player.shown).weak_spot() } else { eyed_in(shown) }
    noted[noted.size - 1].guesses.push(guess)
    var quitter = copy asking
    check_finish(quitter.respond("quit"), noted)
    if commands.parse(line, duel.floor.sequence) is :tend(muscle) {
      // The reply may go on to the rival's opening step, so look at the rest by itself.
      var rested = contest_of(asking)
      rested.rest(muscle)
      noted.push(note_start(rested.duel))
    }
  }

  // No prompt follows the last move, so the guess that it led to isn't shown.
  last = exchanges[exchanges.size - 1]
  noted[noted.size - 1].guesses.push(Suspicion(duel_of(last.replied).player.shown).weak_spot())
  check_finish(last.reply, noted)
}
