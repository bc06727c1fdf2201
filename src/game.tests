import ./duel { Floor, Stage }
import ./estimate
import ./reserves { Muscle, Reserves }
import ./rounds { Rounds }
import ./steps { Step }
import ./suspicion { Suspicion }

// In this duel the rival opens, and the player has legs 36, back 39 and hands 15.
fn begun() -> Game {
  var game = Game(1)
  expect game.begin().contains("Your rival adds sway")
  game
}

test "each mistake is explained, and changes nothing" {
  var game = begun()
  for (line, message) in [
    ("", "That isn't a command. Type `help` to see them."),
    ("tap", "Answer the sequence before you add a step."),
    ("2 tap", "The sequence has no step with that number."),
    ("1 tap 1 chime", "Give each number only once."),
    ("1 leap", "A substitute has to be just as difficult, so leap can't replace sway."),
    ("tend legs", "That's for a rest. Type `match`, a number and its substitute, or `yield`."),
    ("tend", "That's for a rest. Type `match`, a number and its substitute, or `yield`."),
  ] {
    expect game.respond(line) == message
    expect game.contest.duel == begun().contest.duel
  }
}

test "a substitution is told and paid for" {
  var game = begun()
  reply = game.respond("1 chime")
  expect reply.starts_with("You answer: chime (instead of sway).\n")
  expect reply.contains("You have                          36      39      12\n")
  expect game.respond("match") == "There's nothing to answer now. Add a step, or yield."
}

type Position = Int where 0 <= it <= 5
type Typed = matching | swapping(Position, Step) | adding(Step) | yielding | other(Text)

fn Typed.line(self) -> Text {
  match self {
    :matching => "match"
    :swapping(position, step) => "{position} {step.name}"
    :adding(step) => step.name
    :yielding => "yield"
    :other(text) => text
  }
}

test "a line either makes a move or leaves the duel alone" (seed: u32, input: List<Typed>) {
  var game = Game(seed, 2)
  _ = game.begin()
  for typed in input {
    if game.is_over() { break }
    before = game.contest.duel
    reply = game.respond(typed.line())
    has_moved = ["You answer", "You add", "You lower"].any(start => reply.starts_with(start))
    expect has_moved == (game.contest.duel != before)
    expect game.is_over() or game.contest.duel.floor.turn is :player
  }
}

test "the player sees the rival's estimate and suspicion" {
  var game = begun()
  expect game.respond("1 tap").contains("""
      You have                          33      39      15
      Your rival thinks you have      5-42    8-45    8-45
      Your rival may have             8-45    6-43    8-45
      Your rival is eyeing your back.

    """)
}

test "the finish reveals both dancers' reserves, and whether a bluff worked" {
  var game = begun()
  _ = game.respond("1 tap")
  expect game.respond("quit") == """

    === You leave the duel unfinished: you 0, rival 0 ===
                                      legs    back   hands
      You began with                    36      39      15
      You end with                      33      39      15
      Your rival thought you had      5-42    8-45    8-45
      Your rival began with             37      40      13
      Your rival ends with              37      38      13

    Your weak spot was your hands, but your rival took it for your back.
    Your rival's weak spot was the hands.
    """
}

test "the finish remembers a weak spot that the rival found and then lost" {
  var game = Game(15)
  _ = game.begin()
  expect game.respond("1 tap").contains("Your rival is eyeing your hands.")
  _ = game.respond("tap")
  expect not game.respond("1 tap").contains("Your rival is eyeing")
  expect game.respond("quit")
    .contains("Your weak spot was your hands, and your rival found it, but then lost track of it.")
}

test "a player who can't dance yields without being asked" {
  var game = begun(), reply = ""
  for line in ["m", "sway", "m", "kick", "m", "leap", "m", "vault", "m", "flip"] {
    reply = game.respond(line)
  }

  expect reply.contains("You haven't the strength for any answer.\nYou lower your blades")
  expect reply.contains("=== Round 3: you 1, rival 1 ===")
}

fn Game.with_duel(self, take duel: Duel) -> Game {
  Game { contest: Contest(duel, @contest.effort, @contest.rng) }
}

type DealNumber = Int where 0 <= it < 351

// Any deal can pay for any opening step.
test "the computer's moves don't depend on the player's reserves" (
  seed: u32,
  first: DealNumber,
  second: DealNumber,
  opening: Step,
) {
  computers_deal = Game(seed).contest.duel.computer.secret.dealt
  replies = [first, second].map(number => {
    var game = Game(seed, 5).with_duel(Duel(deals.all()[number], computers_deal, :player))
    _ = game.respond(opening.name)
    game.contest.duel.computer.shown
  })

  expect replies[0] == replies[1]
}

test "a player is asked for as long as any step can be paid for" {
  for (stage, left, expected) in [
    (Stage.answering, Reserves { legs: 2, back: 2 }, true),
    (Stage.answering, Reserves { hands: 6 }, true),
    (Stage.answering, Reserves { legs: 1, back: 1, hands: 5 }, false),
    (Stage.adding, Reserves { back: 3, hands: 1 }, true),
    (Stage.adding, Reserves { legs: 2, back: 2, hands: 2 }, false),
  ] {
    floor = Floor { turn: :player, stage, sequence: [:tap, :sway] }
    expect can_dance(View { side: :player, left, shown: Rounds {}, other_shown: Rounds {}, floor })
      == expected
  }
}

// The same duel, had one dancer been dealt something else that pays for their steps.
fn redealt(duel: Duel, side: Side, edit rng: random.Rng) -> Duel {
  secret = rng.choice(estimate.possible_secrets(duel.dancer(side).shown)) else panic("no deal fits")
  opener = duel.history.first()?.was.turn else duel.floor.turn
  var again = match side {
    :player => Duel(secret.dealt, duel.computer.secret.dealt, opener)
    :computer => Duel(duel.player.secret.dealt, secret.dealt, opener)
  }

  for played in duel.history { again.play(played.move) }
  again
}

// Dances on for as long as it can, so that the late rounds are reached.
fn legal_line(duel: Duel, edit rng: random.Rng) -> Text {
  (sequence, left) = (duel.floor.sequence, duel.player.left)
  lines: List<Text> = if duel.floor.stage is :answering {
    answers.affordable(sequence, left).map(answer => commands.spell_answer(sequence, answer.steps))
  } else {
    answers.additions(sequence, left).map(step => "{step.name}")
  }

  rng.choice(lines.first_items(3)) else panic("a player who's asked can dance")
}

test "no reply before the finish depends on the computer's reserves" {
  seed = each(0..12)
  var game = Game(u32(seed), 2), rng = random.new(seed)
  _ = game.begin()
  while not game.is_over() {
    for line in ["help", "steps", "?!", "match", "1 leap", "vault", "tap", "yield"] {
      var real = copy game, other = game.with_duel(redealt(game.contest.duel, :computer, edit rng))
      replies = (real.respond(line), other.respond(line))
      if real.contest.duel.history == other.contest.duel.history and not real.is_over() {
        expect replies.0 == replies.1
      }
    }

    _ = game.respond(legal_line(game.contest.duel, edit rng))
  }
}

test "in every round, the computer's moves don't depend on the player's reserves" {
  seed = each(0..40)
  var game = Game(u32(seed), 3), rng = random.new(seed)
  _ = game.begin()
  while not game.is_over() {
    var other = game.with_duel(redealt(game.contest.duel, :player, edit rng))
    line = legal_line(game.contest.duel, edit rng)
    _ = game.respond(line)
    _ = other.respond(line)

    // The duels may only part where one player can make a move that the other can't.
    (ours, theirs) = (game.contest.duel.history, other.contest.duel.history)
    for at, played in ours {
      if theirs.get(at) != played {
        expect played.was.turn is :player
        break
      }
    }

    if ours == theirs {
      expect game.contest.rng.stand_in() == other.contest.rng.stand_in()
    }
  }
}

fn rivals_thoughts(reply: Str) -> List<Text> {
  reply.lines().filter(line => line.starts_with("  Your rival")).map(line => "{line}")
}

test "in every round, what the rival is said to think doesn't depend on the player's reserves" {
  seed = each(0..40)
  var game = Game(u32(seed), 2), rng = random.new(seed)
  _ = game.begin()
  while not game.is_over() {
    other = redealt(game.contest.duel, :player, edit rng)
    thoughts = rivals_thoughts(screen.prompt(View(game.contest.duel, :player)))
    expect thoughts.size >= 2 and thoughts == rivals_thoughts(screen.prompt(View(other, :player)))
    _ = game.respond(legal_line(game.contest.duel, edit rng))
  }
}

fn eyed_in(reply: Str) -> Muscle? {
  Muscle.all.first_where(muscle => reply.contains("Your rival is eyeing your {muscle.name}."))
}

// The closing words that are true of a rival who made these guesses, in this order.
fn true_verdict(weak_spot: Muscle, guesses: [Muscle?]) -> Text {
  match guesses[guesses.size - 1] {
    some(guess) if guess == weak_spot => "and your rival found it."
    some(guess) => "but your rival took it for your {guess.name}."
    none if guesses.has(weak_spot) => "and your rival found it, but then lost track of it."
    none => "and your rival never found it."
  }
}

test "whenever the duel ends, the finish agrees with the guesses that were shown" {
  seed = each(0..200)
  var game = Game(u32(seed), 2), rng = random.new(seed)
  var reply = game.begin(), guesses = List<Muscle?>()
  weak_spot = game.contest.duel.player.secret.dealt.weakest()
  while not game.is_over() {
    guesses.push(eyed_in(reply))
    var quitter = copy game
    expect quitter.respond("quit").contains(true_verdict(weak_spot, guesses))
    reply = game.respond(legal_line(game.contest.duel, edit rng))
  }

  // No prompt follows the last move, so the guess that it led to isn't shown.
  guesses.push(Suspicion(game.contest.duel.player.shown).weak_spot())
  expect reply.contains(true_verdict(weak_spot, guesses))
}

test "one dancer's weak spot says nothing of the other's, or of who opens" {
  var counts = Map<(Muscle, Muscle, Side), Int>()
  for seed in 0..900 {
    duel = Game(u32(seed)).contest.duel
    counts.increment(
      (duel.player.secret.dealt.weakest(), duel.computer.secret.dealt.weakest(), duel.floor.turn)
    )
  }

  // Each of the 18 kinds of duel should come up about 50 times.
  expect counts.size == 18 and counts.all((_, count) => 25 <= count <= 75)
}
