// How a game begins, and takes a line. game_tests/ has a file for each larger subject.
import ./duel { Floor, Stage }
import ./helpers { Exchange, game_after, reply_to, whole_duel }
import ./reserves { Muscle, Reserves }
import ./rounds { Rounds }
import ./steps { Step }

// Only tests may look inside a game.
pub fn contest_of(game: Game) -> Contest { game.contest }

pub fn duel_of(game: Game) -> Duel { game.contest.duel }

pub fn with_duel(game: Game, take duel: Duel) -> Game {
  Game { contest: Contest(duel, game.contest.effort, game.contest.rng) }
}

// With seed 1, the player is dealt 36/39/15, and the rival opens.
test "the rival may open the duel" { expect reply_to(1, []).contains("Your rival adds sway") }

test "each mistake is explained, and changes nothing" {
  var game = game_after(1, [])
  for (line, message) in [
    ("", "That isn't a command. Type `help` to see them."),
    ("tap", "Answer the sequence before you add a step."),
    ("2 tap", "The sequence has no step with that number."),
    ("1 tap 1 chime", "Give each number only once."),
    ("1 leap", "A substitute has to be just as difficult, so leap can't replace sway."),
    ("tend legs", "That's for a rest. Type `match`, a number and its substitute, or `yield`."),
    ("tend", "That's for a rest. Type `match`, a number and its substitute, or `yield`."),
  ] {
    expect game.respond(line) == message
    expect game.contest.duel == game_after(1, []).contest.duel
  }
}

test "a substitution is told and paid for" {
  var game = game_after(1, [])
  reply = game.respond("1 chime")
  expect reply.starts_with("You answer: chime (instead of sway).\n")
  expect reply.contains("You have                          36      39      12\n")
  expect game.respond("match") == "There's nothing to answer now. Add a step, or yield."
}

test "a step given as its own substitute is a plain match" {
  reply = reply_to(1, ["1 sway"])
  expect reply.starts_with("You answer: sway.\n")
  expect reply.contains("You have                          36      37      15\n")
}

test "a new step that's too easy is refused, and changes nothing" {
  var game = game_after(2, ["leap", "2 flip"])
  before = duel_of(game)
  expect game.respond("tap") == "By now a new step has to be of difficulty 2 or more."
  expect duel_of(game) == before and before.floor.turn is :player
}

test "`?` and `H` both ask for help" {
  expect reply_to(2, [each("?", "H")]) == reply_to(2, ["help"])
}

type Position = Int where 0 <= it <= 5

type Typed =
  | matching
  | swapping(Position, Step)
  | adding(Step)
  | yielding
  | tending(Muscle)
  | other(Text)

fn Typed.line(self) -> Text {
  match self {
    :matching => "match"
    :swapping(position, step) => "{position} {step.name}"
    :adding(step) => step.name
    :yielding => "yield"
    :tending(muscle) => "tend {muscle.name}"
    :other(text) => text
  }
}

test "a line either makes a move or leaves the duel alone" (seed: u32, input: List<Typed>) {
  var game = Game(seed, 2)
  _ = game.begin()
  for typed in input {
    if game.is_over() { break }
    before = game.contest.duel
    reply = game.respond(typed.line())
    has_moved =
      ["You answer", "You add", "You lower", "You tend"].any(start => reply.starts_with(start))
    expect has_moved == (game.contest.duel != before)
    floor = game.contest.duel.floor
    expect game.is_over() or floor.turn is :player or floor.stage is :resting
  }
}

test "the player sees the rival's estimate and suspicion" {
  expect reply_to(1, ["1 tap"]).contains("""
      You have                          33      39      15
      Your rival thinks you have      5-42    8-45    8-45
      Your rival may have             8-45    6-43    8-45
      Your rival is eyeing your back.

    """)
}

test "a player is asked for as long as any step can be paid for" {
  for (stage, left, expected) in [
    (Stage.answering, Reserves { legs: 2, back: 2 }, true),
    (Stage.answering, Reserves { hands: 6 }, true),
    (Stage.answering, Reserves { legs: 1, back: 1, hands: 5 }, false),
    (Stage.adding, Reserves { back: 3, hands: 1 }, true),
    (Stage.adding, Reserves { legs: 2, back: 2, hands: 2 }, false),
  ] {
    floor = Floor { turn: :player, stage, sequence: [:tap, :sway] }
    expect can_dance(View { side: :player, left, shown: Rounds {}, other_shown: Rounds {}, floor })
      == expected
  }
}

test "a duel with a recap at every prompt goes on exactly as one without" {
  seed = each(0..20)
  exchanges = whole_duel(seed, effort: 2)
  var curious = Game(u32(seed), effort: 2)
  expect curious.begin() == exchanges[0].shown
  for Exchange { asking, line, reply, .. } in exchanges {
    prompt = screen.prompt(View(asking.contest.duel, :player))
    expect curious.respond("recap").ends_with("\n{prompt}")
    expect curious.respond(line) == reply
  }
}

test "one dancer's weak spot says nothing of the other's, or of who opens" {
  var counts = Map<(Muscle, Muscle, Side), Int>()
  for seed in 0..900 {
    duel = Game(u32(seed)).contest.duel
    counts.increment(
      (duel.player.secret.dealt.weakest(), duel.computer.secret.dealt.weakest(), duel.floor.turn)
    )
  }

  // Each of the 18 kinds of duel should come up about 50 times.
  expect counts.size == 18 and counts.all((_, count) => 25 <= count <= 75)
}
