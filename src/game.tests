import ./duel { Floor, Stage }
import ./estimate
import ./helpers { Exchange, check_widths, game_after, legal_line, reply_to, whole_duel }
import ./reserves { Muscle, Reserves }
import ./rounds { Rounds }
import ./steps { Step }
import ./suspicion { Suspicion }

// Only tests may look inside a game.
pub fn duel_of(game: Game) -> Duel { game.contest.duel }

fn Game.with_duel(self, take duel: Duel) -> Game {
  Game { contest: Contest(duel, @contest.effort, @contest.rng) }
}

// Makes these moves for both dancers, whatever the computer would have chosen.
fn Game.after(self, moves: [Move]) -> Game {
  var duel = copy @contest.duel
  for move in moves { duel.play(move) }
  @with_duel(duel)
}

// With seed 1, the player is dealt 36/39/15, and the rival opens.
test "the rival may open the duel" { expect reply_to(1, []).contains("Your rival adds sway") }

test "each mistake is explained, and changes nothing" {
  var game = game_after(1, [])
  for (line, message) in [
    ("", "That isn't a command. Type `help` to see them."),
    ("tap", "Answer the sequence before you add a step."),
    ("2 tap", "The sequence has no step with that number."),
    ("1 tap 1 chime", "Give each number only once."),
    ("1 leap", "A substitute has to be just as difficult, so leap can't replace sway."),
    ("tend legs", "That's for a rest. Type `match`, a number and its substitute, or `yield`."),
    ("tend", "That's for a rest. Type `match`, a number and its substitute, or `yield`."),
  ] {
    expect game.respond(line) == message
    expect game.contest.duel == game_after(1, []).contest.duel
  }
}

test "a substitution is told and paid for" {
  var game = game_after(1, [])
  reply = game.respond("1 chime")
  expect reply.starts_with("You answer: chime (instead of sway).\n")
  expect reply.contains("You have                          36      39      12\n")
  expect game.respond("match") == "There's nothing to answer now. Add a step, or yield."
}

type Position = Int where 0 <= it <= 5

type Typed =
  | matching
  | swapping(Position, Step)
  | adding(Step)
  | yielding
  | tending(Muscle)
  | other(Text)

fn Typed.line(self) -> Text {
  match self {
    :matching => "match"
    :swapping(position, step) => "{position} {step.name}"
    :adding(step) => step.name
    :yielding => "yield"
    :tending(muscle) => "tend {muscle.name}"
    :other(text) => text
  }
}

test "a line either makes a move or leaves the duel alone" (seed: u32, input: List<Typed>) {
  var game = Game(seed, 2)
  _ = game.begin()
  for typed in input {
    if game.is_over() { break }
    before = game.contest.duel
    reply = game.respond(typed.line())
    has_moved =
      ["You answer", "You add", "You lower", "You tend"].any(start => reply.starts_with(start))
    expect has_moved == (game.contest.duel != before)
    floor = game.contest.duel.floor
    expect game.is_over() or floor.turn is :player or floor.stage is :resting
  }
}

test "the player sees the rival's estimate and suspicion" {
  expect reply_to(1, ["1 tap"]).contains("""
      You have                          33      39      15
      Your rival thinks you have      5-42    8-45    8-45
      Your rival may have             8-45    6-43    8-45
      Your rival is eyeing your back.

    """)
}

test "the finish reveals both dancers' reserves, and whether a bluff worked" {
  expect reply_to(1, ["1 tap", "quit"]) == """

    === You leave the duel unfinished: you 0, rival 0 ===
                                      legs    back   hands
      You began with                    36      39      15
      You end with                      33      39      15
      Your rival thought you had      5-42    8-45    8-45
      Your rival began with             37      40      13
      Your rival ends with              37      38      13

      Round 1   Weak spots: your hands, and your rival's hands.
                At its end, your rival suspected your back.

    Your weak spot was your hands, but your rival took it for your back.
    Your rival's weak spot was the hands.
    """
}

test "the finish remembers a weak spot that the rival found and then lost" {
  var game = Game(15).after([:add(:chime)])
  expect game.respond("1 tap").contains("Your rival is eyeing your hands.")
  game = game.after([:add(:tap), :answer([:sway, :chime]), :add(:arch)])
  expect not game.respond("1 tap").contains("Your rival is eyeing")
  expect game.respond("quit").contains(
    "Your weak spot was your hands, and your rival found it,\n  but then lost track of it."
  )
}

test "a player who can't dance yields without being asked, but is asked at the rest" {
  var forced = List<Text>()
  for seed in 0..40 {
    for Exchange { replied, reply, .. } in whole_duel(seed) {
      if reply.contains("You haven't the strength for any answer.\nYou lower your blades") {
        expect replied.is_over() or reply.ends_with(rest_question)
        forced.push(reply)
      }
    }
  }

  expect forced.any(reply => reply.contains("=== Rest: you 1, rival 1 ==="))
}

const rest_question = "\nYour rest? Type `tend legs`, `tend back` or `tend hands`."

// With seed 2, the player is dealt 40/36/14 and opens. The rival is dealt 13/41/36.
test "a round that doesn't end the duel is followed by a rest" {
  var game = game_after(2, [])
  expect game.respond("tend legs") == "That's for a rest. Type the name of a step, or `yield`."
  expect game.respond("yield") == """
    You lower your blades, and yield the round.

    === Rest: you 0, rival 1 ===

                                      legs    back   hands
      You have                          40      36      14
      Your rival thinks you have      8-45    8-45    8-45
      Your rival may have             8-45    8-45    8-45

      choice       would leave you (legs/back/hands)
      tend legs    45/40/18
      tend back    44/45/18
      tend hands   44/40/30
    Your rest? Type `tend legs`, `tend back` or `tend hands`.
    """
}

test "whatever is tended, the estimates are the same, and whoever yielded opens" {
  (line, gain, left) = each(
    ("tend legs", "legs, and gain 5/4/4", "45      40      18"),
    ("T B", "back, and gain 4/9/4", "44      45      18"),
    ("tend hands", "hands, and gain 4/4/16", "44      40      30"),
  )
  var game = game_after(2, ["yield"])
  expect game.respond(line).starts_with("""
    You tend your {gain}.
    Your rival has rested too.

    === Round 2: you 0, rival 1 ===

                                      legs    back   hands
      You have                          {left}
      Your rival thinks you have     12-45   12-45   12-45
      Your rival may have            12-45   12-45   12-45

      difficulty 1:
    """)
  rested = game.contest.duel
  expect game.respond(line) == "That's for a rest. Type the name of a step, or `yield`."
  expect game.contest.duel == rested
  expect game.respond("yield")
    .contains("round.\n\n=== Your rival wins the duel: you 0, rival 2 ===")
}

test "at a rest, any other line is refused, and changes nothing" {
  var game = game_after(2, ["yield"])
  line =
    each("leap", "l", "match", "yield", "tend", "tend feet", "tend legs back", "t", "1 tap", "")
  expect game.respond(line)
    == "That won't do at a rest. Type `tend legs`, `tend back` or `tend hands`."
  expect game.contest.duel == game_after(2, ["yield"]).contest.duel
}

test "at a rest, `help` and `steps` are followed by the prompt again" {
  var game = game_after(2, ["yield"])
  prompt = screen.prompt(View(game.contest.duel, :player))
  expect prompt.ends_with(rest_question)
  expect game.respond("help") == "{screen.help()}\n{prompt}"
  expect game.respond("steps") == "{screen.step_list()}\n{prompt}"
}

test "the finish tells what each dancer tended and really gained" {
  (tended, gain, left) = each(
    (Muscle.legs, "16/4/4", "29      45      40"),
    (Muscle.back, "4/4/4", "17      45      40"),
    (Muscle.hands, "4/4/9", "17      45      45"),
  )
  var duel = game_after(2, ["yield"]).contest.duel
  duel.rest(:hands, tended)
  var game = Game(2).with_duel(duel)
  expect game.respond("yield").ends_with("""
    === Your rival wins the duel: you 0, rival 2 ===
                                      legs    back   hands
      You began with                    40      36      14
      You end with                      44      40      30
      Your rival thought you had     12-45   12-45   12-45
      Your rival began with             13      41      36
      Your rival ends with              {left}

      Round 1   Weak spots: your hands, and your rival's legs.
                At its end, your rival had no suspicion.
      Rest 1    You tended your hands and gained 4/4/16.
                Your rival tended the {tended.name} and gained {gain}.
      Round 2   Weak spots: your hands, and your rival's legs.
                At its end, your rival had no suspicion.

    Your weak spot was your hands, and your rival never found it.
    Your rival's weak spot was the legs.
    """)
}

type DealNumber = Int where 0 <= it < 351

// Any deal can pay for any opening step.
test "the computer's moves don't depend on the player's reserves" (
  seed: u32,
  first: DealNumber,
  second: DealNumber,
  opening: Step,
) {
  computers_deal = Game(seed).contest.duel.computer.secret.dealt
  replies = [first, second].map(number => {
    var game = Game(seed, 5).with_duel(Duel(deals.all()[number], computers_deal, :player))
    _ = game.respond(opening.name)
    game.contest.duel.computer.shown
  })

  expect replies[0] == replies[1]
}

test "a player is asked for as long as any step can be paid for" {
  for (stage, left, expected) in [
    (Stage.answering, Reserves { legs: 2, back: 2 }, true),
    (Stage.answering, Reserves { hands: 6 }, true),
    (Stage.answering, Reserves { legs: 1, back: 1, hands: 5 }, false),
    (Stage.adding, Reserves { back: 3, hands: 1 }, true),
    (Stage.adding, Reserves { legs: 2, back: 2, hands: 2 }, false),
  ] {
    floor = Floor { turn: :player, stage, sequence: [:tap, :sway] }
    expect can_dance(View { side: :player, left, shown: Rounds {}, other_shown: Rounds {}, floor })
      == expected
  }
}

// The same duel, had one dancer been dealt and tended something else that pays for their steps.
fn redealt(duel: Duel, side: Side, edit rng: random.Rng) -> Duel {
  secret = rng.choice(estimate.possible_secrets(duel.dancer(side).shown)) else panic("no deal fits")
  opener = duel.history.first()?.was.turn else duel.floor.turn
  (players, computers) = match side {
    :player => (secret, duel.computer.secret)
    :computer => (duel.player.secret, secret)
  }

  var again = Duel(players.dealt, computers.dealt, opener)
  for played in duel.history {
    again.play(played.move)
    rest = again.player.secret.tended.size
    if again.floor.stage is :resting and rest < players.tended.size {
      again.rest(players.tended[rest], computers.tended[rest])
    }
  }

  again
}

test "no reply before the finish depends on the computer's reserves" {
  seed = each(0..12)
  var rng = random.new(seed)
  for Exchange { asking, .. } in whole_duel(seed) {
    for line in [
      "help", "steps", "recap", "?!", "match", "1 leap", "vault", "tap", "yield", "t l", "t b",
      "t h",
    ] {
      var real = copy asking
      var other = asking.with_duel(redealt(asking.contest.duel, :computer, edit rng))
      replies = (real.respond(line), other.respond(line))
      if real.contest.duel.history == other.contest.duel.history and not real.is_over() {
        expect replies.0 == replies.1
      }
    }
  }
}

// Any answer that the rules allow, whether or not it can be paid for.
fn any_answer(sequence: [Step], edit rng: random.Rng) -> Text {
  answer = sequence.map(
    asked => rng.choice(Step.all.filter(step => step.answers(asked)))
      else panic("a step answers itself")
  )
  commands.spell_answer(sequence, answer)
}

test "whatever is typed, no line of a duel passes 80 columns or ends in a space" {
  // Every other line is an answer that may well be refused.
  var is_reckless = false
  exchanges = whole_duel(each(0..40), next_line: (duel, edit rng) => {
    is_reckless = not is_reckless
    if is_reckless { any_answer(duel.floor.sequence, edit rng) } else { legal_line(duel, edit rng) }
  })

  check_widths(exchanges[0].shown)
  for Exchange { asking, reply, .. } in exchanges {
    check_widths(reply)
    for line in [
      "help", "steps", "recap", "quit", "?!", "match", "1 chime", "1 vault", "99 tap", "1 t 1 t",
      "tap", "vault", "yield", "tend hands",
    ] {
      var other = copy asking
      check_widths(other.respond(line))
    }
  }
}

test "a duel with a recap at every prompt goes on exactly as one without" {
  seed = each(0..20)
  exchanges = whole_duel(seed, effort: 2)
  var curious = Game(u32(seed), effort: 2)
  expect curious.begin() == exchanges[0].shown
  for Exchange { asking, line, reply, .. } in exchanges {
    prompt = screen.prompt(View(asking.contest.duel, :player))
    expect curious.respond("recap").ends_with("\n{prompt}")
    expect curious.respond(line) == reply
  }
}

test "in every round, the computer's moves don't depend on the player's reserves" {
  seed = each(0..40)
  var rng = random.new(seed)
  for Exchange { asking, line, replied, .. } in whole_duel(seed, effort: 3) {
    var other = asking.with_duel(redealt(asking.contest.duel, :player, edit rng))
    _ = other.respond(line)

    // The duels may only part where one player can make a move that the other can't.
    (ours, theirs) = (replied.contest.duel.history, other.contest.duel.history)
    for at, played in ours {
      if theirs.get(at) != played {
        expect played.was.turn is :player
        break
      }
    }

    if ours == theirs {
      expect replied.contest.duel.computer == other.contest.duel.computer
      expect replied.contest.rng.stand_in() == other.contest.rng.stand_in()
    }
  }
}

test "nothing that the rival does or thinks depends on what the player tends" {
  for Exchange { asking, replied, reply, .. } in whole_duel(each(0..20), effort: 3) {
    if asking.contest.duel.floor.stage is not :resting { continue }
    var other = copy asking
    expect rivals_thoughts(other.respond("tend legs")) == rivals_thoughts(reply)
    expect other.contest.duel.computer == replied.contest.duel.computer
    expect other.contest.rng.stand_in() == replied.contest.rng.stand_in()
  }
}

// Had the rival weighed its own steps in this duel, it would have tended the back.
test "the rival chooses what to tend by the player's steps" {
  expect reply_to(109, ["match", "arch", "match", "arch", "tend back", "quit"])
    .contains("Your rival tended the legs and")
}

test "at every rest, the player's true secret has some weight, whatever they tend" {
  for Exchange { asking, .. } in whole_duel(each(0..20)) {
    if asking.contest.duel.floor.stage is not :resting { continue }
    for muscle in Muscle.all {
      var player = copy asking.contest.duel.player
      player.rest(muscle)
      weighed = Suspicion(player.shown)
      expect weighed.weights[weighed.secrets.find(player.secret) else panic("ruled out")] > 0.0
    }
  }
}

fn rivals_thoughts(reply: Str) -> List<Text> {
  reply.lines().filter(line => line.starts_with("  Your rival")).map(line => "{line}")
}

test "in every round, what the rival is said to think doesn't depend on the player's reserves" {
  seed = each(0..40)
  var rng = random.new(seed)
  for Exchange { asking, .. } in whole_duel(seed) {
    other = redealt(asking.contest.duel, :player, edit rng)
    thoughts = rivals_thoughts(screen.prompt(View(asking.contest.duel, :player)))
    expect thoughts.size >= 2 and thoughts == rivals_thoughts(screen.prompt(View(other, :player)))
  }
}

fn eyed_in(reply: Str) -> Muscle? {
  Muscle.all.first_where(muscle => reply.contains("Your rival is eyeing your {muscle.name}."))
}

// What a test notes of a round as it's danced.
data Noted { weak_spot: Muscle, rivals_weak_spot: Muscle, guesses: List<Muscle?> = [] }

fn note_start(duel: Duel) -> Noted {
  Noted { weak_spot: duel.player.left.weakest(), rivals_weak_spot: duel.computer.left.weakest() }
}

// The closing words that are true of a rival who made these guesses, in this order.
fn true_verdict(weak_spot: Muscle, guesses: [Muscle?]) -> Text {
  match guesses[guesses.size - 1] {
    some(guess) if guess == weak_spot => "and your rival found it."
    some(guess) => "but your rival took it for your {guess.name}."
    none if guesses.has(weak_spot) => "and your rival found it,\n  but then lost track of it."
    none => "and your rival never found it."
  }
}

fn check_finish(finish: Str, noted: [Noted]) {
  expect finish.count("  Round ") == noted.size and finish.count("  Rest ") == noted.size - 1
  for at, round in noted {
    guess = round.guesses[round.guesses.size - 1].map(muscle => "suspected your {muscle.name}")
    expect finish.contains("""
      Round {at + 1}   Weak spots: your {round.weak_spot.name}, and your rival's {round.rivals_weak_spot.name}.
                  At its end, your rival {guess else "had no suspicion"}.
      """)
  }

  last = noted[noted.size - 1]
  expect finish.ends_with("""
    Your weak spot was your {last.weak_spot.name}, {true_verdict(last.weak_spot, last.guesses)}
    Your rival's weak spot was the {last.rivals_weak_spot.name}.
    """)
}

test "whenever the duel ends, the finish agrees with the guesses that were shown" {
  seed = each(0..200)
  exchanges = whole_duel(seed)
  var noted: List<Noted> = [note_start(Game(u32(seed)).contest.duel)]
  for Exchange { asking, shown, line, .. } in exchanges {
    duel = asking.contest.duel
    is_resting = duel.floor.stage is :resting

    // A rest's prompt doesn't show the guess that the round's last move led to.
    expect not (is_resting and shown.contains("eyeing"))
    guess = if is_resting { Suspicion(duel.player.shown).weak_spot() } else { eyed_in(shown) }
    noted[noted.size - 1].guesses.push(guess)
    var quitter = copy asking
    check_finish(quitter.respond("quit"), noted)
    if commands.parse(line, duel.floor.sequence) is :tend(muscle) {
      // The reply may go on to the rival's opening step, so look at the rest by itself.
      var rested = copy asking.contest
      rested.rest(muscle)
      noted.push(note_start(rested.duel))
    }
  }

  // No prompt follows the last move, so the guess that it led to isn't shown.
  last = exchanges[exchanges.size - 1]
  noted[noted.size - 1].guesses.push(Suspicion(last.replied.contest.duel.player.shown).weak_spot())
  check_finish(last.reply, noted)
}

test "one dancer's weak spot says nothing of the other's, or of who opens" {
  var counts = Map<(Muscle, Muscle, Side), Int>()
  for seed in 0..900 {
    duel = Game(u32(seed)).contest.duel
    counts.increment(
      (duel.player.secret.dealt.weakest(), duel.computer.secret.dealt.weakest(), duel.floor.turn)
    )
  }

  // Each of the 18 kinds of duel should come up about 50 times.
  expect counts.size == 18 and counts.all((_, count) => 25 <= count <= 75)
}
