// Shorthand that several files of tests share.
import random
import ./answers
import ./commands
import ./duel { Duel }
import ./game { Game, duel_of }
import ./reserves { Muscle, Reserves }
import ./steps { Danced, Step }

pub fn amounts(legs: Int, back: Int, hands: Int) -> Reserves { Reserves { legs, back, hands } }

// Steps that cost just this much in all, with no substitute among them.
pub fn steps_costing(legs: Int, back: Int, hands: Int) -> List<Danced> {
  find_steps(amounts(legs, back, hands), Step.all) else panic("no steps cost just that")
}

fn find_steps(cost: Reserves, choices: [Step]) -> List<Danced>? {
  if cost.total() == 0 { return [] }
  step = try choices.last()
  if cost.covers(step.cost()) and find_steps(cost.minus(step.cost()), choices) is some(others) {
    return others + [Danced { step, role: :added }]
  }

  find_steps(cost, choices[..choices.size - 1])
}

// Begins a game and types these lines. Returns the game, and the last text that it printed.
pub fn play(seed: u32, lines: [Str]) -> (Game, Text) {
  var game = Game(seed), reply = game.begin()
  for line in lines { reply = game.respond(line) }
  (game, reply)
}

pub fn game_after(seed: u32, lines: [Str]) -> Game { play(seed, lines).0 }

pub fn reply_to(seed: u32, lines: [Str]) -> Text { play(seed, lines).1 }

// Dances on for as long as it can, so that the late rounds are reached.
pub fn legal_line(duel: Duel, edit rng: random.Rng) -> Text {
  (sequence, left) = (duel.floor.sequence, duel.player.left)
  lines: List<Text> = if duel.floor.stage is :answering {
    answers.affordable(sequence, left).map(answer => commands.spell_answer(sequence, answer.steps))
  } else if duel.floor.stage is :resting {
    Muscle.all.map(muscle => "tend {muscle.name}")
  } else {
    answers.additions(sequence, left).map(step => "{step.name}")
  }

  rng.choice(lines.first_items(3)) else panic("a player who's asked can dance")
}

// One line of a duel. `asking` is the game that had just printed `shown`, and `replied` is the same
// game once it has taken `line` and printed `reply`.
pub data Exchange { asking: Game, shown: Text, line: Text, replied: Game, reply: Text }

// Plays a duel to its end, against a rival that only thinks briefly.
pub fn whole_duel(
  seed: Int,
  effort: Int = 2,
  next_line: fn(Duel, edit random.Rng) -> Text = legal_line,
) -> List<Exchange> {
  var game = Game(u32(seed), effort), rng = random.new(seed)
  var shown = game.begin(), exchanges = List<Exchange>()
  while not game.is_over() {
    asking = game
    line = next_line(duel_of(game), edit rng)
    reply = game.respond(line)
    exchanges.push(Exchange { asking, shown, line, replied: game, reply })
    shown = reply
  }

  exchanges
}

pub fn check_widths(text: Str) {
  for line in text.lines() { expect line.size <= 80 and not line.ends_with(" ") }
}

// `text` has to be these phrases, each one whole, with as many on each line as fit in 80 columns.
pub fn check_breaks(text: Str, phrases: [Text]) {
  expect text.replace("\n  ", " ") == phrases.join(" ")
  check_widths(text)
  var told = 0
  for line in text.lines() {
    first = told
    while phrases[first..told].join(" ").size < line.trim_start().size { told += 1 }
    expect line.trim_start() == phrases[first..told].join(" ")
    if phrases.get(told) is some(next) { expect "{line} {next}".size > 80 }
  }
}
