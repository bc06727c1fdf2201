// Shorthand that several files of tests share.
import ./game { Game }
import ./reserves { Reserves }
import ./steps { Danced, Step }

pub fn amounts(legs: Int, back: Int, hands: Int) -> Reserves { Reserves { legs, back, hands } }

// Steps that cost just this much in all, with no substitute among them.
pub fn spending(legs: Int, back: Int, hands: Int) -> List<Danced> {
  steps_costing(amounts(legs, back, hands), Step.all) else panic("no steps cost just that")
}

fn steps_costing(cost: Reserves, choices: [Step]) -> List<Danced>? {
  if cost.total() == 0 { return [] }
  step = try choices.last()
  if cost.covers(step.cost()) and steps_costing(cost.minus(step.cost()), choices) is some(others) {
    return others + [Danced { step, role: :added }]
  }

  steps_costing(cost, choices[..choices.size - 1])
}

// Begins a game and types these lines. Returns the game, and the last text that it printed.
pub fn play(seed: u32, lines: [Str]) -> (Game, Text) {
  var game = Game(seed), reply = game.begin()
  for line in lines { reply = game.respond(line) }
  (game, reply)
}

pub fn game_after(seed: u32, lines: [Str]) -> Game { play(seed, lines).0 }

pub fn reply_to(seed: u32, lines: [Str]) -> Text { play(seed, lines).1 }

pub fn check_widths(text: Str) {
  for line in text.lines() { expect line.size <= 80 and not line.ends_with(" ") }
}
