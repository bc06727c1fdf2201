// Reads what the player types. Whether a move is allowed is for the duel to say.
import ./duel { Move, as_danced }
import ./reserves { Muscle }
import ./steps { Step, substitutions_in }

pub type Command = move(Move) | tend(Muscle) | recap | list_steps | help | quit

pub type Mistake = unknown_command | no_such_position | repeated_position | no_such_muscle

pub fn parse(line: Str, sequence: [Step]) -> Command {
  claim never panics
  claim terminates

  lower = line.lower_ascii()
  words = lower.words().list()
  match words {
    ["match" | "m"] => :move(:answer(sequence))
    ["yield" | "y"] => :move(:yield)
    ["tend" | "t", word] if parse_muscle(word) is some(muscle) => :tend(muscle)
    ["tend", ..] => fail Mistake.no_such_muscle
    ["recap"] => :recap
    ["steps"] => :list_steps
    ["help" | "h" | "?"] => :help
    ["quit" | "q"] => :quit
    [word] => :move(:add(parse_step(word)))
    else => :move(:answer(substitute(sequence, words)))
  }
}

fn parse_step(word: Str) -> Step {
  Step.all.first_where(step => word == step.name or word == step.name.first_bytes(1))
    else fail Mistake.unknown_command
}

fn parse_muscle(word: Str) -> Muscle? {
  Muscle.all.first_where(muscle => word == muscle.name or word == muscle.name.first_bytes(1))
}

// Reads pairs such as "1 sway 3 ring". The rest of the sequence is matched.
fn substitute(sequence: [Step], words: [Str]) -> List<Step> {
  if words.is_empty() or words.size % 2 != 0 { fail Mistake.unknown_command }
  var answer = copy sequence, seen = Set<Int>()
  for at in 0..words.size by 2 {
    position = words[at].to_int() else fail Mistake.unknown_command
    step = parse_step(words[at + 1])
    if not (1 <= position <= sequence.size) { fail Mistake.no_such_position }
    if seen.has(position) { fail Mistake.repeated_position }
    _ = seen.add(position)
    answer[position - 1] = step
  }

  answer
}

// What to type in order to give this answer.
pub fn spell_answer(sequence: [Step], answer: [Step]) -> Text {
  swaps = substitutions_in(as_danced(sequence, answer))
  if swaps.is_empty() { return "match" }
  swaps.map(swapped => "{swapped.position} {swapped.given.name}").join(" ")
}
