import cli
import io
import ./game { Game }

// An endurance duel inspired by Peru's scissors dance. Type `help` in the game for its rules.
data Options {
  seed: u32?,  // play the duel with this number again
}

Options is cli.Cli { seed as "--seed N" }

fn main() -> u8 {
  options = cli.read<Options>("answer-me") catch e { return cli.report(e) }
  seed = options.seed else u32(Random.below(1 << 32))
  var game = Game(seed), input = io.stdin()
  Console.print(game.begin())
  while not game.is_over() {
    line = input.read_line() catch e { return io.report(1, "answer-me: {e}") }
    Console.print(game.respond(if line is some(bytes) { bytes.utf8_lossy() } else { "quit" }))
  }

  Console.print("\nTo dance this duel again, use --seed {seed}.")
  0
}
