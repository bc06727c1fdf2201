import cli
import io
import ./game { Game }

// A duel inspired by Peru's scissors dance. Type `help` in the game for its rules.
data Options {
  seed: u32?,  // play the duel with this number again
}

Options is cli.Cli { seed as "--seed N" }

fn main() -> u8 {
  // The seed gives both deals away, so until the finish only the game's own text is printed.
  claim before Console.print(text) {
    (last Game.begin returned opening and text == opening)
      or (last Game.respond returned reply and text == reply)
      or last Game.is_over returned true
  }

  claim never uses Stdout except [Console.print, cli.read, cli.report]
  claim never uses Log except [io.report, cli.report]
  claim Game.new.calls.size <= 1

  options = cli.read<Options>("answer-me") catch e { return cli.report(e) }
  seed = options.seed else u32(Random.below(1 << 32))
  var game = Game(seed), input = io.stdin()
  Console.print(game.begin())
  while not game.is_over() {
    line = input.read_line() catch e { return io.report(1, "answer-me: {e}") }
    Console.print(game.respond(if line is some(bytes) { bytes.utf8_lossy() } else { "quit" }))
  }

  Console.print("\nTo dance this duel again, use --seed {seed}.")
  0
}
