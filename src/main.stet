import cli
import ./screen

// An endurance duel inspired by Peru's scissors dance.
data Options {}

Options is cli.Cli

fn main() -> u8 {
  _ = cli.read<Options>("answer-me") catch e { return cli.report(e) }
  Console.print(screen.step_list())
  0
}
