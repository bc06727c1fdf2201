// What README.md shows of the game is what the game prints.
import ../helpers { play }
import ../screen

const readme: Str = embed "../../README.md"

test "the example runs as shown" {
  (_, some(rest)) = readme.cut_text("```console\n") else panic("there's an example")
  example = rest.cut_text("\n```").0
  var (game, transcript) = play(1, [])
  for line in example.lines() {
    if line.strip_prefix("> ") is some(typed) { transcript.add("\n{line}\n{game.respond(typed)}") }
  }

  expect transcript == "{screen.welcome()}\n\n{example}"
}

test "the steps are listed as the game lists them" { expect readme.contains(screen.step_list()) }
