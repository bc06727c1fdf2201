// These tests run the real main on a simulated machine.
import server/scenarios { run_command }

fn with_game(scene: fn()) { scenarios.run(main, autostart: false, scene) }

test "the steps are listed with both of their costs" with scenarios {
  with_game(() => {
    listed = run_command("", input: "steps\n").stdout
    expect listed.contains("  kick    2            legs 3, back 1             legs 5, back 1\n")
  })
}

test "yielding twice loses the duel" with scenarios {
  with_game(() => {
    run = run_command("--seed 1", input: "yield\r\ntend legs\r\nyield")
    expect run.exit_code == 0 and run.stderr == ""
    expect run.stdout.contains("=== Your rival wins the duel: you 0, rival 2 ===")
    expect run.stdout.ends_with("To dance this duel again, use --seed 1.\n")
  })
}

test "the end of the input is the same as quitting" with scenarios {
  with_game(() => {
    quit = run_command("--seed 7", input: "quit\nmatch\n")
    expect quit.stdout.contains("You leave the duel unfinished")
    expect run_command("--seed 7", input: "") == quit
  })
}

test "a seed that's out of range is refused" with scenarios {
  with_game(() => {
    for seed in ["-1", "4294967296", "x"] { expect run_command("--seed {seed}").exit_code == 2 }
  })
}
