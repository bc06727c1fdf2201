// These tests run the real main on a simulated machine.
import server/scenarios { run_command }
import ./helpers { check_widths }

fn with_game(scene: fn()) { scenarios.run(main, autostart: false, scene) }

test "the steps are listed with both of their costs" with scenarios {
  with_game(() => {
    listed = run_command("", input: "steps\n").stdout
    expect listed.contains("  kick    2            legs 3, back 1             legs 5, back 1\n")
  })
}

test "yielding twice loses the duel" with scenarios {
  with_game(() => {
    run = run_command("--seed 1", input: "yield\r\ntend legs\r\nyield")
    expect run.exit_code == 0 and run.stderr == ""
    expect run.stdout.contains("=== Your rival wins the duel: you 0, rival 2 ===")
    expect run.stdout.ends_with("To dance this duel again, use --seed 1.\n")
  })
}

test "the end of the input is the same as quitting" with scenarios {
  with_game(() => {
    quit = run_command("--seed 7", input: "quit\nmatch\n")
    expect quit.stdout.contains("You leave the duel unfinished")
    expect run_command("--seed 7", input: "") == quit
  })
}

test "if the input ends at a rest, neither dancer has had it" with scenarios {
  with_game(() => {
    run = run_command("--seed 2", input: "yield\n")
    expect run.exit_code == 0 and run == run_command("--seed 2", input: "yield\nquit\n")
    expect run.stdout.contains("""
      === You leave the duel unfinished: you 0, rival 1 ===
                                        legs    back   hands
        You began with                    40      36      14
        You end with                      40      36      14
        Your rival thought you had      8-45    8-45    8-45
        Your rival began with             13      41      36
        Your rival ends with              13      41      36

        Round 1   Weak spots: your hands, and your rival's legs.
                  At its end, your rival had no suspicion.

      Your weak spot was your hands, and your rival never found it.
      """)
  })
}

test "a muscle is tended only at a rest, and only once" with scenarios {
  with_game(() => {
    refused = "leap\nl\nmatch\nyield\ntend\ntend feet\ntend legs back"
    run = run_command("--seed 2", input: "tend legs\nyield\n{refused}\nhelp\nT B\nT B\nquit\n")
    expect run.stdout.count("That's for a rest.") == 2
    expect run.stdout.count("That won't do at a rest.") == 7
    expect run.stdout.count("\nYour rest?") == 2
    expect run.stdout.contains("You end with                      44      45      18\n")
    expect run.stdout.contains("You tended your back and gained 4/9/4.\n")
  })
}

test "the highest seed is accepted, and `q` quits" with scenarios {
  with_game(() => {
    run = run_command("--seed 4294967295", input: "q\n")
    expect run.exit_code == 0 and run == run_command("--seed 4294967295", input: "quit\n")
    expect run.stdout.contains("You began with                    16      37      37\n")
    expect run.stdout.contains("Your rival began with             36      41      13\n")
    expect run.stdout.ends_with("\nTo dance this duel again, use --seed 4294967295.\n")
  })
}

test "a seed that's out of range is refused" with scenarios {
  with_game(() => {
    for seed in ["-1", "4294967296", "x"] { expect run_command("--seed {seed}").exit_code == 2 }
  })
}

test "`--help` fits in 80 columns" with scenarios {
  with_game(() => {
    help = run_command("--help").stdout
    expect help.contains("--seed N")
    check_widths(help)
  })
}
