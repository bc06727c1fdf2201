// These tests run the real main on a simulated machine.
import server/scenarios { CommandResult, run_command }

test "the steps are listed with both of their costs" with scenarios {
  scenarios.run(main, autostart: false, () => {
    expect run_command("").stdout
      .contains("  kick    2            legs 3, back 1             legs 5, back 1\n")
  })
}
