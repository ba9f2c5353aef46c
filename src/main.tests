// These tests run the real main on a simulated machine.
import server/scenarios { CommandResult, run_command }

with scenarios

test "a range is read from the command line" {
  scenarios.run(main, autostart: false, () => {
    expect run_command("02xx") == CommandResult { stdout: "0200-0299: 100 numbers\n" }
    expect run_command("20-19").exit_code == 2
  })
}
