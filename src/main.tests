// These tests run the real main on a simulated machine.
import server/scenarios { CommandResult, run_command }

test "a log is shown without its colors" with scenarios {
  scenarios.run(main, autostart: false, files: [("run.log", "\u{1b}[32mhello\n")], () => {
    expect run_command("run.log") == CommandResult { stdout: "hello\n" }
  })
}
