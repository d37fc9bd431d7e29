// These tests run the real main on a simulated machine.
import server/scenarios { CommandResult, run_command }
import ./scene { append, output, pause, rewrite, say, start }

fn play(scene: fn()) { scenarios.run(main, autostart: false, scene) }

// ## One log

test "the top log is waited for, and followed to its end line" with scenarios {
  play(() => {
    process = start()
    say("top.log", "hello")
    expect process.stdout().contains("hello") and process.exit_code() is none
    say("top.log", "PASSED")
    expect output(process, 0) == """
      · top.log doesn't exist yet
      ▶ top.log
      │ top.log: hello
      │ top.log: PASSED
      ✔ top.log passed
      """
  })
}

test "an end line counts without its line break, once the log is quiet" with scenarios {
  play(() => {
    process = start()
    append("top.log", "FAILED")
    pause()
    append("top.log", "_TESTS=0\nPASSED")
    expect output(process, 0).contains("FAILED_TESTS=0")
  })
}

test "a top log that's started again is followed from its new start" with scenarios {
  play(() => {
    process = start("--quiet --failed ABORT")
    say("top.log", "first try")
    rewrite("top.log", "the second try\nABORT\n")
    expect output(process, 1).contains("? top.log was overwritten before it finished\n▶ top.log")
  })
}

test "a top log that can't be followed is refused" with scenarios {
  play(() => {
    append("top.log/inner.log", "")
    expect run_command("/run/top.log")
      == CommandResult { exit_code: 2, stderr: "logtree: top.log isn't a regular file\n" }
    expect run_command("/run/top.log --allow /other").stderr
      == "logtree: top.log is outside the allowed folders, and won't be opened\n"
    expect run_command("/run/top.log --suffix=").exit_code == 2
  })
}
