// These tests run the real main on a simulated machine. The basics are here, and each further topic
// has a file in scenes/. They all use the helpers in scene.tests.
//
// Generated runs come from three rigs: robot.tests, rig.tests, whose traces expected.tests works
// out, and reporting_rig.tests.
import file_details
import io
import extra/tui
import server/scenarios { CommandResult, HostProcess, run_command }
import ./scene { append, lines_of, link, open_files, output, pause, read_late, rewrite, say, start }

pub fn play(scene: fn()) { scenarios.run(main, autostart: false, scene) }

// ## One log

test "the top log is waited for, and followed to its end line" with scenarios {
  play(() => {
    process = start()
    say("top.log", "hello")
    expect process.stdout().contains("hello") and process.exit_code() is none
    say("top.log", "PASSED")
    expect output(process, 0) == """
      · top.log doesn't exist yet
      ▶ top.log
      │ top.log: hello
      │ top.log: PASSED
      ✔ top.log passed
      """
  })
}

test "an end line counts without its line break, once the log is quiet" with scenarios {
  play(() => {
    process = start()
    append("top.log", "FAILED")
    pause()
    append("top.log", "_TESTS=0\nPASSED")
    expect output(process, 0).contains("FAILED_TESTS=0")
  })
}

test "the middle of a very long line isn't an end line" with scenarios {
  play(() => {
    process = start("--quiet")
    say("top.log", "all the results:{" PASSED motor 7,".repeat(5000)}")
    say("top.log", "FAILED")
    expect output(process, 1).contains("✘ top.log failed")
  })
}

test "--failed says what the end line is" with scenarios {
  play(() => {
    process = start("--quiet --failed ABORT")
    say("top.log", "first try\nABORT")
    expect output(process, 1).contains("✘ top.log failed")
  })
}

test "a top log that's started again isn't followed any further" with scenarios {
  play(() => {
    process = start("--quiet")
    say("top.log", "first try")
    rewrite("top.log", "the second try\nFAILED\n")
    expect output(process, 3) == """
      · top.log doesn't exist yet
      ▶ top.log
      · top.log was emptied or replaced before its end line was seen, so this run has no verdict
      ? top.log never finished

      Gave up before the run had ended.
      Trace:
      ? top.log never finished
      │      1  first try

      Stopped at: top.log:1: first try
      """
  })
}

test "a top log that can't be followed is refused" with scenarios {
  play(() => {
    append("top.log/inner.log", "")
    expect run_command("/run/top.log")
      == CommandResult { exit_code: 2, stderr: "logtree: top.log isn't a regular file\n" }
    expect run_command("/run/top.log --allow /other").stderr
      == "logtree: top.log is outside the allowed folders, and won't be opened\n"
    expect run_command("/run/top.log --suffix=").exit_code == 2
  })
}

test "--suffix, --passed and --failed replace the usual words" with scenarios {
  play(() => {
    files = [
      ("notes.log", "ERROR: not a step\nABORT\n"),
      ("cam.out", "FAILED\nOK\n"),
      ("arm.out", "PASSED\nERROR: stalled\n08:00:07 ABORT\n"),
      ("run.out", "logging to cam.out\nlogging to arm.out\nlogging to notes.log\nABORT\n"),
    ]

    expect read_late("-q --suffix .out --passed OK --failed ABORT", files) == """
      · this run is over (--next waits for another)
      ▶ run.out
      │ ▶ cam.out
      │ ✔ cam.out passed
      │ ▶ arm.out
      │ ✘ arm.out failed
      ✘ run.out failed

      Trace:
      ✘ run.out failed
      │      1  logging to cam.out
      │ →    2  logging to arm.out
      │      3  logging to notes.log
      │      4  ABORT
      │ ✘ arm.out failed
      │ │      1  PASSED
      │ │ !    2  ERROR: stalled
      │ │      3  08:00:07 ABORT

      Likely cause: arm.out:2: ERROR: stalled
      """
  })
}

// ## The tree

test "mentioned logs are followed as a tree, in folders that come later" with scenarios {
  play(() => {
    append("top.log", "")
    process = start()
    say("top.log", "log: arm/left/test.log")
    say("arm/left/test.log", "log: ../../motor.log")
    say("motor.log", "spinning")
    say("top.log", "still here")
    for name in ["motor.log", "arm/left/test.log", "top.log"] { say(name, "PASSED") }
    expect output(process, 0) == """
      ▶ top.log
      │ top.log: log: arm/left/test.log
      │ · arm/left/test.log doesn't exist yet
      │ ▶ arm/left/test.log
      │ │ arm/left/test.log: log: ../../motor.log
      │ │ · motor.log doesn't exist yet
      │ │ ▶ motor.log
      │ │ │ motor.log: spinning
      │ top.log: still here
      │ │ │ motor.log: PASSED
      │ │ ✔ motor.log passed
      │ │ arm/left/test.log: PASSED
      │ ✔ arm/left/test.log passed
      │ top.log: PASSED
      ✔ top.log passed
      """
  })
}

test "--base says where relative mentions start" with scenarios {
  play(() => {
    process = start("--base /")
    say("top.log", "log: run/a.log")
    say("a.log", "found")
    expect process.stdout().contains("a.log: found")
  })
}

test "a file with several names, or in a circle, is followed once" with scenarios {
  play(() => {
    process = start()
    say("top.log", "log: a.log")
    say("a.log", "once")
    link("soft.log", "a.log")
    scene.act(() => file_details.make_hard_link("/run/a.log", "/run/hard.log"))
    say("top.log", "./a.log soft.log hard.log")
    say("a.log", "top.log soft.log")
    say("a.log", "PASSED")
    say("top.log", "PASSED")
    shown = output(process, 0)
    expect shown.count("▶") == 2 and shown.count(": once") == 1 and shown.count(": PASSED") == 2
    expect shown.contains("· hard.log is already followed, as a.log")
    expect shown.contains("· top.log is already followed, higher up this branch")
  })
}

test "a log outside the allowed folders is named, and not read" with scenarios {
  play(() => {
    process = start("--allow /run --allow /more")
    say("top.log", "log: /more/a.log /etc/b.log link.log")
    append("/more/a.log", "welcome\n")
    append("/etc/b.log", "secret\n")
    link("link.log", "/etc/b.log")
    say("top.log", "PASSED")
    shown = output(process, 0)
    expect shown.contains("welcome") and not shown.contains("secret")
    expect shown.count("is outside the allowed folders") == 2
  })
}

test "a finished branch's files are closed, even those with no end line" with scenarios {
  play(() => {
    process = start()
    say("top.log", "starting")
    open_before = open_files()
    say("top.log", "log: a.log")
    say("a.log", "log: tool.log")
    say("tool.log", "working")
    expect open_files() == open_before + 2
    say("a.log", "PASSED")
    say("tool.log", "a late line")
    scenarios.wait(2s)
    expect open_files() == open_before
    expect process.stdout().ends_with("a late line\n│ │ ? tool.log never finished\n")
  })
}

test "a log that never stops can't keep a finished run open" with scenarios {
  play(() => {
    process = start()
    say("top.log", "log: daemon.log\nPASSED")
    for _ in 0..4 { say("daemon.log", "tick") }
    expect process.exit_code() == 0
  })
}

test "a finished run says which logs are outside the allowed folders, or in a circle"
    with scenarios {
  play(() => {
    files = [
      ("arm.log", "see run.log\nPASSED\n"),
      ("run.log", "logging to /elsewhere/keys.log\nlogging to arm.log\nPASSED\n"),
    ]

    expect read_late("", files, exit_code: 0) == """
      · this run is over (--next waits for another)
      ▶ run.log
      │ run.log: logging to /elsewhere/keys.log
      │ · /elsewhere/keys.log is outside the allowed folders, and won't be opened
      │ run.log: logging to arm.log
      │ ▶ arm.log
      │ │ arm.log: see run.log
      │ │ · run.log is already followed, higher up this branch
      │ │ arm.log: PASSED
      │ ✔ arm.log passed
      │ run.log: PASSED
      ✔ run.log passed
      """
  })
}

// ## Waiting

test "a line is shown long before the next poll, even in a folder that's new" with scenarios {
  play(() => {
    process = start()
    say("top.log", "log: arm/left/a.log")
    for line in ["one", "two", "three"] {
      append("arm/left/a.log", "{line}\n")
      scenarios.wait(30ms)
      expect lines_of(process.stdout(), "arm/left/a.log").last() == line
    }
  })
}

test "without any watches, lines are still found" with scenarios {
  play(() => {
    scenarios.main_host().edit_disk(disk => { disk.max_watches = 0 })
    process = start()
    say("top.log", "log: a.log")
    say("a.log", "found")
    expect lines_of(process.stdout(), "a.log") == ["found"]
  })
}

test "an allowed folder may be removed and made again" with scenarios {
  play(() => {
    append("top.log", "")
    process = start()
    scene.act(() => io.remove_tree("/run", durable: false))
    pause()
    say("top.log", "PASSED")
    expect lines_of(output(process, 0), "top.log") == ["PASSED"]
  })
}

// ## Giving up

test "--idle gives up on a silent run, and says where it stopped" with scenarios {
  play(() => {
    process = start("--idle 10s")
    say("top.log", "log: a.log")
    scenarios.wait(8s)
    say("a.log", "waiting for the gripper")
    expect process.wait_for_exit(8s) is none
    expect output(process, 3).ends_with("Stopped at: a.log:1: waiting for the gripper")
  })
}

test "giving up shows a log that was held back, with its caveat" with scenarios {
  is_interrupted = each(true, false)
  play(() => {
    say("top.log", "log: a.log")
    say("a.log", "waiting for the gripper")
    say("top.log", "a is taking long")
    process = start("--idle 10s")
    if is_interrupted { process.signal(:int) }
    shown = output(process, if is_interrupted { 130 } else { 3 })
    expect shown.contains("? a.log never finished (written before logtree started")
    expect shown.ends_with("Stopped at: a.log:1: waiting for the gripper")
  })
}

test "--idle gives up on a top log that never comes" with scenarios {
  play(() => {
    expect output(start("--idle 10s"), 3).ends_with("Gave up before the run had ended.")
  })
}

test "Ctrl-C says where the run had got to" with scenarios {
  play(() => {
    process = start()
    say("top.log", "log: a.log")
    say("a.log", "homing")
    process.signal(:int)
    expect output(process, 130).ends_with("Stopped at: a.log:1: homing")
  })
}

test "a reader that goes away ends the follower" with scenarios {
  play(() => {
    process = start()
    process.close_output()
    say("top.log", "hello")
    expect process.wait_for_exit(1m) == 141
  })
}

// ## On a terminal

fn screen(process: HostProcess) -> List<Text> {
  var pane = tui.Pane.new(80, 24, 0)
  _ = pane.push(process.terminal_output().bytes)
  pane.frame(0).text().trim_end().lines().map(row => copy row.trim_end())
}

test "a terminal's last line has the active steps, and is gone at the end" with scenarios {
  play(() => {
    process = scenarios.start_command("/run/top.log", has_terminal: true)
    pause()
    say("top.log", "a.log b.log c.log")
    say("a.log", "one")
    say("b.log", "two")
    expect screen(process).last() == "[3 active, 1 awaited] a.log, b.log"
    say("a.log", "PASSED")
    expect screen(process).last() == "[2 active, 1 awaited] b.log"
    say("top.log", "PASSED")
    expect process.wait_for_exit(1m) == 0
    expect not screen(process).any(row => row.contains("active"))
  })
}
