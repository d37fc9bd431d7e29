// These tests run the real main on a simulated machine.
import file_details
import io
import random
import tasks
import extra/tui
import server/scenarios { CommandResult, HostProcess, run_command }
import ./expected
import ./rig { Habits, Rig }
import ./scene {
  Haste, Reuse, Turns, account_in, append, cause_after, exited, lines_of, link, open_files, output,
  pause, read_late, reuse, rewrite, rig_output, say, since_long_ago, start, start_rig, trace_of,
  waiting,
}

pub fn play(scene: fn()) { scenarios.run(main, autostart: false, scene) }

// ## One log

test "the top log is waited for, and followed to its end line" with scenarios {
  play(() => {
    process = start()
    say("top.log", "hello")
    expect process.stdout().contains("hello") and process.exit_code() is none
    say("top.log", "PASSED")
    expect output(process, 0) == """
      · top.log doesn't exist yet
      ▶ top.log
      │ top.log: hello
      │ top.log: PASSED
      ✔ top.log passed
      """
  })
}

test "an end line counts without its line break, once the log is quiet" with scenarios {
  play(() => {
    process = start()
    append("top.log", "FAILED")
    pause()
    append("top.log", "_TESTS=0\nPASSED")
    expect output(process, 0).contains("FAILED_TESTS=0")
  })
}

test "the middle of a very long line isn't an end line" with scenarios {
  play(() => {
    process = start("--quiet")
    say("top.log", "all the results:{" PASSED motor 7,".repeat(5000)}")
    say("top.log", "FAILED")
    expect output(process, 1).contains("✘ top.log failed")
  })
}

test "--failed says what the end line is" with scenarios {
  play(() => {
    process = start("--quiet --failed ABORT")
    say("top.log", "first try\nABORT")
    expect output(process, 1).contains("✘ top.log failed")
  })
}

test "a top log that's started again isn't followed any further" with scenarios {
  play(() => {
    process = start("--quiet")
    say("top.log", "first try")
    rewrite("top.log", "the second try\nFAILED\n")
    expect output(process, 3) == """
      · top.log doesn't exist yet
      ▶ top.log
      · top.log was emptied or replaced before its end line was seen, so this run has no verdict
      ? top.log never finished

      Gave up before the run had ended.
      Trace:
      ? top.log never finished
      │      1  first try

      Stopped at: top.log:1: first try
      """
  })
}

test "a top log that can't be followed is refused" with scenarios {
  play(() => {
    append("top.log/inner.log", "")
    expect run_command("/run/top.log")
      == CommandResult { exit_code: 2, stderr: "logtree: top.log isn't a regular file\n" }
    expect run_command("/run/top.log --allow /other").stderr
      == "logtree: top.log is outside the allowed folders, and won't be opened\n"
    expect run_command("/run/top.log --suffix=").exit_code == 2
  })
}

// ## The tree

test "mentioned logs are followed as a tree, in folders that come later" with scenarios {
  play(() => {
    append("top.log", "")
    process = start()
    say("top.log", "log: arm/left/test.log")
    say("arm/left/test.log", "log: ../../motor.log")
    say("motor.log", "spinning")
    say("top.log", "still here")
    for name in ["motor.log", "arm/left/test.log", "top.log"] { say(name, "PASSED") }
    expect output(process, 0) == """
      ▶ top.log
      │ top.log: log: arm/left/test.log
      │ · arm/left/test.log doesn't exist yet
      │ ▶ arm/left/test.log
      │ │ arm/left/test.log: log: ../../motor.log
      │ │ · motor.log doesn't exist yet
      │ │ ▶ motor.log
      │ │ │ motor.log: spinning
      │ top.log: still here
      │ │ │ motor.log: PASSED
      │ │ ✔ motor.log passed
      │ │ arm/left/test.log: PASSED
      │ ✔ arm/left/test.log passed
      │ top.log: PASSED
      ✔ top.log passed
      """
  })
}

test "--base says where relative mentions start" with scenarios {
  play(() => {
    process = start("--base /")
    say("top.log", "log: run/a.log")
    say("a.log", "found")
    expect process.stdout().contains("a.log: found")
  })
}

test "a file with several names, or in a circle, is followed once" with scenarios {
  play(() => {
    process = start()
    say("top.log", "log: a.log")
    say("a.log", "once")
    link("soft.log", "a.log")
    scene.act(() => file_details.make_hard_link("/run/a.log", "/run/hard.log"))
    say("top.log", "./a.log soft.log hard.log")
    say("a.log", "top.log soft.log")
    say("a.log", "PASSED")
    say("top.log", "PASSED")
    shown = output(process, 0)
    expect shown.count("▶") == 2 and shown.count(": once") == 1 and shown.count(": PASSED") == 2
    expect shown.contains("· hard.log is already followed, as a.log")
    expect shown.contains("· top.log is already followed, higher up this branch")
  })
}

test "a log outside the allowed folders is named, and not read" with scenarios {
  play(() => {
    process = start("--allow /run --allow /more")
    say("top.log", "log: /more/a.log /etc/b.log link.log")
    append("/more/a.log", "welcome\n")
    append("/etc/b.log", "secret\n")
    link("link.log", "/etc/b.log")
    say("top.log", "PASSED")
    shown = output(process, 0)
    expect shown.contains("welcome") and not shown.contains("secret")
    expect shown.count("is outside the allowed folders") == 2
  })
}

test "a finished branch's files are closed, even those with no end line" with scenarios {
  play(() => {
    process = start()
    say("top.log", "starting")
    open_before = open_files()
    say("top.log", "log: a.log")
    say("a.log", "log: tool.log")
    say("tool.log", "working")
    expect open_files() == open_before + 2
    say("a.log", "PASSED")
    say("tool.log", "a late line")
    scenarios.wait(2s)
    expect open_files() == open_before
    expect process.stdout().ends_with("a late line\n│ │ ? tool.log never finished\n")
  })
}

test "a log that never stops can't keep a finished run open" with scenarios {
  play(() => {
    process = start()
    say("top.log", "log: daemon.log\nPASSED")
    for _ in 0..4 { say("daemon.log", "tick") }
    expect process.exit_code() == 0
  })
}

// ## Tracing a failure

test "a failure is traced to the deepest step involved" with scenarios {
  play(() => {
    process = start()
    say("top.log", "log: build.log\nlog: arm.log\nlog: camera.log\nlog: report.log")
    say("build.log", "error: a warning, really\nPASSED")
    say("camera.log", "FAILED")
    say("arm.log", "log: motor.log\n1\n2\n3\n4\n5")
    say("motor.log", "homing\nERROR: encoder 3 is silent\nFAILED")
    say("arm.log", "FAILED: exit code 1")
    say("top.log", "FAILED")
    expect trace_of(process) == """
      ✘ top.log failed
      │      1  log: build.log
      │ →    2  log: arm.log
      │      3  log: camera.log
      │      4  log: report.log
      │ !    5  FAILED
      │ also failed: camera.log
      │ never written: report.log
      │ ✘ arm.log failed
      │ │ →    1  log: motor.log
      │ │      3  2
      │ │      4  3
      │ │      5  4
      │ │      6  5
      │ │ !    7  FAILED: exit code 1
      │ │ ✘ motor.log failed
      │ │ │      1  homing
      │ │ │ !    2  ERROR: encoder 3 is silent
      │ │ │      3  FAILED

      Likely cause: motor.log:2: ERROR: encoder 3 is silent
      """
  })
}

test "a step's error counts even if it's written just after the run has failed" with scenarios {
  play(() => {
    process = start()
    say("top.log", "log: a.log\nFAILED")
    append("a.log", "Segmentation fault")
    expect trace_of(process).ends_with("Likely cause: a.log:1: Segmentation fault")
  })
}

test "a wrapper that repeats the end line doesn't hide the cause" with scenarios {
  play(() => {
    process = start()
    say("top.log", "log: a.log")
    say("a.log", "ERROR: jammed\nFAILED\nexit code 1\nFAILED")
    say("top.log", "FAILED")
    expect trace_of(process).ends_with("Likely cause: a.log:1: ERROR: jammed")
  })
}

test "a step that hung is part of the trace" with scenarios {
  play(() => {
    process = start()
    say("top.log", "log: a.log")
    say("a.log", "waiting for the gripper")
    say("top.log", "FAILED: timed out")
    expect trace_of(process).ends_with("Last heard below it: a.log:1: waiting for the gripper")
  })
}

// ## Ways to name a log

test "a log that's named in a command is traced" with scenarios {
  (command, log) = each(
    ("+ J2_LOG=elbow.log ./joint.sh 2", "elbow.log"),
    ("roslaunch arm.launch joint2_log:=elbow.log", "elbow.log"),
    ("running \"./flash.sh --log flash.log\"", "flash.log"),
    ("running './flash.sh -o out/flash.log'", "out/flash.log"),
  )

  play(() => {
    files = [(log, "ERROR: stalled\nFAILED\n"), ("run.log", "{command}\nFAILED\n")]
    expect read_late("-q", files) == """
      · this run is over (--next waits for another)
      ▶ run.log
      │ ▶ {log}
      │ ✘ {log} failed
      ✘ run.log failed

      Trace:
      ✘ run.log failed
      │ →    1  {command}
      │ !    2  FAILED
      │ ✘ {log} failed
      │ │ !    1  ERROR: stalled
      │ │      2  FAILED

      Likely cause: {log}:1: ERROR: stalled
      """
  })
}

test "a log's own name may have an equals sign or a dash" with scenarios {
  play(() => {
    for log in ["run2_speed=3.log", "unit 7 - arm/elbow.log", "J2=3.log"] { say(log, "PASSED") }
    say("3.log", "ERROR: not this one\nFAILED")
    say("top.log", "logging to run2_speed=3.log\nlogging to \"./unit 7 - arm/elbow.log\"")
    say("top.log", "logging to ./J2=3.log\nPASSED")
    expect output(start("-q {since_long_ago}"), 0) == """
      · this run is over (--next waits for another)
      ▶ top.log
      │ ▶ run2_speed=3.log
      │ ✔ run2_speed=3.log passed
      │ ▶ unit 7 - arm/elbow.log
      │ ✔ unit 7 - arm/elbow.log passed
      │ ▶ J2=3.log
      │ ✔ J2=3.log passed
      ✔ top.log passed
      """
  })
}

test "a command that's repeated announces a retry" with scenarios {
  play(() => {
    say("elbow.log", "homing\nERROR: encoder stalled\nFAILED\nhoming\nPASSED")
    say("top.log", "try 1: J2_LOG=elbow.log ./joint.sh\ntry 2: J2_LOG=elbow.log ./joint.sh\nPASSED")
    expect output(start("-q {since_long_ago}"), 0) == """
      · this run is over (--next waits for another)
      ▶ top.log
      │ ▶ elbow.log
      │ ✘ elbow.log failed
      │ ▶ elbow.log #2
      │ ✔ elbow.log #2 passed
      ✔ top.log passed
      """
  })
}

test "a variable can't lead outside the allowed folders" with scenarios {
  play(() => {
    process = start()
    say("top.log", "KEY2_LOG=../keys.log")
    say("/keys.log", "secret")
    say("top.log", "PASSED")
    expect output(process, 0).contains("· /keys.log is outside the allowed folders")
    expect not process.stdout().contains("secret")
  })
}

test "a log with brackets in its path is traced" with scenarios {
  folder = each("", "/run/")
  play(() => {
    shown = read_late("-q", [
      ("unit(7)/test_move[90].log", "ERROR: stalled\nFAILED\n"),
      ("unit(7)/arm.log", "moving (see below)\nlogging to test_move[90].log\nFAILED\n"),
      ("run.log", "logging to {folder}unit(7)/arm.log\nFAILED\n"),
    ])

    expect shown.ends_with("Likely cause: unit(7)/test_move[90].log:1: ERROR: stalled")
  })
}

test "a step with brackets in its name is reported" with scenarios {
  play(() => {
    shown = read_late(exited, [
      ("move[up].log", "error: 1 step lost\n"),
      ("move[down].log", "joint 3 at 41, wanted 90\n"),
      ("top.log", "starting (move[up].log)\nmove[up] exited with 0\n"),
      ("top.log", "starting \"move[down].log\"\nmove[down] exited with 4\nFAILED\n"),
    ])

    expect shown.contains("✔ move[up].log passed")
    expect shown.contains("✘ move[down].log failed (exit 4)")
    expect shown.ends_with("Likely cause: move[down].log:1: joint 3 at 41, wanted 90")
  })
}

// ## Waiting

test "a line is shown long before the next poll, even in a folder that's new" with scenarios {
  play(() => {
    process = start()
    say("top.log", "log: arm/left/a.log")
    for line in ["one", "two", "three"] {
      append("arm/left/a.log", "{line}\n")
      scenarios.wait(30ms)
      expect lines_of(process.stdout(), "arm/left/a.log").last() == line
    }
  })
}

test "without any watches, lines are still found" with scenarios {
  play(() => {
    scenarios.main_host().edit_disk(disk => { disk.max_watches = 0 })
    process = start()
    say("top.log", "log: a.log")
    say("a.log", "found")
    expect lines_of(process.stdout(), "a.log") == ["found"]
  })
}

test "an allowed folder may be removed and made again" with scenarios {
  play(() => {
    append("top.log", "")
    process = start()
    scene.act(() => io.remove_tree("/run", durable: false))
    pause()
    say("top.log", "PASSED")
    expect lines_of(output(process, 0), "top.log") == ["PASSED"]
  })
}

// ## Giving up

test "--idle gives up on a silent run, and says where it stopped" with scenarios {
  play(() => {
    process = start("--idle 10s")
    say("top.log", "log: a.log")
    scenarios.wait(8s)
    say("a.log", "waiting for the gripper")
    expect process.wait_for_exit(8s) is none
    expect output(process, 3).ends_with("Stopped at: a.log:1: waiting for the gripper")
  })
}

test "giving up shows a log that was held back, with its caveat" with scenarios {
  is_interrupted = each(true, false)
  play(() => {
    say("top.log", "log: a.log")
    say("a.log", "waiting for the gripper")
    say("top.log", "a is taking long")
    process = start("--idle 10s")
    if is_interrupted { process.signal(:int) }
    shown = output(process, if is_interrupted { 130 } else { 3 })
    expect shown.contains("? a.log never finished (written before logtree started")
    expect shown.ends_with("Stopped at: a.log:1: waiting for the gripper")
  })
}

test "--idle gives up on a top log that never comes" with scenarios {
  play(() => {
    expect output(start("--idle 10s"), 3).ends_with("Gave up before the run had ended.")
  })
}

test "Ctrl-C says where the run had got to" with scenarios {
  play(() => {
    process = start()
    say("top.log", "log: a.log")
    say("a.log", "homing")
    process.signal(:int)
    expect output(process, 130).ends_with("Stopped at: a.log:1: homing")
  })
}

test "a reader that goes away ends the follower" with scenarios {
  play(() => {
    process = start()
    process.close_output()
    say("top.log", "hello")
    expect process.wait_for_exit(1m) == 141
  })
}

// ## On a terminal

fn screen(process: HostProcess) -> List<Text> {
  var pane = tui.Pane.new(80, 24, 0)
  _ = pane.push(process.terminal_output().bytes)
  pane.frame(0).text().trim_end().lines().map(row => copy row.trim_end())
}

test "a terminal's last line has the active steps, and is gone at the end" with scenarios {
  play(() => {
    process = scenarios.start_command("/run/top.log", has_terminal: true)
    pause()
    say("top.log", "a.log b.log c.log")
    say("a.log", "one")
    say("b.log", "two")
    expect screen(process).last() == "[3 active, 1 awaited] a.log, b.log"
    say("a.log", "PASSED")
    expect screen(process).last() == "[2 active, 1 awaited] b.log"
    say("top.log", "PASSED")
    expect process.wait_for_exit(1m) == 0
    expect not screen(process).any(row => row.contains("active"))
  })
}

// ## Unfinished lines

test "a log is followed while its announcement is unfinished, so the run isn't idle"
    with scenarios {
  (gap, options) = (each(" ... ", "...", " "), each("", exited))
  play(() => {
    process = start("--idle 2s {options}")
    append("top.log", "logging to arm.log{gap}")
    for move in 1..=8 {
      say("arm.log", "move {move}")
      expect lines_of(process.stdout(), "arm.log").size == move
    }

    say("top.log", "ok\nPASSED")
    shown = output(process, 0)
    expect lines_of(shown, "top.log") == ["logging to arm.log{gap}ok", "PASSED"]
    expect shown.count("▶ arm.log") == 1 and not shown.contains("nothing new")
  })
}

test "what's added to an old log before its announcement is finished is that attempt's"
    with scenarios {
  is_held_up = each(false, true)
  play(() => {
    say("arm.log", "homing\nPASSED")
    Exec.register("rig", waiting(1))
    process = start_rig()
    if is_held_up { process.signal(:stop) }
    append("top.log", "logging to arm.log ... ")
    say("arm.log", "ERROR: stalled")
    say("top.log", "not ok")
    process.signal(:cont)
    shown = rig_output(process, 1)
    expect shown.contains("│ →    1  logging to arm.log ... not ok\n")
    expect shown.ends_with("Likely cause: arm.log:3: ERROR: stalled")
  })
}

test "a name that's joined to its result by dots is followed" with scenarios {
  play(() => {
    shown =
      read_late(exited, [("arm.log", "FAILED\n"), ("top.log", "logging to arm.log...ok\nFAILED\n")])
    expect shown.ends_with("Likely cause: arm.log:1: FAILED")
  })
}

test "a name with nothing after it has to wait, since it may go on" with scenarios {
  (start_of_line, rest) = each(("arm.log", ".bak"), ("arm.log.", "bak"), ("arm.log..", "bak"))
  play(() => {
    process = start()
    append("top.log", "logging to {start_of_line}")
    say("arm.log", "homing")
    say("top.log", "{rest}\nPASSED")
    expect output(process, 0).count("arm.log") == 1
  })
}

test "an unfinished line is a retry if it begins as the last announcement did" with scenarios {
  (how, options, end_line) = (each(Reuse.all), each("", exited), each("", "\nFAILED"))
  play(() => {
    process = start(options)
    for (number, result) in [(1, "not ok"), (2, "not ok, retrying"), (3, "gave up")] {
      append("top.log", "logging to arm.log ... ")
      pause()
      reuse(
        if number == 1 { :appending } else { how },
        "arm.log",
        "ERROR: try {number}{end_line}\n",
      )
      scenarios.wait(2s)
      say("top.log", result)
    }

    expect cause_after(process).ends_with(": ERROR: try 3")
    expect process.stdout().count("▶ arm.log") == 3
    expect lines_of(process.stdout(), "arm.log #2").first() == "ERROR: try 2"
    expect trace_of(process).contains("→    3  logging to arm.log ... gave up\n")
  })
}

test "a line that was no retry at first may turn out to be one" with scenarios {
  play(() => {
    process = start()
    say("top.log", "log: arm.log")
    say("arm.log", "first")
    append("top.log", "arm.log is stuck, ")
    say("arm.log", "still first")
    say("top.log", "retrying")
    say("arm.log", "second")
    expect lines_of(process.stdout(), "arm.log") == ["first", "still first"]
    expect lines_of(process.stdout(), "arm.log #2") == ["second"]
  })
}

test "a line may announce a log, and be finished by its report" with scenarios {
  play(() => {
    process = start(exited)
    for number in [1, 2] {
      append("top.log", "logging to arm.log ... ")
      pause()
      say("arm.log", "try {number}")
      append("top.log", "arm.log exited with 4 ")
      pause()
      say("top.log", "after 1 s")
    }

    expect cause_after(process) == "arm.log #2:2: try 2"
    expect process.stdout().contains("✘ arm.log failed (exit 4)")
  })
}

test "a retry that's announced on an unfinished line isn't given lines from before that"
    with scenarios {
  play(() => {
    process = start("{exited} {since_long_ago}")
    process.signal(:stop)
    say("top.log", "logging to a.log ... not ok")
    say("a.log", "first")
    append("top.log", "a exited with 1\nlogging to a.log ... ")

    // The retry has opened its log, and has yet to empty it.
    scene.act(() => {
      file = io.open_to_write(scene.in_run("a.log"))
      process.signal(:cont)
      _ = tasks.sleep(300ms)
      file.resize(0)
    })

    expect lines_of(process.stdout(), "a.log") == ["first"]
  })
}

test "a line's last write doesn't date a name that dots follow" with scenarios {
  play(() => {
    say("top.log", "logging to arm.log")
    say("arm.log", "logging to power.log\nPASSED")
    say("top.log", "logging to cam.log")
    append("cam.log", "logging to power.log ... ")
    say("power.log", "ERROR: short\nFAILED")
    say("cam.log", "not ok")
    say("top.log", "FAILED")
    expect trace_of(start()).ends_with("Likely cause: power.log:1: ERROR: short")
  })
}

// ## Generated runs with a known trace

test "the trace of a run that's followed live is the one that the rules give" (
  seed: u64,
  turns: Turns,
  shares_paths: Bool,
  leaves_lines_unfinished: Bool,
) with scenarios {
  play(() => {
    process = start()
    var rig = Rig.new(seed, Habits { shares_paths, leaves_lines_unfinished })
    for _ in 0..turns {
      scenarios.wait(300ms)
      rig.advance(() => scenarios.wait(300ms))
    }

    rig.wind_up(() => scenarios.wait(300ms))
    expect expected.tidied(trace_of(process)) == expected.trace(rig)
  })
}

test "references make no difference to the chain of a run that's followed live" (
  seed: u64,
  turns: Turns,
  shares_paths: Bool,
) with scenarios {
  play(() => {
    process = start()
    var rig = Rig.new(seed, Habits { shares_paths, refers: true })
    for _ in 0..turns {
      scenarios.wait(300ms)
      rig.advance(() => scenarios.wait(300ms))
    }

    rig.wind_up(() => scenarios.wait(300ms))
    expect expected.summaries(rig).has(expected.summary_of(output(process, 1)))
  })
}

test "after every turn, only the logs of the steps that may still write are open" (
  seed: u64,
  turns: Turns,
  shares_paths: Bool,
  is_held_up: Bool,
) with scenarios {
  play(() => {
    process = start("--grace 100ms")
    var rig = Rig.new(seed, Habits { shares_paths, appends_after_a_crash: not is_held_up })
    pause()
    others = open_files() - 1
    for _ in 0..turns {
      if is_held_up { process.signal(:stop) }
      rig.advance(pause)
      process.signal(:cont)

      // Each level of a branch takes a grace period, and a poll.
      scenarios.wait(2s)
      expect open_files() - others == rig.active_count()
    }
  })
}

// Plays a run in which the follower is stopped and let go at random, also in the middle of a round.
// Returns the rig, and all that the follower printed.
fn run_with_hold_ups(seed: u64, turns: Turns, is_opened_late: Bool, refers: Bool) -> (Rig, Text) {
  var played: (Rig, Text)? = none
  play(() => {
    var dice = random.new(~seed)
    process = start()
    if is_opened_late { process.signal(:kill) }

    habits = Habits {
      shares_paths: false,
      appends_after_a_crash: false,
      appends_across_steps: false,
      refers,
    }

    var rig = Rig.new(seed, habits)

    // This disk doesn't say when a file was made, so the run's logs would be undated otherwise.
    pause()
    for _ in 0..turns {
      if dice.below(4) == 0 {
        process.signal(if dice.below(2) == 0 { :stop } else { :cont })
      }

      gap = Haste.all[dice.below(Haste.all.size)].gap
      scenarios.wait(gap)
      rig.advance(() => scenarios.wait(gap))
    }

    rig.wind_up(() => scenarios.wait(1ms))
    process.signal(:cont)
    played = (rig, output(if is_opened_late { start() } else { process }, 1))
  })

  played else panic("the run was played")
}

test "however late the follower is, it traces the failure down one of the best chains" (
  seed: u64,
  turns: Turns,
  is_opened_late: Bool,
  refers: Bool,
) with scenarios {
  (rig, shown) = run_with_hold_ups(seed, turns, is_opened_late, refers)
  expect expected.summaries(rig).has(expected.summary_of(shown))
}

test "however late the follower is, a log is shown in full if its announcement is" (
  seed: u64,
  turns: Turns,
  is_opened_late: Bool,
  refers: Bool,
) with scenarios {
  (rig, shown) = run_with_hold_ups(seed, turns, is_opened_late, refers)
  expect_announced_logs_in_full(rig, shown)
}

test "whenever the follower comes, it shows the announced logs in full before it gives up" (
  seed: u64,
  turns_before: Turns,
  turns_after: Turns,
) with scenarios {
  play(() => {
    habits = Habits {
      shares_paths: false,
      appends_after_a_crash: false,
      appends_across_steps: false,
    }

    var rig = Rig.new(seed, habits)
    for _ in 0..turns_before { rig.advance(pause) }
    pause()
    process = start("--idle 10s")
    for _ in 0..turns_after / 8 { rig.advance(pause) }
    expect_announced_logs_in_full(rig, output(process, 3))
  })
}

fn expect_announced_logs_in_full(rig: Rig, shown: Str) {
  texts = account_in(shown).lines().filter_map(row => row.cut_text(": ").1)
  for at, attempt in rig.attempts {
    own = texts.filter(text => text.contains("({at}, "))
    written = attempt.rows.map(row => row.text[..])
    is_announced = attempt.announcement is none or texts.has(attempt.announcement?.text else "")
    if is_announced and not attempt.is_overwritten {
      expect own == written
    } else {
      expect own == written.first_items(own.size)
    }
  }
}
