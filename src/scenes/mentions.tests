// The ways that a line can name a log.
import io
import tasks
import server/scenarios
import ../main { play }
import ../scene {
  Reuse, append, cause_after, exited, lines_of, output, pause, read_late, reuse, rig_output, say,
  since_long_ago, start, start_rig, trace_of, waiting,
}

// ## Ways to name a log

test "a log that's named in a command is traced" with scenarios {
  (command, log) = each(
    ("+ J2_LOG=elbow.log ./joint.sh 2", "elbow.log"),
    ("roslaunch arm.launch joint2_log:=elbow.log", "elbow.log"),
    ("running \"./flash.sh --log flash.log\"", "flash.log"),
    ("running './flash.sh -o out/flash.log'", "out/flash.log"),
  )

  play(() => {
    files = [(log, "ERROR: stalled\nFAILED\n"), ("run.log", "{command}\nFAILED\n")]
    expect read_late("-q", files) == """
      · this run is over (--next waits for another)
      ▶ run.log
      │ ▶ {log}
      │ ✘ {log} failed
      ✘ run.log failed

      Trace:
      ✘ run.log failed
      │ →    1  {command}
      │ !    2  FAILED
      │ ✘ {log} failed
      │ │ !    1  ERROR: stalled
      │ │      2  FAILED

      Likely cause: {log}:1: ERROR: stalled
      """
  })
}

test "a log's own name may have an equals sign or a dash" with scenarios {
  play(() => {
    for log in ["run2_speed=3.log", "unit 7 - arm/elbow.log", "J2=3.log"] { say(log, "PASSED") }
    say("3.log", "ERROR: not this one\nFAILED")
    say("top.log", "logging to run2_speed=3.log\nlogging to \"./unit 7 - arm/elbow.log\"")
    say("top.log", "logging to ./J2=3.log\nPASSED")
    expect output(start("-q {since_long_ago}"), 0) == """
      · this run is over (--next waits for another)
      ▶ top.log
      │ ▶ run2_speed=3.log
      │ ✔ run2_speed=3.log passed
      │ ▶ unit 7 - arm/elbow.log
      │ ✔ unit 7 - arm/elbow.log passed
      │ ▶ J2=3.log
      │ ✔ J2=3.log passed
      ✔ top.log passed
      """
  })
}

test "a command that's repeated announces a retry" with scenarios {
  play(() => {
    say("elbow.log", "homing\nERROR: encoder stalled\nFAILED\nhoming\nPASSED")
    say("top.log", "try 1: J2_LOG=elbow.log ./joint.sh\ntry 2: J2_LOG=elbow.log ./joint.sh\nPASSED")
    expect output(start("-q {since_long_ago}"), 0) == """
      · this run is over (--next waits for another)
      ▶ top.log
      │ ▶ elbow.log
      │ ✘ elbow.log failed
      │ ▶ elbow.log #2
      │ ✔ elbow.log #2 passed
      ✔ top.log passed
      """
  })
}

test "a variable can't lead outside the allowed folders" with scenarios {
  play(() => {
    process = start()
    say("top.log", "KEY2_LOG=../keys.log")
    say("/keys.log", "secret")
    say("top.log", "PASSED")
    expect output(process, 0).contains("· /keys.log is outside the allowed folders")
    expect not process.stdout().contains("secret")
  })
}

test "a log with brackets in its path is traced" with scenarios {
  folder = each("", "/run/")
  play(() => {
    shown = read_late("-q", [
      ("unit(7)/test_move[90].log", "ERROR: stalled\nFAILED\n"),
      ("unit(7)/arm.log", "moving (see below)\nlogging to test_move[90].log\nFAILED\n"),
      ("run.log", "logging to {folder}unit(7)/arm.log\nFAILED\n"),
    ])

    expect shown.ends_with("Likely cause: unit(7)/test_move[90].log:1: ERROR: stalled")
  })
}

test "a step with brackets in its name is reported" with scenarios {
  play(() => {
    shown = read_late(exited, [
      ("move[up].log", "error: 1 step lost\n"),
      ("move[down].log", "joint 3 at 41, wanted 90\n"),
      ("top.log", "starting (move[up].log)\nmove[up] exited with 0\n"),
      ("top.log", "starting \"move[down].log\"\nmove[down] exited with 4\nFAILED\n"),
    ])

    expect shown.contains("✔ move[up].log passed")
    expect shown.contains("✘ move[down].log failed (exit 4)")
    expect shown.ends_with("Likely cause: move[down].log:1: joint 3 at 41, wanted 90")
  })
}

// ## Unfinished lines

test "a log is followed while its announcement is unfinished, so the run isn't idle"
    with scenarios {
  (gap, options) = (each(" ... ", "...", " "), each("", exited))
  play(() => {
    process = start("--idle 2s {options}")
    append("top.log", "logging to arm.log{gap}")
    for move in 1..=8 {
      say("arm.log", "move {move}")
      expect lines_of(process.stdout(), "arm.log").size == move
    }

    say("top.log", "ok\nPASSED")
    shown = output(process, 0)
    expect lines_of(shown, "top.log") == ["logging to arm.log{gap}ok", "PASSED"]
    expect shown.count("▶ arm.log") == 1 and not shown.contains("nothing new")
  })
}

test "what's added to an old log before its announcement is finished is that attempt's"
    with scenarios {
  is_held_up = each(false, true)
  play(() => {
    say("arm.log", "homing\nPASSED")
    Exec.register("rig", waiting(1))
    process = start_rig()
    if is_held_up { process.signal(:stop) }
    append("top.log", "logging to arm.log ... ")
    say("arm.log", "ERROR: stalled")
    say("top.log", "not ok")
    process.signal(:cont)
    shown = rig_output(process, 1)
    expect shown.contains("│ →    1  logging to arm.log ... not ok\n")
    expect shown.ends_with("Likely cause: arm.log:3: ERROR: stalled")
  })
}

test "a name that's joined to its result by dots is followed" with scenarios {
  play(() => {
    shown =
      read_late(exited, [("arm.log", "FAILED\n"), ("top.log", "logging to arm.log...ok\nFAILED\n")])
    expect shown.ends_with("Likely cause: arm.log:1: FAILED")
  })
}

test "a name with nothing after it has to wait, since it may go on" with scenarios {
  (start_of_line, rest) = each(("arm.log", ".bak"), ("arm.log.", "bak"), ("arm.log..", "bak"))
  play(() => {
    process = start()
    append("top.log", "logging to {start_of_line}")
    say("arm.log", "homing")
    say("top.log", "{rest}\nPASSED")
    expect output(process, 0).count("arm.log") == 1
  })
}

test "an unfinished line is a retry if it begins as the last announcement did" with scenarios {
  (how, options, end_line) = (each(Reuse.all), each("", exited), each("", "\nFAILED"))
  play(() => {
    process = start(options)
    for (number, result) in [(1, "not ok"), (2, "not ok, retrying"), (3, "gave up")] {
      append("top.log", "logging to arm.log ... ")
      pause()
      reuse(
        if number == 1 { :appending } else { how },
        "arm.log",
        "ERROR: try {number}{end_line}\n",
      )
      scenarios.wait(2s)
      say("top.log", result)
    }

    expect cause_after(process).ends_with(": ERROR: try 3")
    expect process.stdout().count("▶ arm.log") == 3
    expect lines_of(process.stdout(), "arm.log #2").first() == "ERROR: try 2"
    expect trace_of(process).contains("→    3  logging to arm.log ... gave up\n")
  })
}

test "a line that was no retry at first may turn out to be one" with scenarios {
  play(() => {
    process = start()
    say("top.log", "log: arm.log")
    say("arm.log", "first")
    append("top.log", "arm.log is stuck, ")
    say("arm.log", "still first")
    say("top.log", "retrying")
    say("arm.log", "second")
    expect lines_of(process.stdout(), "arm.log") == ["first", "still first"]
    expect lines_of(process.stdout(), "arm.log #2") == ["second"]
  })
}

test "a line may announce a log, and be finished by its report" with scenarios {
  play(() => {
    process = start(exited)
    for number in [1, 2] {
      append("top.log", "logging to arm.log ... ")
      pause()
      say("arm.log", "try {number}")
      append("top.log", "arm.log exited with 4 ")
      pause()
      say("top.log", "after 1 s")
    }

    expect cause_after(process) == "arm.log #2:2: try 2"
    expect process.stdout().contains("✘ arm.log failed (exit 4)")
  })
}

test "a retry that's announced on an unfinished line isn't given lines from before that"
    with scenarios {
  play(() => {
    process = start("{exited} {since_long_ago}")
    process.signal(:stop)
    say("top.log", "logging to a.log ... not ok")
    say("a.log", "first")
    append("top.log", "a exited with 1\nlogging to a.log ... ")

    // The retry has opened its log, and has yet to empty it.
    scene.act(() => {
      file = io.open_to_write(scene.in_run("a.log"))
      process.signal(:cont)
      _ = tasks.sleep(300ms)
      file.resize(0)
    })

    expect lines_of(process.stdout(), "a.log") == ["first"]
  })
}

test "a line's last write doesn't date a name that dots follow" with scenarios {
  play(() => {
    say("top.log", "logging to arm.log")
    say("arm.log", "logging to power.log\nPASSED")
    say("top.log", "logging to cam.log")
    append("cam.log", "logging to power.log ... ")
    say("power.log", "ERROR: short\nFAILED")
    say("cam.log", "not ok")
    say("top.log", "FAILED")
    expect trace_of(start()).ends_with("Likely cause: power.log:1: ERROR: short")
  })
}
