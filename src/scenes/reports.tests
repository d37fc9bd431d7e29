// Ending steps by their reports, with --exited, for a follower that keeps up.
import server/scenarios { run_command }
import ../main { play }
import ../scene {
  Reuse, append, cause_after, exited, lines_of, open_files, output, pause, read_late, reuse,
  rewrite, rig_output, say, start, start_rig, trace_of, waiting,
}

// ## Reported steps

test "a pattern without both holes is refused" with scenarios {
  play(() => {
    say("top.log", "PASSED")
    result = run_command(`--exited 'exited with {code}' /run/top.log`)
    expect result.exit_code == 2 and result.stdout == "" and result.stderr.contains(`{step}`)
  })
}

test "a report ends its step just after its line, and closes its log" with scenarios {
  play(() => {
    process = start(exited)
    say("top.log", "log: cam.log")
    open_before = open_files()
    say("cam.log", "reprojection error: 0.21 px")
    say("top.log", "cam.log exited with 0\nlog: arm.log")
    append("arm.log", "homing\njoint 3 at 41")
    say("top.log", "arm exited with 4")
    expect open_files() == open_before
    expect cause_after(process) == "arm.log:2: joint 3 at 41"
    expect process.stdout().contains("""
      │ top.log: cam.log exited with 0
      │ ✔ cam.log passed
      │ top.log: log: arm.log
      │ · arm.log doesn't exist yet
      │ ▶ arm.log
      │ │ arm.log: homing
      │ │ arm.log: joint 3 at 41
      │ top.log: arm exited with 4
      │ ✘ arm.log failed (exit 4)
      │ top.log: FAILED
      """)
    expect trace_of(process).contains("│ ✘ arm.log failed (exit 4)\n")
  })
}

test "a report that agrees with the end line adds nothing, and any other is a failure"
    with scenarios {
  (end_line, code, delay) = (each("PASSED", "FAILED"), each(0, 139), each(0s, 1m))
  play(() => {
    process = start("-q {exited}")
    say("top.log", "log: arm.log")
    say("arm.log", "error: 0.2 px\n{end_line}\ncleaning up")
    scenarios.wait(delay)
    cause = cause_after(process, "arm exited with {code}")
    rows = process.stdout().cut_text("\n✘ top.log").0.cut_text("▶ arm.log\n").1 else ""
    expect (copy rows, cause) == match (end_line, code) {
      ("PASSED", 0) => ("│ ✔ arm.log passed", "top.log:3: FAILED")
      ("PASSED", _) =>
        ("│ ✔ arm.log passed\n│ ✘ arm.log failed (exit 139)", "arm.log failed (exit 139)")
      else => ("│ ✘ arm.log failed", "arm.log:1: error: 0.2 px")
    }
  })
}

test "a step that says PASSED and exits with 1 is traced to its child's failure" with scenarios {
  delay = each(0s, 1m)
  play(() => {
    process = start(exited)
    say("top.log", "log: arm.log")
    say("arm.log", "log: elbow.log")
    say("elbow.log", "stalled")
    say("arm.log", "elbow exited with 2\nPASSED")
    scenarios.wait(delay)
    expect cause_after(process, "arm exited with 1") == "elbow.log:1: stalled"
  })
}

test "a reported failure counts, though there's no log to read" with scenarios {
  path = each("flash.log", "old/flash.log", "/etc/flash.log", "folder/flash.log")
  play(() => {
    say("old/flash.log", "ERROR: yesterday")
    say("/etc/flash.log", "secret")
    say("folder/flash.log/inside", "")
    process = start(exited)
    say("top.log", "log: {path}")
    expect cause_after(process, "flash exited with 127") == "{path} failed (exit 127)"
    expect not process.stdout().contains("yesterday") and not process.stdout().contains("secret")
  })
}

test "a retry that writes nothing isn't given the last attempt's lines" with scenarios {
  play(() => {
    process = start(exited)
    say("top.log", "log: a.log")
    say("a.log", "ERROR: first")
    say("top.log", "a exited with 1\nlog: a.log")
    expect cause_after(process, "a exited with 127") == "a.log #2 failed (exit 127)"
  })
}

test "a report may announce the retry" with scenarios {
  (how, again) = (each(Reuse.all), each("", "\nlog: a.log"))
  play(() => {
    process = start(exited)
    say("top.log", "log: a.log")
    say("a.log", "first")
    say("top.log", "a exited with 1, retrying{again}")
    reuse(how, "a.log", "second\n")
    say("top.log", "a.log exited with 2\nlog: a.log")
    reuse(how, "a.log", "third\n")
    expect cause_after(process, "a.log exited with 3").ends_with(": third")
    expect lines_of(process.stdout(), "a.log #2") == ["second"]
    expect lines_of(process.stdout(), "a.log #3") == ["third"]
  })
}

test "of several reports, the last decides" with scenarios {
  (how, codes, delay) = (each(Reuse.all), each([1, 1, 0], [0, 0, 1], [1, 2, 3]), each(0s, 1m))
  play(() => {
    process = start(exited)
    say("top.log", "log: flash.log")
    for number, code in codes {
      reuse(how, "flash.log", "try {number}\nERROR {number}\n")
      pause()
      say("top.log", "flash exited with {code}")
      scenarios.wait(delay)
    }

    cause = cause_after(process)
    expect if codes[2] == 0 { cause == "top.log:5: FAILED" } else { cause.ends_with(": ERROR 2") }
  })
}

test "a further report with nothing new is about the same attempt" with scenarios {
  (first, last) = (each(0, 1), each(0, 1))
  play(() => {
    process = start("-q {exited}")
    say("top.log", "log: a.log")
    say("a.log", "ERROR: jammed")
    say("top.log", "a.log exited with {first}")
    scenarios.wait(1m)
    cause = cause_after(process, "a.log exited with {last}")
    expect cause == if last == 0 { "top.log:4: FAILED" } else { "a.log:1: ERROR: jammed" }
    expect not process.stdout().contains("#2") and not process.stdout().contains("nothing new")
  })
}

test "late lines are shown, and only FAILED overturns a report" with scenarios {
  (code, late) = (each(0, 1), each("error: 0.22 px", "PASSED", "FAILED"))
  play(() => {
    process = start(exited)
    say("top.log", "log: a.log")
    say("a.log", "error: 0.21 px")
    say("top.log", "a exited with {code}")
    say("a.log", late)
    expect cause_after(process).starts_with("a.log") == (code != 0 or late == "FAILED")
    expect lines_of(process.stdout(), "a.log (after its end)") == [late]
  })
}

test "a log that's written again after a report of 0 is only blamed if it's announced again"
    with scenarios {
  again = each("", "\nlog: a.log")
  play(() => {
    process = start(exited)
    say("top.log", "log: a.log")
    say("a.log", "fine")
    say("top.log", "a exited with 0{again}")
    rewrite("a.log", "ERROR\n")
    pause()
    _ = cause_after(process)
    expect trace_of(process).contains("? a.log #2 never finished") == (again != "")
  })
}

test "a report may follow its own log's end line" with scenarios {
  play(() => {
    process = start(exited)
    say("top.log", "log: arm.log")
    say("arm.log", "log: tool.log")
    say("tool.log", "error: 0.21 px")
    say("arm.log", "FAILED: jammed\ntool.log exited with 0")
    expect cause_after(process) == "arm.log:2: FAILED: jammed"
  })
}

test "a log that reports itself isn't ended by that" with scenarios {
  play(() => {
    process = start(exited)
    say("top.log", "log: top.log\ntop exited with 1\nPASSED")
    expect not output(process, 0).contains("✘")
  })
}

test "a log that's first written after its report has that status" with scenarios {
  code = each(0, 4)
  play(() => {
    process = start(exited)
    say("top.log", "log: a.log")
    open_before = open_files()
    say("top.log", "a exited with {code}")
    say("a.log", "ERROR: late")
    scenarios.wait(2s)
    expect open_files() == open_before
    expect cause_after(process).ends_with(if code == 0 { "FAILED" } else { ":1: ERROR: late" })
  })
}

test "a report counts for a log that another step was already following" with scenarios {
  code = each(0, 4)
  play(() => {
    process = start(exited)
    say("top.log", "log: tool.log\nlog: arm.log")
    say("tool.log", "error: 0.21 px")
    say("arm.log", "log: tool.log\ntool exited with {code}")
    cause = cause_after(process, "arm exited with 0")
    expect cause == if code == 0 { "top.log:4: FAILED" } else { "tool.log:1: error: 0.21 px" }
  })
}

test "a report after the top log's end line doesn't begin another run" with scenarios {
  play(() => {
    say("a.log", "ERROR: jammed")
    say(
      "top.log",
      "log: a.log\nlog: b.log\na.log exited with 1\nFAILED\nb.log exited with 1\nFAILED",
    )
    expect trace_of(start(exited)).ends_with("Likely cause: a.log:1: ERROR: jammed")
  })
}

test "a reported step loses no lines, though it's too deep to be read at once" with scenarios {
  play(() => {
    for depth in 1..=120 {
      append("{depth}.log", "log: {depth + 1}.log\n{depth + 1} exited with 1\n")
    }

    say("121.log", "at the bottom")
    say("top.log", "log: 1.log\n1 exited with 1\nFAILED")
    process = start(exited)
    expect trace_of(process).ends_with("Likely cause: 121.log:1: at the bottom")
    expect process.stdout().count("failed (exit 1)") == 2 * 121
  })
}

// ## A report that's printed twice

test "a report that's echoed is of the same attempt" with scenarios {
  play(() => {
    Exec.register("rig", waiting(1))
    process = start_rig(exited)
    process.signal(:stop)
    say("top.log", "+ echo logging to arm.log\nlogging to arm.log\n+ sh arm.sh")
    say("arm.log", "joint 1\nERROR: stalled\njoint 2\nparked")
    say("top.log", "+ echo 'arm exited with 4'\narm exited with 4\n+ exit 1")
    process.signal(:cont)
    shown = rig_output(process, 1)
    expect shown.ends_with("Likely cause: arm.log:2: ERROR: stalled") and not shown.contains("#2")
  })
}

test "a summary that repeats a report only shows as a line" with scenarios {
  play(() => {
    shown = read_late(exited, [
      ("arm.log", "joint 1\nERROR: stalled\njoint 2\nparked\n"),
      ("top.log", "logging to arm.log\narm exited with 4\nsummary: arm exited with 4\nFAILED\n"),
    ])

    expect shown == """
      · this run is over (--next waits for another)
      ▶ top.log
      │ top.log: logging to arm.log
      │ ▶ arm.log
      │ │ arm.log: joint 1
      │ │ arm.log: ERROR: stalled
      │ │ arm.log: joint 2
      │ │ arm.log: parked
      │ top.log: arm exited with 4
      │ ✘ arm.log failed (exit 4)
      │ top.log: summary: arm exited with 4
      │ top.log: FAILED
      ✘ top.log failed

      Trace:
      ✘ top.log failed
      │ →    1  logging to arm.log
      │      2  arm exited with 4
      │      3  summary: arm exited with 4
      │ !    4  FAILED
      │ ✘ arm.log failed (exit 4)
      │ │      1  joint 1
      │ │ !    2  ERROR: stalled
      │ │      3  joint 2
      │ │      4  parked

      Likely cause: arm.log:2: ERROR: stalled
      """
  })
}

test "a retry is still one attempt, whether or not its reports are echoed" with scenarios {
  announcement = "+ echo logging to arm.log\nlogging to arm.log"
  report = "+ echo 'arm exited with 4'\narm exited with 4"
  lines = each(
    "{announcement}\n{report}\n{announcement}\n{report}",
    "{announcement}\n{report}\n{report}",
    "{announcement}\n+ echo 'arm exited with 4, retrying'\narm exited with 4, retrying\n{report}",
    "logging to arm.log\n08:00:01 arm exited with 4\n08:00:09 arm exited with 4",
    "logging to arm.log\narm exited with 4, retrying\narm exited with 4, giving up",
    "logging to arm.log\narm exited with 4\nthe retry of arm exited with 4",
  )
  play(() => {
    shown = read_late(exited, [
      ("arm.log", "homing\nERROR: busy\nhoming\nERROR: stalled\n"),
      ("top.log", "{lines}\nFAILED\n"),
    ])

    expect lines_of(shown, "arm.log") == ["homing", "ERROR: busy"]
    expect shown.count("✘ arm.log") == 3
    expect shown.ends_with("Likely cause: arm.log #2:4: ERROR: stalled")
  })
}

test "a report in other words is a retry's, if the log was seen to change meanwhile"
    with scenarios {
  (how, code, delay, is_held_up) = (each(Reuse.all), each(0, 4), each(0s, 1m), each(false, true))
  play(() => {
    process = start(exited)
    say("top.log", "log: a.log")
    say("a.log", "try 1")
    say("top.log", "a exited with {code}")
    scenarios.wait(delay)
    if is_held_up { process.signal(:stop) }
    reuse(how, "a.log", "try 2\n")
    pause()
    say("top.log", "+ echo 'once more, a exited with {code}'\nonce more, a exited with {code}")
    process.signal(:cont)
    expect cause_after(process).ends_with(if code == 0 { "FAILED" } else { ": try 2" })
    expect process.stdout().count(if code == 0 { "a.log #2 passed" } else { "a.log #2 failed" }) > 0
    expect not process.stdout().contains("#3")
  })
}

test "a retry that comes just after an echo doesn't make that a report" with scenarios {
  (how, announcement, gap) = (each(Reuse.all), each("", "\nlog: a.log"), each(0s, 1s))
  play(() => {
    process = start(exited)
    say("top.log", "log: a.log")
    say("a.log", "try 1")
    say("top.log", "+ echo 'a exited with 4'")
    process.signal(:stop)
    append("top.log", "a exited with 4{announcement}\n")
    scenarios.wait(if announcement == "" { 1s } else { gap })
    reuse(how, "a.log", "try 2\n")
    process.signal(:cont)
    pause()
    say("a.log", "stalled")
    say("top.log", "+ echo 'a exited with 4'\na exited with 4")
    expect cause_after(process) == "a.log #2:{if how is :appending { 3 } else { 2 }}: stalled"
    expect trace_of(process).contains("  try 2\n") and not process.stdout().contains("#3")
  })
}
