// Giving each attempt at a step its own lines, when none is reported.
import io
import server/scenarios { HostProcess }
import ../main { play }
import ../robot { Action, Robot, Script, Written }
import ../scene {
  Haste, Reuse, append, fail_and_go_on, follow_failure, lines_of, open_files, output, pause,
  read_late, reuse, rewrite, say, start, steps_above, trace_of,
}

// ## Retries

test "a retry gets only its own lines, however it reuses the path" with scenarios {
  (how, has_ended) = (each(Reuse.all), each(true, false))
  play(() => {
    process = start()
    say("top.log", "log: a.log")
    say("a.log", if has_ended { "old\nFAILED" } else { "old" })
    say("top.log", "log: a.log")
    expect not process.stdout().contains("#2")
    reuse(how, "a.log", "a new and longer line\nPASSED\n")
    say("top.log", "FAILED")
    expect lines_of(output(process, 1), "a.log #2") == ["a new and longer line", "PASSED"]
    expect trace_of(process).ends_with("Likely cause: top.log:3: FAILED")
  })
}

test "a retry that isn't announced is noticed, and it settles the step's result" with scenarios {
  how = each(Reuse.all)
  play(() => {
    process = start()
    say("top.log", "log: a.log")
    say("a.log", "old\nFAILED")
    scenarios.wait(1m)
    reuse(how, "a.log", "new\nPASSED\n")
    say("top.log", "FAILED")
    label = if how is :appending { "a.log (after its end)" } else { "a.log #2" }
    expect lines_of(output(process, 1), label) == ["new", "PASSED"]
    expect trace_of(process).ends_with("Likely cause: top.log:2: FAILED")
  })
}

test "a retry that's seen before its announcement is still one attempt" with scenarios {
  play(() => {
    process = start()
    say("top.log", "log: a.log")
    say("a.log", "old")
    rewrite("a.log", "header\n")
    pause()
    say("top.log", "log: a.log")
    say("a.log", "more")
    expect lines_of(process.stdout(), "a.log #2") == ["header", "more"]
  })
}

test "a retry that fails in the very same words is a new attempt" with scenarios {
  play(() => {
    process = start()
    say("top.log", "log: a.log")
    say("a.log", "FAILED")
    rewrite("a.log", "FAILED\n")
    say("top.log", "FAILED")
    expect trace_of(process).ends_with("Likely cause: a.log #2:1: FAILED")
  })
}

test "a reference to a log isn't a retry, and lines after its end aren't the retry's"
    with scenarios {
  play(() => {
    process = start()
    say("top.log", "log: a.log")
    say("a.log", "working")
    say("top.log", "still waiting for a.log")
    say("a.log", "FAILED\ncleaning up")
    say("top.log", "retrying, see a.log")
    say("a.log", "new")
    expect lines_of(process.stdout(), "a.log") == ["working", "FAILED"]
    expect lines_of(process.stdout(), "a.log (after its end)") == ["cleaning up"]
    expect lines_of(process.stdout(), "a.log #2") == ["new"]
  })
}

test "a retried step isn't blamed for what its last attempt's child left" with scenarios {
  play(() => {
    process = start()
    say("top.log", "log: arm.log")
    say("arm.log", "log: motor.log")
    say("motor.log", "ERROR: old\nFAILED")
    say("top.log", "log: arm.log")
    rewrite("arm.log", "again\nlog: motor.log\nERROR: no power\nFAILED\n")
    say("top.log", "FAILED")
    expect not trace_of(process).contains("old")
    expect trace_of(process).ends_with("Likely cause: arm.log #2:3: ERROR: no power")
  })
}

test "a path that another step reuses goes under that step" with scenarios {
  play(() => {
    process = start()
    say("top.log", "log: left.log\nlog: right.log")
    say("left.log", "log: motor.log")
    say("motor.log", "left")
    say("right.log", "log: motor.log")
    rewrite("motor.log", "right\nFAILED\n")
    for name in ["left.log", "right.log", "top.log"] {
      say(name, if name == "left.log" { "PASSED" } else { "FAILED" })
    }

    expect trace_of(process).ends_with("Likely cause: motor.log #2:2: FAILED")
  })
}

test "a step that took over another's path may crash, and its retry is a new attempt"
    with scenarios {
  play(() => {
    process = start()
    say("top.log", "log: left.log\nlog: right.log")
    say("left.log", "log: motor.log")
    say("motor.log", "left")
    say("right.log", "log: motor.log")
    rewrite("motor.log", "ERROR: crashed\n")
    pause()
    say("right.log", "log: motor.log")
    say("motor.log", "ERROR: jammed\nFAILED")
    say("right.log", "FAILED")
    say("top.log", "FAILED")
    expect trace_of(process).ends_with("Likely cause: motor.log #3:2: ERROR: jammed")
  })
}

test "a log that's moved aside keeps its last lines, and isn't shown again" with scenarios {
  play(() => {
    process = start()
    say("top.log", "log: a.log")
    say("a.log", "first")
    append("a.log", "last\n")
    scene.act(() => io.rename("/run/a.log", "/run/a.1.log", durable: false))
    say("a.log", "new")
    say("top.log", "kept as a.1.log")
    expect lines_of(process.stdout(), "a.log") == ["first", "last"]
    expect lines_of(process.stdout(), "a.log #2") == ["new"]
    expect process.stdout().ends_with("· a.1.log has nothing new yet\n")
  })
}

// ## A retry while the follower is held up

// Stops the follower while it waits for a log that arm.log has announced.
fn held_up_waiting(announcement: Str = "logging to new/elbow.log") -> HostProcess {
  process = start()
  say("top.log", "logging to arm.log")
  say("arm.log", "first try\n{announcement}")
  process.signal(:stop)
  process
}

test "a log that was made just before its step's retry is shown, and can be blamed" with scenarios {
  play(() => {
    process = held_up_waiting()
    say("new/elbow.log", "ERROR: stalled\nFAILED\ncleaning up")
    say("top.log", "logging to arm.log")
    shown = fail_and_go_on(process)
    expect lines_of(shown, "new/elbow.log") == ["ERROR: stalled", "FAILED"]
    expect lines_of(shown, "new/elbow.log (after its end)") == ["cleaning up"]
    expect shown.ends_with("Likely cause: new/elbow.log:1: ERROR: stalled")
  })
}

test "a log stays with its attempt if the retry only refers to it, or names it later or never"
    with scenarios {
  how = each(Reuse.all)
  last_line = each("no power", "saving new/elbow.log\nno power", "logging to new/elbow.log")
  play(() => {
    process = held_up_waiting()
    say("new/elbow.log", "ERROR: stalled\nFAILED")
    say("arm.log", "FAILED")
    say("top.log", "logging to arm.log")
    reuse(how, "arm.log", "second try\n{last_line}\n")
    expect steps_above(fail_and_go_on(process), "new/elbow.log", "stalled") == ["arm.log"]
    expect not trace_of(process).contains("stalled")
  })
}

test "a log that the retry has written is the retry's" with scenarios {
  (how, is_made_before) = (each(Reuse.truncating, Reuse.replacing), each(true, false))
  announcement = each("logging to new/elbow.log", "testing the elbow, see new/elbow.log")
  play(() => {
    process = held_up_waiting(announcement)
    if is_made_before { say("new/elbow.log", "ERROR: stalled\nFAILED") }
    say("top.log", "logging to arm.log")
    reuse(how, "arm.log", "second try\n{announcement}\n")
    pause()
    say("new/elbow.log", "ERROR: jammed\nFAILED")
    say("arm.log", "FAILED")
    shown = fail_and_go_on(process)
    expect steps_above(shown, "new/elbow.log", "jammed") == ["arm.log #2"]
    expect steps_above(shown, "new/elbow.log", "stalled")
      == if is_made_before { ["arm.log"] } else { [] }
    expect trace_of(process).ends_with("ERROR: jammed")
  })
}

test "a replaced log's last lines don't take what the retry has written" with scenarios {
  last_line = each("FAILED", "moving")
  play(() => {
    process = held_up_waiting("homing")
    say("arm.log", "logging to elbow.log\n{last_line}")
    say("top.log", "logging to arm.log")
    reuse(:replacing, "arm.log", "second try\nlogging to elbow.log\n")
    say("elbow.log", "ERROR: jammed\nFAILED")
    say("arm.log", "FAILED")
    expect fail_and_go_on(process).ends_with("Likely cause: elbow.log:1: ERROR: jammed")
  })
}

test "an attempt that was retried doesn't take what a later step has written" with scenarios {
  how = each(Reuse.truncating, Reuse.replacing)
  play(() => {
    process = held_up_waiting("logging to power.log")
    say("top.log", "logging to arm.log")
    reuse(how, "arm.log", "second try\nPASSED\n")
    pause()
    say("top.log", "logging to gripper.log")
    say("gripper.log", "logging to power.log")
    say("power.log", "ERROR: gripper rail at 3 V\nFAILED")
    say("gripper.log", "FAILED")
    expect fail_and_go_on(process)
      .ends_with("Likely cause: power.log:1: ERROR: gripper rail at 3 V")
  })
}

test "a log isn't left for a retry that would only find it through the last attempt's lines"
    with scenarios {
  is_joint_read = each(true, false)
  play(() => {
    process = held_up_waiting("logging to joint.log")
    if is_joint_read { process.signal(:cont) }
    say("joint.log", "logging to elbow.log")
    process.signal(:stop)
    say("elbow.log", "ERROR: stalled")
    say("top.log", "logging to arm.log")
    rewrite(
      "arm.log",
      "second try\nlogging to joint.log\n{if is_joint_read { "FAILED" } else { "" }}",
    )
    expect steps_above(fail_and_go_on(process), "elbow.log", "stalled") == ["joint.log"]
  })
}

// ## Attempts that are added to a log

test "a helper's log goes to the last of the added attempts that announce it" with scenarios {
  (how, is_announced) = (each(Reuse.all), each(true, false))
  play(() => {
    for error in ["stalled", "jammed"] {
      if is_announced or error == "stalled" { say("top.log", "logging to arm.log") }
      say("arm.log", "logging to elbow.log")
      if error == "stalled" { append("elbow.log", "") }
      reuse(how, "elbow.log", "ERROR: {error}\nFAILED\n")
      pause()
      say("arm.log", "FAILED")
    }

    say("top.log", "FAILED")
    trace_text = trace_of(start())
    expect trace_text.contains("→    3  logging to elbow.log") and trace_text.ends_with("jammed")
  })
}

test "a step keeps its helper's log if it only names it again after its end" with scenarios {
  play(() => {
    shown = follow_failure(is_live: false, "", () => {
      say("top.log", "logging to arm.log")
      say("arm.log", "logging to elbow.log")
      say("elbow.log", "ERROR: stalled\nFAILED")
      say("arm.log", "FAILED\nERROR: details in elbow.log")
    })

    expect shown.ends_with("Likely cause: elbow.log:1: ERROR: stalled")
  })
}

test "yesterday's error isn't the cause, in a log that each run adds to" with scenarios {
  (yesterday, today) = (each("FAILED", "PASSED"), each("\nFAILED", ""))
  play(() => {
    say("arm.log", "homing\nERROR: stalled\n{yesterday}")
    shown = follow_failure(is_live: false, "", () => {
      say("top.log", "logging to arm.log")
      say("arm.log", "homing\nERROR: jammed{today}")
    })

    expect shown.ends_with("5: ERROR: jammed")
  })
}

test "a log that closes with its first line is still closed, and keeps its cause" with scenarios {
  play(() => {
    process = start()
    say("top.log", "logging to arm.log")
    open_before = open_files()
    say("arm.log", "== arm ==\nERROR: stalled\nFAILED\n== arm ==")
    scenarios.wait(2s)
    expect open_files() == open_before
    say("top.log", "FAILED")
    expect trace_of(process).ends_with("Likely cause: arm.log:2: ERROR: stalled")
  })
}

test "what follows an attempt's end isn't given to the retry, in a run that's over" with scenarios {
  epilogue = each("cleaning up", "exit 1\nFAILED")
  play(() => {
    shown = follow_failure(is_live: false, "", () => {
      say("top.log", "logging to arm.log")
      say("arm.log", "homing\nERROR: stalled\nFAILED\n{epilogue}")
      say("top.log", "logging to arm.log")
      say("arm.log", "homing\nERROR: jammed\nFAILED")
    })

    expect lines_of(shown, "arm.log #2") == ["homing", "ERROR: jammed", "FAILED"]
  })
}

test "cleaning up isn't taken for a retry that never began" with scenarios {
  play(() => {
    shown = follow_failure(is_live: false, "", () => {
      say("top.log", "logging to arm.log")
      say("arm.log", "homing\nERROR: stalled\nFAILED\ncleaning up")
      say("top.log", "no retry is left for arm.log")
    })

    expect shown.ends_with("Likely cause: arm.log:2: ERROR: stalled")
  })
}

test "a retry that's announced with \"see\" begins after the last attempt's cleaning up"
    with scenarios {
  play(() => {
    files = [
      ("arm.log", "homing\nERROR: busy\nFAILED\ncleaning up\nhoming\nPASSED\n"),
      ("run.log", "logging to arm.log\nretrying, see arm.log\nPASSED\n"),
    ]

    expect read_late("", files, exit_code: 0) == """
      · this run is over (--next waits for another)
      ▶ run.log
      │ run.log: logging to arm.log
      │ ▶ arm.log
      │ │ arm.log: homing
      │ │ arm.log: ERROR: busy
      │ │ arm.log: FAILED
      │ ✘ arm.log failed
      │ run.log: retrying, see arm.log
      │ │ arm.log (after its end): cleaning up
      │ ▶ arm.log #2
      │ │ arm.log #2: homing
      │ │ arm.log #2: PASSED
      │ ✔ arm.log #2 passed
      │ run.log: PASSED
      ✔ run.log passed
      """
  })
}

// ## Generated retries
//
// Each log starts with lines from an earlier run.

// Returns what the scripts wrote, and what the follower showed, with the attempt that it gave.
fn run_robot(moves: [(Script, Action, Haste)]) -> (List<Written>, List<Written>) {
  var robot = Robot {}, shown = List<Written>()
  play(() => {
    for script in Script.all { append("{script.name}.log", "left over\n") }
    pause()
    say("top.log", "starting")
    process = start()
    for (script, action, haste) in moves { robot.perform(script, action, haste.gap) }

    say("top.log", "PASSED")
    for row in output(process, 0).lines() {
      (label, some(text)) = row.replace("│ ", "").cut_text(": ") else continue
      script = Script.from_name(label.cut('.').0) else continue
      attempt = label.cut('#').1?.cut(' ').0.to_int() else 1
      if not text.starts_with("log:") { shown.push(Written { script, attempt, text }) }
    }
  })

  (robot.written, shown)
}

test "given time to look, the follower shows every line under the attempt that wrote it" (
  moves: List<(Script, Action)>,
) with scenarios {
  (written, shown) = run_robot(moves.map(((script, action)) => (script, action, Haste.seen)))
  expect shown == written
}

test "however hurried, no line is shown twice, out of order or under a later attempt" (
  moves: List<(Script, Action, Haste)>,
) with scenarios {
  (written, shown) = run_robot(moves)
  for script in Script.all {
    var unshown = written.filter(line => line.script == script)
    for line in shown.filter(line => line.script == script) {
      at = unshown.find_where(each => each.text == line.text) else panic("unexpected: {line}")
      expect line.attempt <= unshown[at].attempt
      unshown.remove_range(0, at + 1)
    }

    // Nothing overwrites the last line, so it's always found, unless its mention was overwritten.
    if script is not :motor { expect unshown == [] }
  }
}

// ## Generated attempts in one log
//
// A script is run several times, and adds to its log. Each line says which attempt wrote it.

table Epilogue | lines: Str {
  nothing      | ""
  rule         | "=====\n"
  cleaning_up  | "cleaning up after N\n"
  bad_cleanup  | "ERROR: can't clean up after N\n"
  wrapper      | "make: Error 1 after N\nFAILED\n"
}

data Try { has_passed: Bool, epilogue: Epilogue, is_slow: Bool }

fn Try.play(self, number: Int, is_announced: Bool) {
  if is_announced { say("top.log", "logging to arm.log") }

  say("arm.log", "=====\nhoming for {number}")
  if @is_slow { scenarios.wait(3s) }

  say("arm.log", if @has_passed { "PASSED" } else { "ERROR: stalled in {number}\nFAILED" })
  if not (@has_passed and @epilogue is :wrapper) {
    append("arm.log", @epilogue.lines.replace("N", "{number}"))
    pause()
  }
}

// Returns all that's printed of a run that fails after these attempts.
fn follow_tries(tries: [Try], are_retries_announced: Bool, is_live: Bool) -> Text {
  var shown = ""
  play(() => {
    shown = follow_failure(is_live, "", () => {
      for index, each_try in tries {
        each_try.play(index + 1, index == 0 or are_retries_announced)
      }
    })
  })

  shown
}

test "the cause is the last attempt's error, though no retry is announced" (
  earlier: List<Try>,
  last: Try,
  is_live: Bool,
) with scenarios {
  // A step that has passed is only watched for the grace period.
  tries = (earlier.first_items(3) + [last]).map(each_try => Try {
    ..each_try,
    has_passed: each_try.has_passed and not is_live,
  })

  shown = follow_tries(tries, are_retries_announced: false, is_live)
  expect shown.ends_with(
    if tries[tries.size - 1].has_passed {
      "top.log:2: FAILED"
    } else {
      "ERROR: stalled in {tries.size}"
    }
  )
}

test "an announced attempt has just its own lines, whatever followed the last one's end" (
  earlier: List<Try>,
  last: Try,
  is_live: Bool,
) with scenarios {
  tries = earlier.first_items(3) + [last]
  shown = follow_tries(tries, are_retries_announced: true, is_live)
  for index, each_try in tries {
    number = index + 1
    own = lines_of(shown, if number == 1 { "arm.log" } else { "arm.log #{number}" })
    end = if each_try.has_passed { "PASSED" } else { "ERROR: stalled in {number},FAILED" }
    expect own.filter(line => line != "=====").join(",") == "homing for {number},{end}"
  }

  expect shown.ends_with(
    if last.has_passed { ": FAILED" } else { "ERROR: stalled in {tries.size}" }
  )
}
