// Keeping what was written before a step began out of that step.
import file_details
import server/scenarios { run_command }
import ../main { play }
import ../scene {
  Reuse, account_in, append, exited, follow_failure, lines_of, now, output, pause, read_late, reuse,
  rewrite, say, start, steps_above, trace_of, waiting,
}

// ## What earlier runs left

test "--next ignores a finished run, and all that it left" with scenarios {
  how = each(Reuse.all)
  play(() => {
    say("top.log", "log: a.log\nFAILED")
    say("a.log", "old\nFAILED")
    process = start("--next")
    reuse(how, "top.log", "again\nlog: a.log\n")
    pause()
    expect process.stdout().ends_with("which is ignored\n")
    reuse(how, "a.log", "new\nPASSED\n")
    say("top.log", "PASSED")
    expect lines_of(output(process, 0), "a.log") == ["new", "PASSED"]
  })
}

test "old contents are left out even if the step appends before its mention is read"
    with scenarios {
  play(() => {
    say("arm/a.log", "old, and never finished")
    say("top.log", "starting")
    process = start()
    append("arm/a.log", "new\nPASSED\n")
    say("top.log", "log: arm/a.log\nPASSED")
    expect lines_of(output(process, 0), "arm/a.log") == ["new", "PASSED"]
  })
}

test "an old log that's touched and then read isn't the new attempt's" with scenarios {
  play(() => {
    say("a.log", "ERROR: old\nFAILED")
    process = start("--next")
    touched = now()
    pause()
    scene.act(() => file_details.set_times("/run/a.log", modified: touched, accessed: now()))
    say("top.log", "log: a.log")
    say("a.log", "new\nPASSED")
    say("top.log", "PASSED")
    expect not output(process, 0).contains("ERROR: old")
  })
}

test "--since says which contents are this run's" with scenarios {
  play(() => {
    say("old.log", "old\nFAILED")
    since = "{Clock.now()}"
    say("new.log", "new\nPASSED")
    say("top.log", "log: old.log\nlog: new.log\nFAILED")
    shown = output(start("--since {since}"), 1)
    expect lines_of(shown, "old.log") == [] and lines_of(shown, "new.log") == ["new", "PASSED"]
    expect shown.contains("never written: old.log")
    expect run_command("/run/top.log --next --since {since}").exit_code == 2
  })
}

test "what the top log gets before --since doesn't end the wait for the run" with scenarios {
  play(() => {
    say("top.log", "unit 7")
    process = start("--since {Clock.now() + 1m}")
    say("top.log", "homing")
    scenarios.wait(1m)
    rewrite("top.log", "unit 8\nPASSED\n")
    expect lines_of(output(process, 0), "top.log") == ["unit 8", "PASSED"]
  })
}

test "lines keep their numbers after old contents" with scenarios {
  play(() => {
    say("a.log", "one\ntwo")
    process = start("--next")
    say("top.log", "log: a.log")
    say("a.log", "ERROR")
    say("top.log", "FAILED")
    expect trace_of(process).ends_with("Likely cause: a.log:3: ERROR")
  })
}

test "what a released step added later isn't the next attempt's" with scenarios {
  play(() => {
    process = start()
    say("top.log", "log: a.log")
    say("a.log", "PASSED")
    scenarios.wait(1m)
    say("a.log", "late")
    say("top.log", "log: a.log")
    say("a.log", "new")
    expect lines_of(process.stdout(), "a.log #2") == ["new"]
  })
}

test "what was added before a step's retry isn't its helper's next attempt" with scenarios {
  play(() => {
    process = start()
    say("top.log", "log: arm.log")
    say("arm.log", "log: a.log")
    say("a.log", "PASSED")
    say("arm.log", "FAILED")
    scenarios.wait(1m)
    say("a.log", "ERROR: late")
    say("top.log", "log: arm.log")
    rewrite("arm.log", "log: a.log\nwaiting\n")
    pause()
    say("a.log", "new")
    expect lines_of(process.stdout(), "a.log #2") == ["new"]
  })
}

// ## Joining late

test "a run that's over is shown with each log where it was announced" with scenarios {
  play(() => {
    say("a.log", "log: b.log\nFAILED")
    say("b.log", "FAILED: jammed")
    say("top.log", "an earlier run\nPASSED\nlog: a.log\nFAILED")
    expect output(start(), 1).starts_with("""
      · skipping the earlier runs, up to line 2
      · this run is over (--next waits for another)
      ▶ top.log
      │ top.log: log: a.log
      │ ▶ a.log
      │ │ a.log: log: b.log
      │ │ ▶ b.log
      │ │ │ b.log: FAILED: jammed
      │ │ ✘ b.log failed
      │ │ a.log: FAILED
      │ ✘ a.log failed
      │ top.log: FAILED
      ✘ top.log failed
      """)
  })
}

test "what an earlier run left isn't shown while a step is about to replace it" with scenarios {
  announcement = each("log: a.log", "log: a.log\nwaiting for the robot")
  play(() => {
    say("a.log", "old\nFAILED")
    say("top.log", announcement)
    process = start()
    scenarios.wait(1m)
    rewrite("a.log", "new\nPASSED\n")
    say("top.log", "PASSED")
    expect lines_of(output(process, 0), "a.log") == ["new", "PASSED"]
  })
}

test "a step that never starts isn't given what an earlier run left" with scenarios {
  play(() => {
    say("a.log", "old\nFAILED")
    say("top.log", "starting")
    process = start()
    say("top.log", "log: a.log\nFAILED")
    expect not output(process, 1).contains("old")
  })
}

test "a step that ended before the follower came is traced, with a caveat" with scenarios {
  play(() => {
    say("top.log", "log: a.log")
    say("a.log", "FAILED: jammed")
    say("top.log", "cleaning up")
    process = start()
    expect lines_of(process.stdout(), "a.log") == []
    say("top.log", "FAILED")
    expect trace_of(process).contains("✘ a.log failed (written before logtree started")
    expect trace_of(process).ends_with("Likely cause: a.log:1: FAILED: jammed")
  })
}

test "a log that was held back is shown, with a caveat, before its retry" with scenarios {
  play(() => {
    say("top.log", "log: a.log")
    say("a.log", "FAILED: jammed")
    say("top.log", "resetting")
    process = start()
    say("top.log", "log: a.log")
    say("a.log", "PASSED")
    expect process.stdout().contains("▶ a.log (written before logtree started")
    expect lines_of(process.stdout(), "a.log") == ["FAILED: jammed"]
    expect lines_of(process.stdout(), "a.log #2") == ["PASSED"]
  })
}

test "each attempt in a log that was held back has its helpers shown before a retry"
    with scenarios {
  play(() => {
    say("top.log", "log: a.log\nlog: a.log")
    say("a.log", "FAILED\nlog: b.log")
    say("b.log", "ERROR: jammed")
    say("a.log", "FAILED")
    say("top.log", "resetting")
    process = start()
    say("top.log", "log: a.log")
    expect lines_of(process.stdout(), "b.log") == ["ERROR: jammed"]
  })
}

test "a step that's still going when the follower comes is shown from its start" with scenarios {
  play(() => {
    say("top.log", "log: a.log")
    say("a.log", "early")
    say("top.log", "waiting")
    process = start()
    say("a.log", "late")
    expect lines_of(process.stdout(), "a.log") == ["early", "late"]
  })
}

test "the last run in a top log is followed, with a name that dots follow" with scenarios {
  play(() => {
    files = [
      ("arm.log", "homing\nPASSED\n"),
      ("run.log", "unit 6\nERROR: no power\nFAILED\nunit 7\nlogging to arm.log...ok\nPASSED\n"),
    ]

    expect read_late("", files, exit_code: 0) == """
      · skipping the earlier runs, up to line 3
      · this run is over (--next waits for another)
      ▶ run.log
      │ run.log: unit 7
      │ run.log: logging to arm.log...ok
      │ ▶ arm.log
      │ │ arm.log: homing
      │ │ arm.log: PASSED
      │ ✔ arm.log passed
      │ run.log: PASSED
      ✔ run.log passed
      """
  })
}

// ## Lines from before a step began

table Launch | options: Str {
  plain      | ""
  since      | "--since 2000-01-01T00:00:00Z"
  next       | "--next"
  command    | "-- rig"
}

test "a step isn't blamed for what was added to a log while an earlier step ran" with scenarios {
  launch = each(Launch.all)
  play(() => {
    Exec.register("rig", waiting(1))
    shown = follow_failure(is_live: true, launch.options, () => {
      say("top.log", "logging to arm.log")
      say("arm.log", "logging to power.log")
      say("power.log", "power on\nPASSED")
      scenarios.wait(2s)
      say("power.log", "power on\nERROR: during arm\nFAILED")
      say("arm.log", "PASSED")
      say("top.log", "logging to cam.log")
      say("cam.log", "logging to power.log")
      say("cam.log", "ERROR: cannot start power\nFAILED")
    })

    expect shown.ends_with("Likely cause: cam.log:2: ERROR: cannot start power")
    expect not shown.contains("during arm")
  })
}

test "a step isn't blamed for a log that was finished before it was announced" with scenarios {
  launch = each(Launch.all)
  play(() => {
    Exec.register("rig", waiting(1))
    shown = follow_failure(is_live: true, launch.options, () => {
      say("top.log", "unit 7")
      say("power.log", "ERROR: cold start\nFAILED")
      say("top.log", "logging to cam.log")
      say("cam.log", "logging to power.log\nERROR: cannot start power\nFAILED")
    })

    expect shown.ends_with("Likely cause: cam.log:2: ERROR: cannot start power")
  })
}

test "a step is seen to begin after lines from a moment before, whatever follows its announcement"
    with scenarios {
  play(() => {
    shown = follow_failure(is_live: true, Launch.next.options, () => {
      say("top.log", "unit 7")
      append("power.log", "ERROR: cold start\nFAILED\n")
      scenarios.wait(50ms)
      say("top.log", "+ echo logging to cam.log\nlogging to cam.log\n+ sh cam.sh")
      say("cam.log", "logging to power.log\nERROR: cannot start power\nFAILED")
    })

    expect shown.ends_with("Likely cause: cam.log:2: ERROR: cannot start power")
  })
}

test "a command's step that only saves its output when it ends gets its helpers" with scenarios {
  play(() => {
    Exec.register("rig", waiting(1))
    shown = follow_failure(is_live: true, Launch.command.options, () => {
      say("top.log", "logging to arm.log")
      say("elbow.log", "ERROR: stalled\nFAILED")
      say("arm.log", "logging to elbow.log\nFAILED")
    })

    expect shown.ends_with("Likely cause: elbow.log:1: ERROR: stalled")
  })
}

// A step comes after some lines that are no step's, and names power.log.
data Latecomer {
  stray: Reuse?,
  is_announced_with_more: Bool,
  has_an_old_log: Bool,
  is_nested: Bool,
  helper: Reuse?,
}

test "however it's started, a step gets all of its helper's lines, and none from before it began" (
  drawn: List<Latecomer>,
  launch: Launch,
  is_reported: Bool,
) with scenarios {
  steps = drawn.first_items(4)
  play(() => {
    // With an early --since, old logs would be this run's.
    for index, step in steps {
      if step.has_an_old_log and launch is not :since { say("step{index}.log", "old") }
    }

    append("power.log", "")
    pause()
    Exec.register("rig", waiting(1))
    options = "{if is_reported { exited } else { "" }} {launch.options}"
    shown = follow_failure(is_live: true, options, () => {
      say("top.log", "starting")
      for index, step in steps { step.play("step{index}", is_reported) }
    })

    expect not shown.contains("stray")
    for index, step in steps {
      writer = "step{index}{if step.is_nested { "b" } else { "" }}.log"
      expect steps_above(account_in(shown), "power.log", "for step{index}")
        == if step.helper is none { [] } else { [writer] }
    }
  })
}

fn Latecomer.play(self, name: Str, is_reported: Bool) {
  if @stray is some(how) { reuse(how, "power.log", "ERROR: stray before {name}\n") }
  pause()
  say("top.log", "logging to {name}.log{if @is_announced_with_more { "\nwaiting" } else { "" }}")
  if @is_nested { say("{name}.log", "logging to {name}b.log") }

  writer = if @is_nested { "{name}b.log" } else { "{name}.log" }
  say(writer, "logging to power.log")
  if @helper is some(how) { reuse(how, "power.log", "measuring for {name}\nPASSED\n") }
  if is_reported { say(writer, "power exited with 0") }
  if @is_nested { say(writer, "FAILED") }
  say("{name}.log", "FAILED")

  // The branch is released.
  scenarios.wait(4s)
}
