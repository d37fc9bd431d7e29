// Keeping a log for the step that wrote it, when several steps name it.
import server/scenarios
import ../main { play }
import ../scene {
  Reuse, append, follow_failure, output, pause, read_late, reuse, rewrite, say, start, steps_above,
  trace_of,
}

// ## A finished run whose steps share a path

test "each of two steps that append to a log gets its own attempt" with scenarios {
  gap = each(0ms, 100ms)
  play(() => {
    files = [
      ("arm.log", "logging to power.log\nPASSED\n"),
      ("power.log", "arm rail 24 V\nPASSED\nERROR: gripper rail at 3 V\nFAILED\n"),
      ("gripper.log", "logging to power.log\nFAILED\n"),
      ("run.log", "logging to arm.log\nlogging to gripper.log\nFAILED\n"),
    ]

    expect read_late("-q", files, gap: gap) == """
      · this run is over (--next waits for another)
      ▶ run.log
      │ ▶ arm.log
      │ │ ▶ power.log
      │ │ ✔ power.log passed
      │ ✔ arm.log passed
      │ ▶ gripper.log
      │ │ ▶ power.log #2
      │ │ ✘ power.log #2 failed
      │ ✘ gripper.log failed
      ✘ run.log failed

      Trace:
      ✘ run.log failed
      │      1  logging to arm.log
      │ →    2  logging to gripper.log
      │ !    3  FAILED
      │ ✘ gripper.log failed
      │ │ →    1  logging to power.log
      │ │ !    2  FAILED
      │ │ ✘ power.log #2 failed
      │ │ │ !    3  ERROR: gripper rail at 3 V
      │ │ │      4  FAILED

      Likely cause: power.log #2:3: ERROR: gripper rail at 3 V
      """
  })
}

test "a step that refers to a log further down doesn't get it" with scenarios {
  gap = each(0ms, 100ms)
  play(() => {
    files = [
      ("elbow.log", "ERROR: stalled\nFAILED\n"),
      ("arm.log", "logging to elbow.log\nFAILED\n"),
      ("run.log", "logging to arm.log\nsee elbow.log\nFAILED\n"),
    ]

    expect read_late("-q", files, gap: gap) == """
      · this run is over (--next waits for another)
      ▶ run.log
      │ ▶ arm.log
      │ │ ▶ elbow.log
      │ │ ✘ elbow.log failed
      │ ✘ arm.log failed
      │ · elbow.log has nothing new yet
      ✘ run.log failed

      Trace:
      ✘ run.log failed
      │ →    1  logging to arm.log
      │      2  see elbow.log
      │ !    3  FAILED
      │ ✘ arm.log failed
      │ │ →    1  logging to elbow.log
      │ │ !    2  FAILED
      │ │ ✘ elbow.log failed
      │ │ │ !    1  ERROR: stalled
      │ │ │      2  FAILED

      Likely cause: elbow.log:1: ERROR: stalled
      """
  })
}

test "a later step that saves a log doesn't get it" with scenarios {
  gap = each(0ms, 100ms)
  play(() => {
    files = [
      ("power.log", "ERROR: arm rail at 3 V\nFAILED\n"),
      ("arm.log", "logging to power.log\nFAILED\n"),
      ("archive.log", "saving power.log\nPASSED\n"),
      ("run.log", "logging to arm.log\nlogging to archive.log\nFAILED\n"),
    ]

    expect read_late("-q", files, gap: gap) == """
      · this run is over (--next waits for another)
      ▶ run.log
      │ ▶ arm.log
      │ │ ▶ power.log
      │ │ ✘ power.log failed
      │ ✘ arm.log failed
      │ ▶ archive.log
      │ │ · power.log has nothing new yet
      │ ✔ archive.log passed
      ✘ run.log failed

      Trace:
      ✘ run.log failed
      │ →    1  logging to arm.log
      │      2  logging to archive.log
      │ !    3  FAILED
      │ ✘ arm.log failed
      │ │ →    1  logging to power.log
      │ │ !    2  FAILED
      │ │ ✘ power.log failed
      │ │ │ !    1  ERROR: arm rail at 3 V
      │ │ │      2  FAILED

      Likely cause: power.log:1: ERROR: arm rail at 3 V
      """
  })
}

test "a later step that never wrote a log doesn't get the earlier one's" with scenarios {
  gap = each(0ms, 100ms)
  play(() => {
    files = [
      ("power.log", "ERROR: spare rail is off\nFAILED\n"),
      ("arm.log", "logging to power.log\nPASSED\n"),
      ("gripper.log", "logging to power.log\nERROR: no meter found\nFAILED\n"),
      ("run.log", "logging to arm.log\nlogging to gripper.log\nFAILED\n"),
    ]

    expect read_late("-q", files, gap: gap) == """
      · this run is over (--next waits for another)
      ▶ run.log
      │ ▶ arm.log
      │ │ ▶ power.log
      │ │ ✘ power.log failed
      │ ✔ arm.log passed
      │ ▶ gripper.log
      │ │ · power.log has nothing new yet
      │ ✘ gripper.log failed
      ✘ run.log failed

      Trace:
      ✘ run.log failed
      │      1  logging to arm.log
      │ →    2  logging to gripper.log
      │ !    3  FAILED
      │ ✘ gripper.log failed
      │ │      1  logging to power.log
      │ │ !    2  ERROR: no meter found
      │ │      3  FAILED

      Likely cause: gripper.log:2: ERROR: no meter found
      """
  })
}

test "a log that's written after its step has ended stays with it, if no other names it"
    with scenarios {
  gap = each(0ms, 100ms)
  play(() => {
    files = [
      ("arm.log", "logging to power.log\nFAILED\n"),
      ("power.log", "ERROR: arm rail at 3 V\nFAILED\n"),
      ("run.log", "logging to arm.log\nFAILED\n"),
    ]

    expect read_late("-q", files, gap: gap) == """
      · this run is over (--next waits for another)
      ▶ run.log
      │ ▶ arm.log
      │ │ ▶ power.log
      │ │ ✘ power.log failed
      │ ✘ arm.log failed
      ✘ run.log failed

      Trace:
      ✘ run.log failed
      │ →    1  logging to arm.log
      │ !    2  FAILED
      │ ✘ arm.log failed
      │ │ →    1  logging to power.log
      │ │ !    2  FAILED
      │ │ ✘ power.log failed
      │ │ │ !    1  ERROR: arm rail at 3 V
      │ │ │      2  FAILED

      Likely cause: power.log:1: ERROR: arm rail at 3 V
      """
  })
}

// The arm's helper writes power.log, and later the gripper's helper does.
fn share_power_log(how: Reuse, grippers_lines: Str) {
  say("top.log", "logging to arm.log")
  say("arm.log", "logging to power.log")
  say("power.log", "arm rail 24 V\nPASSED")
  say("arm.log", "PASSED")
  say("top.log", "logging to gripper.log")
  say("gripper.log", "logging to power.log")
  reuse(how, "power.log", grippers_lines)
  pause()
  say("gripper.log", "FAILED")
}

test "a log that a later step wrote again is shown under that step alone" with scenarios {
  how = each(Reuse.truncating, Reuse.replacing)
  play(() => {
    share_power_log(how, "ERROR: gripper rail at 3 V\nFAILED\n")
    say("top.log", "FAILED")
    expect output(start("-q"), 1) == """
      · this run is over (--next waits for another)
      ▶ top.log
      │ ▶ arm.log
      │ │ · power.log was last written for another step, and is shown there
      │ ✔ arm.log passed
      │ ▶ gripper.log
      │ │ ▶ power.log
      │ │ ✘ power.log failed
      │ ✘ gripper.log failed
      ✘ top.log failed

      Trace:
      ✘ top.log failed
      │      1  logging to arm.log
      │ →    2  logging to gripper.log
      │ !    3  FAILED
      │ ✘ gripper.log failed
      │ │ →    1  logging to power.log
      │ │ !    2  FAILED
      │ │ ✘ power.log failed
      │ │ │ !    1  ERROR: gripper rail at 3 V
      │ │ │      2  FAILED

      Likely cause: power.log:1: ERROR: gripper rail at 3 V
      """
  })
}

test "a step that only says which log comes next doesn't get it" with scenarios {
  play(() => {
    say("top.log", "logging to a.log")
    say("a.log", "next comes b.log\nPASSED")
    say("top.log", "logging to b.log")
    say("b.log", "ERROR: jammed\nFAILED")
    say("top.log", "FAILED")
    expect trace_of(start()).ends_with("Likely cause: b.log:1: ERROR: jammed")
  })
}

test "a step that refers to a log doesn't take its helper's late lines" with scenarios {
  is_archived = each(true, false)
  play(() => {
    say("top.log", "logging to arm.log")
    say("arm.log", "logging to elbow.log\nFAILED: timed out")
    say("top.log", if is_archived { "logging to archive.log" } else { "see elbow.log" })
    if is_archived { say("archive.log", "saving elbow.log") }
    say("elbow.log", "ERROR: stalled\nFAILED")
    if is_archived { say("archive.log", "PASSED") }
    say("top.log", "FAILED")
    expect trace_of(start()).contains("│ │ ✘ elbow.log failed")
  })
}

test "the later step's attempt is traced, however many came before it" with scenarios {
  play(() => {
    share_power_log(:appending, "ERROR: first try\nFAILED\nERROR: second try\nFAILED\n")
    say("top.log", "logging to archive.log\nFAILED")
    say("archive.log", "checking power.log\nPASSED")
    expect trace_of(start()).ends_with("Likely cause: power.log #3:5: ERROR: second try")
  })
}

test "two steps may share a helper's log, and the log below it" with scenarios {
  how = each(Reuse.all)
  play(() => {
    for (step, end) in [("arm", "PASSED"), ("gripper", "FAILED")] {
      say("top.log", "logging to {step}.log")
      say("{step}.log", "logging to helper.log")
      if step == "arm" { append("helper.log", "") }
      reuse(how, "helper.log", "logging to power.log\n")
      rewrite("power.log", "{end} for the {step}\n")
      pause()
      say("helper.log", end)
      say("{step}.log", end)
    }

    say("top.log", "FAILED")
    expect trace_of(start()).ends_with("Likely cause: power.log:1: FAILED for the gripper")
  })
}

test "a shared log goes to its writer if the follower joins before the run's end" with scenarios {
  play(() => {
    share_power_log(:truncating, "ERROR: gripper rail at 3 V\nFAILED\n")
    say("top.log", "cleaning up")
    process = start()
    say("top.log", "FAILED")
    expect trace_of(process).ends_with("Likely cause: power.log:1: ERROR: gripper rail at 3 V")
  })
}

test "a later step is found that was announced long before it's read" with scenarios {
  play(() => {
    say("top.log", "logging to gripper.log\n{"waiting\n".repeat(10_000)}logging to arm.log")
    say("arm.log", "{"working\n".repeat(10_000)}logging to power.log\nPASSED")
    say("gripper.log", "logging to power.log")
    say("power.log", "PASSED\nERROR: gripper rail at 3 V\nFAILED")
    say("gripper.log", "FAILED")
    say("top.log", "FAILED")
    expect trace_of(start("-q")).ends_with("power.log #2:2: ERROR: gripper rail at 3 V")
  })
}

// ## References

test "a step that refers to a log before it's written doesn't take it" with scenarios {
  is_live = each(true, false)
  play(() => {
    shown = follow_failure(is_live, "", () => {
      say("top.log", "logging to arm.log\nlogging to monitor.log")
      say("arm.log", "logging to elbow.log")
      say("monitor.log", "see elbow.log")
      say("elbow.log", "ERROR: stalled\nFAILED")
      say("arm.log", "FAILED")
      say("monitor.log", "PASSED")
    })

    expect shown.ends_with("Likely cause: elbow.log:1: ERROR: stalled")
  })
}

test "a step that refers to the log of one that runs beside it doesn't take it" with scenarios {
  is_live = each(true, false)
  play(() => {
    shown = follow_failure(is_live, "", () => {
      say("top.log", "logging to camera.log\nlogging to arm.log")
      say("camera.log", "focusing")
      say("arm.log", "ERROR: stalled\nFAILED")
      say("camera.log", "the arm is still, see arm.log\nPASSED")
    })

    expect shown.ends_with("Likely cause: arm.log:1: ERROR: stalled")
  })
}

test "a step may announce a log that it had only referred to, and retry it" with scenarios {
  play(() => {
    shown = follow_failure(is_live: true, "", () => {
      say("top.log", "if it fails, see arm.log")
      say("top.log", "logging to arm.log")
      say("arm.log", "ERROR: crashed")
      say("top.log", "logging to arm.log")
      say("arm.log", "ERROR: stalled\nFAILED")
    })

    expect shown.ends_with("Likely cause: arm.log #2:2: ERROR: stalled")
  })
}

// ## Generated runs that are over
//
// Steps come one after another, and each has a helper write one of two logs, or just names one. A
// helper's lines say whose they are.

type SharedLog = power | meter
type Level = in_top | in_a_step | two_steps_down
type Deed = writes(Reuse, HelpersEnd) | refers | foretells

table HelpersEnd | line: Str {
  passes         | "PASSED"
  fails          | "FAILED"
  dies           | "ERROR"
}

data Visit { log: SharedLog, level: Level, deed: Deed, has_passed: Bool }

// Plays the visits, and returns for each log the step that wrote it last.
fn play_visits(visits: [Visit]) -> Map<Text, Text> {
  var writers = Map<Text, Text>()
  for index, visit in visits {
    log = "{visit.log.name}.log"
    chain: List<Text> = match visit.level {
      :in_top => []
      :in_a_step => ["step{index}.log"]
      :two_steps_down => ["outer{index}.log", "step{index}.log"]
    }

    // The top script never ends, so file times can't tell that another step came after it.
    if writers.get(log) == "top.log" and visit.deed is not :refers { continue }
    if chain.is_empty() and not (visit.deed is :writes(_, _) or writers.has(log)) { continue }
    if chain.is_empty() and visit.deed is :foretells { continue }

    var step = "top.log"
    for child in chain {
      say(step, "logging to {child}")
      step = child
    }

    match visit.deed {
      :refers => say(step, "see {log}")
      :foretells => say(step, "next comes {log}")
      :writes(how, end) => {
        say(step, "logging to {log}")
        reuse(how, log, "visit {index}\n{end.line} for {step}\n")
        pause()
        writers[log] = step
      }
    }

    for name in chain.reversed() {
      say(name, if visit.has_passed { "PASSED" } else { "FAILED" })
    }
  }

  writers
}

test "a log's last attempt is shown once, under the step that wrote it" (visits: List<Visit>)
    with scenarios {
  play(() => {
    writers = play_visits(visits.first_items(8))
    say("top.log", "PASSED")
    account = output(start(), 0)
    for log, writer in writers { expect steps_above(account, log, "for {writer}") == [writer] }
  })
}
