// Tracing a failure to the deepest step involved.
import random
import server/scenarios
import ../expected
import ../main { play }
import ../rig { Habits, Rig }
import ../scene {
  Haste, Turns, account_in, append, exited, open_files, output, pause, read_late, say, start,
  trace_of,
}

// ## Tracing a failure

test "a failure is traced to the deepest step involved" with scenarios {
  play(() => {
    process = start()
    say("top.log", "log: build.log\nlog: arm.log\nlog: camera.log\nlog: report.log")
    say("build.log", "error: a warning, really\nPASSED")
    say("camera.log", "FAILED")
    say("arm.log", "log: motor.log\n1\n2\n3\n4\n5")
    say("motor.log", "homing\nERROR: encoder 3 is silent\nFAILED")
    say("arm.log", "FAILED: exit code 1")
    say("top.log", "FAILED")
    expect trace_of(process) == """
      ✘ top.log failed
      │      1  log: build.log
      │ →    2  log: arm.log
      │      3  log: camera.log
      │      4  log: report.log
      │ !    5  FAILED
      │ also failed: camera.log
      │ never written: report.log
      │ ✘ arm.log failed
      │ │ →    1  log: motor.log
      │ │      3  2
      │ │      4  3
      │ │      5  4
      │ │      6  5
      │ │ !    7  FAILED: exit code 1
      │ │ ✘ motor.log failed
      │ │ │      1  homing
      │ │ │ !    2  ERROR: encoder 3 is silent
      │ │ │      3  FAILED

      Likely cause: motor.log:2: ERROR: encoder 3 is silent
      """
  })
}

test "a step's error counts even if it's written just after the run has failed" with scenarios {
  play(() => {
    process = start()
    say("top.log", "log: a.log\nFAILED")
    append("a.log", "Segmentation fault")
    expect trace_of(process).ends_with("Likely cause: a.log:1: Segmentation fault")
  })
}

test "a wrapper that repeats the end line doesn't hide the cause" with scenarios {
  play(() => {
    process = start()
    say("top.log", "log: a.log")
    say("a.log", "ERROR: jammed\nFAILED\nexit code 1\nFAILED")
    say("top.log", "FAILED")
    expect trace_of(process).ends_with("Likely cause: a.log:1: ERROR: jammed")
  })
}

test "a step that hung is part of the trace" with scenarios {
  play(() => {
    process = start()
    say("top.log", "log: a.log")
    say("a.log", "waiting for the gripper")
    say("top.log", "FAILED: timed out")
    expect trace_of(process).ends_with("Last heard below it: a.log:1: waiting for the gripper")
  })
}

test "the trace names the steps that also failed, were never written or were last heard"
    with scenarios {
  play(() => {
    files = [
      ("cam.log", "ERROR: no focus\nFAILED\n"),
      ("tool.log", "waiting for the gripper\n"),
      ("arm.log", "logging to tool.log\nFAILED: timed out\n"),
      ("run.log", "logging to cam.log\nlogging to arm.log\nlogging to pack.log\nFAILED\n"),
    ]

    expect read_late("-q", files) == """
      · this run is over (--next waits for another)
      ▶ run.log
      │ ▶ cam.log
      │ ✘ cam.log failed
      │ ▶ arm.log
      │ │ ▶ tool.log
      │ ✘ arm.log failed
      │ · pack.log doesn't exist yet
      ✘ run.log failed
      │ │ ? tool.log never finished

      Trace:
      ✘ run.log failed
      │      1  logging to cam.log
      │ →    2  logging to arm.log
      │      3  logging to pack.log
      │ !    4  FAILED
      │ also failed: cam.log
      │ never written: pack.log
      │ ✘ arm.log failed
      │ │ →    1  logging to tool.log
      │ │ !    2  FAILED: timed out
      │ │ ? tool.log never finished
      │ │ │      1  waiting for the gripper

      Likely cause: arm.log:2: FAILED: timed out
      Last heard below it: tool.log:1: waiting for the gripper
      """
  })
}

test "an excerpt has the first error with its neighbors, the last error and the last lines"
    with scenarios {
  play(() => {
    files = [
      ("arm.log", "move 1\n0 failed so far\nmove 3\nmove 4\n\u{1b}[31mERROR: stalled\u{1b}[0m\n"),
      (
        "arm.log",
        "move 6\nmove 7\nmove 8\nERROR: still stalled\nmove 10\nmove 11\nValueError: no angle\n",
      ),
      ("arm.log", "move 13\nmove 14\nmove 15\nmove 16\nmove 17\nmove 18\nmove 19\n10%\r100%\n"),
      ("run.log", "logging to arm.log\narm exited with 1\nFAILED\n"),
    ]

    expect read_late("-q {exited}", files) == """
      · this run is over (--next waits for another)
      ▶ run.log
      │ ▶ arm.log
      │ ✘ arm.log failed (exit 1)
      ✘ run.log failed

      Trace:
      ✘ run.log failed
      │ →    1  logging to arm.log
      │      2  arm exited with 1
      │ !    3  FAILED
      │ ✘ arm.log failed (exit 1)
      │ │      3  move 3
      │ │      4  move 4
      │ │ !    5  ERROR: stalled
      │ │      6  move 6
      │ │      7  move 7
      │ │     12  ValueError: no angle
      │ │     16  move 16
      │ │     17  move 17
      │ │     18  move 18
      │ │     19  move 19
      │ │     20  100%

      Likely cause: arm.log:5: ERROR: stalled
      """
  })
}

// ## Generated runs with a known trace

test "the trace of a run that's followed live is the one that the rules give" (
  seed: u64,
  turns: Turns,
  shares_paths: Bool,
  leaves_lines_unfinished: Bool,
) with scenarios {
  play(() => {
    process = start()
    var rig = Rig.new(seed, Habits { shares_paths, leaves_lines_unfinished })
    for _ in 0..turns {
      scenarios.wait(300ms)
      rig.advance(() => scenarios.wait(300ms))
    }

    rig.wind_up(() => scenarios.wait(300ms))
    expect expected.tidied(trace_of(process)) == expected.trace(rig)
  })
}

test "references make no difference to the chain of a run that's followed live" (
  seed: u64,
  turns: Turns,
  shares_paths: Bool,
) with scenarios {
  play(() => {
    process = start()
    var rig = Rig.new(seed, Habits { shares_paths, refers: true })
    for _ in 0..turns {
      scenarios.wait(300ms)
      rig.advance(() => scenarios.wait(300ms))
    }

    rig.wind_up(() => scenarios.wait(300ms))
    expect expected.summaries(rig).has(expected.summary_of(output(process, 1)))
  })
}

test "after every turn, only the logs of the steps that may still write are open" (
  seed: u64,
  turns: Turns,
  shares_paths: Bool,
  is_held_up: Bool,
) with scenarios {
  play(() => {
    process = start("--grace 100ms")
    var rig = Rig.new(seed, Habits { shares_paths, appends_after_a_crash: not is_held_up })
    pause()
    others = open_files() - 1
    for _ in 0..turns {
      if is_held_up { process.signal(:stop) }
      rig.advance(pause)
      process.signal(:cont)

      // Each level of a branch takes a grace period, and a poll.
      scenarios.wait(2s)
      expect open_files() - others == rig.active_count()
    }
  })
}

// Plays a run in which the follower is stopped and let go at random, also in the middle of a round.
// Returns the rig, and all that the follower printed.
fn run_with_hold_ups(seed: u64, turns: Turns, is_opened_late: Bool, refers: Bool) -> (Rig, Text) {
  var played: (Rig, Text)? = none
  play(() => {
    var dice = random.new(~seed)
    process = start()
    if is_opened_late { process.signal(:kill) }

    habits = Habits {
      shares_paths: false,
      appends_after_a_crash: false,
      appends_across_steps: false,
      refers,
    }

    var rig = Rig.new(seed, habits)

    // This disk doesn't say when a file was made, so the run's logs would be undated otherwise.
    pause()
    for _ in 0..turns {
      if dice.below(4) == 0 {
        process.signal(if dice.below(2) == 0 { :stop } else { :cont })
      }

      gap = Haste.all[dice.below(Haste.all.size)].gap
      scenarios.wait(gap)
      rig.advance(() => scenarios.wait(gap))
    }

    rig.wind_up(() => scenarios.wait(1ms))
    process.signal(:cont)
    played = (rig, output(if is_opened_late { start() } else { process }, 1))
  })

  played else panic("the run was played")
}

test "however late the follower is, it traces the failure down one of the best chains" (
  seed: u64,
  turns: Turns,
  is_opened_late: Bool,
  refers: Bool,
) with scenarios {
  (rig, shown) = run_with_hold_ups(seed, turns, is_opened_late, refers)
  expect expected.summaries(rig).has(expected.summary_of(shown))
}

test "however late the follower is, a log is shown in full if its announcement is" (
  seed: u64,
  turns: Turns,
  is_opened_late: Bool,
  refers: Bool,
) with scenarios {
  (rig, shown) = run_with_hold_ups(seed, turns, is_opened_late, refers)
  expect_announced_logs_in_full(rig, shown)
}

test "whenever the follower comes, it shows the announced logs in full before it gives up" (
  seed: u64,
  turns_before: Turns,
  turns_after: Turns,
) with scenarios {
  play(() => {
    habits = Habits {
      shares_paths: false,
      appends_after_a_crash: false,
      appends_across_steps: false,
    }

    var rig = Rig.new(seed, habits)
    for _ in 0..turns_before { rig.advance(pause) }
    pause()
    process = start("--idle 10s")
    for _ in 0..turns_after / 8 { rig.advance(pause) }
    expect_announced_logs_in_full(rig, output(process, 3))
  })
}

fn expect_announced_logs_in_full(rig: Rig, shown: Str) {
  texts = account_in(shown).lines().filter_map(row => row.cut_text(": ").1)
  for at, attempt in rig.attempts {
    own = texts.filter(text => text.contains("({at}, "))
    written = attempt.rows.map(row => row.text[..])
    is_announced = attempt.announcement is none or texts.has(attempt.announcement?.text else "")
    if is_announced and not attempt.is_overwritten {
      expect own == written
    } else {
      expect own == written.first_items(own.size)
    }
  }
}
