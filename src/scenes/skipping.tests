// Skipping a run that's under way, with --next.
import file_details
import io
import server/scenarios { HostProcess }
import ../main { play }
import ../robot { Action, Robot, Script }
import ../scene {
  Haste, Reuse, account_in, append, fail_and_go_on, lines_of, link, now, output, pause, reuse,
  rewrite, say, start, trace_of,
}

// ## --next while a run is under way

fn skip_unit_7(options: Str = "") -> HostProcess {
  say("top.log", "unit 7\nlogging to arm.log")
  process = start("--next {options}")
  say("arm.log", "ERROR: unit 7 stalled")
  process
}

test "--next skips the run that's under way, whether it ends or dies" with scenarios {
  (top_reuse, arm_reuse, has_ended) = (each(Reuse.all), each(Reuse.all), each(true, false))
  play(() => {
    process = skip_unit_7()
    if has_ended {
      for name in ["arm.log", "top.log"] { say(name, "FAILED\ncleaning up after unit 7") }
    }

    reuse(top_reuse, "top.log", "unit 8\n")
    say("top.log", "logging to arm.log")
    reuse(arm_reuse, "arm.log", "homing unit 8\n")
    for name in ["arm.log", "top.log"] { say(name, "PASSED") }
    expect output(process, 0) == """
      · skipping the run that's under way, to follow the next
      ▶ top.log
      │ top.log: unit 8
      │ top.log: logging to arm.log
      │ · arm.log has only what was there before this step, which is ignored
      │ ▶ arm.log
      │ │ arm.log: homing unit 8
      │ │ arm.log: PASSED
      │ ✔ arm.log passed
      │ top.log: PASSED
      ✔ top.log passed
      """
  })
}

test "the skipped run isn't blamed for a step of the next that never starts" with scenarios {
  (how, is_held_up) = (each(Reuse.all), each(false, true))
  play(() => {
    process = skip_unit_7()
    if is_held_up { process.signal(:stop) }
    say("arm.log", "FAILED: unit 7")
    say("top.log", "FAILED")
    reuse(how, "top.log", "unit 8\nlogging to arm.log\n")
    shown = fail_and_go_on(process)
    expect shown.contains("never written: arm.log") and not shown.contains("unit 7")
  })
}

test "what the skipped run adds to a log before the next run announces it is left out"
    with scenarios {
  play(() => {
    process = skip_unit_7()
    rewrite("top.log", "unit 8\n")
    pause()
    say("arm.log", "FAILED: unit 7")
    say("top.log", "logging to arm.log")
    say("arm.log", "homing unit 8")
    say("top.log", "FAILED")
    expect lines_of(output(process, 1), "arm.log") == ["homing unit 8"]
    expect not process.stdout().contains("unit 7")
  })
}

test "a step's first lines count if they come at once, and are plainly the next run's"
    with scenarios {
  (how, has_ended) = (each(Reuse.all), each(true, false))
  play(() => {
    say("arm.log", "homing unit 7")
    process = skip_unit_7()
    if has_ended { say("top.log", "FAILED") }
    process.signal(:stop)
    reuse(how, "top.log", "unit 8\nlogging to arm.log\n")
    pause()
    reuse(how, "arm.log", "homing unit 8\nERROR: jammed\n")
    pause()
    if has_ended { say("top.log", "waiting for the arm") }
    process.signal(:cont)
    pause()
    say("top.log", "FAILED")
    expect lines_of(output(process, 1), "arm.log") == ["homing unit 8", "ERROR: jammed"]
  })
}

test "a log that's dated the same as the next run's start is the skipped run's" with scenarios {
  (top_reuse, arm_reuse) = (each(Reuse.all), each(Reuse.all))
  play(() => {
    process = skip_unit_7()
    process.signal(:stop)
    reuse(arm_reuse, "arm.log", "ERROR: unit 7 stalled\n")
    reuse(top_reuse, "top.log", "unit 8\nlogging to arm.log\n")
    time = now()
    scene.act(() => {
      for name in ["arm.log", "top.log"] { file_details.set_times(scene.in_run(name), time, time) }
    })

    process.signal(:cont)
    pause()
    expect not fail_and_go_on(process).contains("unit 7")
  })
}

test "a further run in other words is followed from its first announcement" with scenarios {
  log = each("arm.log", "gripper.log")
  play(() => {
    process = skip_unit_7()
    say("top.log", "FAILED\nsaving arm.log of unit 7")
    say("top.log", "logging to {log}")
    say(log, "ERROR: jammed\nFAILED")
    say("top.log", "FAILED")
    expect trace_of(process).ends_with("ERROR: jammed") and not process.stdout().contains("unit 7")
  })
}

test "a wrapper's end line doesn't begin the next run" with scenarios {
  (words, how) = (each("exit code 1", "see arm.log"), each(Reuse.all))
  play(() => {
    process = skip_unit_7()
    for _ in 0..2 { say("top.log", "{words}\nFAILED") }
    reuse(how, "top.log", "unit 8\nPASSED\n")
    expect lines_of(output(process, 0), "top.log") == ["unit 8", "PASSED"]
  })
}

test "a run that's added to a crashed one in other words is skipped too" with scenarios {
  play(() => {
    process = skip_unit_7()
    say("top.log", "the spare robot\nlogging to arm.log\nFAILED")
    say("top.log", "unit 9\nPASSED")
    expect lines_of(output(process, 0), "top.log") == ["unit 9", "PASSED"]
  })
}

test "--next skips the last of several runs in the top log, if that's under way" with scenarios {
  play(() => {
    say("top.log", "unit 5\nPASSED\nunit 6")
    process = skip_unit_7()
    say("top.log", "FAILED\nunit 8\nERROR: no power\nFAILED")
    expect trace_of(process).ends_with("Likely cause: top.log:8: ERROR: no power")
  })
}

test "a top log that can't be followed is refused after skipping, too" with scenarios {
  play(() => {
    process = skip_unit_7()
    say("/secret.log", "PASSED")
    scene.act(() => io.remove("/run/top.log"))
    link("top.log", "/secret.log")
    expect output(process, 2) == "· skipping the run that's under way, to follow the next"
  })
}

test "--idle waits while the skipped run writes, and then gives up with none of it" with scenarios {
  play(() => {
    process = skip_unit_7("--idle 10s")
    for name in ["arm.log", "top.log", "arm.log"] {
      expect process.wait_for_exit(8s) is none
      say(name, "homing")
    }

    expect output(process, 3) == """
      · skipping the run that's under way, to follow the next

      Gave up before the run had ended.
      """
  })
}

// ## Generated runs to skip

table SkippedEnd | lines: Str {
  dies           | ""
  passes         | "PASSED\n"
  fails          | "FAILED\n"
  cleans_up      | "FAILED\nERROR: can't clean up\nsee arm.log\n"
  is_wrapped     | "FAILED\nexit code 1\nsee arm.log\nFAILED\n"
}

type Move = (Script, Action, Haste)

data Skip {
  before: List<(Script, Action)>,  // the follower comes
  after: List<Move>,
  end: SkippedEnd,
  top: Reuse,
  next: List<Move>,
}

// Starts --next during unit 7, and then has unit 8 fail. The follower is stopped for these turns,
// which are counted from unit 8's start. Returns what unit 8 wrote below the top log, and all that
// was printed.
fn run_after_skipping(skip: Skip, stopped_at: Int, let_go_at: Int) -> (List<Text>, Text) {
  var robot = Robot {}, shown = ""
  play(() => {
    say("top.log", "unit 7")
    for (script, action) in skip.before.first_items(6) { robot.perform(script, action, 300ms) }

    process = start("--next")
    (after, next) = (skip.after.first_items(6), skip.next.first_items(8))
    for turn in -after.size - 1..=next.size {
      if turn == max(stopped_at, -after.size - 1) and turn < let_go_at { process.signal(:stop) }
      if turn == let_go_at { process.signal(:cont) }
      if turn == -1 {
        if skip.end is not :dies { append("top.log", skip.end.lines) }
        scenarios.wait(300ms)
      } else if turn == 0 {
        reuse(skip.top, "top.log", "unit 8\n")
        robot = Robot { unit: 8 }
        scenarios.wait(300ms)
      } else {
        (script, action, haste) = if turn < 0 {
          after[after.size + 1 + turn]
        } else {
          next[turn - 1]
        }

        robot.perform(script, action, haste.gap)
      }
    }

    append("top.log", "FAILED for unit 8\n")
    process.signal(:cont)
    shown = output(process, 1)
  })

  (robot.written.map(line => line.text), shown)
}

type StopTurn = Int where -8 <= it <= 9

test "however late --next looks, it shows all of the next top log, and nothing that it skipped" (
  skip: Skip,
  stopped_at: StopTurn,
  let_go_at: StopTurn,
) with scenarios {
  (_, shown) = run_after_skipping(skip, stopped_at, let_go_at)
  announcements = skip.next.first_items(8).filter_map(((script, action, _)) => {
    if action is :launch(_) and script is not :motor { "log: {script.name}.log" } else { none }
  })

  expect lines_of(shown, "top.log") == [copy "unit 8"] + announcements + ["FAILED for unit 8"]
  expect not shown.contains("unit 7")
}

test "given time to look, --next shows every line of the next run" (skip: Skip) with scenarios {
  next = skip.next.map(((script, action, _)) => (script, action, Haste.seen))
  (written, shown) = run_after_skipping(Skip { ..skip, next }, 0, 0)
  expect account_in(shown)
      .lines()
      .filter_map(row => row.cut_text(": ").1)
      .filter(text => text.contains(" line "))
    == written.map(text => text[..])
}
