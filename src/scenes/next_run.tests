// Keeping the next run in the same folder out of the one that's followed.
import file_details
import server/scenarios { HostProcess }
import ../main { play }
import ../robot { Action, Robot, Script }
import ../scene {
  Haste, Reuse, account_in, append, lines_of, now, output, pause, reuse, rewrite, say, start,
  trace_in, trace_of,
}

// ## The next run in the same folder

fn start_unit_7() -> HostProcess {
  process = start()
  say("top.log", "unit 7\nlogging to flash.log")
  say("flash.log", "flashing unit 7\nERROR: no bootloader")
  process
}

test "the next run stays out of the one that's followed" with scenarios {
  (top_reuse, flash_reuse, gap) = (each(Reuse.all), each(Reuse.all), each(0ms, 100ms))
  play(() => {
    process = start_unit_7()
    append("top.log", "FAILED\n")

    // An end line that's emptied away at once is lost.
    scenarios.wait(if top_reuse is :truncating { 100ms } else { gap })
    reuse(top_reuse, "top.log", "unit 8\nlogging to flash.log\n")
    scenarios.wait(gap)
    reuse(flash_reuse, "flash.log", "flashing unit 8\nPASSED\n")
    scenarios.wait(gap)
    append("top.log", "PASSED\n")
    expect not output(process, 1).contains("unit 8")
    expect trace_of(process) == """
      ✘ top.log failed
      │      1  unit 7
      │ →    2  logging to flash.log
      │ !    3  FAILED
      │ ? flash.log never finished
      │ │      1  flashing unit 7
      │ │ !    2  ERROR: no bootloader

      Likely cause: flash.log:2: ERROR: no bootloader
      """
  })
}

test "a log that the next run is still emptying isn't a retry" with scenarios {
  how = each(Reuse.all)
  play(() => {
    process = start("--grace 1m")
    say("top.log", "unit 7\nlogging to arm.log")
    say("arm.log", "logging to elbow.log")
    say("elbow.log", "ERROR: encoder stalled")
    say("arm.log", "FAILED")
    say("top.log", "FAILED")
    process.signal(:stop)
    reuse(how, "top.log", "unit 8\nlogging to arm.log\n")
    scene.empty_slowly("arm.log", process)
    expect trace_of(process).ends_with("Likely cause: elbow.log:1: ERROR: encoder stalled")
    expect not process.stdout().contains("#2")
  })
}

test "a finished run that was just opened isn't mixed with the next" with scenarios {
  play(() => {
    say("top.log", "logging to flash.log\nlogging to flash.log")
    say("flash.log", "ERROR: old\nFAILED")
    say("top.log", "FAILED")
    process = start()
    rewrite("top.log", "logging to flash.log\n")
    rewrite("flash.log", "ERROR: new\nFAILED\n")
    expect trace_of(process).ends_with("Likely cause: flash.log:1: ERROR: old")
    expect not process.stdout().contains("#2")
  })
}

test "a run's last lines count, even if the next run begins before they're read" with scenarios {
  (how, is_new_log) = (each(Reuse.replacing, Reuse.appending), each(true, false))
  play(() => {
    process = start_unit_7()
    say("top.log", "logging to arm.log")
    if not is_new_log { append("arm.log", "") }
    pause()
    append("arm.log", "ERROR: stalled\nFAILED\n")
    append("top.log", "FAILED\n")
    reuse(how, "top.log", "unit 8\nlogging to flash.log\n")
    append("flash.log", "flashing unit 8\n")
    expect not output(process, 1).contains("unit 8")
    expect trace_of(process).ends_with("Likely cause: arm.log:1: ERROR: stalled")
  })
}

test "late lines count until the top log begins again, and no longer" with scenarios {
  how = each(Reuse.all)
  play(() => {
    process = start("--grace 1m")
    say("top.log", "unit 7\nlogging to flash.log\nFAILED")
    say("top.log", "cleaning up\nFAILED")
    scene.act(() => file_details.set_times("/run/top.log", now(), now()))
    pause()
    say("flash.log", "late")
    reuse(how, "top.log", "unit 8\n")
    append("flash.log", "too late\n")
    expect process.wait_for_exit(1s) == 1
    expect lines_of(process.stdout(), "flash.log") == ["late"]
  })
}

test "a log that the next run is the first to write is still never written" with scenarios {
  play(() => {
    process = start()
    say("top.log", "logging to flash.log\nFAILED")
    rewrite("top.log", "logging to flash.log\n")
    append("flash.log", "FAILED\n")
    expect trace_of(process).contains("never written: flash.log")
  })
}

test "--next stops at the run after the next" with scenarios {
  play(() => {
    say("top.log", "unit 6\nFAILED")
    process = start("--next")
    say("top.log", "unit 7\nlogging to flash.log")
    say("flash.log", "seven")
    say("top.log", "FAILED\nunit 8")
    say("flash.log", "eight")
    expect lines_of(output(process, 1), "flash.log") == ["seven"]
  })
}

// ## The next run, before this one's end line was seen

test "a run whose top log is taken by the next has no verdict, and is traced" with scenarios {
  (how, is_held_up) = (each(Reuse.truncating, Reuse.replacing), each(false, true))
  play(() => {
    process = start_unit_7()
    if is_held_up { process.signal(:stop) }
    for name in ["top.log", "flash.log"] { reuse(how, name, "") }
    say("top.log", "unit 8\nlogging to flash.log")
    say("flash.log", "flashing unit 8\nPASSED")
    say("top.log", "PASSED")
    process.signal(:cont)
    shown = output(process, 3)
    expect shown.contains("· top.log was emptied or replaced before its end line was seen")
    expect not shown.contains("unit 8") and not shown.contains("#2")
    expect shown.ends_with("Stopped at: flash.log:2: ERROR: no bootloader")
  })
}

test "a next run that begins in the very same words doesn't give the verdict" with scenarios {
  play(() => {
    process = start_unit_7()
    rewrite("top.log", "unit 7\nlogging to flash.log\n")
    pause()
    say("top.log", "PASSED")
    expect output(process, 3).ends_with("Stopped at: flash.log:2: ERROR: no bootloader")
  })
}

test "an empty top log may be emptied or replaced by the run that's followed" with scenarios {
  how = each(Reuse.truncating, Reuse.replacing)
  play(() => {
    append("top.log", "")
    process = start()
    reuse(how, "top.log", "")
    pause()
    say("top.log", "unit 8\nPASSED")
    expect lines_of(output(process, 0), "top.log") == ["unit 8", "PASSED"]
  })
}

// ## Generated next runs

data NextRun { top: Reuse, is_at_once: Bool, clears: Script?, moves: List<(Script, Action, Haste)> }

// Follows a run that fails. Returns the rows of its account in any order, and its trace.
fn run_before(moves: [(Script, Action)], next: NextRun?) -> (List<Text>, Text) {
  var rows = List<Text>(), trace_text = ""
  play(() => {
    var robot = Robot {}
    process = start("--grace 1m")
    say("top.log", "unit 7")
    for (script, action) in moves { robot.perform(script, action, Haste.seen.gap) }

    append("top.log", "FAILED\n")
    if next is some(run) {
      if run.top is :truncating or not run.is_at_once { pause() }
      reuse(run.top, "top.log", "unit 8\n")
      if run.clears is some(script) { scene.empty_slowly("{script.name}.log", process) }
      robot.running = Set()
      for (script, action, haste) in run.moves { robot.perform(script, action, haste.gap) }
    }

    scenarios.wait(1m)
    rows = output(process, 1).lines().map(row => copy row).sorted()
    trace_text = trace_of(process)
  })

  (rows, trace_text)
}

test "whatever the next run does, the account and the trace are as they'd be without it" (
  moves: List<(Script, Action)>,
  next: NextRun,
) with scenarios {
  first = moves.first_items(12)
  expect run_before(first, next) == run_before(first, none)
}

data Takeover {
  is_replaced: Bool,
  is_held_up: Bool,
  empties_first: Script?,  // before the top log
  moves: List<(Script, Action, Haste)>,
}

// Follows a run that dies with no end line. Returns the lines that were shown of the logs, in any
// order, and the last row.
fn run_that_dies(moves: [(Script, Action)], next: Takeover?) -> (List<Text>, Text) {
  var shown = ""
  play(() => {
    var robot = Robot {}
    process = start("--idle 1m")
    say("top.log", "unit 7")
    for (script, action) in moves { robot.perform(script, action, Haste.seen.gap) }

    if next is some(run) {
      if run.is_held_up { process.signal(:stop) }
      if run.empties_first is some(script) and robot.attempts.has(script) {
        rewrite("{script.name}.log", "")
        pause()
      }

      reuse(if run.is_replaced { :replacing } else { :truncating }, "top.log", "unit 8\n")
      robot.running = Set()
      for (script, action, haste) in run.moves { robot.perform(script, action, haste.gap) }

      append("top.log", "PASSED\n")
      process.signal(:cont)
    }

    scenarios.wait(1m)
    shown = output(process, 3)
  })

  rows = account_in(shown).lines().filter(row => row.contains(": ")).map(row => copy row)
  (rows.sorted(), trace_in(shown).cut_last('\n').1 else "")
}

test "a run that dies is told as if it were given up on, whatever takes its top log" (
  moves: List<(Script, Action)>,
  next: Takeover,
) with scenarios {
  first = moves.first_items(12)
  expect run_that_dies(first, next) == run_that_dies(first, none)
}
