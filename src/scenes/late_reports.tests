// Giving each reported attempt its own lines, for a follower that's behind.
import file_details
import random
import server/scenarios
import ../expected
import ../main { play }
import ../reporting_rig { ReportingRig, Ways }
import ../scene {
  Reuse, Turns, account_in, append, cause_after, exited, lines_of, now, open_files, output, pause,
  read_late, reuse, rewrite, say, since_long_ago, start, steps_above,
}

// ## Reported steps, read late

test "a finished run's steps are judged by their reports" with scenarios {
  play(() => {
    shown = read_late(exited, [
      ("calib.log", "reprojection error: 0.21 px\nsaved\n"),
      ("cam.log", "logging to calib.log\ncalib exited with 0\n"),
      ("arm.log", "homing\njoint 3 at 41, wanted 90\n"),
      ("top.log", "logging to cam.log\ncam exited with 0\nlogging to arm.log\n"),
      ("top.log", "arm.log exited with 4\nFAILED\n"),
    ])

    expect shown == """
      · this run is over (--next waits for another)
      ▶ top.log
      │ top.log: logging to cam.log
      │ ▶ cam.log
      │ │ cam.log: logging to calib.log
      │ │ ▶ calib.log
      │ │ │ calib.log: reprojection error: 0.21 px
      │ │ │ calib.log: saved
      │ │ cam.log: calib exited with 0
      │ │ ✔ calib.log passed
      │ top.log: cam exited with 0
      │ ✔ cam.log passed
      │ top.log: logging to arm.log
      │ ▶ arm.log
      │ │ arm.log: homing
      │ │ arm.log: joint 3 at 41, wanted 90
      │ top.log: arm.log exited with 4
      │ ✘ arm.log failed (exit 4)
      │ top.log: FAILED
      ✘ top.log failed

      Trace:
      ✘ top.log failed
      │      1  logging to cam.log
      │      2  cam exited with 0
      │ →    3  logging to arm.log
      │      4  arm.log exited with 4
      │ !    5  FAILED
      │ ✘ arm.log failed (exit 4)
      │ │      1  homing
      │ │      2  joint 3 at 41, wanted 90

      Likely cause: arm.log:2: joint 3 at 41, wanted 90
      """
  })
}

test "a report may be in any of the patterns, and overturns PASSED" with scenarios {
  play(() => {
    files = [
      ("cam.log", "focusing\nPASSED\n"),
      ("arm.log", "homing\nPASSED\n"),
      (
        "top.log",
        "log: cam.log\ncam exited with 0\nlog: arm.log\n08:00:07 rc=-11 from arm\nFAILED\n",
      ),
    ]

    shown = read_late(exited + ` -q --exited 'rc={code} from {step}'`, files)
    expect shown.contains("""
      │ ✔ cam.log passed
      │ ▶ arm.log
      │ ✔ arm.log passed
      │ ✘ arm.log failed (exit -11)
      ✘ top.log failed
      """)
    expect shown.ends_with("""
      │ ✘ arm.log failed (exit -11)
      │ │      1  homing
      │ │      2  PASSED

      Likely cause: arm.log failed (exit -11)
      """)
  })
}

test "a report that fits two logs ends neither" with scenarios {
  play(() => {
    shown = read_late(exited, [
      ("a/test.log", "ERROR: no torque\n"),
      ("b/test.log", "error: 1 frame dropped\n"),
      ("top.log", "log: a/test.log\nlog: b/test.log\ntest exited with 0\nb/test exited with 0\n"),
      ("top.log", "FAILED\n"),
    ])

    expect shown.contains("✔ b/test.log passed") and shown.contains("? a/test.log never finished")
    expect shown.ends_with("Likely cause: a/test.log:1: ERROR: no torque")
  })
}

test "attempts that were added to one log divide at a line like its first" with scenarios {
  retry = each("\nlog: flash.log", ", retrying", "")
  play(() => {
    shown = read_late(exited, [
      ("flash.log", "connecting\nERROR: no answer\nconnecting\nERROR: bad checksum\n"),
      ("top.log", "log: flash.log\nflash exited with 1{retry}\nflash exited with 2\nFAILED\n"),
    ])

    expect lines_of(shown, "flash.log") == ["connecting", "ERROR: no answer"]
    expect lines_of(shown, "flash.log #2") == ["connecting", "ERROR: bad checksum"]
    expect shown.contains("✘ flash.log failed (exit 1)")
    expect shown.ends_with("""
      │ ✘ flash.log #2 failed (exit 2)
      │ │      3  connecting
      │ │ !    4  ERROR: bad checksum

      Likely cause: flash.log #2:4: ERROR: bad checksum
      """)
  })
}

test "the last attempt on disk gets the last report" with scenarios {
  play(() => {
    shown = read_late(exited, [
      ("arm.log", "cycle 2\nERROR: stalled\n"),
      ("top.log", "log: arm.log\narm exited with 0\nlog: arm.log\narm exited with 1\nFAILED\n"),
    ])

    expect lines_of(shown, "arm.log #2") == ["cycle 2", "ERROR: stalled"]
    expect shown.contains("✔ arm.log passed")
    expect shown.ends_with("Likely cause: arm.log #2:2: ERROR: stalled")
  })
}

test "a log that was announced once goes by its last report" with scenarios {
  code = each(0, 2)
  play(() => {
    shown = read_late(exited, [
      ("flash.log", "error: 1 block resent\n"),
      ("top.log", "log: flash.log\nflash exited with 1\nflash exited with 1\n"),
      ("top.log", "flash exited with {code}\nFAILED\n"),
    ])

    expect lines_of(shown, "flash.log #3") == ["error: 1 block resent"]
    expect shown.ends_with(if code == 0 { "top.log:5: FAILED" } else { "1 block resent" })
  })
}

test "a log that two steps report has its last attempt under the later one" with scenarios {
  (how, gap, end_line) = (each(Reuse.all), each(0s, 1s), each("", "PASSED\n"))
  play(() => {
    for (step, code) in [("arm", 0), ("gripper", 1)] {
      append("top.log", "log: {step}.log\n")
      append("{step}.log", "log: power.log\n")
      scenarios.wait(gap)
      reuse(if code == 0 { :appending } else { how }, "power.log", "measuring\n{step} rail\n")
      scenarios.wait(gap)
      append("{step}.log", "power exited with {code}\n{if code == 0 { end_line } else { "" }}")
      append("top.log", "{step} exited with {code}\n")
    }

    shown = read_late(exited, [("top.log", "FAILED\n")])
    expect lines_of(shown, "power.log #2") == ["measuring", "gripper rail"]
    expect lines_of(shown, "power.log").size == if how is :appending { 2 } else { 0 }
    expect shown.contains("│ ✘ gripper.log failed (exit 1)\n│ │ →    1  log: power.log")
    expect shown.ends_with(": gripper rail")
  })
}

test "a step's report dates its end, for a helper that has only end lines" with scenarios {
  play(() => {
    say("top.log", "log: arm.log")
    say("arm.log", "log: power.log")
    say("power.log", "PASSED")
    say("top.log", "arm exited with 0\nlog: gripper.log")
    say("gripper.log", "log: power.log")
    rewrite("power.log", "ERROR: 3 V\nFAILED\n")
    expect read_late(exited, [("top.log", "gripper exited with 1\nFAILED\n")])
      .ends_with(":1: ERROR: 3 V")
  })
}

test "a helper's log goes to the last of the reported attempts that announce it" with scenarios {
  play(() => {
    shown = read_late(exited, [
      ("arm.log", "homing\nlog: elbow.log\nhoming\nlog: elbow.log\n"),
      ("elbow.log", "ERROR: stalled\nFAILED\n"),
      ("top.log", "log: arm.log\narm exited with 1\nlog: arm.log\narm exited with 1\nFAILED\n"),
    ])

    expect shown.ends_with("Likely cause: elbow.log:1: ERROR: stalled")
  })
}

test "a retry that comes between two looks gets just its own lines" with scenarios {
  (how, second) = (each(Reuse.all), each("try 2\nstalled", "try 1\nslow"))
  play(() => {
    process = start(exited)
    say("top.log", "log: a.log")
    say("a.log", "try 1\nslow")
    process.signal(:stop)
    say("top.log", "a exited with 1\nlog: a.log")
    reuse(how, "a.log", "{second}\n")
    process.signal(:cont)
    pause()
    _ = cause_after(process, "a exited with 2")
    expect lines_of(process.stdout(), "a.log") == ["try 1", "slow"]
    expect lines_of(process.stdout(), "a.log #2").join("\n") == second
    expect process.stdout().contains("a exited with 1\n│ ✘ a.log failed (exit 1)\n")
    expect not process.stdout().contains("replaced")
  })
}

test "a helper that has only just begun doesn't get the lines of its parent's retry"
    with scenarios {
  (how, gap) = (each(Reuse.all), each(0s, 1s))
  play(() => {
    process = start(exited)
    say("top.log", "log: a.log")
    say("a.log", "try 1\nlog: b.log")
    append("b.log", "")
    pause()
    process.signal(:stop)
    append("top.log", "a exited with 1\nlog: a.log\n")
    scenarios.wait(gap)
    reuse(how, "a.log", "try 2\nlog: b.log\n")
    reuse(how, "b.log", "log: c.log\n")
    process.signal(:cont)
    pause()
    say("c.log", "stalled")
    say("b.log", "c exited with 3")
    say("a.log", "b exited with 2")
    expect cause_after(process, "a exited with 1") == "c.log:1: stalled"
  })
}

test "a reported retry that writes the very same bytes has its own lines" with scenarios {
  (announcement, is_held_up) = (each("", "\nlog: a.log"), each(false, true))
  play(() => {
    process = start(exited)
    say("top.log", "log: a.log")
    say("a.log", "homing\nstalled")
    if is_held_up { process.signal(:stop) }
    say("top.log", "a exited with 1{announcement}")
    rewrite("a.log", "homing\nstalled\n")
    pause()
    say("top.log", "a exited with 2")
    process.signal(:cont)
    pause()
    expect cause_after(process) == "a.log #2:2: stalled"
    expect lines_of(process.stdout(), "a.log #2") == ["homing", "stalled"]
  })
}

test "the same bytes in the tick of the last read are a retry's, but a later touch isn't"
    with scenarios {
  gap = each(0s, 1s)
  play(() => {
    process = start(exited)
    say("top.log", "log: a.log")
    append("a.log", "stalled\n")
    while not process.stdout().contains("stalled") { scenarios.wait(1ms) }
    scenarios.wait(gap)

    // This is all that such a retry leaves to see.
    time = now()
    scene.act(() => file_details.set_times("/run/a.log", modified: time, accessed: time))
    say("top.log", "a exited with 1\nlog: a.log")
    cause = cause_after(process, "a exited with 2")
    expect cause == if gap == 0s { "a.log #2:1: stalled" } else { "a.log #2 failed (exit 2)" }
  })
}

test "lines from after a report are the next step's, though it wrote the same start again"
    with scenarios {
  play(() => {
    process = start(exited)
    say("top.log", "log: arm.log")
    say("arm.log", "log: power.log")
    say("power.log", "measuring")
    process.signal(:stop)
    say("arm.log", "power exited with 0")
    say("top.log", "arm exited with 0\nlog: gripper.log")
    say("gripper.log", "log: power.log")
    rewrite("power.log", "measuring\n3 V\n")
    say("gripper.log", "power exited with 1")
    process.signal(:cont)
    expect cause_after(process, "gripper exited with 1") == "power.log #2:2: 3 V"
  })
}

test "a log that the next attempt is still emptying doesn't get the last one's report"
    with scenarios {
  play(() => {
    process = start(exited)
    say("top.log", "log: arm.log")
    say("arm.log", "log: power.log")
    say("power.log", "measuring")
    process.signal(:stop)
    say("arm.log", "power exited with 0")
    say("top.log", "arm exited with 0\nlog: power.log")
    scene.empty_slowly("power.log", process)
    say("power.log", "3 V")
    expect cause_after(process, "power exited with 1") == "power.log #2:1: 3 V"
  })
}

test "a retry that nobody announces doesn't get the report from before it" with scenarios {
  play(() => {
    process = start(exited)
    say("top.log", "log: a.log")
    say("a.log", "first")
    process.signal(:stop)
    say("top.log", "a exited with 1")
    rewrite("a.log", "second\n")
    process.signal(:cont)
    pause()
    expect cause_after(process, "a exited with 2") == "a.log #2:1: second"
    expect process.stdout().contains("✘ a.log failed (exit 1)\n│ ▶ a.log #2")
  })
}

test "a reported step's late lines give way to another step's attempt at its log" with scenarios {
  play(() => {
    process = start("{exited} --grace 10s")
    say("top.log", "log: power.log")
    say("power.log", "measuring")
    say("top.log", "power exited with 0\nlog: arm.log")
    say("power.log", "switching off")
    say("arm.log", "log: power.log")
    say("power.log", "measuring\n3 V")
    say("arm.log", "power exited with 1")
    expect cause_after(process, "arm exited with 1") == "power.log #2:4: 3 V"
  })
}

test "a retry that has yet to be reported keeps its lines, though its parent has written since"
    with scenarios {
  play(() => {
    process = start(exited)
    process.signal(:stop)
    for number in [1, 2] {
      say("top.log", "log: a.log")
      say("a.log", "homing\ntry {number}\nPASSED")
      say("top.log", if number == 1 { "a exited with 1" } else { "done" })
    }

    process.signal(:cont)
    pause()
    expect lines_of(process.stdout(), "a.log #2") == ["homing", "try 2", "PASSED"]
  })
}

test "joined late, a helper that hangs isn't ended by an earlier step's report" with scenarios {
  play(() => {
    say("top.log", "logging to arm.log")
    say("arm.log", "logging to power.log")
    say("power.log", "power on\n24 V, ok")
    say("arm.log", "power exited with 0\nPASSED")
    say("top.log", "logging to cam.log")
    say("cam.log", "logging to power.log")
    say("power.log", "power on\nERROR: short")
    shown = output(start("--idle 1s {exited}"), 3)
    expect steps_above(shown, "power.log", "24 V, ok").map(step => step[..7]) == ["arm.log"]
    expect steps_above(shown, "power.log", "ERROR: short") == ["cam.log"]
    expect shown.ends_with("""
      │ ? cam.log never finished
      │ │ →    1  logging to power.log
      │ │ ? power.log #2 never finished
      │ │ │      3  power on
      │ │ │ !    4  ERROR: short

      Stopped at: power.log #2:4: ERROR: short
      """)
  })
}

test "a step's report doesn't end the attempt that a step below it has announced since"
    with scenarios {
  (how, next_line) = (each(Reuse.all), each("waiting", "power exited with 1"))
  play(() => {
    process = start(exited)
    say("top.log", "logging to cam.log")
    say("cam.log", "starting")
    say("top.log", "logging to power.log")
    say("power.log", "08:00 power on")
    process.signal(:stop)
    say("top.log", "power exited with 0")
    say("cam.log", "logging to power.log")
    reuse(how, "power.log", "08:01 power on\nERROR: short\n")
    say("cam.log", next_line)
    process.signal(:cont)
    pause()
    expect cause_after(process).ends_with(": ERROR: short")
    expect lines_of(process.stdout(), "power.log #2") == ["08:01 power on", "ERROR: short"]
  })
}

test "a finished run is traced to a reported step that never wrote its log" with scenarios {
  play(() => {
    files = [("run.log", "logging to flash.log\nflash exited with 127\nFAILED\n")]

    expect read_late("-q {exited}", files) == """
      · this run is over (--next waits for another)
      ▶ run.log
      │ · flash.log doesn't exist yet
      │ ✘ flash.log failed (exit 127)
      ✘ run.log failed

      Trace:
      ✘ run.log failed
      │ →    1  logging to flash.log
      │      2  flash exited with 127
      │ !    3  FAILED
      │ ✘ flash.log failed (exit 127)

      Likely cause: flash.log failed (exit 127)
      """
  })
}

// ## Generated runs with reports

// In a tie, several writes have the same file time.
type Lateness = on_time | held_up | held_up_in_ties | afterward

// Returns the rig, and all that the follower printed.
fn run_reported(seed: u64, ways: Ways, lateness: Lateness) -> (ReportingRig, Text) {
  var played: (ReportingRig, Text)? = none
  play(() => {
    var dice = random.new(~seed)
    options = "{exited} {since_long_ago}"
    process = start(options)
    open_before = open_files()
    if lateness is :afterward { process.signal(:kill) }

    rig = reporting_rig.play_run(seed, ways, () => {
      if lateness is :held_up | :held_up_in_ties and dice.below(4) == 0 {
        process.signal(if dice.below(2) == 0 { :stop } else { :cont })
      }

      scenarios.wait(match lateness {
        :on_time => 300ms
        :held_up => [11ms, 17ms][dice.below(2)]  // File times tick every 10 ms.
        :held_up_in_ties | :afterward => [0ms, 1ms, 7ms][dice.below(3)]
      })

      // The top log is open twice, and the rig is never more than three steps deep.
      if lateness is :on_time { expect open_files() <= open_before + 2 + 3 }
    })

    process.signal(:cont)
    played = (rig, output(if lateness is :afterward { start(options) } else { process }, 1))
  })

  played else panic("the run was played")
}

// Returns the lines that were shown under each label but the top log's, and how it ended at the
// last.
fn attempts_shown(shown: Str) -> Map<Text, (List<Text>, Text)> {
  var found = Map<Text, (List<Text>, Text)>()
  for row in account_in(shown).replace("│ ", "").lines() {
    if row.cut_text(": ") is (label, some(text)) {
      found.get_or_insert(label, ([], "")).0.push(text)
    } else if row.strip_prefix("✔ ") is some(rest) {
      found.get_or_insert(rest.trim_suffix(" passed"), ([], "")).1 = "passed"
    } else if row.strip_prefix("✘ ")?.cut_text(" failed") is some((label, some(status))) {
      found.get_or_insert(label, ([], "")).1 = "failed{status}"
    }
  }

  _ = found.swap_remove("top.log")
  found
}

// Whether each attempt can still be read, along with the lines that lead to it.
fn kept_attempts(rig: ReportingRig, lateness: Lateness) -> List<Bool> {
  var kept: List<Bool> = [true]
  for each in rig.tries[1..] {
    kept.push(lateness is :on_time or (kept[each.parent else 0] and not each.is_overwritten))
  }

  kept
}

test "each reported attempt has its own lines and status, if they can still be read" (
  seed: u64,
  ways: Ways,
) with scenarios {
  lateness = each(Lateness.on_time, Lateness.held_up, Lateness.afterward)

  // Until its report is written, a swapped role can't be told from a circular mention.
  swaps_roles = ways.swaps_roles and lateness is not :held_up
  expect_own_lines(seed, Ways { ..ways, swaps_roles }, lateness)
}

test "a log that's written over while it's read ahead is read ahead again" with scenarios {
  ways = Ways { how: :truncating, shares_paths: true, has_end_lines: true, swaps_roles: false }
  expect_own_lines(12247506952784891793, ways, :held_up)
}

fn expect_own_lines(seed: u64, ways: Ways, lateness: Lateness) {
  (rig, shown) = run_reported(seed, ways, lateness)
  (attempts, kept) = (attempts_shown(shown).values(), kept_attempts(rig, lateness))
  var in_doubt = Set<Size>()
  for at in 1..rig.tries.size {
    // If an earlier attempt's report was written over unread, that attempt may still seem to run.
    may_follow_a_lost_report = lateness is :held_up
      and rig.tries[..at].any(
        earlier => earlier.log == rig.tries[at].log
          and rig.tries[earlier.parent else 0].is_overwritten
      )

    if may_follow_a_lost_report or in_doubt.has(rig.tries[at].parent else 0) {
      in_doubt.add(at)
    } else if kept[at] {
      expect attempts.has((rig.tries[at].lines, rig.tries[at].result()))
    }
  }

  if in_doubt.is_empty() and (not ways.shares_paths or kept.all(is_kept => is_kept)) {
    expect shown.ends_with(rig.cause())
  }
}

test "even in ties, no reported line is lost or repeated, and no step that passed is blamed" (
  seed: u64,
  ways: Ways,
) with scenarios {
  expect_nothing_lost_in_ties(seed, Ways { ..ways, shares_paths: false })
}

test "a retry may announce more while its last attempt's branch is being read" with scenarios {
  ways = Ways { how: :appending, shares_paths: false, has_end_lines: true, swaps_roles: false }
  expect_nothing_lost_in_ties(7807, ways)
}

fn expect_nothing_lost_in_ties(seed: u64, ways: Ways) {
  (rig, shown) = run_reported(seed, ways, :held_up_in_ties)
  texts = attempts_shown(shown).values().flat_map(attempt => copy attempt.0)
  kept = kept_attempts(rig, :held_up_in_ties)
  for at in 1..rig.tries.size {
    lines = rig.tries[at].lines
    own = texts.filter(text => lines.has(text))
    expect if kept[at] { own.sorted() == lines.sorted() } else { own.size <= lines.size }
  }

  logs = expected.summary_of(shown).cut(':').0
  expect logs == rig.chain().map(at => "{rig.tries[at].log}.log").join(" ")
}

// ## Generated runs that hang
//
// Steps use one helper in turn. It's reported each time but the last, when it hangs.

data Use { is_nested: Bool, has_failed: Bool, has_end_line: Bool, is_reported: Bool }

// Side by side, all of the steps are running before any uses the helper.
type Order = in_turn | side_by_side | side_by_side_reversed

data Bench { order: Order, has_top_gone_on: Bool, has_step_gone_on: Bool }

fn Use.begin(self, index: Int) -> List<(Text, Text)> {
  var lines: List<(Text, Text)> = [
    ("top", "logging to step{index}.log"),
    ("step{index}", "starting"),
  ]
  if @is_nested {
    lines.extend([("step{index}", "logging to sub{index}.log"), ("sub{index}", "starting")])
  }

  lines
}

// Returns each line in order, after the name of its log.
fn Bench.lines(self, uses: [Use]) -> List<(Text, Text)> {
  var lines = List<(Text, Text)>()
  for index in 0..uses.size {
    at = if @order is :side_by_side_reversed { uses.size - 1 - index } else { index }
    if @order is not :in_turn { lines.extend(uses[at].begin(at)) }
  }

  for index, use in uses {
    if @order is :in_turn { lines.extend(use.begin(index)) }
    step = if use.is_nested { "sub{index}" } else { "step{index}" }
    lines.extend([(step, "logging to power.log"), ("power", "08:0{index} power on")])
    if index == uses.size - 1 {
      lines.push(("power", "ERROR: short"))
      if @has_step_gone_on { lines.push((step, "waiting")) }
      break
    }

    lines.extend([("power", "use {index}"), (step, "power exited with {Int(use.has_failed)}")])
    if use.has_end_line { lines.push(("step{index}", "PASSED")) }
    if use.is_reported { lines.push(("top", "step{index} exited with 0")) }
  }

  if @has_top_gone_on { lines.push(("top", "waiting")) }

  lines
}

// The follower is away from one line until the helper has hung, or else it only comes then.
type Absence = from(line: Turns) | all_along

test "a report never ends a later attempt, however long the follower is away" (
  drawn: List<Use>,
  last: Use,
  bench: Bench,
  how: Reuse,
  absence: Absence,
) with scenarios {
  uses = drawn.first_items(3) + [last]
  play(() => {
    options = "--idle 1m {exited}"
    append("top.log", "")
    var process = start(options)
    if absence is :all_along { process.signal(:kill) }

    var is_used = false
    for index, (name, text) in bench.lines(uses) {
      if absence is :from(line) and line == index { process.signal(:stop) }
      reuse(
        if text.ends_with("power on") and is_used { how } else { :appending },
        "{name}.log",
        "{text}\n",
      )
      is_used = is_used or name == "power"
      pause()
    }

    if absence is :all_along { process = start(options) } else { process.signal(:cont) }
    scenarios.wait(30s)
    attempts = attempts_shown(output(process, 3)).values()

    // Steps that the follower has yet to hear of are read in the order that they were announced. It
    // then takes a time or a repeated first line to know that the last attempt is a later one.
    is_away_at_first =
      not (absence is :from(line) and line >= uses.flat_map(use => use.begin(0)).size)
    if bench.order is :side_by_side_reversed and is_away_at_first {
      is_known = how is :appending or not bench.has_step_gone_on
      expect not is_known
        or attempts.any(((lines, result)) => lines.has("ERROR: short") and result == "")
      return
    }

    expect attempts.has((["08:0{uses.size - 1} power on", "ERROR: short"], ""))
    for index, use in uses[..uses.size - 1] {
      result = if use.has_failed { "failed (exit 1)" } else { "passed" }
      expect how is not :appending
        or attempts.has((["08:0{index} power on", "use {index}"], result))
    }
  })
}
