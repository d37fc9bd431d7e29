// Quoting the place that a failure's cause points to.
import file_details
import system
import server/scenarios
import ../main { play }
import ../scene {
  Reuse, append, exited, link, output, pause, read_late, reuse, rewrite, rig_output, say, start,
  start_rig, waiting,
}

const torque = "joint,newton metres\nbase,31\nshoulder,40\nelbow,95\nwrist,12\nfinger,3\nthumb,4\n"

test "the cause's place is quoted between the trace and the cause" with scenarios {
  play(() => {
    shown = read_late("", [
      ("torque.csv", torque),
      ("arm.log", "measuring\nERROR: over the limit at torque.csv:4\nFAILED\n"),
      ("run.log", "logging to arm.log\nFAILED\n"),
    ])

    expect shown == """
      · this run is over (--next waits for another)
      ▶ run.log
      │ run.log: logging to arm.log
      │ ▶ arm.log
      │ │ arm.log: measuring
      │ │ arm.log: ERROR: over the limit at torque.csv:4
      │ │ arm.log: FAILED
      │ ✘ arm.log failed
      │ run.log: FAILED
      ✘ run.log failed

      Trace:
      ✘ run.log failed
      │ →    1  logging to arm.log
      │ !    2  FAILED
      │ ✘ arm.log failed
      │ │      1  measuring
      │ │ !    2  ERROR: over the limit at torque.csv:4
      │ │      3  FAILED

      From torque.csv:
      │      2  base,31
      │      3  shoulder,40
      │ →    4  elbow,95
      │      5  wrist,12
      │      6  finger,3

      Likely cause: arm.log:2: ERROR: over the limit at torque.csv:4
      """
  })
}

test "a place starts at its log's folder, and its column is ignored" with scenarios {
  play(() => {
    shown = read_late("-q", [
      ("conf/arm.yaml", "name: spare\nspeed: 1\n"),
      ("arm/conf/arm.yaml", "name: left\nspeed: fast\n  ramp: 2\nreach: 90\nhome: 0\n"),
      ("arm/arm.log", "conf/arm.yaml:2:8: error: bad value\nFAILED\n"),
      ("run.log", "logging to arm/arm.log\nFAILED\n"),
    ])

    expect shown == """
      · this run is over (--next waits for another)
      ▶ run.log
      │ ▶ arm/arm.log
      │ ✘ arm/arm.log failed
      ✘ run.log failed

      Trace:
      ✘ run.log failed
      │ →    1  logging to arm/arm.log
      │ !    2  FAILED
      │ ✘ arm/arm.log failed
      │ │ !    1  conf/arm.yaml:2:8: error: bad value
      │ │      2  FAILED

      From conf/arm.yaml:
      │      1  name: left
      │ →    2  speed: fast
      │      3    ramp: 2
      │      4  reach: 90

      Likely cause: arm/arm.log:1: conf/arm.yaml:2:8: error: bad value
      """
  })
}

test "only the first place that can be quoted is shown" with scenarios {
  play(() => {
    shown = read_late("-q", [
      ("torque.csv", torque),
      ("limits", "base 50\nshoulder 50\nwrist 20\nelbow 60"),
      ("arm.log", "08:00:01 ERROR: robot:8080 refused torque.csv:8 and torque.csv:0 "),
      ("arm.log", "by its rule (limits:4), as for torque.csv:4\nFAILED\n"),
      ("run.log", "logging to arm.log\nFAILED\n"),
    ])

    expect shown == """
      · this run is over (--next waits for another)
      ▶ run.log
      │ ▶ arm.log
      │ ✘ arm.log failed
      ✘ run.log failed

      Trace:
      ✘ run.log failed
      │ →    1  logging to arm.log
      │ !    2  FAILED
      │ ✘ arm.log failed
      │ │ !    1  08:00:01 ERROR: robot:8080 refused torque.csv:8 and torque.csv:0 by its rule (limits:4), as for torque.csv:4
      │ │      2  FAILED

      From limits:
      │      2  shoulder 50
      │      3  wrist 20
      │ →    4  elbow 60

      Likely cause: arm.log:1: 08:00:01 ERROR: robot:8080 refused torque.csv:8 and torque.csv:0 by its rule (limits:4), as for torque.csv:4
      """
  })
}

test "a place starts at --base, and nothing in its file is followed" with scenarios {
  play(() => {
    shown = read_late("-q --base /run/work", [
      ("work/other.log", "ERROR: not part of this run\nFAILED\n"),
      ("work/arm/plan.txt", "not this one\n"),
      ("work/plan.txt", "logging to other.log\n\u{1b}[31mERROR: no such move\u{1b}[0m\nPASSED\n"),
      ("work/arm/arm.log", "ERROR: can't follow \"./plan.txt:1\".\nFAILED\n"),
      ("run.log", "logging to arm/arm.log\nFAILED\n"),
    ])

    expect shown == """
      · this run is over (--next waits for another)
      ▶ run.log
      │ ▶ work/arm/arm.log
      │ ✘ work/arm/arm.log failed
      ✘ run.log failed

      Trace:
      ✘ run.log failed
      │ →    1  logging to arm/arm.log
      │ !    2  FAILED
      │ ✘ work/arm/arm.log failed
      │ │ !    1  ERROR: can't follow "./plan.txt:1".
      │ │      2  FAILED

      From ./plan.txt:
      │ →    1  logging to other.log
      │      2  ERROR: no such move
      │      3  PASSED

      Likely cause: work/arm/arm.log:1: ERROR: can't follow "./plan.txt:1".
      """
  })
}

test "a place in any other line isn't quoted" with scenarios {
  play(() => {
    shown = read_late("-q", [
      ("torque.csv", torque),
      ("arm.log", "read torque.csv:1\nERROR: stalled, and torque.csv has no line for it\n"),
      ("arm.log", "ERROR: over the limit at torque.csv:4\nFAILED\n"),
      ("run.log", "logging to arm.log\nFAILED at torque.csv:2\n"),
    ])

    expect shown == """
      · this run is over (--next waits for another)
      ▶ run.log
      │ ▶ arm.log
      │ ✘ arm.log failed
      ✘ run.log failed

      Trace:
      ✘ run.log failed
      │ →    1  logging to arm.log
      │ !    2  FAILED at torque.csv:2
      │ ✘ arm.log failed
      │ │      1  read torque.csv:1
      │ │ !    2  ERROR: stalled, and torque.csv has no line for it
      │ │      3  ERROR: over the limit at torque.csv:4
      │ │      4  FAILED

      Likely cause: arm.log:2: ERROR: stalled, and torque.csv has no line for it
      """
  })
}

test "the place that a run stopped at is quoted" with scenarios {
  play(() => {
    files = [
      ("moves.txt", "home\nreach 90\ngrip\n"),
      ("arm.log", "running moves.txt:1\nrunning moves.txt:3\n"),
      ("run.log", "logging to arm.log\n"),
    ]

    shown = read_late("-q --idle 1s", files, exit_code: 3)

    expect shown == """
      ▶ run.log
      │ ▶ arm.log
      ? run.log never finished
      │ ? arm.log never finished

      Gave up before the run had ended.
      Trace:
      ? run.log never finished
      │ →    1  logging to arm.log
      │ ? arm.log never finished
      │ │      1  running moves.txt:1
      │ │      2  running moves.txt:3

      From moves.txt:
      │      1  home
      │      2  reach 90
      │ →    3  grip

      Stopped at: arm.log:2: running moves.txt:3
      """
  })
}

test "a reported step's last line has its place quoted" with scenarios {
  play(() => {
    shown = read_late("-q {exited}", [
      ("torque.csv", torque),
      ("flash.log", "ERROR: no answer, says torque.csv:1\n"),
      ("arm.log", "homing\nchecking [torque.csv:7]\n"),
      (
        "run.log",
        "logging to flash.log\nflash exited with 0\nlogging to arm.log\narm exited with 4\nFAILED\n",
      ),
    ])

    expect shown == """
      · this run is over (--next waits for another)
      ▶ run.log
      │ ▶ flash.log
      │ ✔ flash.log passed
      │ ▶ arm.log
      │ ✘ arm.log failed (exit 4)
      ✘ run.log failed

      Trace:
      ✘ run.log failed
      │      1  logging to flash.log
      │      2  flash exited with 0
      │ →    3  logging to arm.log
      │      4  arm exited with 4
      │ !    5  FAILED
      │ ✘ arm.log failed (exit 4)
      │ │      1  homing
      │ │      2  checking [torque.csv:7]

      From torque.csv:
      │      5  wrist,12
      │      6  finger,3
      │ →    7  thumb,4

      Likely cause: arm.log:2: checking [torque.csv:7]
      """
  })
}

// Returns what's printed between the trace and the cause.
fn quote_in(shown: Str) -> Text {
  (_, some(rest)) = shown.cut_text("\n\nFrom ") else return ""
  "From {rest.cut_text("\n\n").0}"
}

test "a place that can't be quoted is passed over with no notice" with scenarios {
  place = each("../key:1", "/key:1", "to_key:1", "up/key:1", "sub:1", "loop:1", "empty:1", "a/b:1")
  play(() => {
    append("/key", "the password\n")
    append("sub/a", "")
    link("to_key", "../key")
    link("up", "/")
    link("loop", "loop")
    shown = read_late("-q", [("empty", ""), ("a", "x\n"), ("run.log", "FAILED {place}\n")])
    expect shown == """
      · this run is over (--next waits for another)
      ▶ run.log
      ✘ run.log failed

      Trace:
      ✘ run.log failed
      │ !    1  FAILED {place}

      Likely cause: run.log:1: FAILED {place}
      """
  })
}

test "an absolute place is quoted from any allowed folder, with its blank lines" with scenarios {
  play(() => {
    files = [("/src/arm.py", "a\nb\n\n\nERROR\n"), ("run.log", "FAILED in move(/src/arm.py:3)\n")]
    expect quote_in(read_late("-a /run -a /src", files)) == """
      From /src/arm.py:
      │      1  a
      │      2  b
      │ →    3
      │      4
      │      5  ERROR
      """
  })
}

test "a place starts at the folder that its log's link leads to" with scenarios {
  play(() => {
    append("left/arm.log", "FAILED at plan:1\n")
    link("arm.log", "left/arm.log")
    files = [("plan", "wrong\n"), ("left/plan", "right\n"), ("run.log", "log: arm.log\nFAILED\n")]
    expect quote_in(read_late("-q", files)) == "From plan:\n│ →    1  right"
  })
}

test "a cause that gives no line has no quote, and nor has what was last heard" with scenarios {
  (arm, cause) = each(
    ("ERROR at plan:1\nPASSED\n", "arm.log failed (exit 1)"),
    ("log: tool.log\nFAILED\n", "arm.log:2: FAILED\nLast heard below it: tool.log:1: at plan:1"),
  )

  play(() => {
    shown = read_late(exited, [
      ("plan", "home\n"),
      ("tool.log", "at plan:1\n"),
      ("arm.log", arm),
      ("top.log", "log: arm.log\narm exited with 1\nFAILED\n"),
    ])

    expect quote_in(shown) == "" and shown.ends_with("Likely cause: {cause}")
  })
}

test "a command's run has its quote, from a file that was there before" with scenarios {
  (options, exit_code) = each(("", 1), ("--idle 40s", 3))
  play(() => {
    append("plan", "home\n")
    Exec.register("rig", waiting(4))
    process = start_rig(options)
    say("top.log", "at plan:1")
    expect quote_in(rig_output(process, exit_code)) == "From plan:\n│ →    1  home"
  })
}

test "a file that lacks one place's line may have the next's" with scenarios {
  end = each("", "\n")
  play(() => {
    shown = read_late("-q", [("a", "x\ny{end}"), ("run.log", "FAILED a:9 a:4 a:3 ./a:2 a:1\n")])
    expect quote_in(shown) == "From ./a:\n│      1  x\n│ →    2  y"
  })
}

test "a file that the next run wrote isn't quoted, and the next place is" with scenarios {
  (top, how, goes_on) = (each(Reuse.all), each(Reuse.all), each(false, true))
  play(() => {
    append("plan", "home\n")
    append("torque.csv", "unit 7\n")
    process = start("--grace 1m")
    say("top.log", "unit 7\nlog: arm.log")
    say("arm.log", "ERROR at torque.csv:1 in plan:1")
    say("top.log", "FAILED")
    process.signal(:stop)
    reuse(top, "top.log", "unit 8\n")
    reuse(how, "torque.csv", "unit 8\n")
    pause()
    if goes_on { say("top.log", "homing") }
    process.signal(:cont)
    expect quote_in(output(process, 1)) == "From plan:\n│ →    1  home"
  })
}

test "a file that the next run copied in isn't quoted, though it kept an old time" with scenarios {
  play(() => {
    long_ago = system.FileTime.of(Clock.now() - 24h)
    process = start("--grace 1m")
    say("top.log", "unit 7\nlog: arm.log\nFAILED at plan:1")
    process.signal(:stop)
    reuse(:replacing, "top.log", "unit 8\n")
    say("plan", "unit 8")
    scene.act(() => file_details.set_times(scene.in_run("plan"), long_ago, long_ago))
    process.signal(:cont)
    expect quote_in(output(process, 1)) == ""
  })
}

test "a file that a run wrote last is quoted, though the next run has begun" with scenarios {
  top = each(Reuse.all)
  play(() => {
    process = start("--grace 1m")
    say("top.log", "unit 7\nlog: arm.log")
    append("torque.csv", "unit 7\n")
    say("top.log", "FAILED at torque.csv:1")
    reuse(top, "top.log", "unit 8\nhoming\n")
    expect quote_in(output(process, 1)) == "From torque.csv:\n│ →    1  unit 7"
  })
}

test "--next quotes none of the skipped run's lines, but does the next run's" with scenarios {
  (place, quoted) = each(
    ("top.log:1", "From plan:\n│ →    1  home"),
    ("kept.log:1", "From plan:\n│ →    1  home"),
    ("arm.log:2", "From plan:\n│ →    1  home"),
    ("arm.log:3", "From arm.log:\n│ →    3  unit 8\n│      4  PASSED"),
    ("cam.log:1", "From cam.log:\n│ →    1  focusing\n│      2  PASSED"),
    ("made.log:1:1", "From made.log:\n│ →    1  unit 8"),
    ("linked.log:1", "From plan:\n│ →    1  home"),
    ("late.log:2:1", "From plan:\n│ →    1  home"),
  )

  play(() => {
    append("plan", "home\n")
    for name in ["top.log", "kept.log", "late.log", "arm.log", "out"] { say(name, "unit 7") }
    link("linked.log", "out")
    say("cam.log", "focusing\nPASSED")
    process = start("--next")
    say("top.log", "still unit 7\nFAILED")
    say("top.log", "unit 7")
    say("arm.log", "unit 7 is still here")
    say("late.log", "unit 7 is still here")
    say("top.log", "log: arm.log cam.log")
    say("arm.log", "unit 8\nPASSED")
    rewrite("cam.log", "focusing\nPASSED\n")
    say("made.log", "unit 8")
    say("top.log", "FAILED at {place} in plan:1")
    expect quote_in(output(process, 1)) == quoted
  })
}

test "--next quotes no part of a line that the skipped run began" with scenarios {
  play(() => {
    say("top.log", "unit 7")
    append("arm.log", "unit 7 was cut o")
    process = start("--next")
    rewrite("top.log", "unit 8\n")
    pause()
    say("top.log", "log: arm.log")
    say("arm.log", "homing\nPASSED")
    say("top.log", "FAILED at arm.log:1 arm.log:2")
    expect quote_in(output(process, 1)) == "From arm.log:\n│ →    2  PASSED"
  })
}
