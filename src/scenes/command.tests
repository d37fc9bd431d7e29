// Following the run of a command that logtree starts.
import exec
import file_details
import system
import unix
import server/scenarios { CommandResult, run_command }
import ../main { play }
import ../scene {
  Reuse, append, exited, lines_of, output, reuse, rewrite, rig_output, say, start_rig, waiting,
}

test "the command's status and the top log's last end line decide" with scenarios {
  code = each(0, 4)
  lines =
    each("working", "PASSED", "FAILED", "FAILED\nonce more\nPASSED", "PASSED\nworking\nFAILED")
  play(() => {
    Exec.register("rig", waiting(code))
    process = start_rig()
    append("top.log", "working\n{lines}")
    has_passed = code == 0 and not lines.ends_with("FAILED")
    shown = rig_output(process, if has_passed { 0 } else { 1 })
    expect Exec.calls == [["rig", "-q", "unit 7"]]
    expect shown.starts_with("▶ top.log\n") and shown.count("▶") == 1
    expect lines_of(shown, "top.log").join("\n") == "working\n{lines}"
    expect shown.lines().has(
      if has_passed {
        "✔ top.log passed"
      } else if code == 0 {
        "✘ top.log failed"
      } else {
        "✘ top.log failed (exit 4)"
      }
    )
  })
}

test "a copied PASSED doesn't end a command's run, and isn't its cause" with scenarios {
  has_error = each(true, false)
  play(() => {
    say("top.log", "unit 6\nERROR: no power\nFAILED")
    Exec.register("rig", waiting(4))
    process = start_rig("-q")
    rewrite("top.log", "unit 7\nPASSED\n")
    scenarios.wait(5s)
    if has_error { say("top.log", "ERROR: gripper jammed") }
    shown = rig_output(process, 1)
    expect shown.starts_with(
      "▶ top.log\n✘ top.log failed (exit 4)\n\nTrace:\n✘ top.log failed (exit 4)"
    )
    expect shown.ends_with(
      if has_error {
        "Likely cause: top.log:3: ERROR: gripper jammed"
      } else {
        "Likely cause: top.log failed (exit 4)"
      }
    )
  })
}

test "all that the logs held before the command is old, whatever its time" with scenarios {
  how = each(Reuse.all)
  play(() => {
    for name in ["top.log", "a.log", "b.log"] {
      append(name, "ERROR: old\n")
      tomorrow = system.FileTime.of(Clock.now() + 24h)
      scene.act(() => file_details.set_times(scene.in_run(name), tomorrow, tomorrow))
    }

    Exec.register("rig", waiting(1))
    process = start_rig(exited)
    reuse(how, "top.log", "log: a.log\n")
    reuse(how, "a.log", "new\n")
    say("top.log", "a exited with 0\nlog: b.log\nb exited with 127")
    shown = rig_output(process, 1)
    expect shown.starts_with("▶ top.log\n") and not shown.contains("old")
    expect lines_of(shown, "a.log") == ["new"]
    expect shown.ends_with("Likely cause: b.log failed (exit 127)")
  })
}

test "a command that never writes the top log is an error" with scenarios {
  (code, has_old_log) = (each(0, 4), each(true, false))
  play(() => {
    if has_old_log { say("top.log", "unit 6\nPASSED") }
    Exec.register("rig", waiting(code))
    process = start_rig()
    expect rig_output(process, 2) == ""
    expect process.stderr() == "logtree: the command never wrote top.log (exit {code})\n"
  })
}

test "a refused command line starts nothing" with scenarios {
  arguments = each(
    "/run/top.log --next -- rig",
    "/run/top.log --since 2000-01-01T00:00:00Z -- rig",
    "/run/top.log --exited x -- rig",
    "/run/top.log --allow /other -- rig",
    "/run/folder.log -- rig",
    "/run/top.log rig",
    "/run/top.log rig -- now",
    "/run/top.log --",
  )
  play(() => {
    say("top.log", "PASSED")
    say("folder.log/inside", "")
    expect run_command(arguments).exit_code == 2 and Exec.calls.is_empty()
    expect run_command("-q -- /run/top.log").exit_code == 0
  })
}

test "a command that can't be started is refused" with scenarios {
  play(() => {
    Exec.only_scripts = true
    expect run_command("/run/top.log -- rig") == CommandResult {
      exit_code: 2,
      stderr: "logtree: can't start rig: no such file or folder\n",
    }
  })
}

test "a command may start its top log again, but that doesn't undo FAILED" with scenarios {
  (how, first) = (each(Reuse.truncating, Reuse.replacing), each("warming up", "FAILED"))
  play(() => {
    Exec.register("rig", waiting(0))
    process = start_rig(exited)
    say("top.log", "log: a.log\n{first}")
    say("a.log", "working")
    reuse(how, "top.log", "a exited with 0\nPASSED\n")
    shown = rig_output(process, if first == "FAILED" { 1 } else { 0 })
    expect shown.contains("· top.log was emptied or replaced, and is followed from its start")
    expect shown.contains("a exited with 0\n│ ✔ a.log passed\n│ top.log: PASSED")
  })
}

test "a command's steps get the grace period, and the next run stays out of it" with scenarios {
  play(() => {
    Exec.register("rig", waiting(1))
    process = start_rig("--grace 20s")
    say("top.log", "log: a.log")
    scenarios.wait(61s)
    say("a.log", "ERROR: late")
    rewrite("top.log", "log: a.log\n")
    say("a.log", "ERROR: the next unit")
    shown = output(process, 1)
    expect shown.ends_with("a.log:1: ERROR: late") and not shown.contains("next unit")
  })
}

test "the command runs on, if the account or the top log is lost" with scenarios {
  is_account = each(true, false)
  play(() => {
    Exec.register("rig", waiting(0))
    process = start_rig()
    if is_account {
      process.close_output()
      say("top.log", "PASSED")
    } else {
      say("top.log/inside", "")
    }

    _ = rig_output(process, if is_account { 141 } else { 2 })
    expect Exec.signals.is_empty()
  })
}

test "--idle or a signal stops the command, by force if it must, and gives no verdict"
    with scenarios {
  (is_idle, ignores_signals) = (each(true, false), each(true, false))
  play(() => {
    Exec.register("rig", exec.Script { ..waiting(0), ignores_signals })
    process = start_rig(if is_idle { "--idle 2s" } else { "" })
    append("top.log", "PASSED\nhoming\n")
    scenarios.wait(2s)
    if not is_idle { process.signal(:int) }

    // A second Ctrl-C doesn't cut the wait short.
    scenarios.wait(1s)
    if ignores_signals { process.signal(:int) }
    scenarios.wait(3500ms)
    expect (process.exit_code() is none) == ignores_signals
    expect process.wait_for_exit(1s) == if is_idle { 3 } else { 130 }
    expect process.stdout().ends_with("Stopped at: top.log:2: homing\n")
    expect Exec.signals.first() == unix.SignalKind.term
    expect Exec.signals.has(:kill) == ignores_signals
  })
}
