// A rig that makes the moves that a test draws. The top script runs arm and camera side by side,
// and arm runs motor. Every line says which attempt wrote it, so the account can be judged without
// knowing how the follower decides.
import server/scenarios
import ./scene { Reuse, append, reuse }

pub table Script | parent: Str {
  arm            | "top"
  camera         | "top"
  motor          | "arm"
}

pub type Action = launch(Reuse) | work | succeed | break_down

pub data Written { script: Script, attempt: Int, text: Text }

// `attempts` counts each script's launches. One that's launched again while it runs has crashed.
pub data Robot {
  unit: Int = 7,
  attempts: Map<Script, Int> = Map(),
  running: Set<Script> = Set(),
  written: List<Written> = [],
}

fn Robot.next_line(edit self, script: Script, start: Str) -> Text {
  text = "{start} {script.name} line {@written.size} of unit {@unit}"
  @written.push(Written { script, attempt: @attempts[script], text })
  "{text}\n"
}

pub fn Robot.perform(edit self, script: Script, action: Action, gap: Duration) {
  log = "{script.name}.log"
  if action is :launch(how) {
    if script is :motor and not @running.has(:arm) { return }

    append("{script.parent}.log", "log: {log}\n")
    scenarios.wait(gap)
    @attempts.increment(script)
    @running.add(script)
    reuse(how, log, @next_line(script, "starting"))
  } else if @running.has(script) {
    append(log, @next_line(script, match action {
      :succeed => "PASSED"
      :break_down => "FAILED"
      else => "working"
    }))

    if action is not :work { @running.swap_remove(script) }
  }

  if script is :arm and action is not :work { @running.swap_remove(:motor) }
  scenarios.wait(gap)
}
