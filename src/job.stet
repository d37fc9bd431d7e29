// The command that logtree runs.
//
// It stays in logtree's process group, so that it has the terminal as it would from a shell. What
// it leaves without a parent is adopted, so that it can still be found.
import exec
import system
import tasks
import ./exits { Status }

pub data CannotStart { program: Text, reason: Text }

pub type Job {
  child: exec.Child,
  others: Set<Int>,  // children that logtree had before, as from `> >(tee out)`
  pub readonly status: Status? = none,
}

pub fn Job.start(program: Setting, arguments: [Text]) -> Job {
  // Without this, only what the command leaves behind goes unnoticed.
  _ = Exec.adopt_orphans()
  others = Set.of(adopted())

  reason = match take exec.start(exec.any_program(program, arguments), setup()) {
    :started(child) => return Job { child, others }
    :not_runnable => "it isn't a program, or a script with a #! line"
    :failed(cause) => "{cause}"
  }

  fail CannotStart { program: copy program[..], reason }
}

fn setup() -> exec.Start {
  // A child only gets these if they're listed.
  names = Env.names().filter(name => name.starts_with("STET_"))
  exec.Start {
    input: :inherit,
    output: if Exec.standard_stream(:error) is :ok(errors) { :conn(errors) } else { :inherit },
    error: :inherit,
    group: :inherit,
    passes_inherited_fds: true,
    settings: names.filter_map(name => exec.EnvVar {
      name: system.any_setting(name),
      value: try Env.get_any(name),
    }),
  }
}

// Returns the status, once the command has exited.
pub fn Job.poll(edit self) -> Status? {
  if @status is none and Exec.has_ended(@child) {
    @status = match exec.wait_for_end(@child) {
      :exited(code) => Status.of_code("{code}")
      :killed(signal) => :signal(signal)
      :timed_out => none  // The task is canceled.
      :gone => panic("only this waits for the command")
    }
  }

  while Exec.reap() is :exited(_, _) | :killed(_, _) {}

  @status
}

// Runs `wait`, and cancels it if the command exits meanwhile.
pub fn Job.until_exit(self, wait: fn()) {
  if @status is not none { return wait() }

  child = @child.id()
  _ = tasks.cancel_when(wait, () => { _ = Exec.wait_without_reaping(child) })
}

// Whether anything that the command started has outlived its parent, and is still running.
pub fn Job.has_orphans(self) -> Bool { not @orphans().is_empty() }

fn Job.orphans(self) -> List<Int> { adopted().filter(pid => not @others.has(pid)) }

fn adopted() -> List<Int> {
  if take Exec.adopted() is :ok(pids) { pids } else { [] }
}
