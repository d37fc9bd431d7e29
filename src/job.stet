// The command that logtree runs.
//
// It stays in logtree's process group, so that it has the terminal as it would from a shell. What
// it leaves without a parent is adopted, so that it can still be found.
import exec
import io
import system
import tasks
import unix
import ./exits { Status }

pub data CannotStart { program: Text, reason: Text }

pub type Job {
  child: exec.Child,
  others: Set<Int>,  // children that logtree had before, as from `> >(tee out)`
  pub readonly status: Status? = none,
}

pub fn Job.start(program: Setting, arguments: [Text]) -> Job {
  // Without this, only what the command leaves behind goes unnoticed.
  _ = Exec.adopt_orphans()
  others = Set.of(adopted())

  reason = match take exec.start(exec.any_program(program, arguments), setup()) {
    :started(child) => return Job { child, others }
    :not_runnable => "it isn't a program, or a script with a #! line"
    :failed(cause) => "{cause}"
  }

  fail CannotStart { program: copy program[..], reason }
}

fn setup() -> exec.Start {
  // A child only gets these if they're listed.
  names = Env.names().filter(name => name.starts_with("STET_"))
  exec.Start {
    input: :inherit,
    output: if Exec.standard_stream(:error) is :ok(errors) { :conn(errors) } else { :inherit },
    error: :inherit,
    group: :inherit,
    passes_inherited_fds: true,
    settings: names.filter_map(name => exec.EnvVar {
      name: system.any_setting(name),
      value: try Env.get_any(name),
    }),
  }
}

// Returns the status, once the command has exited.
pub fn Job.poll(edit self) -> Status? {
  if @status is none and Exec.has_ended(@child) {
    @status = match exec.wait_for_end(@child) {
      :exited(code) => Status.of_code("{code}")
      :killed(signal) => :signal(signal)
      :timed_out => none  // The task is canceled.
      :gone => panic("only this waits for the command")
    }
  }

  while Exec.reap() is :exited(_, _) | :killed(_, _) {}

  @status
}

// Runs `wait`, and cancels it if the command exits meanwhile.
pub fn Job.until_exit(self, wait: fn()) {
  if @status is not none { return wait() }

  child = @child.id()
  _ = tasks.cancel_when(wait, () => { _ = Exec.wait_without_reaping(child) })
}

// Whether anything that the command started has outlived its parent, and is still running.
pub fn Job.has_orphans(self) -> Bool { not @orphans().is_empty() }

fn Job.orphans(self) -> List<Int> { adopted().filter(pid => not @others.has(pid)) }

fn adopted() -> List<Int> {
  if take Exec.adopted() is :ok(pids) { pids } else { [] }
}

// How long the command has to stop by itself.
const time_to_stop = 5s

// A process that has become another user's can't be killed, and is then given up on.
const time_to_kill = 5s

const stop_poll_interval = 20ms

// Sends TERM to the command and all that it started, and later KILL to what's left. Returns once
// the command has exited.
pub fn Job.stop(edit self) {
  @signal_all(:term)
  term_until = Clock.monotonic() + time_to_stop
  while @is_left() and Clock.monotonic() < term_until { _ = tasks.sleep(stop_poll_interval) }

  // A process may start another just before it's killed.
  while @is_left() and (@status is none or Clock.monotonic() < term_until + time_to_kill) {
    @signal_all(:kill)
    _ = tasks.sleep(stop_poll_interval)
  }
}

fn Job.is_left(edit self) -> Bool { @poll() is none or @has_orphans() }

// Parents come first, so that a script doesn't go on to its next step.
fn Job.signal_all(self, signal: unix.SignalKind) {
  children = children_by_parent()
  orphans = @orphans()
  var parents = Deque<Int>()
  if @status is none {
    parents.push_back(Exec.pid(@child))
    _ = Exec.signal(@child, signal, false)
  }

  for pid in orphans {
    parents.push_back(pid)
    _ = Exec.signal_adopted(pid, signal)
  }

  var met = Set.of(orphans)
  while parents.pop_front() is some(parent) {
    for (pid, start_time) in children.get(parent) else continue {
      if not met.add(pid) { continue }

      parents.push_back(pid)
      _ = ProcessControl.signal_exact(pid, start_time, signal)
    }
  }
}

// Returns each process's id and start time. Without /proc there are none, and the command's
// descendants are only reached as they're adopted.
pub fn children_by_parent() -> Map<Int, List<(Int, Int)>> {
  claim never uses files except [io.list_names]

  var children = Map<Int, List<(Int, Int)>>()
  for name in io.list_names("/proc") catch _ { return children } {
    pid = name.to_int() else continue
    if pid > 1
        and Machine.process(pid) is :ok(process)
        and process.parent > 0
        and process.start_time is some(start_time) {
      children.get_or_insert(process.parent, []).push((pid, start_time))
    }
  }

  children
}
