// Helpers for tests that play a run's scripts on a simulated machine, in its folder /run.
import exec
import file_details
import io
import system
import tasks
import server/scenarios { HostProcess, main_host }
import ./allowed

// Longer than the follower takes to look at everything.
pub fn pause() { scenarios.wait(500ms) }

pub fn start(options: Str = "") -> HostProcess {
  process = scenarios.start_command("/run/top.log {options}")
  pause()
  process
}

pub fn now() -> system.FileTime { system.FileTime.of(Clock.now()) }

pub fn in_run(name: Str) -> Path { system.any_path(allowed.from_folder("/run", name)) }

// Does something on the program's machine.
pub fn act(f: fn() fails io.Error) {
  main_host().run_function(() => f() catch e { panic("the scene's own action failed: {e}") })
}

// Like `>> name`.
pub fn append(name: Str, text: Str) {
  act(() => {
    io.make_folders(in_run(allowed.folder_of(allowed.from_folder("/run", name))))
    file_details.append(in_run(name), text, 0o644)
  })
}

// Like `> name`.
pub fn rewrite(name: Str, text: Str) {
  act(() => {
    file = io.open_to_write(in_run(name))
    file.resize(0)
    file.add(text)
  })
}

pub type Reuse = truncating | replacing | appending

pub fn reuse(how: Reuse, name: Str, text: Str) {
  if how is :replacing { act(() => io.remove(in_run(name))) }
  if how is :truncating { rewrite(name, text) } else { append(name, text) }
}

// Like `> name` for a large file, which Linux makes empty well before it sets the time. The
// follower goes on in between, if it was stopped.
pub fn empty_slowly(name: Str, follower: HostProcess) {
  act(() => {
    file = io.open_to_write(in_run(name))
    last_written = file.stat().modified
    file.resize(0)
    file_details.set_times(in_run(name), last_written, last_written)
    follower.signal(:cont)
    _ = tasks.sleep(300ms)
    file.resize(0)
  })
}

// Adds a line, and gives the follower time to see it.
pub fn say(name: Str, line: Str) {
  append(name, "{line}\n")
  pause()
}

// Waits for the follower to exit with this code, and returns what it printed.
pub fn output(process: HostProcess, exit_code: Int) -> Text {
  expect process.wait_for_exit(1m) == exit_code
  process.stdout().trim_end()
}

pub fn link(name: Str, target: Str) {
  act(() => file_details.make_symlink(system.any_path(target), in_run(name)))
}

pub fn open_files() -> Int { main_host().edit_disk(disk => disk.open_count()) }

// Returns what was printed before the trace, which is all of it if there's no trace.
pub fn account_in(shown: Str) -> Str { shown.cut_text(trace_heading).0 }

pub fn trace_in(shown: Str) -> Str {
  shown.cut_text(trace_heading).1 else panic("there's no trace")
}

const trace_heading = "\nTrace:\n"

// Waits for the run to fail, and returns the trace.
pub fn trace_of(process: HostProcess) -> Text { copy trace_in(output(process, 1)) }

// Ends the run in failure, and lets a follower that was stopped go on. Returns all that it printed.
pub fn fail_and_go_on(process: HostProcess) -> Text {
  say("top.log", "FAILED")
  process.signal(:cont)
  output(process, 1)
}

// Adds the lines to the top log, ends the run in failure, and returns the likely cause.
pub fn cause_after(process: HostProcess, lines: Str = "") -> Text {
  say("top.log", "{lines}\nFAILED".trim_start())
  (_, some(cause)) = trace_of(process).cut_text("Likely cause: ") else panic("there's no cause")
  copy cause
}

pub const exited = `--exited '{step} exited with {code}'`

// With this, all that's on the disk counts as the run's.
pub const since_long_ago = "--since 2000-01-01T00:00:00Z"

// Adds to the files in this order, with `gap` after each, and only then starts the follower. The
// last of them is the top log. Returns all that was printed.
pub fn read_late(
  options: Str,
  files: [(Str, Str)],
  exit_code: Int = 1,
  gap: Duration = 0ms,
) -> Text {
  for (name, text) in files {
    append(name, text)
    scenarios.wait(gap)
  }

  top = files[files.size - 1].0
  output(scenarios.start_command("/run/{top} {since_long_ago} {options}"), exit_code)
}

// Plays a run, and ends it in failure. Returns all that's printed if it's followed live, or else
// afterward.
pub fn follow_failure(is_live: Bool, options: Str, run: fn()) -> Text {
  process = start(options)
  if not is_live { process.signal(:kill) }
  run()
  say("top.log", "FAILED")
  output(if is_live { process } else { start(options) }, 1)
}

// Returns the lines that were shown under exactly this label.
pub fn lines_of(shown: Str, label: Str) -> List<Text> {
  shown.lines().filter_map(line => line.cut_text("│ {label}: ").1.map(text => copy text))
}

// Returns the step above each of the log's lines that ends with this text.
pub fn steps_above(account: Str, log: Str, text: Str) -> List<Text> {
  var branch = List<Text>(), found = List<Text>()
  for row in account.lines() {
    (depth, rest) = (row.count("│ "), row.replace("│ ", ""))
    if rest.strip_prefix("▶ ") is some(label) {
      branch.truncate(depth)
      branch.push(label)
    }

    if rest.starts_with(log) and rest.ends_with(text) { found.push(branch[depth - 2]) }
  }

  found
}

// A command that only waits for a minute, while the test writes its logs.
pub fn waiting(code: Int) -> exec.Script { exec.Script { steps: [:sleep(1m)], code } }

pub fn start_rig(options: Str = "") -> HostProcess { start("{options} -- rig -q 'unit 7'") }

// Waits for that command's exit, which logtree has to wait for too.
pub fn rig_output(process: HostProcess, exit_code: Int) -> Text {
  scenarios.wait(30s)
  expect process.exit_code() is none
  output(process, exit_code)
}

// How long a generated run goes on, and how long the follower has between two of its writes.
pub type Turns = Int where 0 <= it <= 40

pub table Haste | gap: Duration {
  unseen        | 1ms
  glimpsed      | 7ms
  seen          | 300ms
}
