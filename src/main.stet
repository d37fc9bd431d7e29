// logtree LOG [-- COMMAND...]
//
// Follows LOG and the logs that it names, until LOG says that the run has passed or failed, or the
// command has exited.
import cli
import exec
import file_details
import io
import sockets
import system { FileTime }
import tasks
import unix
import ./account { Account }
import ./alarm { Alarm }
import ./allowed { Allowed }
import ./conventions { Conventions }
import ./dating
import ./exits { Pattern, Status }
import ./follower { Follower }
import ./job { Job }
import ./tail { Tail }
import ./traces

// Nothing is opened, listed or watched except through `Allowed`, and nothing is changed. That says
// nothing of what the user's command does, and to stop that, the machine's processes are listed.
claim never uses files except [
  exec.start,
  job.children_by_parent,
  Allowed.new,
  Allowed.open,
  Allowed.list,
  Allowed.watch,
  Allowed.has_writer,
  io.real_path,
  file_details.metadata,
  file_details.link_target,
  io.File.stat,
  io.File.size,
  io.File.read_exact,
  io.File.read_with,
  file_details.metadata_of,
  FileInfo.id_of,
  Watch.open,
  Watch.read,
  Watch.remove,
  Watch.close,
]

// No step's lines are taken in before asking whether they may be the next run's.
claim before Tail.take_in(_, fetched, _, _) {
  last Follower.ending_by_next_run(_, _, asked) returned none and identical(asked, fetched)
}

// How long the round in progress may take to stop after a signal.
const time_to_stop = 5s

const stop_signals: List<unix.SignalKind> = [:int, :term, :hup, :quit]

// How long a signal may take to be noticed.
const signal_delay = 20ms

// Follows a log and the logs that it names, and traces a failure to the deepest step involved.
data Options {
  log: cli.File,
  command: List<cli.Setting>,  // after --, a command to start, whose exit ends the run
  allow: List<cli.File>,  // a folder that may be read (default: LOG's folder)
  base: cli.File?,  // where relative mentions start (default: the mentioning log's folder)
  suffix: List<Marker>,  // how a log's name ends (default: .log)
  passed: List<Marker>,  // how a step's last line begins if it passed (default: PASSED)
  failed: List<Marker>,  // how it begins if it failed (default: FAILED)
  exited: List<ExitPattern>,  // how a parent reports a step's end: '{step} exited with {code}'
  since: Moment?,  // when the run began, as in 2027-01-09T08:00:00Z: older contents are ignored
  next: Bool,  // ignore all that's there now, and follow the next run
  grace: Wait = 1s,  // how long to wait for late lines after a step has ended
  idle: Wait?,  // give up if nothing is written for this long
  quiet: Bool,  // show the steps without their lines
}
  where since is none or not next, "--since and --next can't both be given",
    command.is_empty() or (since is none and not next),
    "a command can't be given with --since or --next"

Options is cli.Cli {
  log as "LOG"
  command as "COMMAND"
  allow as "-a --allow FOLDER"
  base as "--base FOLDER"
  suffix as "--suffix TEXT"
  passed as "--passed TEXT"
  failed as "--failed TEXT"
  exited as "--exited PATTERN"
  quiet as "-q --quiet"
}

type Marker = Text where not it.is_blank(), "can't be blank"
type ExitPattern = Text where exits.is_pattern(it), `has to have {step} and {code}, once each`
type Wait = Duration where it > 0s, "has to be more than 0s"

table ExitCode | code: u8 {
  passed       | 0
  failed       | 1
  refused      | 2
  gave_up      | 3
}

fn given_or(given: [Marker], usual: [Text]) -> List<Text> {
  if given.is_empty() { copy usual } else { given.map(marker => copy marker[..]) }
}

fn new_follower(options: Options) -> Follower {
  here = io.real_path(".")
  top = allowed.from_folder(here, options.log.text())
  var folders = options.allow.map(folder => allowed.from_folder(here, folder.text()))
  if folders.is_empty() { folders.push(allowed.folder_of(top)) }

  usual = Conventions {}
  settings = follower.Settings {
    top,
    base: options.base.map(folder => allowed.from_folder(here, folder.text())),
    since: if options.next or not options.command.is_empty() {
      FileTime.of(Clock.now())
    } else {
      options.since.map(time => FileTime.of(time))
    },
    conventions: Conventions {
      suffixes: given_or(options.suffix, usual.suffixes),
      passed: given_or(options.passed, usual.passed),
      failed: given_or(options.failed, usual.failed),
      exited: options.exited.map(text => Pattern.of(text)),
    },
    grace: options.grace,
  }

  var run = Follower.new(settings, Allowed.new(folders), Account.new(options.quiet))
  if options.next {
    run.skip_run_under_way()

    // Once a tick has passed, nothing that's written can seem older than the start.
    _ = tasks.sleep(dating.longest_tick)
  }

  run
}

// Returns when the run is over, has been idle for too long, or the task is canceled.
fn follow(edit run: Follower, idle: Wait?) {
  var alarm = Alarm.new()
  while tasks.yield_now() {
    began_at = Clock.monotonic()
    is_busy = run.round()
    if run.is_over or (idle is some(limit) and began_at - run.active_at >= limit) { return }
    if not is_busy { run.wait(edit alarm) }
  }
}

fn conclude(edit run: Follower) -> ExitCode {
  quote = run.quote()
  match run.outcome {
    :passed => :passed
    :failed(chain) => {
      Console.print("\n{traces.describe(chain, "Likely cause", quote)}")
      :failed
    }
    :unfinished(found) => {
      Console.print("\nGave up before the run had ended.")
      if found is some(chain) { Console.print(traces.describe(chain, "Stopped at", quote)) }

      :gave_up
    }
  }
}

fn follow_and_conclude(options: Options) -> ExitCode {
  var run = new_follower(options)
  (_, received) =
    sockets.until_signal([:int, :term, :hup], time_to_stop, () => follow(edit run, options.idle))
  run.finish()
  exit = conclude(edit run)
  if received is some(signal) { Signals.exit_with_signal(signal) }
  exit
}

// Returns when the run is over, the command has been idle for too long, or the task is canceled.
fn follow_command(edit run: Follower, edit command: Job, idle: Wait?) {
  var alarm = Alarm.new()
  while tasks.yield_now() {
    (began_at, was_running) = (Clock.monotonic(), command.status is none)
    status = command.poll()

    // Ctrl-C reaches the command too, which may be the first to act on it.
    has_just_exited = was_running and status is not none
    can_wait = has_just_exited or (status is not none and command.has_orphans())
    is_busy = run.round()
    if status is some(known) and not tasks.is_canceled() { run.note_exit(known, can_wait) }

    run.flush()
    is_idle = status is none and idle is some(limit) and began_at - run.active_at >= limit
    if run.is_over or is_idle { return }
    if has_just_exited {
      _ = tasks.sleep(signal_delay)
    } else if not is_busy {
      command.until_exit(() => run.wait(edit alarm))
    }
  }
}

// Returns once the command has exited, with its status unless it had to be stopped.
fn see_command_through(
  edit run: Follower,
  program: Setting,
  arguments: [Text],
  idle: Wait?,
) -> (Status?, unix.SignalKind?) {
  var command: Job? = none

  // No signal may end logtree while the command is running.
  sockets.ignore_signals(stop_signals, () => {
    (_, received) = sockets.until_signal(stop_signals, forever, () => {
      command = Job.start(program, arguments)
      if edit command is some(started) { follow_command(edit run, edit started, idle) }
    })

    edit started = command else panic("it has started")
    if received is none and started.status is some(status) { return (status, none) }

    started.stop()
    run.ignore_exit()
    (none, received)
  })
}

fn run_and_conclude(options: Options, program: Setting, arguments: [Text]) -> ExitCode {
  claim if succeeds and result == :passed { see_command_through returned (some(:success), none) }

  var run = new_follower(options)
  run.prepare_for_command()
  (status, received) = see_command_through(edit run, program, arguments, options.idle)
  run.flush(is_last: true)
  run.finish()
  exit = conclude(edit run)
  if received is some(signal) {
    Signals.exit_with_signal(signal)
    return :gave_up
  }

  if exit is :passed and status is not some(:success) {
    panic("a run passes only with its command")
  }

  exit
}

// A command is all that follows a `--` after LOG.
fn read_options() -> Options {
  options = cli.read<Options>("logtree")
  words = Env.args()
  has_dashes = words[words.size - options.command.size - 1] == "--"
  if has_dashes and options.command.is_empty() {
    fail cli.invalid("logtree", "-- needs a command after it")
  }

  if not has_dashes and not options.command.is_empty() {
    fail cli.invalid("logtree", "too many arguments for LOG: expected 1, and -- before a command")
  }

  options
}

fn carry_out(options: Options) -> ExitCode {
  [program, ..] = options.command else return follow_and_conclude(options)
  run_and_conclude(options, program.setting(), options.command[1..].map(word => copy word.text()))
}

fn main() -> u8 {
  options = read_options() catch e { return cli.report(e) }
  exit = carry_out(options) catch e {
    io.print_error(match e {
      io.Error(cause) => "logtree: {cause.unquoted()}"
      follower.Refused(refused) => "logtree: {refused.label} {refused.obstacle}"
      follower.NeverWritten(top) => "logtree: the command never wrote {top.label} ({top.status})"
      job.CannotStart(cause) => "logtree: can't start {cause.program}: {cause.reason}"
    })

    ExitCode.refused
  }

  exit.code
}
