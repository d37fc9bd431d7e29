// logtree LOG
//
// Follows LOG and the logs that it names, until LOG says that the run has passed or failed.
import cli
import io
import tasks
import ./account { Account }
import ./allowed { Allowed }
import ./conventions { Conventions }
import ./follower { Follower }
import ./report

const poll_interval = 200ms

// Follows a log and the logs that it names, and traces a failure to the deepest step involved.
data Options {
  log: cli.File,
  allow: List<cli.File>,  // a folder that may be read (default: LOG's folder)
  base: cli.File?,        // where relative mentions start (default: the mentioning log's folder)
  suffix: List<Marker>,   // how a log's name ends (default: .log)
  passed: List<Marker>,   // how a step's last line begins if it passed (default: PASSED)
  failed: List<Marker>,   // how it begins if it failed (default: FAILED)
  grace: Grace = 1s,      // how long to wait for late lines after a step has ended
  quiet: Bool,            // show the steps without their lines
}

Options is cli.Cli {
  log as "LOG"
  allow as "-a --allow FOLDER"
  base as "--base FOLDER"
  suffix as "--suffix TEXT"
  passed as "--passed TEXT"
  failed as "--failed TEXT"
  quiet as "-q --quiet"
}

type Marker = Text where not it.is_blank(), "can't be blank"
type Grace = Duration where it >= 0s, "can't be negative"

table Exit | code: u8 {
  passed   | 0
  failed   | 1
  refused  | 2
}

fn given_or(given: [Marker], usual: [Text]) -> List<Text> {
  if given.is_empty() { copy usual } else { given.map(marker => copy marker[..]) }
}

fn new_follower(options: Options) -> Follower {
  here = io.real_path(".")
  top = allowed.from_folder(here, options.log.text())
  var folders = options.allow.map(folder => allowed.from_folder(here, folder.text()))
  if folders.is_empty() { folders.push(allowed.folder_of(top)) }

  usual = Conventions {}
  settings = follower.Settings {
    top,
    base: options.base.map(folder => allowed.from_folder(here, folder.text())),
    conventions: Conventions {
      suffixes: given_or(options.suffix, usual.suffixes),
      passed: given_or(options.passed, usual.passed),
      failed: given_or(options.failed, usual.failed),
    },
    grace: options.grace,
  }

  Follower.new(settings, Allowed.new(folders), Account.new(options.quiet))
}

fn follow(options: Options) -> Exit {
  var run = new_follower(options)
  loop {
    is_busy = run.round()
    match run.outcome {
      some(:passed) => return :passed
      some(:failed(chain)) => {
        Console.print("\n{report.describe(chain)}")
        return :failed
      }
      none => {}
    }

    _ = tasks.sleep(if is_busy { 0s } else { poll_interval })
  }
}

fn main() -> u8 {
  options = cli.read<Options>("logtree") catch e { return cli.report(e) }
  exit = follow(options) catch e {
    io.print_error(match e {
      io.Error(cause) => "logtree: {cause.unquoted()}"
      follower.Refused(refused) => "logtree: {refused.label} {refused.notice}"
    })

    Exit.refused
  }

  exit.code
}
