// Finds the latest run in a top log, which may hold several.
import io
import ./conventions { Conventions, Verdict }
import ./lines { Line }
import ./scanning { Position, Scanner }
import ./stamps

pub data LatestRun { start: Position, verdict: Verdict? }

pub fn LatestRun.is_over(self) -> Bool { @verdict is not none }

type Scan {
  start: Position,
  end: Position? = none,  // just after the end line of the run at `start`
  verdict: Verdict? = none,
  has_mention_since: Bool = false,
  // How that run's first words and its announcements were worded. Another run would repeat them,
  // which tells it from a few lines of cleaning up.
  wordings: Set<Text> = Set(),
}

pub type History { scanner: Scanner, scan: Scan }

pub fn History.new(start: Position) -> History {
  History { scanner: Scanner.new(start), scan: Scan { start } }
}

// Takes in what hasn't been read of the file's first `size` bytes.
pub fn History.read_to(edit self, file: io.File, size: Int, rules: Conventions) {
  @scanner.read_to(file, size, (line, after) => @scan.add(line, after, rules))
}

// A last line counts without its line break, but only for now, since more may be added to it.
pub fn History.latest_run(self, rules: Conventions) -> LatestRun {
  run = LatestRun {
    start: @scan.start,
    verdict: if @scan.end is none { none } else { @scan.verdict },
  }

  line = @scanner.unfinished() else return run
  verdict = rules.verdict(line)
  if @scan.end is some(end)
      and not line.text.is_empty()
      and @scan.shows_another_run(line, verdict) {
    return LatestRun { start: end, verdict }
  }

  LatestRun { ..run, verdict: verdict else run.verdict }
}

fn Scan.add(edit self, line: Line, after: Position, rules: Conventions) {
  if line.text.is_empty() { return }

  verdict = rules.verdict(line)
  has_mention = verdict is none and not rules.mentions(line.text).is_empty()
  if @end is some(end) and @shows_another_run(line, verdict) {
    @start = end
    @end = none
  }

  if has_mention { @has_mention_since = true }
  if verdict is not none {
    (@end, @verdict, @has_mention_since) = (after, verdict, false)
  } else if @end is none
      and (has_mention or (@wordings.is_empty() and stamps.says_something(line.text))) {
    @wordings.add(stamps.wording(line.text))
  }
}

// A second end line may only be a wrapper's, which repeats the first.
fn Scan.shows_another_run(self, line: Line, verdict: Verdict?) -> Bool {
  if verdict is none {
    @wordings.has(stamps.wording(line.text))
  } else {
    verdict != @verdict or @has_mention_since
  }
}
