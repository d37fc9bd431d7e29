// Finds the latest run in a top log, which may hold several.
//
// It takes more to begin a run than an attempt (seams.stet), since a mistake here changes the
// verdict. An error after the end line may be from cleaning up, and a second PASSED a wrapper's. A
// run has one more sign instead, which is that it announces its steps in the same words again.
import io
import ./conventions { Conventions, Verdict }
import ./lines { Line }
import ./scanning { Position, Scanner }
import ./seams { Beginning }
import ./stamps

pub data LatestRun { start: Position, verdict: Verdict? }

pub fn LatestRun.is_over(self) -> Bool { @verdict is not none }

// Where the run after a skipped one starts. A run that repeats no line is only sure at its end
// line.
pub data Sequel { start: Position, is_sure: Bool }

type Scan {
  start: Position,
  end: Position? = none,  // just after the end line of the run at `start`
  verdict: Verdict? = none,
  has_mention_since: Bool = false,
  // How that run's first words and its announcements were worded. Another run would repeat them,
  // which tells it from a few lines of cleaning up.
  wordings: Set<Text> = Set(),
  // A skipped run may crash, so a line like this begins a sequel even with no end line before it.
  beginning: Beginning? = none,
  line_start: Position,
  skipped_bytes: Size? = none,  // a sequel is looked for from there on
  sequel: Sequel? = none,
}

pub type History { scanner: Scanner, scan: Scan }

pub fn History.new(start: Position) -> History {
  History { scanner: Scanner.new(start), scan: Scan { start, line_start: start } }
}

// Takes in what hasn't been read of the file's first `size` bytes.
pub fn History.read_to(edit self, file: io.File, size: Int, rules: Conventions) {
  @scanner.read_to(file, size, (line, after) => {
    @scan.add(line, after, rules)
    @scan.line_start = after
  })
}

// A last line counts without its line break, but only for now, since more may be added to it.
pub fn History.latest_run(self, rules: Conventions) -> LatestRun {
  run = LatestRun {
    start: @scan.start,
    verdict: if @scan.end is none { none } else { @scan.verdict },
  }

  line = @scanner.unfinished() else return run
  verdict = rules.verdict(line)
  if @scan.end is some(end)
      and not line.text.is_empty()
      and @scan.shows_another_run(line, verdict) {
    return LatestRun { start: end, verdict }
  }

  LatestRun { ..run, verdict: verdict else run.verdict }
}

// Looks for a sequel in the lines that begin from now on.
pub fn History.skip_run(edit self) { @scan.skipped_bytes = @scanner.position().bytes }

// After an end line, a last line counts without its line break, as it does for the latest run.
pub fn History.sequel(self, rules: Conventions) -> Sequel? {
  if @scan.end is not none and @scanner.unfinished() is some(line) and not line.text.is_empty() {
    return @scan.sequel_with(line, rules.verdict(line), rules)
  }

  @scan.sequel
}

fn Scan.add(edit self, line: Line, after: Position, rules: Conventions) {
  if line.text.is_empty() { return }

  verdict = rules.verdict(line)
  @sequel = @sequel_with(line, verdict, rules)
  if @beginning is none and verdict is none { @beginning = Beginning.at(line) }

  has_mention = verdict is none and not rules.mentions_beside_exit(line.text).is_empty()
  if @end is some(end) and @shows_another_run(line, verdict) {
    @start = end
    @end = none
  }

  if has_mention { @has_mention_since = true }
  if verdict is not none {
    (@end, @verdict, @has_mention_since) = (after, verdict, false)
  } else if @end is none
      and (has_mention or (@wordings.is_empty() and stamps.says_something(line.text))) {
    @wordings.add(stamps.wording(line.text))
  }
}

fn Scan.has_wording_of(self, line: Line) -> Bool { @wordings.has(stamps.wording(line.text)) }

// A second end line may only be a wrapper's, which repeats the first.
fn Scan.shows_another_run(self, line: Line, verdict: Verdict?) -> Bool {
  if verdict is none { @has_wording_of(line) } else { verdict != @verdict or @has_mention_since }
}

// Lines after an end line may be the skipped run's cleaning up, which may refer to its logs. So a
// sequel starts at a line that's repeated, or else at the first announcement since the end line.
fn Scan.sequel_with(self, line: Line, verdict: Verdict?, rules: Conventions) -> Sequel? {
  if @line_start.bytes < (try @skipped_bytes) or @sequel?.is_sure == true { return @sequel }

  start = @sequel?.start else @line_start
  if verdict is not none {
    is_another = @end is not none and (verdict != @verdict or @sequel is not none)
    return if is_another { Sequel { start, is_sure: true } } else { none }
  }

  announces = @end is not none
    and rules.mentions_beside_exit(line.text).any(mention => not mention.only_refers)
  if @beginning?.is_repeated_by(line) == true or (announces and @has_wording_of(line)) {
    return Sequel { start: @line_start, is_sure: true }
  }

  if announces { Sequel { start, is_sure: false } } else { @sequel }
}
