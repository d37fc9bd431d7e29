// Finds the latest run in a top log that was there before the follower, and may hold several.
import io
import ./conventions { Conventions, Verdict }
import ./lines { Line }
import ./scanning { Position, Scanner }

pub data LatestRun { start: Position, is_over: Bool }

type Scan {
  start: Position = Position {},
  end: Position? = none,  // just after the end line of the run at `start`
  verdict: Verdict? = none,
  has_mention_since: Bool = false,
  // How that run's first line and its announcements were worded. Another run would repeat them,
  // which tells it from a few lines of cleaning up.
  wordings: Set<Text> = Set(),
}

pub fn latest_run(file: io.File, rules: Conventions) -> LatestRun {
  var scan = Scan {}, scanner = Scanner.new(Position {})
  scanner.read_to(file, file.size(), (line, after) => scan.add(line, after, rules))
  if scanner.unfinished() is some(line) { scan.add(line, scanner.position(), rules) }

  LatestRun { start: scan.start, is_over: scan.end is not none }
}

fn Scan.add(edit self, line: Line, after: Position, rules: Conventions) {
  if line.text.is_empty() { return }

  verdict = rules.verdict(line.text)
  has_mention = verdict is none and not rules.mentions(line.text).is_empty()
  if @end is some(end) and @shows_another_run(line, verdict) {
    @start = end
    @end = none
  }

  if has_mention { @has_mention_since = true }
  if verdict is not none {
    (@end, @verdict, @has_mention_since) = (after, verdict, false)
  } else if @end is none and (@wordings.is_empty() or has_mention) {
    @wordings.add(conventions.wording(line.text))
  }
}

// A second end line may only be a wrapper's, which repeats the first.
fn Scan.shows_another_run(self, line: Line, verdict: Verdict?) -> Bool {
  if verdict is none {
    @wordings.has(conventions.wording(line.text))
  } else {
    verdict != @verdict or @has_mention_since
  }
}
