// What a command's top log says of its run, and how the run ends by that and the command's status.
import ./conventions { Conventions, Verdict }
import ./excerpts
import ./exits { Status }
import ./lines { Line }
import ./steps { Fate }

pub type TopLog {
  last_end_line: Verdict? = none,
  has_error_since: Bool = false,
  // when it was emptied or replaced, so a later PASSED may be another unit's
  had_failed: Bool = false,
}

pub fn TopLog.new() -> TopLog { TopLog {} }

pub fn TopLog.add(edit self, line: Line, rules: Conventions) {
  if rules.verdict(line) is some(verdict) {
    (@last_end_line, @has_error_since) = (verdict, false)
  } else if @last_end_line is some(:passed) and not @has_error_since {
    @has_error_since = excerpts.looks_like_an_error(line.text)
  }
}

pub fn TopLog.start_again(edit self) { @had_failed = @has_failed() }

pub fn TopLog.has_failed(self) -> Bool { @had_failed or @last_end_line is some(:failed) }

// The status is none if the command had to be stopped.
pub fn TopLog.fate(self, status: Status?) -> Fate {
  claim (result.ending() == :passed) == (status is some(:success) and not @has_failed())
  claim (result.ending() == :unfinished) == (status is none)

  // A status other than 0 is always shown.
  claim if status is some(:exit(_) | :signal(_)) { result.failed_by() == status }

  own = match status {
    none => steps.Ending.unfinished
    some(:success) if @has_failed() => :failed
    some(_) if @last_end_line is some(:passed) and not (@has_error_since or @had_failed) => :passed
    some(_) => :unfinished
  }

  Fate { own, status }
}
