// How a step is named in the account, and how it can end.
import printf
import ./exits { Status }

pub data Label {
  name: Text,
  depth: Int,
  attempt: Int = 1,
  is_afterword: Bool = false,
  is_undated: Bool = false,
}

pub Label is Shown {
  fn text(self) -> Text {
    var text = printf.replace_control_chars(@name)
    if @attempt > 1 { text.add(" #{@attempt}") }
    if @is_afterword { text.add(" (after its end)") }

    text
  }
}

pub fn Label.caveat(self) -> Str {
  if @is_undated {
    " (written before logtree started, so it may be an earlier run's)"
  } else {
    ""
  }
}

pub table Ending | is_verdict: Bool | sign: Str | words: Str {
  passed         | true             | "✔"       | "passed"
  failed         | true             | "✘"       | "failed"
  unfinished     | false            | "?"       | "never finished"
  replaced       | false            | "?"       | "was replaced before it finished"
}

// How a step ended by its own lines, and the status that it exited with, if that's known.
pub data Fate { own: Ending, status: Status? = none }

// If the two disagree, the step has failed.
pub fn Fate.ending(self) -> Ending {
  claim if @status is none { result == @own }
  claim if @status is some(:success) and @own != :failed { result == :passed }
  claim if @own == :failed or @status is some(:exit(_) | :signal(_)) { result == :failed }

  status = @status else return @own
  if status is :success and @own is not :failed { :passed } else { :failed }
}

// Returns the status, if that's the only sign that the step failed.
pub fn Fate.failed_by(self) -> Status? {
  if @ending() is :failed and @own is not :failed { @status } else { none }
}

pub fn Fate.words(self) -> Text { @ending().with_status(@failed_by()) }

pub fn Ending.with_status(self, status: Status?) -> Text {
  if status is some(known) { "{@words} ({known})" } else { @words }
}
