// How a step is named in the account, and how it can end.
import printf

pub data Label {
  name: Text,
  depth: Int,
  attempt: Int = 1,
  is_afterword: Bool = false,
  is_undated: Bool = false,
}

pub Label is Shown {
  fn text(self) -> Text {
    var text = printf.replace_control_chars(@name)
    if @attempt > 1 { text.add(" #{@attempt}") }
    if @is_afterword { text.add(" (after its end)") }

    text
  }
}

pub fn Label.caveat(self) -> Str {
  if @is_undated {
    " (written before logtree started, so it may be an earlier run's)"
  } else {
    ""
  }
}

pub table Ending | is_verdict: Bool | sign: Str | words: Str {
  passed         | true             | "✔"       | "passed"
  failed         | true             | "✘"       | "failed"
  unfinished     | false            | "?"       | "never finished"
  replaced       | false            | "?"       | "was replaced before it finished"
}
