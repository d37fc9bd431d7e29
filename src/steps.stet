// How a step is named in the account, and how it can end.
import printf

pub data Label { name: Text, depth: Int }

pub Label is Shown {
  fn text(self) -> Text { printf.replace_control_chars(@name) }
}

pub table Ending | is_verdict: Bool | sign: Str | words: Str {
  passed         | true             | "✔"       | "passed"
  failed         | true             | "✘"       | "failed"
  unfinished     | false            | "?"       | "never finished"
  overwritten    | false            | "?"       | "was overwritten before it finished"
}
