// How a step is named in the account, and how it can end.
import printf

pub data Label { name: Text, depth: Int }

pub Label is Shown {
  fn text(self) -> Text { printf.replace_control_chars(@name) }
}

pub table Ending | sign: Str | words: Str {
  passed         | "✔"       | "passed"
  failed         | "✘"       | "failed"
  unfinished     | "?"       | "never finished"
  overwritten    | "?"       | "was overwritten before it finished"
}
