import system { FakeDisk }

with Fs, Disk, FileInfo, FileControl = FakeDisk.new()

fn skim(text: Str) -> Skim {
  Fs.files["a.log"] = copy text.bytes
  Skim.of(io.open("a.log"), Remainder {}, Conventions {})
}

// Puts a bar before each part, and a question mark too if it may not be an attempt.
fn cut_up(text: Str) -> Text {
  var marked = copy text
  for part in skim(text).parts.reversed() {
    marked.insert(part.start.bytes, if part.is_surely_an_attempt { "|" } else { "|?" })
  }

  marked
}

test "a log is cut after each end line" {
  expect cut_up("") == ""
  expect cut_up("one\nPASSED\n\n") == "|one\nPASSED\n\n"
  expect cut_up("one\nPASSED\ntwo\nFAILED\nPASSED") == "|one\nPASSED\n|two\nFAILED\n|PASSED"
}

test "cleaning up and a repeated failure may not be attempts, unless they have an error" {
  expect cut_up("FAILED\nexit 1\nFAILED\nbye\n") == "|FAILED\n|?exit 1\nFAILED\n|?bye\n"
  expect cut_up("FAILED\nERROR\nFAILED\nERROR") == "|FAILED\n|ERROR\nFAILED\n|ERROR"
}

test "lines that begin as the first attempt did are an attempt" {
  expect cut_up("try 1\nFAILED\ntry 2\nFAILED") == "|try 1\nFAILED\n|try 2\nFAILED"
  expect cut_up("FAILED\nFAILED") == "|FAILED\n|?FAILED"
}

test "a rule that a log begins with doesn't make an attempt, or hide one" {
  expect cut_up("==\ntry 1\nFAILED\n==\nFAILED") == "|==\ntry 1\nFAILED\n|?==\nFAILED"
  expect cut_up("try 1\nFAILED\n==\ntry 2\nFAILED") == "|try 1\nFAILED\n|==\ntry 2\nFAILED"
}

test "a part's mentions of one path are summed up" {
  mentions = skim("see b.log\nlog: c.log\nlog: b.log\nlog: c.log\nsee d.log\n").parts[0].mentions
  expect mentions.map(
    (path, each) => (copy path, each.first.line.number, each.only_refers, each.is_retried)
  ) == [("b.log", 1, false, false), ("c.log", 2, false, true), ("d.log", 5, true, false)]
}
