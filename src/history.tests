import system { FakeDisk }

with Fs, Disk, FileInfo, FileControl = FakeDisk.new()

// Returns the text of the latest run, and whether it's over.
fn latest(text: Str) -> (Text, Bool) {
  Fs.files["top.log"] = copy text.bytes
  var history = History.new(Position {})

  // It makes no difference where the reading pauses.
  for size in 0..=text.size { history.read_to(io.open("top.log"), size, Conventions {}) }

  run = history.latest_run(Conventions {})
  expect run.start.lines == text[..run.start.bytes].count("\n")
  (text[run.start.bytes..], run.is_over())
}

test "one run is over if it has an end line" {
  expect latest("") == ("", false)
  expect latest("start\nworking\n") == ("start\nworking\n", false)
  expect latest("start\nPASSED") == ("start\nPASSED", true)
  expect latest("start\nFAILED\ncleaning up\n") == ("start\nFAILED\ncleaning up\n", true)
}

test "an end line that's repeated doesn't make another run" {
  expect latest("log: a.log\nFAILED\nexit 1\nFAILED\n").0.starts_with("log: a.log")
}

test "a rule or a date that closes a run, as it opened it, isn't another run" {
  frame = each("=======", "Sat Jan  9 08:00:00 UTC 2027")
  text = "{frame}\nunit 7\nFAILED\n{frame}\n"
  expect latest(text) == (text, true)
}

test "earlier runs are passed over" {
  expect latest("a\nFAILED\nb\nFAILED\nc\nPASSED\n") == ("c\nPASSED\n", true)
  expect latest("log: a.log\nFAILED\nlog: b.log\nFAILED\n") == ("log: b.log\nFAILED\n", true)
  expect latest("run 1\nFAILED\nrun 2\n") == ("run 2\n", false)
  expect latest("run 1\nFAILED\nrun 2") == ("run 2", false)
  expect latest("a\nFAILED\nb\nPASSED") == ("b\nPASSED", true)
  expect latest("Monday\nlog: a.log\nFAILED\nFriday\nlog: a.log\n")
    == ("Friday\nlog: a.log\n", false)
}

table Filler | line: Str {
  blank      | ""
  rule       | "=========="
  box        | "┏━━━━━━━━┓"
  date       | "Sat Jan  9 08:00:00 UTC 2027"
  stamp      | "[08:00:00] ---"
}

data Run { opening: List<Filler>, middle: List<Filler>, has_passed: Bool, closing: List<Filler> }

fn filler_text(fillers: [Filler]) -> Text {
  fillers.first_items(3).map(filler => "{filler.line}\n").join("")
}

test "lines that say nothing neither make a run nor hide one" (earlier: List<Run>, last: Run) {
  runs = earlier.first_items(2) + [last]
  var text = ""
  for index, run in runs {
    text.add("{filler_text(run.opening)}unit {index}\n{filler_text(run.middle)}")
    text.add("{if run.has_passed { "PASSED" } else { "FAILED" }}\n{filler_text(run.closing)}")
  }

  (found, is_over) = latest(text)
  expect is_over and found.count("unit") == 1 and found.contains("unit {runs.size - 1}")
}
