import ./exits { Pattern }

// Returns what each line of a log in /run does: the attempts that it announces, after any report.
fn read(lines: [Str]) -> List<Text> {
  rules = Conventions { exited: [Pattern.of(`{step} exited with {code}`)] }
  var roster = Roster.new(), events = List<Text>()
  for number, text in lines {
    line = Line { number, text }
    found = roster.report_in(line, rules)
    var done = List<Text>()
    if found is some(report) {
      roster.note_report(report)
      kind = if report.is_echo { "echo" } else if report.is_repeat { "again" } else { "end" }
      done.push("{kind} {report.path}")
    }

    for mention in mentions_in(line, found, "/run", rules) {
      path = allowed.from_folder("/run", mention.path)
      if roster.note_mention(path, mention, Announcement.of(line), rules) { done.push(path) }
    }

    events.push(done.join(", ").replace("/run/", ""))
  }

  events
}

test "a log is named by its path as announced or its file name, with or without the suffix" {
  name = each("out/arm.log", "out/arm", "arm.log", "arm")
  expect read(["log: out/arm.log", "{name} exited with 1"]) == ["out/arm.log", "end out/arm.log"]
  expect read(["log: out/arm.log", "{each("out", "rm", "t/arm")} exited with 1"])[1] == ""
}

test "a log that wasn't announced isn't reported" {
  expect read(["see arm.log", "arm exited with 1"]) == ["", ""]
  expect read(["arm.log exited with 1"]) == ["arm.log"]
}

test "logs that await a report come first, and several that fit make the line ordinary" {
  expect read([
    "log: a/t.log b/t.log",
    "t exited with 0",
    "b/t exited with 0",
    "t exited with 0",
    "t exited with 0",
    "a/t exited with 1",
  ]) == ["a/t.log, b/t.log", "", "end b/t.log", "end a/t.log", "", "again a/t.log"]
}

test "a report only mentions its step if it speaks of a retry" {
  expect read(["log: a.log", "a.log exited with 1, see ./a.log", "a.log exited with 1: to b.log"])
    == ["a.log", "end a.log", "echo a.log, b.log"]
  expect read(["log: a.log", "a exited with 1, retrying", "a exited with 1, retrying"])
    == ["a.log", "end a.log, a.log", "end a.log, a.log"]
}

test "a retry that a report speaks of is one attempt, even if it's then announced as usual" {
  expect read([
    "log: a.log",
    "a exited with 1, retrying",
    each("log: a.log", "retry 2 goes to a.log"),
    "a exited with 1",
    "details in a.log",
    "log: a.log",
    "log: a.log",
  ]) == ["a.log", "end a.log, a.log", "", "end a.log", "", "a.log", "a.log"]
}

test "an echo has the status of the attempt's first report, and other words" {
  expect read([
    "log: a.log",
    "+ echo 'a exited with 1'",
    "a exited with 1",
    "08:00 a exited with 1, see b.log",
    "+ echo 'a exited with 1'",
    "a exited with 2",
    "log: a.log",
    "at last a exited with 2",
  ])
    == [
      "a.log", "end a.log", "echo a.log", "echo a.log", "again a.log", "again a.log", "a.log",
      "end a.log",
    ]
}
