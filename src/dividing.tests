import system { FakeDisk }

with Fs, Disk, FileInfo, FileControl = FakeDisk.new()

// Returns the parts of a log that this many reported attempts get. Its lines are split at spaces.
fn parts(words: Str, attempts: Size) -> List<Text> {
  text = "{words.replace(" ", "\n")}\n"
  io.save("a.log", text)
  file = io.open("a.log")
  var cuts = Cuts.new(0), start: Size = 0, found = List<Text>()
  for later in reverse 0..attempts {
    cuts.update(file, start, text.size, Conventions {})
    end = cuts.stop(Demand { sure: later, doubtful: 0 }, start, has_lines: false) else text.size
    found.push(text[start..end].trim().replace("\n", " "))
    start = end
  }

  found
}

test "attempts divide at a line like the first, and the last on disk is the last one's" {
  expect parts("try1 a try2 b try3 c", 3) == ["try1 a", "try2 b", "try3 c"]
  expect parts("try2 b try3 c", 3) == ["", "try2 b", "try3 c"]
  expect parts("try1 a try2 b try3 c", 2) == ["try1 a try2 b", "try3 c"]
  expect parts("a b c", 2) == ["", "a b c"]
  expect parts("cycle1 cycle2 cycle3", 1) == ["cycle1 cycle2 cycle3"]
}

test "a line that's just the same as the first is the likelier start" {
  expect parts("cycle1 cycle2 cycle1 cycle2", 2) == ["cycle1 cycle2", "cycle1 cycle2"]
}

test "an attempt may begin in other words after an end line" {
  expect parts("a FAILED b PASSED", 2) == ["a FAILED", "b PASSED"]
  expect parts("a FAILED b ERROR", 2) == ["a FAILED", "b ERROR"]
  expect parts("a FAILED tidy a b", 2) == ["a FAILED tidy", "a b"]
  expect parts("a FAILED tidy FAILED", 2) == ["", "a FAILED tidy FAILED"]
}

fn at(seconds: Int) -> FileTime { FileTime { seconds, subsecond_nanos: 0 } }

// The log was last written at 10, and the attempt at hand began at 0.
fn demand(
  own_end: Int?,
  since: Int,
  end: Int?,
  kinship: Kinship,
  has_writer: Bool = false,
) -> Text {
  var rivals = Rivals.new(Period { since: at(0), reported_by: own_end.map(n => at(n)) }, at(10))
  rivals.add(Period { since: at(since), reported_by: end.map(n => at(n)) }, kinship)
  found = rivals.demand(() => has_writer) else return "no"
  if found.sure > 0 { "yes" } else { "perhaps" }
}

test "a reported attempt gets a part, unless file times rule that out" {
  expect demand(10, 10, 10, each(Kinship.all)) == "yes"
  expect demand(10, 11, 12, each(Kinship.all)) == "no"
  expect demand(12, 0, 9, :other_step) == "no"
  expect demand(8, 0, 9, :other_step) == "yes"
}

test "an attempt with no report is only sure of a part if the log was written after the report" {
  expect demand(9, 0, none, each(Kinship.all)) == "yes"
  expect demand(10, 0, none, :same_step) == "perhaps"
  expect demand(10, 0, none, :same_step, has_writer: true) == "yes"
  expect demand(10, 0, none, :other_step) == "perhaps"
  expect demand(none, 0, none, :same_step) == "no"
}
