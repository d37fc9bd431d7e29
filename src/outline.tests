import file_details
import system { FakeDisk }
import tasks
import ./dating

with Fs, Disk, FileInfo, FileControl = FakeDisk.new()

fn id_of(name: Str) -> FileId { FileId.of(io.open("/run/{name}.log")) }

// Writes the logs a second apart, and then the top one. Returns the step that takes x.log from
// a.log, with the text that it gets.
fn author(top: Str, logs: [(Str, Str)]) -> (Text, Text)? {
  io.make_folders("/run")
  all = copy logs + [("top", top)]
  for index, (name, text) in all {
    time = FileTime.from_seconds(index)
    io.save("/run/{name}.log", text)
    file_details.set_times("/run/{name}.log", time, time)
  }

  var outline = Outline.empty(), files = Ledger.new()
  scope = Scope { conventions: Conventions {}, base: none, floor: dating.long_ago }
  skim = Skim.of(io.open("/run/top.log"), Remainder {}, scope.conventions)
  outline.read(skim, "/run/top.log", Allowed.new(["/run"]), scope, edit files)
  found = try outline.later_author(id_of("x"), io.open("/run/x.log").stat(), id_of("a"), 1)
  name = (try all.first_where(((each, _)) => id_of(each) == found.file)).0
  (name, io.read_text("/run/x.log")[found.start..])
}

const two_steps = "a.log\nb.log\nFAILED"

test "the later step may spell the path another way, or have no end line" {
  b = each("./x.log\nFAILED", "/run/x.log\nworking")
  expect author(two_steps, [("a", "x.log\nPASSED"), ("x", "FAILED"), ("b", b)]) == ("b", "FAILED")
}

test "a log isn't taken by itself, or by a step below it" {
  logs = [("a", "x.log\nPASSED"), ("x", "x.log y.log\nFAILED"), ("y", "x.log\nFAILED")]
  expect author("a.log\nFAILED", logs) is none
}

test "a log may name the step that it was written for" {
  logs = [("a", "x.log\nPASSED"), ("x", "for b.log"), ("b", "x.log\nFAILED")]
  expect author(each(two_steps, "a.log\nsee x.log\nb.log\nFAILED"), logs) == ("b", "for b.log")
}

test "a step with no end line has ended when its parent has" {
  logs = [("a", "x.log"), ("p", "a.log\nFAILED"), ("x", "FAILED"), ("b", "x.log\nFAILED")]
  expect author("p.log\nb.log\nFAILED", logs) == ("b", "FAILED")
  expect author(two_steps, logs) is none
}

// Returns the text that b.log gets, given how the two steps ended.
fn taken(a_ends: Str, b_ends: Str, text: Str) -> Text? {
  author(two_steps, [("a", "x.log\n{a_ends}"), ("x", text), ("b", "x.log\n{b_ends}")])?.1
}

test "cleaning up doesn't cut the later step off from its helper's failure" {
  text = each("ERROR\nFAILED\ncleaning up", "ERROR\nFAILED\nexit code 1\nFAILED")
  expect taken("PASSED", "FAILED", text) == text
}

test "an attempt that may be the earlier step's stays with it" {
  expect taken("PASSED", "FAILED", "PASSED\nmeasuring") == "measuring"
  expect taken("PASSED", "FAILED", "visit 0\nFAILED\nvisit 1\nFAILED") == "visit 1\nFAILED"
  expect taken("FAILED", "FAILED", "FAILED\nmeasuring") == "measuring"
  expect taken("PASSED", "FAILED", "FAILED\nERROR\nFAILED") == "ERROR\nFAILED"
}

// Reads ahead through these logs, while another task replaces one of them after so many turns.
fn read_while_replacing(top: Str, logs: [(Str, Str)], replaced: Str, turns: Int) -> Outline {
  io.make_folders("/run")
  for (name, text) in copy logs + [("top", top)] { io.save("/run/{name}.log", text) }
  io.save("/run/new.log", io.read("/run/{replaced}.log"))

  scope = Scope { conventions: Conventions {}, base: none, floor: dating.long_ago }
  skim = Skim.of(io.open("/run/top.log"), Remainder {}, scope.conventions)
  allowed_folders = Allowed.new(["/run"])
  var outline = Outline.empty(), files = Ledger.new()
  _ = tasks.all(
    () => outline.read(skim, "/run/top.log", allowed_folders, scope, edit files),
    () => {
      for _ in 0..turns { _ = tasks.yield_now() }
      io.rename("/run/new.log", "/run/{replaced}.log", durable: false)
    },
  )

  outline
}

test "a log that's referred to may be replaced while it's put off" {
  _ = read_while_replacing("see a.log\nb.log", [("a", "one"), ("b", "two")], "a", each(0..20))
}

type Name = top | a | b | c
type Turns = Int where 0 <= it <= 40
data Link { from: Name, to: Name, only_refers: Bool }

test "whichever log is replaced, and when, each one that was read has a step that names it" (
  links: List<Link>,
  replaced: Name,
  turns: Turns,
) {
  texts = Name.all.map(
    name => links.first_items(8)
      .filter(link => link.from == name)
      .map(link => "{if link.only_refers { "see" } else { "log:" }} {link.to.name}.log\n")
      .join("")
  )

  logs = [("a", texts[1][..]), ("b", texts[2][..]), ("c", texts[3][..])]
  outline = read_while_replacing(texts[0], logs, replaced.name, turns)
  expect outline.skims.all((log, _) => outline.namers.has(log))
}
