import time

fn mentions(line: Str, rules: Conventions = Conventions {}) -> List<Text> {
  rules.mentions(line).map(mention => mention.path)
}

fn only_refers(line: Str, path: Str) -> Bool {
  (Conventions {}.mentions(line).first_where(each => each.path == path)
    else panic("not named")).only_refers
}

fn announces_retry(line: Str, earlier: Str) -> Bool {
  Announcement.of(Line { number: 2, text: line })
    .is_retry_of(Announcement.of(Line { number: 1, text: earlier }))
}

fn verdict(line: Str) -> Verdict? { Conventions {}.verdict_of_text(line) }

test "a word that ends in the suffix is a mention" {
  expect mentions("logging to /var/run/a.log") == ["/var/run/a.log"]
  expect mentions("see a.log, (../b.log) and [c/d.log].") == ["a.log", "../b.log", "c/d.log"]
  expect mentions("flash --log-file=out/n=1/a.log log:b.log:12:") == ["out/n=1/a.log", "b.log"]
  expect mentions("file:///tmp/a.log 12:30:00.log é.log") == ["/tmp/a.log", "12:30:00.log", "é.log"]
  expect mentions("a.log a.log") == ["a.log"]
}

test "a quoted path may have spaces" {
  expect mentions("to \"./left arm/a.log\" and '/b c.log'") == ["./left arm/a.log", "/b c.log"]
  expect mentions("it said \"see a.log\"") == ["a.log"]
}

test "a variable, a launch argument or a quoted command may name a log" {
  expect mentions(each("J2_LOG=a.log", "log:=a.log", "\"./flash.sh --log a.log\"")) == ["a.log"]
}

test "dots may join a name to what follows it" {
  expect mentions("a.log...ok b.log.....c.log... x...d.log .../e.log f.log..g")
    == ["a.log", "b.log", "c.log", "x...d.log", ".../e.log"]
}

test "brackets around a name, at the start of its word or in a label aren't part of it" {
  expect mentions(
    "open(a.log) [08:00:00][INFO]b.log LOGS[0]=c.log step[3]:d.log logs=[e.log,f.log]"
  ) == ["a.log", "b.log", "c.log", "d.log", "e.log", "f.log"]
}

test "a word with brackets names no other log, if it's no path" {
  expect mentions("$HOME/unit(7)/a.log http://host/(7)/a.log f(x).log(1) a[1].logs") == []
  expect mentions("Logger(a.log).log(1) a[1.log b].log") == ["a.log", "1.log"]
}

test "other words aren't mentions" {
  expect mentions("*.log $NAME.log http://host/a.log console.log(1) .log a/.log a.log.1 a.logs")
    == []
}

test "other suffixes can be chosen" {
  expect mentions("a.log b.out c.txt", Conventions { suffixes: [".out", ".txt"] })
    == ["b.out", "c.txt"]
}

test "whatever surrounds it, a mention is a part of its line" (before: Text, after: Text) {
  line = "{before}a.log{after}"
  expect mentions(line).all(path => line.contains(path) and path.ends_with(".log"))
}

table Piece  | text: Str {
  small      | "arm"
  capital    | "J"
  digit      | "2"
  underscore | "_"
  dash       | "-"
}

fn spell(pieces: [Piece]) -> Text { pieces.first_items(4).map(piece => piece.text).join("") }

test "a label is dropped if it can't be the start of a name" (
  label: List<Piece>,
  name: List<Piece>,
) {
  (pieces, path) = (label.first_items(4), "{each("", "./", "/", "../out/n=1/")}{spell(name)}x.log")
  is_variable = pieces.first() == Piece.capital and not (pieces.has(:small) or pieces.has(:dash))
  whole = "{spell(label)}={path}"
  expect mentions("+ {whole} ./run.sh")
    == [if is_variable or not pieces.has(:digit) { path } else { whole }]
  expect mentions("launch {spell(label)}:={path}.") == [path]
  expect mentions("to ./{whole}") == ["./{whole}"]
}

table Start | text: Str {
  name      | "arm"
  relative  | "./2"
  absolute  | "/(a)"
}

table Part | text: Str {
  letters  | "move"
  square   | "[90]"
  round    | "(7)"
  list     | "[a,b=2]"
  nested   | "(f(x)[0])"
  empty    | "[]"
  folder   | "/unit"
}

table Surround | before: Str       | after: Str {
  bare         | ""                | ""
  round        | "("               | ")"
  call         | "open("           | ",r).read()"
  quotes       | "'"               | "'"
  stamps       | "[08:00:00](rig)" | ""
  labeled      | "log=[INFO]"      | ""
  listed       | "logs[2]=[x,"     | ",y]"
  indexed      | "LOGS[0][1]="     | ""
  step         | "step2(3):"       | ""
  counted      | ""                | "[3]"
  dotted       | ""                | "...ok(1s)"
}

test "a path keeps just the brackets that are inside it, in a mention and in a report" (
  parts: List<Part>,
  start: Start,
  surround: Surround,
) {
  stem = "{start.text}{parts.first_items(5).map(part => part.text).join("")}"
  expect mentions("to {surround.before}{stem}.log{surround.after} (b.log)")
    == ["{stem}.log", "b.log"]

  step = each(stem, "{stem}.log")
  (before, after) = each(("", ""), ("(", ")"), ("[08:00:00][INFO]", ":"), ("f(x,", "."))
  rules = Conventions { exited: [Pattern.of(`{step} rc={code}`), Pattern.of(`{code} from {step}`)] }
  expect rules.exit_in("so {before}{step} rc=4{after}")?.step == step
  expect rules.exit_in("so {before}4 from {step}{after}")?.step == step
}

table Word | text: Str | is_option: Bool {
  plain    | "unit"    | false
  dashed   | "a-b--c"  | false
  dash     | "-"       | false
  negative | "-5"      | false
  short    | "-o"      | true
  capital  | "-Dx"     | true
  long     | "--2nd"   | true
  no_more  | "--"      | true
}

test "a quoted text is one path, unless it has an option" (drawn: List<Word>) {
  (quote, start) = (each("\"", "'", "`"), each("/", "./", "../"))
  words = drawn.first_items(4)
  text = "{start}run {words.map(word => word.text).join(" ")} out/a.log"
  first = if words.any(word => word.is_option) { "out/a.log" } else { text[..] }
  expect mentions("ran {quote}{text}{quote} and {quote}./b c.log{quote}") == [first, "./b c.log"]
}

test "an end line begins with its marker, after any timestamp" {
  expect verdict("PASSED") == :passed
  expect verdict("FAILED: exit code 3") == :failed
  expect verdict("2027-01-09T08:00:00Z === FAILED ===") == :failed
  expect verdict("[   12.5]  PASSED in 3s") == :passed
}

test "a line that only talks about a result isn't an end line" {
  expect verdict(
    each("", "step a FAILED", "0 FAILED", "3/5 PASSED", "FAILED=0", "FAILED_TESTS", "failed")
  ) is none
}

test "the timestamps of date, ts, Go and dmesg may come before a marker" {
  stamp = each("Sat Jan  9 08:00:00 UTC 2027", "Jan 09 08:00:00", "2027/01/09 08:00:00", "[ 9.5]")
  expect verdict("{stamp} FAILED") == :failed
}

test "the result of an axis or of a numbered check isn't an end line" {
  expect verdict(each("Z: PASSED", "T1: PASSED", "3. PASSED", "тест PASSED")) is none
}

test "a day's name isn't a timestamp by itself" {
  expect verdict(each("May PASSED", "Sun 3 FAILED", "== PM FAILED")) is none
}

test "a retry may be announced on another day" {
  expect announces_retry("Sun Jan 10 00:00:10 log: a.log", "Sat Jan  9 23:59:00 log: a.log")
}

type Seconds = Int where 1_000_000_000 <= it <= 4_000_000_000

// Returns the time as a number of common tools write it.
fn stamps_at(seconds: Seconds) -> List<Text> {
  iso = time.format(Moment.from_seconds(seconds))
  (year, month, day, clock) = (iso[..4], iso[5..7], iso[8..10], iso[11..19])
  months = "Jan Feb Mar Apr May Jun Jul Aug Sep Oct Nov Dec".words().list()
  name = months[(month.to_int() else panic("a month is a number")) - 1]
  weekday = "Thu Fri Sat Sun Mon Tue Wed".words().list()[seconds / 86_400 % 7]
  half = if seconds % 86_400 < 43_200 { "AM" } else { "PM" }
  [
    iso,
    iso.replace("-", "").replace(":", ""),
    "{year}-{month}-{day} {clock},123 +0100",
    "{year}/{month}/{day} {clock}",
    "{day}.{month}.{year} {clock}",
    "{day}/{name}/{year}:{clock} -0500",
    "{name} {day} {clock}",
    "{weekday} {name} {day.trim_prefix("0").pad_start(2)} {clock} CET {year}",
    "{weekday} {day} {name} {year} {clock} {half} UTC",
    "{weekday}, {day} {name} {year} {clock} +0000",
    "{seconds}",
    "{seconds}.123456789",
    "{seconds % 100_000}.5".pad_start(7),
  ]
}

test "a timestamp makes no difference to what a line means" (first: Seconds, second: Seconds) {
  (open, close) = each(("", ""), ("[", "]"), ("=== ", ":"), ("━━ «", "»"))
  for index, stamp in stamps_at(first) {
    (start, later) = ("{open}{stamp}{close}", "{open}{stamps_at(second)[index]}{close}")
    expect verdict("{start} PASSED") == :passed and verdict("{start} FAILED: code 1") == :failed
    for word in ["0", "12", "3/5", "3.", "Z:", "T1", "arm", "BOOT", "SAT", "плечо"] {
      expect verdict("{start} {word} PASSED") is none
    }

    expect announces_retry("{later} log: a.log", "{start} log: a.log")
    expect not announces_retry("{later} see a.log", "{start} log: a.log")
  }
}

test "other markers can be chosen" {
  conventions = Conventions { passed: ["exit 0"], failed: ["exit 1", "== abort"] }
  expect conventions.verdict_of_text("exit 0") == :passed
    and conventions.verdict_of_text("== abort") == :failed
  expect conventions.verdict_of_text("exit 12") is none
    and conventions.verdict_of_text("PASSED") is none
}

test "a retry repeats the announcement, or says what it is" {
  expect announces_retry("08:01 try 10, log: a.log", "08:00 try 9, log: a.log")
  expect announces_retry("Retrying: a.log", "log: a.log")
  expect not announces_retry(each("see a.log", "still waiting for retry/a.log"), "log: a.log")
}

test "a line may say that it only refers to a log" {
  expect only_refers(each("see a.log", "FAILED: See `a.log`", "saving a.log to disk"), "a.log")
  expect not only_refers(
    each("logging to a.log", "a.log", "saving the readings to a.log", "retrying, see a.log"),
    "a.log",
  )
}

test "each name on a line goes by the words before it" {
  line = "left_arm.log is done, see arm.log and b.log, and --log-to=c.log d.log, then retry e.log"
  expect Conventions {}.mentions(line).map(mention => mention.only_refers)
    == [false, true, true, false, true, false]
}

test "the first pattern to match counts" {
  rules = Conventions { exited: [Pattern.of(`{step} rc={code}`), Pattern.of(`{step} gave {code}`)] }
  expect rules.exit_in("a gave 1, b rc=2") == Exit { step: "b", status: :exit("2") }
  expect rules.exit_in("a gave 0") == Exit { step: "a", status: :success }
  expect rules.exit_in("a gave up") is none
}
