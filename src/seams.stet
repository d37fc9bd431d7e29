// Finds where an attempt or a run begins that was added to a log. Nothing dates a log's earlier
// lines, so there are only two signs to go by:
// - A line is like the log's first, as a script tends to begin each time (`Beginning`).
// - What follows an end line is more than cleaning up (`is_more_than_an_epilogue`).
//
// How much the signs have to show depends on what else is known, and on what a mistake would cost.
// So each of these weighs them in its own way, and says why:
// - `Beginning.classify` skips the last attempt's epilogue, once a retry has been announced.
// - `Seams` lists every place where a log could be divided among reported attempts.
// - `last_seam` finds the next run's attempt in a log that a skipped run wrote too.
// - `Skim`, in skim.stet, tells attempts from epilogues when nothing says how many there were.
// - `Scan`, in history.stet, tells the runs in a top log apart.
import io
import ./conventions { Conventions, Verdict }
import ./excerpts
import ./lines { Line }
import ./scanning { Position, Scanner }
import ./stamps

// How much is read at a time. A log's first line is looked for in one such slice.
const slice_bytes = 4096

// The search for a beginning gives up at this many end lines, which allows for two wrappers.
const max_end_lines = 3

// The wording of a log's first line, and all that it says after any timestamp.
pub type Beginning { wording: Text, words: Text }

// Returns none if the line says nothing, so that it can't be a log's first.
pub fn Beginning.at(line: Line) -> Beginning? {
  words = words_of(line)
  if words.is_empty() { none } else { Beginning { wording: stamps.wording(line.text), words } }
}

// Returns none if the log has said nothing before its first end line.
pub fn Beginning.of(file: io.File, rules: Conventions) -> Beginning? {
  var scanner = Scanner.new(Position {}), first: Line? = none
  scanner.read_to(file, min(file.size(), slice_bytes), (line, _) => {
    if first is none and stamps.says_something(line.text) { first = line }
  })

  line = try first
  if rules.verdict(line) is none { Beginning.at(line) } else { none }
}

fn words_of(line: Line) -> Str { line.text[stamps.lead_size(line.text)..] }

fn Beginning.is_copied_by(self, line: Line) -> Bool { words_of(line) == @words }

pub fn Beginning.is_repeated_by(self, line: Line) -> Bool { stamps.wording(line.text) == @wording }

// Whether a line, which gives this verdict, shows another attempt after one that ended with `end`.
// It takes an end line or an error, but a second FAILED may only be a wrapper's.
pub fn is_more_than_an_epilogue(line: Line, verdict: Verdict?, end: Verdict?) -> Bool {
  match verdict {
    some(:passed) => true
    some(:failed) => end is not some(:failed)
    none => excerpts.looks_like_an_error(line.text)
  }
}

// What a line shows of where attempts begin and end.
data Clue { is_like_the_first: Bool, verdict: Verdict? }

// Returns none for a line that says nothing, which may close an attempt as well as open one.
fn Clue.of(line: Line, beginning: Beginning?, rules: Conventions) -> Clue? {
  if not stamps.says_something(line.text) { return none }

  Clue { is_like_the_first: beginning?.is_repeated_by(line) == true, verdict: rules.verdict(line) }
}

// What the unread lines of a log start with, when another attempt is expected there.
pub type Unread =
  | attempt
  | epilogue(end: Size)  // the last attempt's lines, such as cleaning up, come first
  | unclear              // they have no beginning, no end line and no error

type Search {
  beginning: Beginning?,
  last_said: Size? = none,  // the end of the last line so far that says something
  end_lines: Int = 0,
  has_attempt: Bool = false,
  is_found: Bool = false,
}

fn Search.is_over(self) -> Bool { @is_found or @end_lines >= max_end_lines }

fn Search.add(edit self, line: Line, end: Size, rules: Conventions) {
  if @is_over() { return }

  clue = Clue.of(line, @beginning, rules) else return
  @is_found = clue.is_like_the_first
  if not @is_found { @last_said = end }
  if clue.verdict is not none { @end_lines += 1 }
  @has_attempt = @has_attempt or is_more_than_an_epilogue(line, clue.verdict, end: none)
}

// Looks at the file from `start`, which is between two attempts or in an epilogue, as far as
// `size`. An attempt is expected, so with no line like the first, even a second FAILED is its own.
pub fn Beginning.classify(
  self,
  file: io.File,
  start: Size,
  size: Size,
  rules: Conventions,
) -> Unread {
  var scanner = Scanner.new(Position { bytes: start }), search = Search { beginning: self }
  for at in start..size by slice_bytes {
    if search.is_over() { break }
    scanner.read_to(
      file,
      min(at + slice_bytes, size),
      (line, after) => search.add(line, after.bytes, rules),
    )
  }

  if scanner.unfinished() is some(line) { search.add(line, size, rules) }

  if search.is_found {
    return search.last_said.map(end => Unread.epilogue(end)) else :attempt
  }

  if search.has_attempt { :attempt } else { :unclear }
}

// The places in a log where an attempt may begin. Reports say how many attempts there were, so a
// doubtful place is listed too, and only used if there are too few plain ones.
pub type Seams {
  pub readonly all: List<Size> = [],
  pub readonly plain: List<Size> = [],  // after an end line, or at a copy of the first line
  beginning: Beginning? = none,
  said_to: Size,         // the end of the last line that says something
  end: EndLine? = none,  // until it's clear that another attempt follows it
}

type EndLine { verdict: Verdict, after: Size }

pub fn Seams.new(start: Size) -> Seams { Seams { said_to: start } }

// Call this before adding more lines, since the log may have had no first line until now.
pub fn Seams.learn_beginning(edit self, file: io.File, rules: Conventions) {
  if @beginning is none { @beginning = Beginning.of(file, rules) }
}

pub fn Seams.add(edit self, line: Line, after: Size, rules: Conventions) {
  clue = Clue.of(line, @beginning, rules) else return
  if clue.is_like_the_first {
    @cut(@said_to, is_plain: @end is not none or @beginning?.is_copied_by(line) == true)
  } else if @end is some(end) and is_more_than_an_epilogue(line, clue.verdict, end.verdict) {
    @cut(end.after, is_plain: true)
  }

  @said_to = after
  if clue.verdict is some(verdict) { @end = EndLine { verdict, after } }
}

fn Seams.cut(edit self, at: Size, is_plain: Bool) {
  @all.push(at)
  if is_plain { @plain.push(at) }
  @end = none
}

// Returns where the last attempt begins that was added between `start` and `size`, if any does.
// That's at a line like the log's first. With `after_ends`, the next run is known to have written
// the log, so any line that follows an end line will do.
//
// Nothing of a skipped run may be shown. So here the lines that say nothing stay before the seam,
// where the others give them to the later attempt.
pub fn last_seam(
  file: io.File,
  start: Size,
  size: Size,
  after_ends: Bool,
  rules: Conventions,
) -> Size? {
  beginning = Beginning.of(file, rules)

  // The last few lines before `start` say whether an attempt had ended there.
  var at: Size = max(start - slice_bytes, 0), seam: Size? = none
  var scanner = Scanner.new(Position { bytes: at }), has_said_something = at > 0, has_ended = false
  scanner.read_to(file, size, (line, after) => {
    if Clue.of(line, beginning, rules) is some(clue) {
      is_a_start = clue.is_like_the_first or (after_ends and has_ended)
      if is_a_start and at >= start and has_said_something { seam = at }
      (has_said_something, has_ended) = (true, clue.verdict is not none)
    }

    at = after.bytes
  })

  seam
}
