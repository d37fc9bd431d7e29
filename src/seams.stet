// Finds where an attempt begins that was added to a log. Nothing dates a log's earlier lines, but a
// script tends to begin each time as it did the first time.
import io
import ./conventions { Conventions }
import ./excerpts
import ./lines { Line }
import ./scanning { Position, Scanner }
import ./stamps

// How much is read at a time. A log's first line is looked for in one such slice.
const slice_bytes = 4096

// The search for a beginning gives up at this many end lines, which allows for two wrappers.
const max_end_lines = 3

// The wording of a log's first line, and all that it says after any timestamp.
pub type Beginning { wording: Text, words: Text }

// Returns none if the log has said nothing before its first end line.
pub fn Beginning.of(file: io.File, rules: Conventions) -> Beginning? {
  var scanner = Scanner.new(Position {}), first: Line? = none
  scanner.read_to(file, min(file.size(), slice_bytes), (line, _) => {
    if first is none and stamps.says_something(line.text) { first = line }
  })

  line = try first
  if rules.verdict(line) is not none { return none }

  Beginning { wording: stamps.wording(line.text), words: words_of(line) }
}

fn words_of(line: Line) -> Str { line.text[stamps.lead_size(line.text)..] }

pub fn Beginning.is_copied_by(self, line: Line) -> Bool { words_of(line) == @words }

pub fn Beginning.is_repeated_by(self, line: Line) -> Bool { stamps.wording(line.text) == @wording }

// What the unread lines of a log start with, when another attempt is expected there.
pub type Unread =
  | attempt
  | epilogue(end: Size)  // the last attempt's lines, such as cleaning up, come first
  | unclear              // they have no beginning, no end line and no error

type Search {
  last_said: Size? = none,  // the end of the last line so far that says something
  end_lines: Int = 0,
  has_error: Bool = false,
  is_found: Bool = false,
}

fn Search.is_over(self) -> Bool { @is_found or @end_lines >= max_end_lines }

fn Search.add(edit self, line: Line, end: Size, beginning: Beginning, rules: Conventions) {
  if @is_over() or not stamps.says_something(line.text) { return }

  @is_found = beginning.is_repeated_by(line)
  if not @is_found { @last_said = end }
  if rules.verdict(line) is not none { @end_lines += 1 }
  if excerpts.looks_like_an_error(line.text) { @has_error = true }
}

// Looks at the file from `start`, which is between two attempts or in an epilogue, as far as
// `size`.
pub fn Beginning.classify(
  self,
  file: io.File,
  start: Size,
  size: Size,
  rules: Conventions,
) -> Unread {
  var scanner = Scanner.new(Position { bytes: start }), search = Search {}
  for at in start..size by slice_bytes {
    if search.is_over() { break }
    scanner.read_to(
      file,
      min(at + slice_bytes, size),
      (line, after) => search.add(line, after.bytes, self, rules),
    )
  }

  if scanner.unfinished() is some(line) { search.add(line, size, self, rules) }

  if search.is_found {
    return search.last_said.map(end => Unread.epilogue(end)) else :attempt
  }

  if search.end_lines > 0 or search.has_error { :attempt } else { :unclear }
}

// Returns where the last attempt begins that was added between `start` and `size`, if any does.
// That's at a line like the log's first, or with `after_ends`, at any line that follows an end
// line.
pub fn last_seam(
  file: io.File,
  start: Size,
  size: Size,
  after_ends: Bool,
  rules: Conventions,
) -> Size? {
  beginning = Beginning.of(file, rules)

  // The last few lines before `start` say whether an attempt had ended there.
  var at: Size = max(start - slice_bytes, 0), seam: Size? = none
  var scanner = Scanner.new(Position { bytes: at }), has_said_something = at > 0, has_ended = false
  scanner.read_to(file, size, (line, after) => {
    if stamps.says_something(line.text) {
      if at >= start
          and has_said_something
          and ((after_ends and has_ended) or beginning?.is_repeated_by(line) == true) {
        seam = at
      }

      (has_said_something, has_ended) = (true, rules.verdict(line) is not none)
    }

    at = after.bytes
  })

  seam
}
