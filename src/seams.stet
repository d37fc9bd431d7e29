// Finds where an attempt begins that was added to a log. Nothing dates a log's earlier lines, but a
// script tends to begin each time as it did the first time.
import io
import ./conventions { Conventions }
import ./excerpts
import ./lines { Line }
import ./scanning { Position, Scanner }
import ./stamps

// How much is read at a time. A log's first line is looked for in one such slice.
const slice_bytes = 4096

// The search for a beginning gives up at this many end lines, which allows for two wrappers.
const max_end_lines = 3

// The wording of a log's first line.
pub type Beginning { wording: Text }

// Returns none if the log has said nothing before its first end line.
pub fn Beginning.of(file: io.File, rules: Conventions) -> Beginning? {
  var scanner = Scanner.new(Position {}), first: Line? = none
  scanner.read_to(file, min(file.size(), slice_bytes), (line, _) => {
    if first is none and stamps.says_something(line.text) { first = line }
  })

  line = try first
  if rules.verdict(line) is none { Beginning { wording: stamps.wording(line.text) } } else { none }
}

pub fn Beginning.is_repeated_by(self, line: Line) -> Bool { stamps.wording(line.text) == @wording }

// What the unread lines of a log start with, when another attempt is expected there.
pub type Unread =
  | attempt
  | epilogue(end: Size)  // the last attempt's lines, such as cleaning up, come first
  | unclear              // they have no beginning, no end line and no error

type Search {
  last_said: Size? = none,  // the end of the last line so far that says something
  end_lines: Int = 0,
  has_error: Bool = false,
  is_found: Bool = false,
}

fn Search.is_over(self) -> Bool { @is_found or @end_lines >= max_end_lines }

fn Search.add(edit self, line: Line, end: Size, beginning: Beginning, rules: Conventions) {
  if @is_over() or not stamps.says_something(line.text) { return }

  @is_found = beginning.is_repeated_by(line)
  if not @is_found { @last_said = end }
  if rules.verdict(line) is not none { @end_lines += 1 }
  if excerpts.looks_like_an_error(line.text) { @has_error = true }
}

// Looks at the file from `start`, which is between two attempts or in an epilogue, as far as
// `size`.
pub fn Beginning.classify(
  self,
  file: io.File,
  start: Size,
  size: Size,
  rules: Conventions,
) -> Unread {
  var scanner = Scanner.new(Position { bytes: start }), search = Search {}
  for at in start..size by slice_bytes {
    if search.is_over() { break }
    scanner.read_to(
      file,
      min(at + slice_bytes, size),
      (line, after) => search.add(line, after.bytes, self, rules),
    )
  }

  if scanner.unfinished() is some(line) { search.add(line, size, self, rules) }

  if search.is_found {
    return search.last_said.map(end => Unread.epilogue(end)) else :attempt
  }

  if search.end_lines > 0 or search.has_error { :attempt } else { :unclear }
}
