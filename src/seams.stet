// Finds where an attempt begins that was added to a log. Nothing dates a log's earlier lines, but a
// script tends to begin each time as it did the first time.
import io
import ./conventions { Conventions }
import ./lines { Line }
import ./scanning { Position, Scanner }
import ./stamps

// How much is read at a time. A log's first line is looked for in one such slice.
const slice_bytes = 4096

// The wording of a log's first line.
pub type Beginning { wording: Text }

// Returns none if the log has said nothing before its first end line.
pub fn Beginning.of(file: io.File, rules: Conventions) -> Beginning? {
  var scanner = Scanner.new(Position {}), first: Line? = none
  scanner.read_to(file, min(file.size(), slice_bytes), (line, _) => {
    if first is none and stamps.says_something(line.text) { first = line }
  })

  line = try first
  if rules.verdict(line) is none { Beginning { wording: stamps.wording(line.text) } } else { none }
}

pub fn Beginning.is_repeated_by(self, line: Line) -> Bool { stamps.wording(line.text) == @wording }
