// Reads a few lines of a file by their numbers, however large the file or its lines are.
import io
import ./lines { Line, max_line_bytes }
import ./scanning { Position, Scanner }

const context_lines = 2
const chunk_bytes = 65_536

// `path` is as the cause wrote it, and `marked` is the number of the line that it points to.
pub data Quote { path: Text, marked: Int, lines: List<Line> }

// The file lacks the line that was asked for, and has none after `last_line`.
pub data TooShort { last_line: Int }

// Returns the line of that number, among those on each side of it, in the file's first `size`
// bytes.
pub fn lines_around(file: io.File, size: Size, marked: Int) -> List<Line> {
  require marked >= 1

  var found = List<Line>()
  var start = pass_lines(file, size, Position {}, max(marked - 1 - context_lines, 0))
  while start.bytes < size and start.lines - marked < context_lines {
    next = pass_lines(file, size, start, start.lines + 1)
    end = if next.lines > start.lines { next.bytes - 1 } else { size }
    found.push(Line { number: start.lines + 1, text: text_between(file, start.bytes, end) })
    start = next
  }

  last = found.last()?.number else start.lines + 1
  if found.is_empty() or last < marked { fail TooShort { last_line: last } }
  found
}

// Goes on until `count` lines of the file have ended, or else to `size`.
fn pass_lines(file: io.File, size: Size, from: Position, count: Int) -> Position {
  var at = from.bytes, ended = from.lines
  while at < size and ended < count {
    chunk = read(file, at, min(size - at, chunk_bytes))
    for offset, byte in chunk {
      if byte != '\n' { continue }

      ended += 1
      if ended == count { return Position { bytes: at + offset + 1, lines: ended } }
    }

    at += chunk.size
  }

  Position { bytes: at, lines: ended }
}

fn text_between(file: io.File, start: Size, end: Size) -> Text {
  if end - start < max_line_bytes { return lines.clean(read(file, start, end - start)) }

  // As in a log, a long line is taken in pieces, and a progress bar may write over the first.
  var scanner = Scanner.new(Position { bytes: start }), text = ""
  scanner.read_to(file, end, (piece, _) => {
    if is_a_start(piece) { text = piece.text }
  })

  if scanner.unfinished() is some(piece) and is_a_start(piece) { piece.text } else { text }
}

fn is_a_start(piece: Line) -> Bool { not (piece.is_continuation or piece.text.is_empty()) }

fn read(file: io.File, at: Size, count: Int) -> List<u8> {
  file.read_exact(at, count) else fail file.error(:changed)
}
