// Reads a few lines of a file by their numbers, however large the file or its lines are.
import io
import ./lines { Line, max_line_bytes }
import ./scanning { Position, Scanner }

const context_lines = 2
const chunk_bytes = 65_536

// `path` is as the cause wrote it, and `marked` is the number of the line that it points to.
pub data Quote { path: Text, marked: Int, lines: List<Line> }

// The file lacks the line that was asked for, and has none after `last_line`.
pub data TooShort { last_line: Int }

spec fn breaks_in(bytes: [u8]) -> Int { bytes.count(byte => byte == '\n') }

// Whether this is where the line of that number starts.
spec fn starts_line(contents: [u8], at: Int, number: Int) -> Bool {
  0 <= at <= contents.size
    and breaks_in(contents[..at]) == number - 1
    and (at == 0 or contents[at - 1] == '\n')
}

// Whether these bytes are all of the line of that number, without its break.
spec fn is_line(contents: [u8], start: Int, end: Int, number: Int) -> Bool {
  starts_line(contents, start, number)
    and start < contents.size
    and start <= end <= contents.size
    and breaks_in(contents[..end]) == number - 1
    and (end == contents.size or contents[end] == '\n')
}

// Returns the line of that number, among those on each side of it, in the file's first `size`
// bytes.
pub fn lines_around(file: io.File, size: Size, marked: Int) -> List<Line> {
  require marked >= 1
  claim never uses files except [files.read]

  // Each line is the file's line of that number, if the file doesn't change meanwhile.
  claim every contents: List<u8> {
    if succeeds and io.holds(file.name, contents) and contents.size == size {
      every line in result {
        any start: Int, end: Int {
          is_line(contents, start, end, line.number)
            and if end - start < max_line_bytes { line.text == lines.clean(contents[start..end]) }
        }
      }
    }
  }

  claim if succeeds {
    any line in result { line.number == marked }
  }

  claim if succeeds {
    every line in result { marked - 2 <= line.number <= marked + 2 }
  }

  var found = List<Line>()
  var start = pass_lines(file, size, Position {}, max(marked - 1 - context_lines, 0))
  while start.bytes < size and start.lines - marked < context_lines {
    invariant start.bytes <= size and (start.lines >= marked - 3 or start.bytes == size)
    invariant start.lines < marked or any line in found { line.number == marked }
    invariant every line in found {
      line.number < marked or any other in found { other.number == marked }
    }

    invariant every contents: List<u8> {
      if io.holds(file.name, contents) and contents.size == size {
        (start.bytes == size or starts_line(contents, start.bytes, start.lines + 1))
      }
    }

    invariant every contents: List<u8> {
      if io.holds(file.name, contents) and contents.size == size {
        every line in found {
          any from: Int, to: Int {
            is_line(contents, from, to, line.number)
              and if to - from < max_line_bytes { line.text == lines.clean(contents[from..to]) }
          }
        }
      }
    }

    next = pass_lines(file, size, start, start.lines + 1)
    end = if next.lines > start.lines { next.bytes - 1 } else { size }
    line = Line { number: start.lines + 1, text: text_between(file, start.bytes, end) }
    prove every contents: List<u8> {
      if io.holds(file.name, contents) and contents.size == size {
        is_line(contents, start.bytes, end, line.number)
          and if end - start.bytes < max_line_bytes {
            line.text == lines.clean(contents[start.bytes..end])
          }
      }
    }

    found.push(line)
    start = next
  }

  last = found.last()?.number else start.lines + 1
  if found.is_empty() or last < marked { fail TooShort { last_line: last } }
  found
}

// Goes on until `count` lines of the file have ended, or else to `size`.
fn pass_lines(file: io.File, size: Size, from: Position, count: Int) -> Position {
  proved require from.bytes <= size and from.lines <= count
  claim if succeeds {
    from.bytes <= result.bytes <= size and from.lines <= result.lines <= count
  }

  claim if succeeds { result.lines == count or result.bytes == size }
  claim if succeeds and result.lines > from.lines { result.bytes > from.bytes }
  claim every contents: List<u8> {
    if succeeds
        and io.holds(file.name, contents)
        and contents.size == size
        and starts_line(contents, from.bytes, from.lines + 1) {
      breaks_in(contents[..result.bytes]) == result.lines
        and if result.lines == count { starts_line(contents, result.bytes, count + 1) }
    }
  }

  var at = from.bytes, ended = from.lines
  while at < size and ended < count {
    // `ended` counts the breaks so far.
    invariant every contents: List<u8> {
      if io.holds(file.name, contents)
          and contents.size == size
          and starts_line(contents, from.bytes, from.lines + 1) {
        breaks_in(contents[..at]) == ended
      }
    }

    invariant ended < count or (ended == from.lines and at == from.bytes)

    chunk = read(file, at, min(size - at, chunk_bytes))
    for offset, byte in chunk {
      invariant every contents: List<u8> {
        if io.holds(file.name, contents)
            and contents.size == size
            and starts_line(contents, from.bytes, from.lines + 1) {
          breaks_in(contents[..at + offset]) == ended
        }
      }

      if byte != '\n' { continue }

      ended += 1
      if ended == count { return Position { bytes: at + offset + 1, lines: ended } }
    }

    at += chunk.size
  }

  Position { bytes: at, lines: ended }
}

fn text_between(file: io.File, start: Size, end: Size) -> Text {
  claim every contents: List<u8> {
    if succeeds
        and io.holds(file.name, contents)
        and start <= end <= contents.size
        and end - start < max_line_bytes {
      result == lines.clean(contents[start..end])
    }
  }

  if end - start < max_line_bytes { return lines.clean(read(file, start, end - start)) }

  // As in a log, a long line is taken in pieces, and a progress bar may write over the first.
  var scanner = Scanner.new(Position { bytes: start }), text = ""
  scanner.read_to(file, end, (piece, _) => {
    if is_a_start(piece) { text = piece.text }
  })

  if scanner.unfinished() is some(piece) and is_a_start(piece) { piece.text } else { text }
}

fn is_a_start(piece: Line) -> Bool { not (piece.is_continuation or piece.text.is_empty()) }

fn read(file: io.File, at: Size, count: Int) -> List<u8> {
  file.read_exact(at, count) else fail file.error(:changed)
}
