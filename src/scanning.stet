// Passes over a file's lines without showing them, and can go on once the file has grown.
import io
import ./lines { Line, Splitter }

// A place between two lines.
pub data Position { bytes: Size = 0, lines: Int = 0 }

pub type Scanner { splitter: Splitter, offset: Size }

pub fn Scanner.new(start: Position) -> Scanner {
  Scanner { splitter: Splitter.new(start.lines), offset: start.bytes }
}

pub fn Scanner.position(self) -> Position {
  Position { bytes: @offset, lines: @splitter.lines_ended }
}

// Passes on each whole line in the file's first `size` bytes, with the position just after it.
pub fn Scanner.read_to(edit self, file: io.File, size: Int, add: fn(Line, Position)) {
  unread = Size.of(size - @offset) else fail file.error(:changed)
  file.read_with(at: @offset, max_bytes: unread, piece => {
    var at = 0
    while at < piece.size {
      (taken, line) = @splitter.feed(piece[at..])
      at += taken
      @offset += taken
      if line is some(whole) { add(whole, @position()) }
    }
  })
}

// Returns the text after the last line break, if there is any.
pub fn Scanner.unfinished(self) -> Line? { @splitter.unfinished() }

pub fn Scanner.settled(self) -> Line? { @splitter.settled() }
