// Reads one attempt's lines from a file that's still being written.
import io
import system
import ./bookmarks { Bookmark }
import ./conventions { Conventions, Verdict }
import ./dating
import ./lines { Line, Splitter }
import ./marks { Chunk, Mark }
import ./scanning { Position }

const chunk_bytes = 65_536

pub type Tail {
  pub readonly file: io.File,
  pub readonly mark: Mark,
  modified: system.FileTime,  // when the mark was last moved
  splitter: Splitter,
  pub readonly batch_start: Position,  // of the lines that were last taken in
  pub readonly stop: Size?,            // it reads no further than this
}

pub type Progress =
  | more(List<Line>)  // call again
  | caught_up(List<Line>)
  | ended(List<Line>, Verdict)  // the last of them is the end line, and the mark is just after it
  | rewritten

pub fn Tail.new(take file: io.File, mark: Mark, lines_before: Int, stop: Size? = none) -> Tail {
  batch_start = Position { bytes: mark.size, lines: lines_before }
  Tail {
    file,
    mark,
    modified: dating.long_ago,
    splitter: Splitter.new(lines_before),
    batch_start,
    stop,
  }
}

pub fn Tail.skip_to(edit self, mark: Mark, lines_before: Int) {
  @mark = mark
  @splitter = Splitter.new(lines_before)
  @batch_start = @position()
}

// Returns where the next line starts.
pub fn Tail.position(self) -> Position {
  Position { bytes: @mark.size - @splitter.pending.size, lines: @splitter.lines_ended }
}

pub fn Tail.bookmark(self) -> Bookmark {
  Bookmark { mark: @mark, past: :shown(@splitter.lines_ended), modified: @modified }
}

// Reads a chunk. It goes no further than the size in `look`, so a busy file can't keep the reader
// from the others. Returns none if the file was rewritten.
pub fn Tail.fetch(self, look: io.Stat) -> Chunk? {
  unread = try Size.of(@limit(look) - @mark.size)
  @mark.read_after(@file, min(unread, chunk_bytes))
}

fn Tail.limit(self, look: io.Stat) -> Int { min(look.size, @stop else look.size) }

// Moves on over what was just fetched, as far as an end line.
pub fn Tail.take_in(
  edit self,
  fetched: Chunk?,
  look: io.Stat,
  conventions: Conventions,
) -> Progress {
  // A tail never goes back.
  proved require if fetched is some(chunk) { chunk.mark == @mark }
  claim @mark.size >= old @mark.size

  chunk = fetched else return :rewritten
  @batch_start = @position()
  bytes = chunk.new_bytes()
  var found = List<Line>(), at: Size = 0, verdict: Verdict? = none
  while at < bytes.size and verdict is none {
    (taken, line) = @splitter.feed(bytes[at..])
    at += taken
    if line is some(whole) {
      verdict = conventions.verdict(whole)
      found.push(whole)
    }
  }

  @mark = chunk.mark_after(at)
  @modified = look.modified
  if verdict is some(end) { return :ended(found, end) }
  if @mark.size < @limit(look) { :more(found) } else { :caught_up(found) }
}

// Returns the text after the last line break, if there is any.
pub fn Tail.unfinished_line(self) -> Line? { @splitter.unfinished() }

pub fn Tail.settled_line(self) -> Line? { @splitter.settled() }
