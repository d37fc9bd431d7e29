// Turns a log's bytes into lines of text that are safe to show on a terminal.
import printf

// A line, and its position in its file, counting from 1.
pub data Line {
  number: Int,
  text: Text,
  is_continuation: Bool = false,  // it's a later piece of a long line
}

// A longer line is passed on in pieces, so that a log with no line breaks can't fill the memory.
pub const max_line_bytes = 65_536

const escape: u8 = 0x1b
const bell: u8 = 0x07

// Holds the start of a line until the rest of it has been written.
pub type Splitter {
  pub readonly pending: List<u8> = [],
  pub readonly lines_ended: Int,
  is_mid_line: Bool = false,  // `pending` carries on from a piece
}

// `lines_before` is the number of lines in the file before the first byte that will be given.
pub fn Splitter.new(lines_before: Int) -> Splitter { Splitter { lines_ended: lines_before } }

// Takes bytes as far as the end of a line. Returns how many it took, and the line if it's complete.
pub fn Splitter.feed(edit self, bytes: [u8]) -> (Size, Line?) {
  room = bytes.first_items(max_line_bytes - @pending.size)
  if room.find('\n') is some(end) {
    @pending.extend(room[..end])
    line = @take_pending()
    @lines_ended += 1
    @is_mid_line = false
    return (end + 1, line)
  }

  @pending.extend(room)
  if @pending.size == max_line_bytes { @pending.remove_range(0, @last_return() else 0) }
  if @pending.size < max_line_bytes { return (room.size, none) }

  is_mid_line = @pending.last() != '\r'
  piece = @take_pending()
  @is_mid_line = is_mid_line
  (room.size, piece)
}

// Returns where the line last went back to its start, to write over what came before.
fn Splitter.last_return(self) -> Size? { @pending.trim_end().find_last('\r') }

// Returns the text after the last line break, if there is any.
pub fn Splitter.unfinished(self) -> Line? {
  if @pending.is_empty() { none } else { @pending_line() }
}

// Returns that text as far as its last space or `...`, since the word after that may yet go on.
pub fn Splitter.settled(self) -> Line? {
  if @pending.is_empty() { return none }

  // Without a further letter, cleaning would drop a space at the end.
  text = clean(concat([@pending.trim_end_chars("\r"), "x"]))
  ends = [" ", "..."].filter_map(gap => text.size - (try text.cut_last_text(gap).1).size)
  Line { ..@pending_line(), text: text[..try ends.max()].trim_end() }
}

fn Splitter.take_pending(edit self) -> Line {
  line = @pending_line()
  @pending.clear()
  line
}

fn Splitter.pending_line(self) -> Line {
  Line {
    number: @lines_ended + 1,
    text: clean(@pending),
    is_continuation: @is_mid_line and @last_return() is none,
  }
}

// Returns what a terminal would have left on the screen: no colors, and only the last state of a
// progress bar. Any other control character is replaced.
pub fn clean(raw: [u8]) -> Text {
  if raw.all(byte => byte is ' '..='~') { return copy raw.trim_end().utf8_lossy() }

  var shown = List<u8>(), at = 0, has_returned = false
  while at < raw.size {
    byte = raw[at]
    at += if byte == escape { escape_size(raw[at..]) } else { 1 }
    if byte == '\r' { has_returned = true }
    if byte == escape or byte is 0 | '\r' { continue }

    if has_returned { shown.clear() }
    has_returned = false
    if byte == '\t' { shown.extend("    ") } else { shown.push(byte) }
  }

  printf.replace_control_chars(shown.trim_end().utf8_lossy())
}

// Returns the size of the escape sequence that `bytes` starts with.
fn escape_size(bytes: [u8]) -> Size {
  match bytes {
    [_, '[', ..] =>
      2 + (bytes[2..].find_where(byte => byte is '@'..='~') else return bytes.size) + 1
    [_, ']', ..] => {
      end = bytes[2..].find_where(byte => byte == bell or byte == escape) else return bytes.size
      if bytes[2 + end] == bell { 2 + end + 1 } else { 2 + end }
    }
    [_, '(', _, ..] => 3
    else => min(2, bytes.size)
  }
}
