// Exit statuses, and the patterns by which a parent's log reports them.
import ./words { sentence_ends }

// A code is kept as it was written, since it may be of any length.
pub type Status = success | exit(code: Text) | signal(Int)

// Takes an integer.
pub fn Status.of_code(code: Str) -> Status {
  if code.bytes.all(byte => byte is '0' | '-') { :success } else { :exit(code) }
}

pub Status is Shown {
  fn text(self) -> Text {
    match self {
      :success => "exit 0"
      :exit(code) => "exit {code}"
      :signal(number) => "signal {number}"
    }
  }
}

// What a line says of a step's end. `step` is the word for it, which may name no step at all.
pub data Exit { step: Text, status: Status }

// The literal text around a pattern's two holes.
pub type Pattern { before: Text, between: Text, after: Text, is_step_first: Bool }

const step_hole = `{step}`
const code_hole = `{code}`

pub fn is_pattern(text: Str) -> Bool { text.count(step_hole) == 1 and text.count(code_hole) == 1 }

pub fn Pattern.of(text: Str) -> Pattern {
  require is_pattern(text)

  // A log's lines have their tabs replaced, too.
  plain = text.replace("\t", "    ")
  is_step_first = not plain.cut_text(step_hole).0.contains(code_hole)
  [before, between, after] = plain.split_text(step_hole)
      .list()
      .flat_map(piece => piece.split_text(code_hole).map(each => copy each))
    else panic("a pattern has two holes")
  Pattern { before, between, after, is_step_first }
}

// Returns what the first match in the line says.
pub fn Pattern.find(self, line: Str) -> Exit? {
  if not (line.contains(@before) and line.contains(@after)) { return none }

  var from: Size = 0
  while from < line.size {
    at = from + (try line.bytes[from..].find_bytes(@between))
    if @match_around(line.bytes[..at], line.bytes[at + @between.size..]) is some(found) {
      return found
    }

    from = at + 1
  }

  none
}

fn Pattern.match_around(self, left: [u8], right: [u8]) -> Exit? {
  (code, step) = if @is_step_first {
    (try first_code(right, @after), try last_word(left, @before))
  } else {
    (try last_code(left, @before), try first_word(right, @after))
  }

  Exit { step: try step.utf8(), status: Status.of_code(try code.utf8()) }
}

const digits = ascii_set("0123456789")

// Returns the longest word that the text ends with, after the literal.
fn last_word(text: [u8], literal: Str) -> [u8]? {
  for at in words.start_of_last(text)..text.size {
    if text[..at].ends_with(literal) { return text[at..] }
  }

  none
}

// Returns the longest word that the text starts with, before the literal.
fn first_word(text: [u8], literal: Str) -> [u8]? {
  for end in reverse 1..=words.end_of_first(text) {
    is_a_sentence_end = literal.is_empty() and sentence_ends.has(text[end - 1])
    if text[end..].starts_with(literal) and not is_a_sentence_end { return text[..end] }
  }

  none
}

fn first_code(text: [u8], literal: Str) -> [u8]? {
  start = if text.starts_with("-") { 1 } else { 0 }
  end = text.skip(start, digits)
  is_whole = if literal.is_empty() {
    not goes_on(text.get(end), text.get(end + 1))
  } else {
    text[end..].starts_with(literal) and not is_fraction(text.get(end), text.get(end + 1))
  }

  if end > start and is_whole { text[..end] } else { none }
}

fn last_code(text: [u8], literal: Str) -> [u8]? {
  var start = text.find_last_where(byte => not byte.is_digit()).map(at => at + 1) else 0
  if start == text.size { return none }
  if text.get(start - 1) == '-' and text[..start - 1].ends_with(literal) { start -= 1 }

  is_whole = if literal.is_empty() {
    not goes_on(text.get(start - 1), text.get(start - 2))
  } else {
    text[..start].ends_with(literal) and not is_fraction(text.get(start - 1), text.get(start - 2))
  }

  if is_whole { text[start..] } else { none }
}

// Whether digits are only part of something longer, given the two bytes on one side of them.
fn goes_on(near: u8?, far: u8?) -> Bool {
  is_fraction(near, far) or (near is some(byte) and (byte.is_letter() or byte is '0'..='9' | '_'))
}

fn is_fraction(near: u8?, far: u8?) -> Bool { near == '.' and far?.is_digit() == true }
