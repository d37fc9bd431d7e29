// Keeps the few lines of a step that would explain a failure, however long its log gets.
import ./lines { Line }

const context_lines = 2
const last_lines = 5

const error_words: List<Text> = [
  "error", "fatal", "panic", "exception", "failed", "failure", "fault", "timed out", "killed",
]

pub type Excerpt {
  pub readonly first_error: Line? = none,
  around_first_error: List<Line> = [],
  lines_to_add: Size = 0,  // to those around the first error
  last_error: Line? = none,
  recent: Deque<Line> = Deque(),
}

pub fn Excerpt.new() -> Excerpt { Excerpt {} }

pub fn Excerpt.add(edit self, line: Line) {
  if line.text.is_empty() { return }

  if @lines_to_add > 0 {
    @around_first_error.push(line)
    @lines_to_add -= 1
  }

  if looks_like_an_error(line.text) {
    if @first_error is none {
      @first_error = line
      @around_first_error = @recent.map(each => each).last_items(context_lines) + [line]
      @lines_to_add = context_lines
    } else {
      @last_error = line
    }
  }

  @recent.push_back(line)
  if @recent.size > last_lines { _ = @recent.pop_front() }
}

// Returns what was kept, along with `extra`, in the log's order.
pub fn Excerpt.lines(self, extra: Line?) -> List<Line> {
  var kept =
    @around_first_error + [@last_error, extra].filter_map(line => line) + @recent.map(line => line)
  kept.sort_by(line => line.number)
  kept.dedup_by(line => line.number)
  kept
}

// The line that best says what went wrong. Later errors tend to follow from the first.
pub fn Excerpt.key_line(self) -> Line? {
  if @first_error is some(line) { line } else if @recent.last() is some(line) { line } else { none }
}

pub fn looks_like_an_error(text: Str) -> Bool {
  lower = text.lower_ascii()
  for word in error_words {
    var from = 0
    while lower.bytes[from..].find_bytes(word) is some(offset) {
      at = from + offset
      from = at + word.size

      // A class name such as ValueError counts, but "default" doesn't.
      is_joined = at > 0 and lower[at - 1].is_letter() and text[at] != 'E'
      if not (is_joined or continues_a_name(lower[from..]) or is_denial(lower[..at])) {
        return true
      }
    }
  }

  false
}

// As in "0 failed" and "no error".
fn is_denial(before: Str) -> Bool {
  before.trim_end().cut_last(' ') is ("0" | "no", none) | (_, some("0" | "no"))
}

// As in "errors", "error_count", "failed=0" and "error.log".
fn continues_a_name(after: Str) -> Bool {
  match after.bytes {
    ['.', next, ..] => next.is_letter()
    [next, ..] => next.is_letter() or next is '_' | '='
    [] => false
  }
}
