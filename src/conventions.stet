// What a line of a log means: which logs it mentions, and whether it ends its step.
import ./exits { Exit, Pattern }
import ./lines { Line }
import ./stamps
import ./words { Pairs, sentence_ends }

pub type Verdict = passed | failed

pub data Conventions {
  suffixes: List<Text> = [".log"],
  passed: List<Text> = ["PASSED"],
  failed: List<Text> = ["FAILED"],
  exited: List<Pattern> = [],
}

const quotes = ascii_set("\"'`")
const not_letters = ascii_set_where(byte => not byte.is_letter())
const retry_words: List<Text> = ["retry", "retrying", "rerun", "rerunning"]

const reference_words: List<Text> = [
  "see", "saving", "saved", "archiving", "archived", "copying", "copied", "uploading", "uploaded",
]

const not_in_paths = ascii_set("*?$")

// Returns the verdict if this is an end line, which begins with a marker after any timestamp.
pub fn Conventions.verdict(self, line: Line) -> Verdict? {
  if line.is_continuation { none } else { @verdict_of_text(line.text) }
}

fn Conventions.verdict_of_text(self, line: Str) -> Verdict? {
  if not (@failed.any(marker => line.contains(marker))
      or @passed.any(marker => line.contains(marker))) {
    return none
  }

  // A marker may itself begin with a decoration.
  said = line.size - stamps.lead_size(line)
  var rest = line.trim_start()
  while rest.size >= said {
    if @failed.any(marker => begins_with_word(rest, marker)) { return :failed }
    if @passed.any(marker => begins_with_word(rest, marker)) { return :passed }

    rest = (try rest.cut(' ').1).trim_start()
  }

  none
}

fn begins_with_word(text: Str, marker: Str) -> Bool {
  rest = text.strip_prefix(marker) else return false
  not (rest.get(0) is some(next) and (next.is_letter() or next.is_digit() or next is '_' | '='))
}

pub fn Conventions.has_reports(self) -> Bool { not @exited.is_empty() }

// Returns what the line says by the first pattern that matches it.
pub fn Conventions.exit_in(self, line: Str) -> Exit? {
  for pattern in @exited {
    if pattern.find(line) is some(found) { return found }
  }

  none
}

pub fn Conventions.is_log_name(self, name: Str) -> Bool {
  @suffixes.any(
    suffix => name.strip_suffix(suffix) is some(stem)
      and not stem.is_empty()
      and not stem.ends_with("/")
  )
}

// `only_refers` is true of "saving a.log", and not of "saving the readings to a.log".
pub data Mention { path: Text, only_refers: Bool }

// Returns the line's mentions in order, and only the first of each path.
pub fn Conventions.mentions(self, line: Str) -> List<Mention> {
  if not @suffixes.any(suffix => line.contains(suffix)) { return [] }

  var found = List<Mention>(), paths = Set<Text>(), preamble = Preamble {}, at: Size = 0
  var pairs = Pairs.of(line)
  while at < line.size {
    (size, named) = @word_at(line, at, edit pairs)
    if named is some(path) and paths.add(path) {
      preamble.read_to(line, at + line[at..].cut_text(path).0.size)
      found.push(Mention { path, only_refers: preamble.only_refers() })
    }

    at += size
  }

  found
}

// The same, without the step of a line that has the form of a report.
pub fn Conventions.mentions_beside_exit(self, line: Str) -> List<Mention> {
  var found = @mentions(line)
  if not found.is_empty() and @exit_in(line) is some(exit) {
    found.retain(mention => mention.path != exit.step)
  }

  found
}

// Returns the size of the word or the quoted path that starts here, and any log it names.
fn Conventions.word_at(self, line: Str, at: Size, edit pairs: Pairs) -> (Size, Str?) {
  if quoted_path(line[at..]) is some(path) and @is_log_name(path) { return (path.size + 2, path) }

  // A name's last piece may be no more than its suffix, as in `a[1].log`.
  end = pairs.word_end(
    line,
    at,
    (from, to) => @name_in("_{line[from..to]}", line.get(to)).1 is not none,
  )
  (size, path) = @name_in(line[at..end], line.get(end))
  (max(size, 1), path)
}

// Returns how much of the word to move on by, and any log that it names. `next` follows it.
fn Conventions.name_in(self, word: Str, next: u8?) -> (Size, Str?) {
  if not @suffixes.any(suffix => word.contains(suffix)) { return (word.size, none) }

  end = @end_at_dots(word)
  is_call = end == word.size and next == '('  // as in console.log(…)
  if not is_call and bare_path(word[..end]) is some(path) and @is_log_name(path) {
    (end, path)
  } else {
    (end, none)
  }
}

// A name may be joined to what follows it, as in `a.log...ok`.
fn Conventions.end_at_dots(self, word: Str) -> Size {
  var at: Size = 0
  while word[at..].cut_text("...") is (piece, some(rest)) {
    at = word.size - rest.trim_start_chars(".").size
    if @is_log_name(piece) { return at }
  }

  word.size
}

// Whether a name may be much older than the line's end, as in `a.log ... ok`.
pub fn Conventions.may_have_waited(self, line: Str) -> Bool {
  @suffixes.any(
    suffix => line.cut_text(suffix).1?.cut_text("...").1 is some(rest) and not rest.is_empty()
  )
}

// A path may have spaces if it's quoted. How it starts tells it from a quoted sentence, and an
// option tells a command from it.
fn quoted_path(text: Str) -> Str? {
  if not quotes.has(try text.get(0)) { return none }
  path = text[1..1 + (try text[1..].find(text[0]))]
  starts_as_a_path = ["/", "./", "../"].any(start => path.starts_with(start))
  if starts_as_a_path and not path.words().any(word => is_option(word)) { path } else { none }
}

fn is_option(word: Str) -> Bool { word.bytes is ['-', '-' | 'a'..='z' | 'A'..='Z', ..] }

// Drops what's often joined to a path, as in `--log=a.log.` and `log:a.log:12`.
fn bare_path(word: Str) -> Str? {
  var path = word.trim_end_chars(sentence_ends)
  if path.cut_last(':') is (before, some(number)) and number.to_u64() is not none { path = before }
  if path.cut_text("file://") is (_, some(local)) { path = local }
  if path.contains("://") or path.find_in(not_in_paths) is not none { return none }

  path[words.label_size(path)..]
}

// What the words before a name say of it. They're read once, however many names the line has.
type Preamble {
  size: Size = 0,
  has_reference_word: Bool = false,
  has_retry_word: Bool = false,
  ends_in_to: Bool = false,
}

fn Preamble.read_to(edit self, line: Str, end: Size) {
  for word in line[@size..end].lower_ascii().split_in(not_letters) {
    if word.is_empty() { continue }

    @has_reference_word = @has_reference_word or reference_words.has(word)
    @has_retry_word = @has_retry_word or retry_words.has(word)
    @ends_in_to = word is "to" | "into"
  }

  @size = end
}

fn Preamble.only_refers(self) -> Bool {
  @has_reference_word and not (@has_retry_word or @ends_in_to)
}

// A line that names logs. It may name thousands, so they share it, and all that's worked out from
// it.
pub type Announcement {
  pub readonly line: Line,
  wording: Text,
  pub readonly speaks_of_retry: Bool,
  is_unfinished: Bool,
}

pub fn Announcement.of(line: Line, is_unfinished: Bool = false) -> Frozen<Announcement> {
  speaks_of_retry =
    line.text.lower_ascii().words().any(word => retry_words.has(word.trim_chars(not_letters)))
  Frozen.of(Announcement {
    line,
    wording: stamps.wording(line.text),
    speaks_of_retry,
    is_unfinished,
  })
}

// An unfinished line only has to do so as far as it goes.
pub fn Announcement.repeats(self, earlier: Announcement) -> Bool {
  if @is_unfinished { earlier.wording.starts_with(@wording) } else { @wording == earlier.wording }
}

// Whether this is the same line as the earlier one, with more of it written.
pub fn Announcement.continues(self, earlier: Announcement) -> Bool {
  earlier.is_unfinished and @line.number == earlier.line.number
}

// Puts this in the place of what's kept, if that's only its start.
pub fn fill_in(edit kept: Frozen<Announcement>?, whole: Frozen<Announcement>) {
  if kept is some(start) and whole.continues(start) { kept = whole }
}

// Whether a line that names a log again is announcing another attempt. A script does that in the
// words that it used the first time, or else it says so.
pub fn Announcement.is_retry_of(self, earlier: Announcement) -> Bool {
  @speaks_of_retry or @repeats(earlier)
}
