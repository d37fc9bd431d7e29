// What a line of a log means: which logs it mentions, and whether it ends its step.
import ./lines { Line }
import ./stamps

pub type Verdict = passed | failed

pub data Conventions {
  suffixes: List<Text> = [".log"],
  passed: List<Text> = ["PASSED"],
  failed: List<Text> = ["FAILED"],
}

const quotes = ascii_set("\"'`")
const separators = ascii_set(" \"'`()[]<>\{\},;|")
const sentence_ends = ascii_set(".:!?")
const not_letters = ascii_set_where(byte => not byte.is_letter())
const in_labels = ascii_set_where(byte => byte.is_letter() or byte.is_digit() or byte is '-' | '_')
const retry_words: List<Text> = ["retry", "retrying", "rerun", "rerunning"]

const reference_words: List<Text> = [
  "see", "saving", "saved", "archiving", "archived", "copying", "copied", "uploading", "uploaded",
]

const not_in_paths = ascii_set("*?$")

// Returns the verdict if this is an end line, which begins with a marker after any timestamp.
pub fn Conventions.verdict(self, line: Line) -> Verdict? {
  if line.is_continuation { none } else { @verdict_of_text(line.text) }
}

fn Conventions.verdict_of_text(self, line: Str) -> Verdict? {
  if not (@failed.any(marker => line.contains(marker))
      or @passed.any(marker => line.contains(marker))) {
    return none
  }

  // A marker may itself begin with a decoration.
  said = line.size - stamps.lead_size(line)
  var rest = line.trim_start()
  while rest.size >= said {
    if @failed.any(marker => begins_with_word(rest, marker)) { return :failed }
    if @passed.any(marker => begins_with_word(rest, marker)) { return :passed }

    rest = (try rest.cut(' ').1).trim_start()
  }

  none
}

fn begins_with_word(text: Str, marker: Str) -> Bool {
  rest = text.strip_prefix(marker) else return false
  not (rest.get(0) is some(next) and (next.is_letter() or next.is_digit() or next is '_' | '='))
}

pub fn Conventions.is_log_name(self, name: Str) -> Bool {
  @suffixes.any(
    suffix => name.strip_suffix(suffix) is some(stem)
      and not stem.is_empty()
      and not stem.ends_with("/")
  )
}

// Returns the paths that the line mentions, in order and without repeats.
pub fn Conventions.mentions(self, line: Str) -> List<Text> {
  if not @suffixes.any(suffix => line.contains(suffix)) { return [] }

  var paths = Set<Text>(), rest = line
  while not rest.is_empty() {
    if quoted_path(rest) is some(path) and @is_log_name(path) {
      paths.add(path)
      rest = rest[path.size + 2..]
      continue
    }

    end = rest.find_in(separators) else rest.size
    is_call = rest.get(end) == '('  // as in console.log(…)
    if not is_call and bare_path(rest[..end]) is some(path) and @is_log_name(path) {
      paths.add(path)
    }

    rest = rest[max(end, 1)..]
  }

  paths.keys()
}

// A path may have spaces if it's quoted. How it starts tells it from a quoted sentence, and an
// option tells a command from it.
fn quoted_path(text: Str) -> Str? {
  if not quotes.has(try text.get(0)) { return none }
  path = text[1..1 + (try text[1..].find(text[0]))]
  starts_as_a_path = ["/", "./", "../"].any(start => path.starts_with(start))
  if starts_as_a_path and not path.words().any(word => is_option(word)) { path } else { none }
}

fn is_option(word: Str) -> Bool { word.bytes is ['-', '-' | 'a'..='z' | 'A'..='Z', ..] }

// Drops what's often joined to a path, as in `--log=a.log.` and `log:a.log:12`.
fn bare_path(word: Str) -> Str? {
  var path = word.trim_end_chars(sentence_ends)
  if path.cut_last(':') is (before, some(number)) and number.to_u64() is not none { path = before }
  if path.cut_text("file://") is (_, some(local)) { path = local }
  if path.contains("://") or path.find_in(not_in_paths) is not none { return none }

  without_label(path)
}

// Digits may be part of a name, as in `run2_speed=3.log`. So a label only has them before `:=`, or
// if it's written like a variable.
fn without_label(word: Str) -> Str {
  end = word.skip(0, in_labels)
  (label, rest) = (word[..end], word[end..])
  if rest.strip_prefix(":=") is some(path) { return path }

  is_plain = not label.bytes.any(byte => byte.is_digit())
  is_variable =
    label.get(0) is some('A'..='Z') and label.bytes.all(byte => byte is 'A'..='Z' | '0'..='9' | '_')
  match rest.get(0) {
    some('=') if is_plain or is_variable => rest[1..]
    some(':') if is_plain => rest[1..]
    else => word
  }
}

// Whether a line that names a log again is announcing another attempt. A script does that in the
// words that it used the first time, or else it says so.
pub fn announces_retry(line: Str, earlier: Str) -> Bool {
  stamps.wording(line) == stamps.wording(earlier)
    or line.lower_ascii().words().any(word => retry_words.has(word.trim_chars(not_letters)))
}

// Whether a line says that it only points to this log, as "saving a.log" does and "saving the
// readings to a.log" doesn't.
pub fn only_refers(line: Str, path: Str) -> Bool {
  before = line.cut_text(path).0.lower_ascii()
  words = before.split_in(not_letters).filter(word => not word.is_empty())
  words.any(word => reference_words.has(word))
    and not words.any(word => retry_words.has(word))
    and words.last() is not some("to" | "into")
}
