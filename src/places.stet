// The places in other files that a line points to, such as `torque.csv:4`.
import unicode
import ./words { separators }

// `path` is as it was written.
pub data Place { path: Text, line: Int }

// Returns whatever has the form of a place, in order. Only the disk can tell one from a time of day
// or a port.
pub fn find(text: Str) -> List<Place> {
  var found = Set<Place>()
  for word in text.words() {
    // A bracket may be part of a name, or join a place to something else, as in `move(arm.py:3)`.
    found.extend(readings(word))
    for part in word.split_in(separators) { found.extend(readings(part)) }
  }

  found.keys()
}

// `a:2:7` most likely has a column, but a file's name may end in `:2`.
fn readings(word: Str) -> List<Place> {
  (before, some(number)) = bare(word).cut_last(':') else return []
  if not number.bytes.all(byte => byte.is_digit()) { return [] }

  with_column = if before.cut_last(':') is (path, some(line)) { place(path, line) } else { none }
  [with_column, place(before, number)].filter_map(reading => reading)
}

fn place(path: Str, digits: Str) -> Place? {
  line = try digits.parse_digits(10)
  if line >= 1 and not path.is_empty() { Place { path, line } } else { none }
}

fn bare(word: Str) -> Str {
  (_, opened) = unicode.split_prefix_where(word, char => is_opening(char))
  unicode.split_suffix_where(opened, char => unicode.is_punctuation_or_symbol(char)).0
}

// Other punctuation may begin a path, as in `../a` and `_build/a`.
fn is_opening(char: Char) -> Bool {
  char is '"' | '\'' | '`' | '<'
    or unicode.category(char) is :open_punctuation | :initial_punctuation
}
