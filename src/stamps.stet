// Finds the timestamps and decorations that scripts put around what a line says.
import unicode

const digits = ascii_set("0123456789")
const letters_and_digits = ascii_set_where(byte => byte.is_letter() or byte.is_digit())
const punctuation = ascii_set_where(byte => not (byte.is_letter() or byte.is_digit()))

const months = set_of_words("Jan Feb Mar Apr May Jun Jul Aug Sep Oct Nov Dec")

// Zones are listed, since "BOOT" looks like one.
const other_names = set_of_words("""
  Mon Tue Wed Thu Fri Sat Sun AM PM
  UTC GMT WET WEST BST CET CEST EET EEST MSK IST SGT HKT JST KST AEST AEDT NZST NZDT
  EST EDT CST CDT MST MDT PST PDT
  """)

fn set_of_words(text: Str) -> Set<Text> { Set.of(text.words().map(word => copy word)) }

// Seconds since 1970 and dates such as 20270109 are this long, and counts aren't.
const long_number = 8

type Kind =
  | decoration
  | figures  // a date or a time in one word
  | month
  | other_name
  | number(digit_count: Size)
  | text

fn kind_of(word: Str) -> Kind {
  if word.char_list().any(char => char.utf8_size() > 1 and unicode.is_letter(char)) { return :text }

  start = word.find_in(letters_and_digits) else return :decoration
  end = word.bytes.find_last_where(byte => letters_and_digits.has(byte)) else start
  core = word[start..=end]
  if months.has(core) { return :month }
  if other_names.has(core) { return :other_name }
  if core.bytes.all(byte => byte.is_digit()) {
    return if core.size >= long_number { :figures } else { :number(core.size) }
  }

  if is_date_or_time(core) { :figures } else { :text }
}

// As 08:00, 12.5, 2027/01/09 and 20270109T080000Z are, and 3/5 and T1 aren't.
fn is_date_or_time(core: Str) -> Bool {
  if not core[0].is_digit() { return false }

  joints = core.split_in(digits).filter(joint => not joint.is_empty())
  joints.all(joint => joint is "T" | "Z" or kind_of(joint) is :decoration | :month)
    and (core.split_in(punctuation).any(part => part.size >= long_number)
      or joints.count(joint => joint.has('/')) >= 2
      or joints.any(joint => joint is ":" | "-" | "."))
}

// Returns the size of the timestamps and decorations that the line starts with, and their spaces.
pub fn lead_size(line: Str) -> Size {
  words = line.split(' ').list()
  var size: Size = 0, sure_size: Size = 0, has_figures = false, has_name = false, has_month = false
  var is_after_month = false
  for index, word in words {
    kind = kind_of(word)
    fits = match kind {
      :text => false
      :number(2 | 4) if has_figures and word[0] is '+' | '-' => true  // a zone's offset
      :number(4) => has_month
      :number(count) => count <= 2
        and (is_after_month or words.get(index + 1).map(next => kind_of(next)) == Kind.month)
      else => true
    }

    if not fits { break }

    has_figures = has_figures or kind is :figures
    has_month = has_month or kind is :month
    has_name = has_name or kind is :month | :other_name
    if not word.is_empty() { is_after_month = kind is :month }

    // Without a time, "May" and "Sun" are just words.
    size = min(size + word.size + 1, line.size)
    if has_figures or not has_name { sure_size = size }
  }

  sure_size
}

// False for a line that's only a rule or a date, which may close a log as well as open it.
pub fn says_something(line: Str) -> Bool { lead_size(line) < line.size }

// Returns the line without what differs in timestamps and counts: digits, names of days and months,
// and the spaces that pad them.
pub fn wording(line: Str) -> Text {
  var text = ""
  for word in line.words() {
    text.add(
      word.split_in(if kind_of(word) is :text { digits } else { letters_and_digits }).join("")
    )
  }

  text
}
