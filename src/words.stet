// Where the word for a log or a step starts and ends.
pub const separators = ascii_set(" \"'`()[]<>\{\},;|")
pub const sentence_ends = ascii_set(".:!?")

const in_labels = ascii_set_where(byte => byte.is_letter() or byte.is_digit() or byte is '-' | '_')

// Returns the size of any label, with its sign. Digits may be part of a name, as in
// `run2_speed=3.log`. So a label only has them before `:=`, or if it's written like a variable.
pub fn label_size(word: [u8]) -> Size {
  end = word.skip(0, in_labels)
  (label, rest) = (word[..end], word[end..])
  if rest.starts_with(":=") { return end + 2 }

  is_plain = not label.any(byte => byte.is_digit())
  is_variable = label is ['A'..='Z', ..] and label.all(byte => byte is 'A'..='Z' | '0'..='9' | '_')
  match rest {
    ['=', ..] if is_plain or is_variable => end + 1
    [':', ..] if is_plain => end + 1
    else => 0
  }
}

// Where a text's pairs of `[]` and `()` end, by where they start. None has a space in it.
pub type Pairs { ends: Map<Size, Size> = Map() }

pub fn Pairs.of(text: [u8]) -> Pairs {
  var pairs = Pairs {}, square = List<Size>(), round = List<Size>()
  for at, byte in text {
    match byte {
      '[' => square.push(at)
      '(' => round.push(at)
      ']' => if square.pop() is some(start) { pairs.ends[start] = at + 1 }
      ')' => if round.pop() is some(start) { pairs.ends[start] = at + 1 }
      ' ' => {
        square.clear()
        round.clear()
      }
      else => {}
    }
  }

  pairs
}

// Returns where the word at `start` ends. It goes on through the pairs inside it, to the last piece
// after one that it `may_end` with. A pair is only tried once, so a long line isn't read over and
// over.
pub fn Pairs.word_end(edit self, text: [u8], start: Size, may_end: fn(Size, Size) -> Bool) -> Size {
  var end = piece_end(text, start), best = end
  if not @ends.has(end) or start + label_size(text[start..end]) == end { return end }

  var has_folder = text[start..end].has('/')
  while @ends.swap_remove(end) is some(after) {
    end = piece_end(text, after)
    piece = text[after..end]

    // If a label ends here, the pairs before are in that.
    label = if has_folder { 0 } else { label_size(piece) }
    if (label == 0 or label == piece.size) and may_end(after, end) { best = end }
    if label > 0 { break }

    has_folder = has_folder or piece.has('/')
  }

  best
}

fn piece_end(text: [u8], start: Size) -> Size {
  text[start..].find_in(separators).map(size => start + size) else text.size
}

// Returns where the word ends that the text starts with.
pub fn end_of_first(text: [u8]) -> Size {
  end = piece_end(text, 0)
  if text.get(end) is not some('[' | '(') { return end }

  var pairs = Pairs.of(text.cut(' ').0)
  pairs.word_end(text, 0, (_, _) => true)
}

// Returns where the word starts that the text ends with.
pub fn start_of_last(text: [u8]) -> Size {
  gap = text.find_last_where(byte => separators.has(byte)) else return 0
  if text[gap] is not ']' | ')' { return gap + 1 }

  offset = text.find_last(' ').map(at => at + 1) else 0
  rest = text[offset..]
  var pairs = Pairs.of(rest), start: Size = 0
  loop {
    end = pairs.word_end(rest, start, (_, _) => true)
    if end == rest.size { return offset + start }

    start = end + 1
  }
}
