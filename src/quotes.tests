import system { FakeDisk }

with Fs, Disk, FileInfo, FileControl = FakeDisk.new()

fn around(contents: [u8], marked: Int) -> List<(Int, Text)> {
  io.save("a.csv", contents)
  lines_around(io.open("a.csv"), contents.size, marked).map(line => (line.number, line.text))
}

test "a line comes with up to two on each side" {
  expect around("a\nb\nc\nd\ne\nf\ng\n", 4) == [(2, "b"), (3, "c"), (4, "d"), (5, "e"), (6, "f")]
  expect around("a\nb\nc\nd\n", 1) == [(1, "a"), (2, "b"), (3, "c")]
  expect around("a\nb\nc\nd", 4) == [(2, "b"), (3, "c"), (4, "d")]
}

test "the last line break doesn't begin a line" {
  expect around("a\nb\n", each(3, 4, 5, 6, Int.max_value())) fails TooShort { .. }
  expect around("", 1) fails TooShort { .. }
  expect around("\n", 1) == [(1, "")]
}

test "only a line feed ends a line, and lines are cleaned" {
  expect around("10%\rdone\r\n\r\n\u{1b}[31m\tred\u{c}x\u{1b}[0m \n", 2)
    == [(1, "done"), (2, ""), (3, "    red\u{fffd}x")]
}

test "a very long line counts once, and shows its first piece" {
  size = each(max_line_bytes - 1, max_line_bytes, max_line_bytes + 1, 3 * max_line_bytes)
  long = "x".repeat(size) + each("\n", "\r\n")
  piece = "x".repeat(min(size, max_line_bytes))
  expect around("{long}b\nc\n{long}e\n", 4) == [(2, "b"), (3, "c"), (4, piece), (5, "e")]
}

test "a very long progress bar shows its last state" {
  bar = each("50%\r".repeat(max_line_bytes), "x".repeat(max_line_bytes + 9) + "\r")
  expect around("{bar}done\nnext", 2) == [(1, "done"), (2, "next")]
}

test "a file that has become shorter is an error" {
  io.save("a.csv", "a\n")
  expect lines_around(io.open("a.csv"), 9, 1) fails io.Error { reason: :changed, .. }
}

type Piece = line_break | byte(u8) | filler
type Marked = Int where 1 <= it <= 12

test "the lines are those of a plain split, wherever the chunks end" (
  pieces: List<Piece>,
  marked: Marked,
) {
  var contents = List<u8>()
  for piece in pieces.first_items(30) {
    match piece {
      :line_break => contents.push('\n')
      :byte(byte) => contents.push(byte)
      :filler => contents.extend("x".repeat(chunk_bytes / 2 - 1) + "\n")
    }
  }

  var all = contents.split('\n').map(raw => lines.clean(raw))
  if contents.last() is none | some('\n') { _ = all.pop() }
  if marked > all.size {
    expect around(contents, marked) fails TooShort { .. }
  } else {
    numbers = List.filled_by(5, at => marked - 2 + at).filter(number => 1 <= number <= all.size)
    expect around(contents, marked) == numbers.map(number => (number, all[number - 1]))
  }
}
