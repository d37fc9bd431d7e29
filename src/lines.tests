fn split(chunks: [List<u8>]) -> List<Line> {
  var splitter = Splitter.new(0), lines = List<Line>()
  for chunk in chunks {
    var at = 0
    while at < chunk.size {
      (taken, line) = splitter.feed(chunk[at..])
      at += taken
      if line is some(whole) { lines.push(whole) }
    }
  }

  if splitter.unfinished() is some(rest) { lines.push(rest) }
  lines
}

test "lines are numbered, and the last needn't end" {
  expect split([copy "one\r\n\nth".bytes, copy "ree".bytes]) == [
    Line { number: 1, text: "one" },
    Line { number: 2, text: "" },
    Line { number: 3, text: "three" },
  ]
}

fn settled(raw: Str) -> Text? {
  var splitter = Splitter.new(0)
  _ = splitter.feed(raw)
  splitter.settled()?.text
}

test "an unfinished line is settled as far as its last space or dots" {
  expect settled(each("", "a.log", "a.log..")) is none
  expect settled(each("to a.log ", "to a.log\tok", "to a.log \u{1b}[3m", "to a.log \r"))
    == "to a.log"
  expect settled(each("to a.log...", "to a.log...b.log")) == "to a.log..."
}

test "how the bytes were divided among writes makes no difference" (chunks: List<List<u8>>) {
  expect split(chunks) == split([chunks.flat_map(chunk => copy chunk)])
}

test "a very long line comes in pieces that share its number" {
  lines = split([concat(["x".repeat(max_line_bytes + 5), "\nnext\n"])])
  expect lines.map(line => (line.number, line.text.size)) == [(1, max_line_bytes), (1, 5), (2, 4)]
}

test "colors, titles and overwritten progress are dropped" {
  expect clean("\u{1b}[1;31mFAILED\u{1b}(B\u{1b}[m") == "FAILED"
  expect clean("\u{1b}]0;title\u{7}a\u{1b}]8;;url\u{1b}\\b") == "ab"
  expect clean("10%\r50%\rdone\r\r") == "done"
  expect clean("é\tb\u{8}") == "é    b\u{fffd}"
}

test "no bytes can control the terminal" (raw: List<u8>) { expect not clean(raw).has_controls() }
