import file_details
import system { FakeDisk }

with Fs, Disk, FileInfo, FileControl = FakeDisk.new()

fn rewrite(text: Str) {
  file = io.open_to_write("a.log")
  file.resize(0)
  file.add(text)
}

fn append(text: Str) { file_details.append("a.log", text, 0o644) }

fn tail_of(text: Str) -> Tail {
  rewrite(text)
  Tail.new(io.open("a.log"), Mark.start(), 0)
}

// Reads all that's there, and describes it.
fn Tail.drain(edit self) -> Text {
  var texts = List<Text>()
  loop {
    look = @file.stat()
    (found, end) = match @take_in(@fetch(look), look, Conventions {}) {
      :more(found) => (found, "")
      :caught_up(found) => (found, "…")
      :ended(found, verdict) => (found, "({verdict})")
      :rewritten => return "(rewritten)"
    }

    texts.append(found.map(line => line.text))
    if end != "" { return "{texts.join(",")}{end}" }
  }
}

test "half a line waits for the rest" {
  var tail = tail_of("one\ntw")
  expect tail.drain() == "one…" and tail.unfinished_line()?.text == "tw"
  append("o\n")
  expect tail.drain() == "two…"
}

test "reading stops just after an end line" {
  var tail = tail_of("one\nFAILED\nnext\n")
  expect tail.drain() == "one,FAILED(failed)" and tail.mark.size == 11
}

test "a rewrite is noticed, whether it's shorter, as long or longer" {
  var tail = tail_of("first\n")
  _ = tail.drain()
  rewrite(each("", "2nd\n", "again\n", "the second attempt\n"))
  expect tail.drain() == "(rewritten)"
}

test "a long file's rewrite is noticed by its start or by its end" {
  filler = "the same in both\n".repeat(5000)
  var tail = tail_of("1\n{filler}1\n")
  _ = tail.drain()
  rewrite(each("2\n{filler}1\nmore\n", "1\n{filler}2\nmore\n"))
  expect tail.drain() == "(rewritten)"
}

type LineSize = Int where 0 <= it <= 6000

test "a file that only grows is never taken for rewritten" (sizes: List<LineSize>) {
  var tail = tail_of("")
  for size in sizes {
    line = "0123456789".repeat(600)[..size]
    append("{line}\n")
    expect tail.drain() == "{line}…"
  }
}

type Overhang = Int where -12 <= it <= 12

test "only what a terminal would show at a line's start can end a step" (overhang: Overhang) {
  filler = "x".repeat(lines.max_line_bytes * each(1, 2) + overhang)
  var talking = tail_of("{filler} PASSED motor 7\n")
  expect talking.drain().ends_with("…")

  // A progress bar's last state is the whole line.
  var progressing = tail_of("{filler}\rPASSED\n")
  expect progressing.drain().ends_with("PASSED(passed)")
}
