fn excerpt_of(texts: [Text]) -> Excerpt {
  var excerpt = Excerpt.new()
  for index, text in texts { excerpt.add(Line { number: index + 1, text }) }
  excerpt
}

test "the first error is kept with its context, and so are the last error and the end" {
  texts = List.filled_by(100, index => if index % 20 == 19 and index < 80 {
    "ERROR {index}"
  } else {
    "fine"
  })

  excerpt = excerpt_of(texts)
  expect excerpt.lines(Line { number: 3, text: "fine" }).map(line => line.number)
    == [3, 18, 19, 20, 21, 22, 80, 96, 97, 98, 99, 100]
  expect excerpt.key_line()?.text == "ERROR 19"
}

test "without an error, the last line that says anything is the key" {
  expect excerpt_of(["homing", "waiting for the arm", ""]).key_line()?.number == 2
  expect excerpt_of([]).key_line() is none
}

test "these look like errors" {
  expect looks_like_an_error(
    each("ERROR: no arm", "a.c:3: fatal error", "ValueError: x", "Segmentation fault", "10 failed.")
  )
}

test "an error counts after a word that only resembles it" {
  expect looks_like_an_error(
    each("default.sh: line 3: Segmentation fault", "error_check: ERROR: encoder 3 stalled")
  )
}

test "these don't" {
  expect not looks_like_an_error(
    each("0 errors", "3 passed, 0 failed", "no error", "cc -Werror", "default", "log: error.log")
  )
}

table Phrase  | words: Str      | is_error: Bool {
  error       | "ERROR: no arm" | true
  class_name  | "ValueError"    | true
  fault       | "a fault"       | true
  failed      | "2 failed"      | true
  timeout     | "it timed out"  | true
  default     | "default"       | false
  flag        | "-Werror"       | false
  count       | "error_count"   | false
  file        | "error.log"     | false
  denial      | "no error"      | false
  none_failed | "0 failed"      | false
  setting     | "failed=0"      | false
}

test "a line is an error if any of its phrases is, whatever the others are" (
  phrases: List<Phrase>,
) {
  expect looks_like_an_error(phrases.map(phrase => phrase.words).join(", "))
    == phrases.any(phrase => phrase.is_error)
}

type Kind = fine | error

test "an excerpt is short, in order, and true to the log" (kinds: List<Kind>) {
  kept = excerpt_of(kinds.map(kind => copy kind.name)).lines(none)
  expect kept.size <= 11 and kept.map(line => line.number).is_sorted()
  expect kept.all(line => line.text == kinds[line.number - 1].name)
  if kinds.find(:error) is some(first) { expect kept.any(line => line.number == first + 1) }
}
