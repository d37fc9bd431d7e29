fn at(seconds: Int) -> FileTime { FileTime.from_seconds(seconds) }

// A step that announced the log, and has an end line.
fn step(began: Int?, ended: Int) -> Naming {
  span = Span { began: began.map(time => at(time)), heard_at: at(ended), ended_by: at(ended) }
  Naming { span, named_at: none, only_refers: false }
}

fn with_no_end(naming: Naming) -> Naming {
  Naming { ..naming, span: Span { ..naming.span, ended_by: none } }
}

fn referring(naming: Naming) -> Naming { Naming { ..naming, only_refers: true } }

// The log was last written at 5.
fn writer(namings: [Naming]) -> Size? { later_writer(namings[0].span, at(5), namings) }

test "the first later step that was running gets the log" {
  expect writer([step(1, 2), step(3, 4), step(4, 6), step(0, 9), step(7, 8)]) == 2
  expect writer([step(none, 2), step(none, 6), step(none, 8)]) == 1
}

test "the first step keeps it if it hadn't ended, or no other was running" {
  expect writer([step(1, 6), step(3, 9)]) is none
  expect writer([with_no_end(step(1, 2)), step(3, 9)]) is none
  expect writer([step(1, 2), step(3, 4), step(6, 7)]) is none
  expect writer([step(1, 2)]) is none
}

test "equal times can't tell, unless the later step is known to have begun" {
  expect writer([step(1, 5), step(3, 9)]) is none
  expect writer([step(1, 2), step(5, 9)]) is none
  expect writer([step(1, 2), step(none, 5)]) is none
  expect writer([step(1, 2), step(3, 5)]) == 1
}

test "a reference doesn't take a log, unless that's how all the steps name it" {
  expect writer([step(1, 2), referring(step(0, 9))]) is none
  expect writer([step(1, 2), Naming { ..step(0, 9), named_at: at(9) }]) is none
  expect writer([step(1, 2), referring(step(0, 9)), step(3, 6)]) == 2
  expect writer([referring(step(1, 2)), referring(step(3, 6))]) == 1
}

test "a step with no end line gets it only if none is known to have been running" {
  expect writer([step(1, 2), with_no_end(step(3, 3)), step(4, 6)]) == 2
  expect writer([step(1, 2), with_no_end(step(3, 3)), with_no_end(step(4, 4))]) == 2
  expect writer([step(1, 2), with_no_end(step(0, 0))]) is none
}
