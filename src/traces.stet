// Lays out the trace: the chain of steps that leads to a failure, for whoever has to mend it.
import ./account { indent }
import ./blame { Chain, Frame }
import ./lines { Line }
import ./quotes { Quote }
import ./steps { Label }

// Enough to recognize the others by. The live account has them all.
const max_names = 5

// `heading` introduces the one line that sums it up.
pub fn describe(chain: Chain, heading: Str, quote: Quote?) -> Text {
  var text = "Trace:\n"
  for index, frame in reverse chain.frames {
    next_announcement = if index > 0 { chain.frames[index - 1].announcement?.line } else { none }
    margin = indent(frame.label.depth)
    text.add("{margin}{frame.ending.sign} {result_of(frame)}{frame.label.caveat()}\n")
    for row in details(frame, next_announcement) { text.add("{margin}│ {row}\n") }
  }

  if quote is some(found) { text.add("\n{lay_out(found)}") }

  cause = chain.likely_cause()
  text.add("\n{heading}: {summary(cause)}")
  deepest = chain.frames[0]
  if deepest.label != cause.label { text.add("\nLast heard below it: {summary(deepest)}") }

  text
}

fn details(frame: Frame, next_announcement: Line?) -> List<Text> {
  var rows = frame.excerpt.lines(next_announcement).map(line => {
    pointer = if line == next_announcement {
      "→"
    } else if line == frame.excerpt.first_error {
      "!"
    } else {
      " "
    }

    row_of(pointer, line)
  })

  if not frame.also_failed.is_empty() { rows.push("also failed: {list(frame.also_failed)}") }
  if not frame.never_written.is_empty() { rows.push("never written: {list(frame.never_written)}") }

  rows
}

fn lay_out(quote: Quote) -> Text {
  var text = "From {quote.path}:\n"
  for line in quote.lines {
    text.add("│ {row_of(if line.number == quote.marked { "→" } else { " " }, line)}\n")
  }

  text
}

fn row_of(pointer: Str, line: Line) -> Text {
  "{pointer}{"{line.number}".pad_start(5)}  {line.text}".trim_end()
}

fn list(labels: [Label]) -> Text {
  names = labels.first_items(max_names).map(label => "{label}").join(", ")
  if labels.size > max_names { "{names} and {labels.size - max_names} more" } else { names }
}

fn result_of(frame: Frame) -> Text { "{frame.label} {frame.ending.with_status(frame.failed_by)}" }

fn summary(frame: Frame) -> Text {
  line = frame.telling_line() else return result_of(frame)
  "{frame.label}:{line.number}: {line.text}"
}
