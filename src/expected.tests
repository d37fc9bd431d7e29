// What the trace of a rig's run should be. This is written from README.md and NOTES.md, and uses
// none of the program's code.
import ./rig { Attempt, Rig, Row }
import ./scene { trace_in }

fn errors(attempt: Attempt) -> List<Row> {
  attempt.rows.filter(row => row.text.starts_with("ERROR") or row.text.starts_with("FAILED"))
}

// A failed step outweighs an unfinished one with an error line, which outweighs a silent one.
fn weight(attempt: Attempt) -> Int {
  if attempt.has_passed == false { 2 } else if errors(attempt).is_empty() { 0 } else { 1 }
}

// Then the deeper chain wins.
fn rank(rig: Rig, chain: [Size]) -> (Int, Int) {
  (chain.map(at => weight(rig.attempts[at])).max() else 0, chain.size)
}

// The step's latest attempt at each path, unless that passed.
fn suspects(rig: Rig, parent: Size) -> List<Size> {
  children = rig.all_where(attempt => attempt.parent == parent)
  children.filter(at => {
    is_retried =
      children.any(other => other > at and rig.attempts[other].log == rig.attempts[at].log)
    not is_retried and rig.attempts[at].has_passed != true
  })
}

// Returns the chains from this step down that rank highest. A tie goes to the failure that began
// first, or the unfinished step that began last, so that chain comes first.
pub fn best_chains(rig: Rig, at: Size = 0) -> List<List<Size>> {
  var choices = suspects(rig, at).map(child => best_chains(rig, child))
  best = choices.map(chains => rank(rig, chains[0])).max() else return [[at]]
  choices.retain(chains => rank(rig, chains[0]) == best)
  if best.0 < 2 { choices.reverse() }

  choices.join([]).map(chain => [at] + chain)
}

// The first error line of the deepest step that has one. The top log of a failed run always has.
pub fn cause(rig: Rig, chain: [Size]) -> (Size, Row) {
  at = copy chain.last_where(each => not errors(rig.attempts[each]).is_empty())
    else panic("no error")
  (at, errors(rig.attempts[at])[0])
}

fn label(rig: Rig, at: Size) -> Text {
  log = rig.attempts[at].log
  number = rig.attempts[..=at].count(each => each.log == log)
  if number > 1 { "{log} #{number}" } else { log }
}

// The first error with two lines on each side, the last error, the last five lines, and the line
// that leads further down.
fn excerpt(attempt: Attempt, leading_on: Row?) -> List<Text> {
  (first, last) =
    (errors(attempt).get(0).map(row => copy row), errors(attempt).last().map(row => copy row))
  end = attempt.rows[attempt.rows.size - 1].number
  attempt.rows.filter_map(row => {
    is_near_first = first is some(error) and (row.number - error.number).abs() <= 2
    if not (is_near_first or row == last or row == leading_on or row.number > end - 5) {
      return none
    }

    pointer = if row == leading_on { "→" } else if row == first { "!" } else { " " }
    "{pointer}{"{row.number}".pad_start(5)}  {row.text}"
  })
}

fn heading(rig: Rig, at: Size) -> Text {
  if rig.attempts[at].has_passed == false {
    "✘ {label(rig, at)} failed"
  } else {
    "? {label(rig, at)} never finished"
  }
}

// Returns the whole trace, with the steps that also failed in the order of their names.
pub fn trace(rig: Rig) -> Text {
  chain = best_chains(rig)[0]
  var text = ""
  for depth, at in chain {
    (attempt, next) = (rig.attempts[at], chain.get(depth + 1))
    var rows = excerpt(attempt, next.map(child => copy rig.attempts[child].announcement) else none)
    others = suspects(rig, at)
      .filter(other => other != next and rank(rig, best_chains(rig, other)[0]).0 == 2)

    if not others.is_empty() {
      rows.push("also failed: {others.map(other => label(rig, other)).sorted().join(", ")}")
    }

    if attempt.never_written is some(log) { rows.push("never written: {log}") }

    margin = "│ ".repeat(depth)
    text.add("{margin}{heading(rig, at)}\n")
    for row in rows { text.add("{margin}│ {row}\n") }
  }

  (culprit, row) = cause(rig, chain)
  text.add("\nLikely cause: {label(rig, culprit)}:{row.number}: {row.text}")
  deepest = chain[chain.size - 1]
  if deepest != culprit and rig.attempts[deepest].rows.last() is some(last) {
    text.add("\nLast heard below it: {label(rig, deepest)}:{last.number}: {last.text}")
  }

  text
}

// Removes from the follower's trace what no rule settles: the order of the steps that also failed,
// and whether a step that died was given up on before its log was replaced.
pub fn tidied(shown: Str) -> Text {
  shown.replace("was replaced before it finished", "never finished")
    .lines()
    .map(row => {
      (margin, some(names)) = row.cut_text("also failed: ") else return copy row
      "{margin}also failed: {names.split_text(", ").sorted().join(", ")}"
    })
    .join("\n")
}

// For each of the best chains, its logs and the text of its likely cause. A follower that was late
// can't know the attempts' numbers, or which of two began first.
pub fn summaries(rig: Rig) -> List<Text> {
  best_chains(rig)
    .map(chain => "{chain.map(at => rig.attempts[at].log).join(" ")}: {cause(rig, chain).1.text}")
}

// The same, of all that the follower printed.
pub fn summary_of(shown: Str) -> Text {
  rows = trace_in(shown).replace("│ ", "").lines().map(row => copy row)
  logs = rows.filter(row => row.starts_with("✘") or row.starts_with("?"))
  quote = rows.first_where(row => row.starts_with("Likely cause")) else panic("there's no cause")
  "{logs.filter_map(row => row.words().get(1)).join(" ")}: {quote.split_text(": ").last() else ""}"
}
