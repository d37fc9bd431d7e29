// A rig whose scripts run one at a time, retry at random and report each exit status, with a plain
// model of what's to blame. That's written from the ticket's words, and uses none of the program.
import random
import ./scene { Reuse, append, reuse }

pub data Ways {
  how: Reuse,
  shares_paths: Bool,
  has_end_lines: Bool,
  swaps_roles: Bool,  // a.log's script may start b.log's, and later the other way around
  leaves_lines_unfinished: Bool = false,  // an announcement ends when its step does
  echoes: Bool = false,  // a report may be printed again in other words, at once or in a summary
}

// An attempt is known by its position in the list. If it exits with a failure, that's its code too.
pub data Try {
  log: Text,
  parent: Size?,
  lines: List<Text> = [],  // no two attempts have the same
  code: Int = 0,
  end_line: Text? = none,
  is_overwritten: Bool = false,
}

pub type ReportingRig { ways: Ways, dice: random.Rng, pub readonly tries: List<Try> }

// Plays a whole run, which fails. `between` comes after every write.
pub fn play_run(seed: u64, ways: Ways, between: fn()) -> ReportingRig {
  var rig = ReportingRig { ways, dice: random.new(seed), tries: [Try { log: "top", parent: none }] }
  rig.write(0, "starting", between)
  rig.run_children(0, [], between)
  rig.write(0, "FAILED", between)
  rig
}

fn ReportingRig.run_children(edit self, at: Size, above: [Text], between: fn()) {
  for _ in 0..@dice.below(4 - above.size) + (if at == 0 { 1 } else { 0 }) {
    letter = copy "abc"[@dice.below(3)..][..1]
    log = if @ways.shares_paths { letter } else { "{@tries[at].log}{letter}" }
    is_swapped = above.any(other => other > log) and not @ways.swaps_roles
    if not (above.has(log) or is_swapped) { @run(at, log, above + [log], between) }
  }

  if @ways.echoes and @dice.below(2) == 0 { @summarize(at, between) }
}

// Repeats the last report of each log that no other step has used since.
fn ReportingRig.summarize(edit self, at: Size, between: fn()) {
  for child, each in copy @tries {
    if each.parent == at and not @tries[child + 1..].any(later => later.log == each.log) {
      @write(at, "summary: {each.log}.log exited with {each.code}", between)
    }
  }
}

fn ReportingRig.run(edit self, parent: Size, log: Str, above: [Text], between: fn()) {
  line_end = @announce(parent, log, between)
  for edit earlier in @tries {
    if earlier.log == log and @ways.how is not :appending { earlier.is_overwritten = true }
  }

  at = @tries.size
  first_line = "08:00.{at} starting"
  @tries.push(Try { log, parent, lines: [first_line] })
  reuse(@ways.how, "{log}.log", "{first_line}\n")
  between()
  if @dice.below(3) == 0 { @write(at, "error", between) }
  @run_children(at, above, between)
  @write(at, "working", between)
  if @ways.has_end_lines and @dice.below(2) == 0 {
    word = if @dice.below(2) == 0 { "PASSED" } else { "FAILED" }
    @tries[at].end_line = word
    @write(at, word, between)
  }

  @tries[at].code = @dice.below(2) * at
  if line_end is some(rest) {
    append("{@tries[parent].log}.log", rest)

    // Until the report, a late follower can't tell that it was this attempt that wrote over the
    // log.
    if @ways.how is :appending { between() }
  }

  report = "{log} exited with {@tries[at].code}"
  if @ways.echoes and @dice.below(2) == 0 { @write(parent, "+ echo '{report}'", between) }
  @write(parent, report, between)
}

// Returns what's left to write of the line.
fn ReportingRig.announce(edit self, at: Size, log: Str, between: fn()) -> Text? {
  if not @ways.leaves_lines_unfinished {
    @write(at, "logging to {log}.log", between)
    return none
  }

  @tries[at].lines.push("logging to {log}.log ... done ({at})")
  append("{@tries[at].log}.log", "logging to {log}.log ... ")
  between()
  "done ({at})\n"
}

fn ReportingRig.write(edit self, at: Size, words: Str, between: fn()) {
  @tries[at].lines.push("{words} ({at})")
  append("{@tries[at].log}.log", "{words} ({at})\n")
  between()
}

pub fn Try.has_failed(self) -> Bool { @code != 0 or @end_line == "FAILED" }

// How the account says that the attempt ended, at the last.
pub fn Try.result(self) -> Text {
  if @end_line == "FAILED" {
    "failed"
  } else if @code == 0 {
    "passed"
  } else {
    "failed (exit {@code})"
  }
}

// The longest chain of failures down from here, and the first of those. Only a step's last attempt
// at each log can be blamed.
pub fn ReportingRig.chain(self, at: Size = 0) -> List<Size> {
  var best = List<Size>()
  for child, each in @tries {
    is_retried = @tries[child + 1..].any(later => later.parent == at and later.log == each.log)
    if each.parent != at or is_retried or not each.has_failed() { continue }

    below = @chain(child)
    if below.size > best.size { best = below }
  }

  [at] + best
}

// How the line that gives the likely cause ends.
pub fn ReportingRig.cause(self) -> Text {
  chain = @chain()
  last = @tries[chain[chain.size - 1]]
  if last.end_line == "PASSED" { return last.result() }

  errors = last.lines.filter(line => line.starts_with("error") or line.starts_with("FAILED"))
  ": {errors.first() else last.lines[last.lines.size - 1]}"
}
