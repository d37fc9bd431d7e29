// A rig whose scripts start, fail, crash and retry at random. It remembers what each attempt wrote,
// so that expected.tests can say what the follower should make of the run.
import random
import ./scene { Reuse, append, reuse }

pub data Row { number: Int, text: Text }

// An attempt is known by its position in the rig's list, which is the order in which they began.
pub data Attempt {
  log: Text,
  parent: Size?,
  announcement: Row?,  // in the parent's log
  rows: List<Row> = [],
  has_passed: Bool? = none,  // none until it writes an end line
  is_running: Bool = true,
  is_cut_off: Bool = false,  // with no end line, by a retry or by another step that took its path
  is_overwritten: Bool = false,
  never_written: Text? = none,
}

// Nothing in a log dates its earlier lines. So only a follower that keeps up can tell where an
// attempt starts that's added to a crashed one, or how an added attempt fits in with other logs.
pub data Habits {
  shares_paths: Bool,  // if not, each log's children are in a folder of their own
  appends_after_a_crash: Bool = true,
  appends_across_steps: Bool = true,  // to another step's attempt
  refers: Bool = false,               // scripts say "see" of each other's logs
  // an announcement stops after the name, for the time being
  leaves_lines_unfinished: Bool = false,
}

pub type Rig {
  habits: Habits,
  dice: random.Rng,
  pub readonly attempts: List<Attempt>,
  line_counts: Map<Text, Int> = Map(),
  referred_to: List<Text> = [],
  line_ends: Map<Size, Text> = Map(),  // that each attempt has yet to write
}

pub fn Rig.new(seed: u64, habits: Habits) -> Rig {
  top = Attempt { log: "top.log", parent: none, announcement: none }
  var rig = Rig { habits, dice: random.new(seed), attempts: [top] }
  _ = rig.write(0, "starting")
  rig
}

// Has one of the running scripts do something. `between` comes after an announcement.
pub fn Rig.advance(edit self, between: fn()) {
  running = @all_where(attempt => attempt.is_running)

  // The newest scripts get more turns, so that the tree grows deep.
  at = running[max(@dice.below(running.size), @dice.below(running.size))]
  match @dice.below(20) {
    0..=7 => @launch(at, between)
    8..=10 => for _ in 0..=@dice.below(4) { _ = @write(at, "working") }
    11..=12 => _ = @write(at, "ERROR")
    13 => @announce_in_vain(at)
    14..=16 if at > 0 => @end(at, has_passed: false)
    17..=18 if at > 0 => @end(at, has_passed: true)
    else => if at > 0 { @kill(at) }
  }

  _ = @maybe_refer_to(@attempts[@any_running()].log)
}

fn Rig.any_running(edit self) -> Size {
  running = @all_where(attempt => attempt.is_running)
  running[@dice.below(running.size)]
}

fn Rig.maybe_refer_to(edit self, log: Str) -> Bool {
  if not @habits.refers or @dice.below(3) > 0 { return false }

  _ = @write(@any_running(), "see /run/{log}")
  @referred_to.push(log)
  true
}

// Ends the run in failure. Scripts that are still running fail, pass or hang.
pub fn Rig.wind_up(edit self, between: fn()) {
  for at in reverse 1..@attempts.size {
    roll = @dice.below(6)
    if @attempts[at].is_running and roll < 4 {
      @end(at, has_passed: roll == 0)
      between()
    }
  }

  @end(0, has_passed: false)
}

pub fn Rig.active_count(self) -> Size {
  var count = 0
  for at in 0..@attempts.size {
    if @is_active(at) { count += 1 }
  }

  count
}

// Whether the follower has to take it that this attempt may still write.
fn Rig.is_active(self, at: Size) -> Bool {
  attempt = @attempts[at]
  attempt.has_passed is none
    and not attempt.is_cut_off
    and (if attempt.parent is some(parent) { @is_active(parent) } else { true })
}

pub fn Rig.all_where(self, test: fn(Attempt) -> Bool) -> List<Size> {
  var found = List<Size>()
  for at, attempt in @attempts {
    if test(attempt) { found.push(at) }
  }

  found
}

pub fn Rig.last_at(self, log: Str) -> Size? { @attempts.find_last_where(each => each.log == log) }

fn Rig.launch(edit self, parent: Size, between: fn()) {
  log = @child_log(parent)
  if log.count("/") > 3 or @is_within(parent, log) { return }

  // A log whose announcement has been written over would rightly go to a step that refers to it.
  if @referred_to.any(other => other.starts_with("{log.trim_suffix(".log")}/")) { return }

  var how = Reuse.appending
  if @last_at(log) is some(last) {
    how = Reuse.all[@dice.below(Reuse.all.size)]
    if how is :appending and not @may_append(parent, last) { how = :truncating }

    @cut_off(last)
  }

  announcement = @announce(parent, log)
  between()
  if @maybe_refer_to(log) { between() }
  if how is not :appending {
    @line_counts[log] = 0
    for edit attempt in @attempts {
      if attempt.log == log { attempt.is_overwritten = true }
    }
  }

  @attempts.push(Attempt { log, parent, announcement })
  reuse(how, log, "{@note(@attempts.size - 1, "starting").text}\n")
}

fn Rig.may_append(self, parent: Size, last: Size) -> Bool {
  is_own = @attempts[last].parent == parent

  // Lines that are added to another step's unfinished attempt may always be that attempt's own.
  if @attempts[last].has_passed is none and not (is_own and @habits.appends_after_a_crash) {
    return false
  }

  @habits.appends_across_steps or is_own
}

fn Rig.child_log(edit self, parent: Size) -> Text {
  if @habits.shares_paths { return "{"abcde"[@dice.below(5)..][..1]}.log" }
  "{@attempts[parent].log.trim_suffix(".log")}/{"abc"[@dice.below(3)..][..1]}.log"
}

fn Rig.is_within(self, at: Size, log: Str) -> Bool {
  @attempts[at].log == log or (@attempts[at].parent is some(parent) and @is_within(parent, log))
}

// Announces a retry that never begins, or else a log that's never made.
fn Rig.announce_in_vain(edit self, at: Size) {
  child = @attempts.find_last_where(each => each.parent == at)
  if child is some(last) and @last_at(@attempts[last].log) == last {
    @cut_off(last)
    _ = @write(at, "logging to /run/{@attempts[last].log}")
  } else if @attempts[at].never_written is none {
    @attempts[at].never_written = "lost{at}.log"
    _ = @write(at, "logging to /run/lost{at}.log")
  }
}

fn Rig.cut_off(edit self, at: Size) {
  @attempts[at].is_cut_off = @attempts[at].is_cut_off or @is_active(at)
  @kill(at)
}

fn Rig.end(edit self, at: Size, has_passed: Bool) {
  _ = @write(at, if has_passed { "PASSED" } else { "FAILED" })
  @attempts[at].has_passed = has_passed
  @kill(at)
}

// A script takes those that it started with it.
fn Rig.kill(edit self, at: Size) {
  @finish_line(at)
  @attempts[at].is_running = false
  for child in at + 1..@attempts.size {
    if @attempts[child].parent == at { @kill(child) }
  }
}

fn Rig.announce(edit self, at: Size, log: Str) -> Row {
  words = "logging to /run/{log}"
  if not @habits.leaves_lines_unfinished { return @write(at, words) }

  @finish_line(at)
  row = @note(at, words)
  append(@attempts[at].log, "{words} ")
  @line_ends[at] = "{row.text[words.size + 1..]}\n"
  row
}

fn Rig.finish_line(edit self, at: Size) {
  if @line_ends.swap_remove(at) is some(rest) { append(@attempts[at].log, rest) }
}

fn Rig.write(edit self, at: Size, words: Str) -> Row {
  @finish_line(at)
  row = @note(at, words)
  append(@attempts[at].log, "{row.text}\n")
  row
}

// No two lines are the same, and each says whose it is.
fn Rig.note(edit self, at: Size, words: Str) -> Row {
  edit attempt = @attempts[at]
  @line_counts.increment(attempt.log)
  row = Row { number: @line_counts[attempt.log], text: "{words} ({at}, {attempt.rows.size})" }
  attempt.rows.push(row)
  row
}
