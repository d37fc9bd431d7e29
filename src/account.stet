// The live account: every log's lines as they arrive, indented by the log's depth in the tree.
import io
import system
import unicode
import unix
import ./steps { Fate, Label }

// Below this depth the account gives a number, and indents no further.
const max_indent = 16

// Why a log that was mentioned isn't being read.
pub type Notice =
  | missing
  | outside
  | not_a_file
  | unreadable(system.FsError)
  | circular
  | own_output
  | same_as(Label)
  | anothers
  | later_attempts
  | next_runs
  | no_verdict
  | started_again
  | nothing_new
  | left_over
  | undated
  | unsettled  // only for a moment

pub Notice is Shown {
  fn text(self) -> Text {
    match self {
      :missing => "doesn't exist yet"
      :outside => "is outside the allowed folders, and won't be opened"
      :not_a_file => "isn't a regular file"
      :unreadable(reason) => "can't be read: {reason}"
      :circular => "is already followed, higher up this branch"
      :own_output => "is logtree's own output"
      :same_as(label) => "is already followed, as {label}"
      :anothers => "was last written for another step, and is shown there"
      :later_attempts => "only has the lines of a later attempt"
      :next_runs => "has been reused by the next run, and the rest of it is left out"
      :no_verdict =>
        "was emptied or replaced before its end line was seen, so this run has no verdict"
      :started_again => "was emptied or replaced, and is followed from its start"
      :nothing_new => "has nothing new yet"
      :left_over => "has only what was there before this step, which is ignored"
      :undated => "may be left from an earlier run, so it waits until it changes or its parent ends"
      :unsettled => "is being written"
    }
  }
}

pub fn Notice.lasts_until_the_file_changes(self) -> Bool {
  match self {
    :missing | :outside | :not_a_file | :circular | :own_output => true
    :anothers | :next_runs | :no_verdict | :nothing_new | :left_over | :undated => true
    :unreadable(_) | :same_as(_) | :later_attempts | :started_again | :unsettled => false
  }
}

const erase_line = "\r\u{1b}[K"

// `status` is what's on the terminal's last line, below the account.
pub type Account {
  is_quiet: Bool,
  pub readonly has_status_line: Bool,
  status: Text = "",
  held: Text? = none,  // while a command runs, the lines that have yet to be written
  is_lost: Bool = false,
}

const max_held_bytes = 65_536

pub fn Account.new(is_quiet: Bool) -> Account {
  Account { is_quiet, has_status_line: Terminal.is_terminal(:output) and Env.get("TERM") != "dumb" }
}

pub fn Account.began(edit self, label: Label) { @print(label.depth, "▶ {label}{label.caveat()}") }

// `name` is the step's label as text, which is worked out once for many lines.
pub fn Account.line(edit self, depth: Int, name: Str, text: Str) {
  if not @is_quiet { @print(depth + 1, "{name}: {text}".trim_end()) }
}

pub fn Account.ended(edit self, label: Label, fate: Fate) {
  @print(label.depth, "{fate.ending().sign} {label} {fate.words()}")
}

pub fn Account.notice(edit self, label: Label, notice: Notice) {
  @print(label.depth, "· {label} {notice}")
}

pub fn Account.remark(edit self, text: Str) { @print(0, "· {text}") }

fn Account.print(edit self, depth: Int, text: Str) {
  if edit @held is some(lines) {
    lines.add("{indent(depth)}{text}\n")
    if lines.size >= max_held_bytes { @flush(is_last: false) }
  } else {
    @show_status("")
    Console.print("{indent(depth)}{text}")
  }
}

// A status line would erase a command's prompt. And a plain print would end logtree if its reader
// went away, or keep it from a signal while nobody reads.
pub fn Account.share_terminal(edit self) { (@has_status_line, @held) = (false, "") }

pub fn Account.flush(edit self, is_last: Bool) {
  edit lines = @held else return
  if is_last {
    // If anything was lost, this print ends the program as it would have then.
    if @is_lost or not lines.is_empty() { Console.print(lines.trim_suffix("\n")) }
    @held = none
    return
  }

  if lines.is_empty() { return }

  io.write_stdout(lines) catch e {
    if e.reason is :canceled { return }
    @is_lost = true
  }

  lines.clear()
}

// Replaces the status line. It has to fit in one row, or it couldn't be erased.
pub fn Account.show_status(edit self, status: Str) {
  if status == @status { return }

  @status = status
  columns = if Terminal.size(:output) is :ok(width, _) and width > 1 { width } else { 80 }
  _ = Stdout.write("{erase_line}{unicode.truncate(status, columns - 1)}")
  _ = Stdout.flush()
}

pub fn indent(depth: Int) -> Text {
  if depth <= max_indent { "│ ".repeat(depth) } else { "{"│ ".repeat(max_indent)}[{depth}] " }
}
