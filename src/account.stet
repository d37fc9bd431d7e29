// The live account: every log's lines as they arrive, indented by the log's depth in the tree.
import io
import unicode
import unix
import ./obstacles { Obstacle }
import ./steps { Fate, Label }

// Below this depth the account gives a number, and indents no further.
const max_indent = 16

// What can happen to the top log while it's being read.
pub table Upset | words: Str {
  no_verdict    | "was emptied or replaced before its end line was seen, so this run has no verdict"
  started_again | "was emptied or replaced, and is followed from its start"
}

const erase_line = "\r\u{1b}[K"

// `status` is what's on the terminal's last line, below the account.
pub type Account {
  is_quiet: Bool,
  pub readonly has_status_line: Bool,
  status: Text = "",
  held: Text? = none,  // while a command runs, the lines that have yet to be written
  is_lost: Bool = false,
}

const max_held_bytes = 65_536

pub fn Account.new(is_quiet: Bool) -> Account {
  Account { is_quiet, has_status_line: Terminal.is_terminal(:output) and Env.get("TERM") != "dumb" }
}

pub fn Account.began(edit self, label: Label) { @print(label.depth, "▶ {label}{label.caveat()}") }

// `name` is the step's label as text, which is worked out once for many lines.
pub fn Account.line(edit self, depth: Int, name: Str, text: Str) {
  if not @is_quiet { @print(depth + 1, "{name}: {text}".trim_end()) }
}

pub fn Account.ended(edit self, label: Label, fate: Fate) {
  @print(label.depth, "{fate.ending().sign} {label} {fate.words()}")
}

pub fn Account.obstacle(edit self, label: Label, obstacle: Obstacle) {
  @print(label.depth, "· {label} {obstacle}")
}

pub fn Account.upset(edit self, label: Label, upset: Upset) {
  @print(label.depth, "· {label} {upset.words}")
}

pub fn Account.remark(edit self, text: Str) { @print(0, "· {text}") }

fn Account.print(edit self, depth: Int, text: Str) {
  if edit @held is some(lines) {
    lines.add("{indent(depth)}{text}\n")
    if lines.size >= max_held_bytes { @flush(is_last: false) }
  } else {
    @show_status("")
    Console.print("{indent(depth)}{text}")
  }
}

// A status line would erase a command's prompt. And a plain print would end logtree if its reader
// went away, or keep it from a signal while nobody reads.
pub fn Account.share_terminal(edit self) { (@has_status_line, @held) = (false, "") }

pub fn Account.flush(edit self, is_last: Bool) {
  edit lines = @held else return
  if is_last {
    // If anything was lost, this print ends the program as it would have then.
    if @is_lost or not lines.is_empty() { Console.print(lines.trim_suffix("\n")) }
    @held = none
    return
  }

  if lines.is_empty() { return }

  io.write_stdout(lines) catch e {
    if e.reason is :canceled { return }
    @is_lost = true
  }

  lines.clear()
}

// Replaces the status line. It has to fit in one row, or it couldn't be erased.
pub fn Account.show_status(edit self, status: Str) {
  if status == @status { return }

  @status = status
  columns = if Terminal.size(:output) is :ok(width, _) and width > 1 { width } else { 80 }
  _ = Stdout.write("{erase_line}{unicode.truncate(status, columns - 1)}")
  _ = Stdout.flush()
}

pub fn indent(depth: Int) -> Text {
  if depth <= max_indent { "│ ".repeat(depth) } else { "{"│ ".repeat(max_indent)}[{depth}] " }
}
