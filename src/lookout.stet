// Watches the top log for the next run. It reads that log for itself, since a step's log may be
// read before the follower has come to the run's end line.
import file_details
import io
import system { FileTime }
import ./allowed { Allowed }
import ./bookmarks { Bookmark, Change }
import ./conventions { Conventions, Verdict }
import ./dating { long_ago }
import ./history { History, LatestRun, Sequel }
import ./ledger { FileId }
import ./lines
import ./marks { Mark }
import ./restarts { How, Restart }
import ./scanning { Position }
import ./skim { Remainder, Skim }

pub type Lookout {
  path: Text,
  pub readonly real: Text,
  file: io.File,
  start: Position,  // of the run that's followed
  history: History,
  seen: Bookmark = Bookmark { mark: Mark.start(), past: :unread(long_ago), modified: long_ago },
  written: FileTime? = none,      // its last time that was surely from a write
  last_look: io.Stat? = none,     // while the path looks like this, there's no news
  quiet_at: FileTime = long_ago,  // by the clock, when there was last no next run
  end: RunEnd? = none,
  end_mark: Mark? = none,  // just after the end line, once the follower has read that
  pub readonly restart: Restart? = none,
}

type RunEnd { verdict: Verdict, by: FileTime }

// `file` is the top log, which `path` leads to.
pub fn Lookout.new(path: Str, real: Str, take file: io.File, start: Position) -> Lookout {
  Lookout { path, real, file, start, history: History.new(start) }
}

// Passes over any earlier runs that the top log holds.
pub fn Lookout.skip_to_latest_run(edit self, rules: Conventions) -> LatestRun {
  @seen = Bookmark.unread(@file)
  @history.read_to(@file, @seen.mark.size, rules)
  run = @history.latest_run(rules)
  @start = run.start
  @end = run.verdict.map(verdict => RunEnd { verdict, by: @seen.modified })
  run
}

// Returns true if the latest run has no end line, and is being skipped too.
pub fn Lookout.skip_unfinished_run(edit self, rules: Conventions) -> Bool {
  run = @skip_to_latest_run(rules)
  @history.skip_run()
  @has_a_run() and not run.is_over()
}

// Returns where the run after the skipped one starts, in the file that's now the top log.
pub fn Lookout.sequel(edit self, allowed_folders: Allowed, rules: Conventions) -> Sequel? {
  while @has_next_run(allowed_folders, rules) {
    if @restart?.how is not some(:added_to) { return Sequel { start: Position {}, is_sure: true } }

    // It takes more to make a sequel than a further run, so the watch goes on.
    @restart = none
    @start = @history.latest_run(rules).start
  }

  @history.sequel(rules)
}

// The end line may be emptied away before the lookout gets to it.
pub fn Lookout.note_end(edit self, verdict: Verdict, after: Bookmark) {
  @end_mark = after.mark
  if @end is none { @end = RunEnd { verdict, by: after.modified } }
}

// The follower may also be the first to find that its lines are gone.
pub fn Lookout.note_emptied(edit self, allowed_folders: Allowed, rules: Conventions) {
  if @restart is none {
    @note_restart(:emptied, @seen.modified, allowed_folders, rules)
  }
}

// Returns none if the end line hasn't been seen.
pub fn Lookout.verdict(self) -> Verdict? { @end?.verdict }

// Whether the top log has begun again. If not, nothing that was read of any log before this call is
// the next run's.
pub fn Lookout.has_next_run(edit self, allowed_folders: Allowed, rules: Conventions) -> Bool {
  if @restart is not none { return true }

  (now, not_before) = (dating.surely_past(), @seen.modified)
  how = @look_for_restart(allowed_folders, rules) else {
    @quiet_at = now
    return false
  }

  @note_restart(how, not_before, allowed_folders, rules)
  true
}

fn Lookout.note_restart(
  edit self,
  how: How,
  not_before: FileTime,
  allowed_folders: Allowed,
  rules: Conventions,
) {
  ended_by = @end?.by else @seen.modified
  restart = Restart { how, not_before, likely_start: @quiet_at, ended_by }
  @restart = @narrowed(restart, allowed_folders, rules) catch _ { restart }
}

// Until the top log has something, it may be emptied or replaced by the run that's followed.
fn Lookout.has_a_run(self) -> Bool { @seen.mark.size > 0 or @end is not none }

// A new file was made at the restart, and a run with no more than a line has only just begun.
fn Lookout.narrowed(
  self,
  restart: Restart,
  allowed_folders: Allowed,
  rules: Conventions,
) -> Restart {
  var narrow = restart
  file = allowed_folders.open(allowed.resolve(@path).real)
  look = file.stat()
  if restart.how is :replaced and FileId.of(file).birth(look.modified) is some(born) {
    narrow.not_before = max(narrow.not_before, born)
  }

  start = if restart.how is :added_to { @history.latest_run(rules).start.bytes } else { 0 }
  if Size.of(look.size - start) is some(size)
      and size <= lines.max_line_bytes
      and file.read_exact(start, size) is some(text)
      and not text.trim_end().has('\n') {
    narrow.likely_start = max(narrow.likely_start, look.modified)
  }

  narrow
}

// Returns the top log as far as the run's end.
pub fn Lookout.skim_run(self, rest: Remainder?, rules: Conventions) -> Skim {
  var skim = Skim.of(@file, rest else Remainder { start: @start }, rules)
  skim.parts.truncate(1)
  skim
}

// Returns all that the top log has had since.
pub fn Lookout.skim_next_run(self, allowed_folders: Allowed, rules: Conventions) -> Skim {
  if @restart?.how is not some(:added_to) {
    return Skim.of(allowed_folders.open(allowed.resolve(@path).real), Remainder {}, rules)
  }

  var skim = Skim.of(@file, Remainder { start: @start }, rules)
  skim.parts.remove_range(0, min(skim.parts.size, 1))
  skim
}

fn Lookout.look_for_restart(edit self, allowed_folders: Allowed, rules: Conventions) -> How? {
  // This comes first, so that a replaced file's last lines are read.
  look = allowed.look(@path) catch _ { none }
  if look is not none and look == @last_look { return none }

  // A file that shrinks as it's read has been emptied. Any other error is tried again next time.
  change = @read_on(allowed_folders, rules) catch e {
    if e.reason is :busy | :changed { Change.rewritten } else { Change.unclear }
  }

  if change is :rewritten {
    return if @has_a_run() { :emptied } else { none }
  }

  run = @history.latest_run(rules)
  if run.start.bytes > @start.bytes { return :added_to }

  // An end line with no line break may yet turn out to be something else.
  if @end_mark is none and run.verdict != @end?.verdict {
    @end = run.verdict.map(verdict => RunEnd { verdict, by: @seen.modified })
  }

  own = @file.stat() catch _ { return none }
  if look is some(other) and not other.is_same_file(own) {
    return if @has_a_run() { :replaced } else { none }
  }

  if change is not :unclear { @last_look = look }

  none
}

fn Lookout.read_on(edit self, allowed_folders: Allowed, rules: Conventions) -> Change {
  @written = bookmarks.time_of_write(file_details.metadata_of(@file)) else @written
  change = @seen.change(@file, () => allowed_folders.has_writer(@real), @written)
  if change is :rewritten { return change }

  latest = if change is :grown { Bookmark.unread(@file) } else { copy @seen }
  @history.read_to(@file, latest.mark.size, rules)

  // This comes last, in case the file was emptied meanwhile.
  for mark in [@seen.mark, @end_mark else @seen.mark] {
    if mark.read_after(@file, 0) is none { return :rewritten }
  }

  @seen = latest
  change
}
