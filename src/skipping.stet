// Waits out the run that was under way when --next came. None of it is followed. The logs are only
// looked at again and again, so that it's known where each one ended when the next run began.
import io
import system { FileTime }
import ./allowed { Allowed }
import ./bookmarks { Bookmark }
import ./conventions { Conventions }
import ./dating
import ./ledger { FileId }
import ./lookout { Lookout }
import ./scanning { Position }
import ./seams
import ./survey { Survey }

// A pass over the folders is followed by a rest that's this many times as long.
const rest_ratio = 4

// Where the next run starts in the top log, and what isn't its own in any log.
pub data Handover { start: Position, floor: FileTime, bookmarks: Map<FileId, Bookmark> }

// What the logs held, at a time when the next run hadn't begun.
type Notes {
  as_of: FileTime,
  had_ended: Bool = false,            // the skipped run's end line had been seen
  looks: Map<Text, io.Stat> = Map(),  // by real path
  bookmarks: Map<FileId, Bookmark> = Map(),
}

pub type Skipping {
  top: Text,
  lookout: Lookout,
  notes: Notes,
  handover: Handover? = none,  // for a start that may yet turn out to be the next run's
  rest_until: MonotonicTime,
  pub readonly active_at: MonotonicTime,  // when any log last changed
}

// Returns none unless the top log has a run with no end line.
pub fn Skipping.of(top: Str, real: Str, take file: io.File, rules: Conventions) -> Skipping? {
  notes = Notes { as_of: dating.surely_past() }
  var lookout = Lookout.new(top, real, file, Position {})
  if not lookout.skip_unfinished_run(rules) { return none }

  now = Clock.monotonic()
  Skipping { top, lookout, notes, rest_until: now, active_at: now }
}

// Returns none until the next run has begun.
pub fn Skipping.advance(edit self, allowed_folders: Allowed, rules: Conventions) -> Handover? {
  // The top log comes last, to show that what was noted is from before the next run.
  later = if Clock.monotonic() >= @rest_until {
    @note_changes(allowed_folders, rules)
  } else {
    none
  }

  sequel = @lookout.sequel(allowed_folders, rules)
  if sequel is some(next) and next.start != @handover?.start {
    @handover = @hand_over(next.start, allowed_folders, rules) catch _ { return none }
  }

  if sequel?.is_sure == true { return @handover.take() }

  if later is some(notes) {
    @notes.as_of = notes.as_of
    @notes.had_ended = notes.had_ended
    for path, look in notes.looks { @notes.looks[path] = look }
    for id, bookmark in notes.bookmarks { @notes.bookmarks[id] = bookmark }
  }

  none
}

// Returns notes on just the logs that have changed.
fn Skipping.note_changes(edit self, allowed_folders: Allowed, rules: Conventions) -> Notes {
  began_at = Clock.monotonic()
  var notes = Notes { as_of: dating.surely_past(), had_ended: @lookout.verdict() is not none }
  for path, look in @changed_logs(allowed_folders, rules) {
    file = allowed_folders.open(path) catch _ { continue }
    (id, bookmark) = (FileId.of(file), Bookmark.skipped(file, look.size)) catch _ { continue }
    notes.looks[path] = look
    notes.bookmarks[id] = bookmark
  }

  now = Clock.monotonic()
  @rest_until = now + (now - began_at) * rest_ratio
  if not notes.looks.is_empty() { @active_at = now }

  notes
}

fn Skipping.changed_logs(self, allowed_folders: Allowed, rules: Conventions) -> Map<Text, io.Stat> {
  var survey = Survey.new(allowed_folders), looks = Map<Text, io.Stat>()
  while not survey.is_done() {
    survey.advance(allowed_folders, rules, (path, look) => { looks[path] = look })
  }

  // Its name needn't be a log's.
  if (allowed.look(@lookout.real) catch _ { none }) is some(look) { looks[@lookout.real] = look }

  looks.retain((path, look) => @notes.looks.get(path) != look)
  looks
}

fn Skipping.hand_over(
  self,
  start: Position,
  allowed_folders: Allowed,
  rules: Conventions,
) -> Handover {
  // If that's gone or can't be read, the follower says so.
  top: io.File? = allowed_folders.open(allowed.resolve(@top).real) catch _ { none }
  began_by = @time_begun_by(top) else FileTime.of(Clock.now())
  var bookmarks = copy @notes.bookmarks
  for path, _ in @changed_logs(allowed_folders, rules) {
    file = allowed_folders.open(path) catch _ { continue }
    size = @notes.skipped_size(path, file, began_by, allowed_folders, rules) catch _ { file.size() }
    set_bookmark(edit bookmarks, file, size)
  }

  if top is some(file) { set_bookmark(edit bookmarks, file, start.bytes) }

  Handover { start, floor: @notes.as_of, bookmarks }
}

// With no bookmark, all of the file is new. So is one that has just become shorter than `size`.
fn set_bookmark(edit bookmarks: Map<FileId, Bookmark>, file: io.File, size: Size?) {
  id = FileId.of(file)
  bookmarks.swap_remove(id)
  if size is some(end) {
    bookmarks[id] = Bookmark.skipped(file, end) catch _ { return }
  }
}

// Returns a time by which the next run had surely begun, if its top log shows one.
fn Skipping.time_begun_by(self, top: io.File?) -> FileTime? {
  some(file) = top else return none
  look = file.stat()

  // A file keeps its old time while it's being emptied.
  if look.size == 0 { return none }

  is_new = @lookout.restart?.how is some(:replaced)
  if is_new and FileId.of(file).birth(look.modified) is some(born) { born } else { look.modified }
}

// Either run may have changed this log since the notes were made. The next one only gets an attempt
// that's seen to begin in that time, and can't be the skipped run's. Returns how much comes before
// it, or none if that's nothing.
fn Notes.skipped_size(
  self,
  path: Str,
  file: io.File,
  began_by: FileTime,
  allowed_folders: Allowed,
  rules: Conventions,
) -> Size? {
  (id, look) = (FileId.of(file), file.stat())
  if look.size == 0 or (id.birth(look.modified) is some(born) and born > began_by) { return none }

  // A run that has ended may still write, but begins no attempt.
  is_next_runs_write = look.modified > began_by
  if not (is_next_runs_write or (@had_ended and look.modified >= @as_of)) { return look.size }

  var noted = copy @bookmarks.get(id)
  if edit noted is some(bookmark)
      and bookmark.change(file, () => allowed_folders.has_writer(path)) is :rewritten {
    noted = none
  }

  if noted is none and @had_ended { return none }

  seam = seams.last_seam(file, noted?.mark.size else 0, look.size, is_next_runs_write, rules)
  is_started_again = noted is none and @looks.get(path) is some(earlier) and earlier.size > 0
  if seam is none and not is_started_again { look.size } else { seam }
}
