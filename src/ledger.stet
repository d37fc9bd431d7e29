// What's known about each file that has been met, whatever it was called.
import file_details
import io
import system
import unix
import ./bookmarks { Bookmark, Change }
import ./dating { long_ago }
import ./steps { Label }

// Linux gives a removed file's inode to the next new one, so its birth is part of its identity.
pub data FileId { device: Int, inode: Int, born: system.FileTime? }

pub fn FileId.of(file: io.File) -> FileId {
  look = file.stat()
  nanos = if FileInfo.id_of(file.handle) is :ok(id) { id.created } else { none }
  FileId {
    device: look.device,
    inode: look.inode,
    born: nanos.map(n => system.FileTime.from_nanos(n)),
  }
}

// Returns when the file was made. A copy that kept its time is born after it was last written,
// which says nothing about the run.
pub fn FileId.birth(self, written: system.FileTime) -> system.FileTime? {
  if @born is some(born) and born <= written { born } else { none }
}

pub fn FileId.matches(self, look: io.Stat) -> Bool {
  @device == look.device and @inode == look.inode
}

pub type Ledger {
  pub readonly readers: Map<FileId, Label> = Map(),
  pub readonly bookmarks: Map<FileId, Bookmark> = Map(),
  pub readonly writes: Map<FileId, system.FileTime> = Map(),  // that reading ahead has hidden
  rewrites: Map<FileId, Bookmark> = Map(),  // bookmarks that reading ahead found to be out of date
  skipped: Map<FileId, Bookmark> = Map(),  // a skipped run's, once a step has read past them
  readings: Map<FileId, Reading> = Map(),  // the last of each log, with --exited
}

// The time that a file had when it was read, and the end of the tick that it was read in.
data Reading { written: system.FileTime, by: system.FileTime }

pub fn Ledger.new(take known: Map<FileId, Bookmark> = Map()) -> Ledger {
  Ledger { bookmarks: known }
}

pub fn Ledger.check_out(edit self, file: FileId, reader: Label) {
  // A file never has two readers.
  proved require not @readers.has(file)

  @readers[file] = reader
}

pub fn Ledger.check_in(edit self, file: FileId, bookmark: Bookmark) {
  @readers.swap_remove(file)
  if @bookmarks.get(file) is some(before) and before.past is :skipped { @skipped[file] = before }

  @bookmarks[file] = bookmark
}

pub fn Ledger.knows(self, file: FileId) -> Bool { @readers.has(file) or @bookmarks.has(file) }

pub fn Ledger.forget(edit self, file: FileId) {
  @bookmarks.swap_remove(file)
  @skipped.swap_remove(file)
}

// Returns the file's bookmark and what has happened since, which is never a rewrite: contents that
// the ledger doesn't know get a new bookmark.
pub fn Ledger.review(
  edit self,
  id: FileId,
  file: io.File,
  has_writer: fn() -> Bool?,
) -> (Bookmark, Change) {
  claim if succeeds { @bookmarks.get(id) == result.0 and result.1 != :rewritten }

  // What has been shown stays on record until the file is found to be rewritten.
  claim if succeeds and (old @bookmarks).get(id) is some(known) {
    (result.0.mark == known.mark and result.0.past == known.past)
      or Bookmark.change returned :rewritten
  }

  if edit @bookmarks.get(id) is some(bookmark) {
    change = bookmark.change(file, has_writer, copy @writes.get(id))
    if change is not :rewritten { return (bookmark, change) }
  }

  @bookmarks[id] = Bookmark.unread(file)
  @skipped.swap_remove(id)
  (@bookmarks[id], :same)
}

// Remembers what a file holds now, unless it has been met before.
pub fn Ledger.note(edit self, file: io.File) {
  claim every id, known in old @bookmarks { @bookmarks.get(id) == known }

  id = FileId.of(file)
  if not @knows(id) { @bookmarks[id] = Bookmark.unread(file) }
}

// Remembers what a file holds now as too old for any step, whatever its time.
pub fn Ledger.note_old(edit self, file: io.File) {
  @bookmarks[FileId.of(file)] = Bookmark { ..Bookmark.unread(file), past: :unread(long_ago) }
}

// A skipped run may go on adding to its logs, so that's skipped too, if it's from before this time.
pub fn Ledger.skip_additions(edit self, id: FileId, file: io.File, time: system.FileTime) {
  edit bookmark = @bookmarks.get(id) else return
  if bookmark.past is not :skipped { return }

  look = file.stat()
  if look.modified < time
      and look.size > bookmark.mark.size
      and bookmark.mark.read_after(file, 0) is not none {
    bookmark = Bookmark.skipped(file, look.size)
  }
}

pub fn Ledger.pass_over(edit self, id: FileId, file: io.File, look: io.Stat) {
  if edit @bookmarks.get(id) is some(bookmark) { bookmark.pass_over(file, look) }
}

// Returns the first line of which a skipped run wrote nothing. Until a step has begun on its log,
// there's none.
pub fn Ledger.first_unskipped_line(self, id: FileId, file: io.File) -> Int? {
  is_unread = @bookmarks.get(id)?.past is some(:skipped)
  end = if is_unread { @bookmarks[id] } else { @skipped.get(id) else return 1 }
  if end.mark.read_after(file, 0) is none { return 1 }
  if is_unread { return none }

  is_mid_line = end.mark.size > 0 and file.read_exact(end.mark.size - 1, 1) is not some(['\n'])
  end.lines(file) + if is_mid_line { 2 } else { 1 }
}

// Call this before reading a file ahead of its review, since that hides whether it was rewritten.
pub fn Ledger.note_write(edit self, id: FileId, file: io.File) {
  if @bookmarks.has(id) and bookmarks.time_of_write(file_details.metadata_of(file)) is some(time) {
    @writes[id] = time
  }
}

// Reading ahead has found the file rewritten. By its review it may have all of its old bytes again.
pub fn Ledger.note_rewrite(edit self, id: FileId) {
  if @bookmarks.get(id) is some(bookmark) { @rewrites[id] = bookmark }
}

pub fn Ledger.forget_rewritten(edit self) {
  if @rewrites.is_empty() { return }

  for id, bookmark in replace(edit @rewrites, Map()) {
    if @bookmarks.get(id) == bookmark and not @readers.has(id) { @forget(id) }
  }
}

pub fn Ledger.note_reading(edit self, id: FileId, look: io.Stat) {
  by = system.FileTime.of(Clock.now() + dating.longest_tick)
  @readings[id] = Reading { written: look.modified, by }
}

// A rewrite with the same bytes looks like a `touch`, if it comes in the tick of the last read.
// Call this once an attempt has been reported, since by then a `touch` would have been followed by
// lines.
pub fn Ledger.forget_if_hidden_by_reading(edit self, id: FileId, look: io.Stat) {
  reading = @readings.swap_remove(id) else return
  if @bookmarks.get(id)?.mark.size == look.size and reading.written < look.modified <= reading.by {
    @forget(id)
  }
}
