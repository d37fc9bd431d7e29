// What a file held when it was last put down, and what has happened to it since.
import file_details
import io
import system { FileTime }
import unix
import ./dating { Past }
import ./marks { Mark }

pub data Bookmark { mark: Mark, past: Past, modified: FileTime }

// Notes a file's contents without taking them in. Fails if it shrinks meanwhile.
pub fn Bookmark.unread(file: io.File) -> Bookmark {
  look = file.stat()
  mark = Mark.at(file, look.size) else fail file.error(:changed)
  Bookmark { mark, past: :unread(look.modified), modified: look.modified }
}

// Notes that the file's first `size` bytes are never to be shown. Fails if it's shorter.
pub fn Bookmark.skipped(file: io.File, size: Size) -> Bookmark {
  modified = file.stat().modified
  Bookmark { mark: Mark.at(file, size) else fail file.error(:changed), past: :skipped, modified }
}

// Returns the number of lines that end before the bookmark.
pub fn Bookmark.lines(self, file: io.File) -> Int {
  if @past is :shown(lines) { lines } else { breaks_between(file, 0, @mark.size) }
}

fn breaks_between(file: io.File, start: Size, end: Size) -> Int {
  var count = 0
  file.read_with(at: start, max_bytes: end - start, piece => {
    count += piece.count(byte => byte == '\n')
  })

  count
}

// Moves on to where the file ended at this look, so that nobody is shown what had been added.
pub fn Bookmark.pass_over(edit self, file: io.File, look: io.Stat) {
  if look.size <= @mark.size { return }

  mark = Mark.at(file, look.size) else return
  past: Past = if @past is :skipped {
    :skipped
  } else {
    :shown(@lines(file) + breaks_between(file, @mark.size, look.size))
  }

  // This comes last, in case the file was emptied meanwhile.
  if @mark.read_after(file, 0) is not none {
    self = Bookmark { mark, past, modified: look.modified }
  }
}

// Whether the file has at most been added to since.
pub fn Bookmark.is_intact(self, file: io.File) -> Bool {
  look = file.stat()
  (look.modified == @modified or look.size > @mark.size) and @mark.read_after(file, 0) is not none
}

pub type Change =
  | same
  | grown
  | rewritten
  | unclear  // ask again later

// Returns the file's time if that's surely from a write. `touch` sets the access time too, and so
// does any read, after which there's no telling.
pub fn time_of_write(file: unix.Metadata) -> FileTime? {
  if file.accessed < file.modified { file.modified } else { none }
}

// No single write takes this long.
const longest_write = 1s

// Where the evidence runs out, the answer is that the old contents are still there. That can hide
// a new attempt's lines, but can't pass old ones off as new. `written` is from an earlier call of
// `time_of_write`.
pub fn Bookmark.change(
  edit self,
  file: io.File,
  has_writer: fn() -> Bool?,
  written: FileTime? = none,
) -> Change {
  now = file_details.metadata_of(file)
  if now.size < @mark.size { return :rewritten }
  if now.size == @mark.size and now.modified == @modified { return :same }

  // The same size at a later time may be a retry that wrote the very same bytes. But `touch` looks
  // like that, and so does an append for a moment, as Linux sets the time before the size.
  if now.size == @mark.size and (time_of_write(now) else written) == now.modified {
    is_at_rest = has_writer() == false or Clock.now() - now.modified.moment() >= longest_write
    return if is_at_rest and file.size() == @mark.size { :rewritten } else { :unclear }
  }

  if @mark.read_after(file, 0) is none { return :rewritten }
  if now.size > @mark.size { return :grown }

  @modified = now.modified
  :same
}
