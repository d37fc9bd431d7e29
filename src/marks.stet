// A position in a file, with enough of a fingerprint to tell a file that has grown from one that
// was emptied and written again while nobody was looking.
import io
import xxh

// The fingerprint covers this many bytes at the start of the file, and as many before the mark.
const window = 4096

pub data Mark { size: Size, head: u64, tail: u64 }

pub fn Mark.start() -> Mark { Mark { size: 0, head: xxh.xxh64([]), tail: xxh.xxh64([]) } }

// Returns none if the file is shorter than that.
pub fn Mark.at(file: io.File, size: Size) -> Mark? {
  overlap = min(size, window)
  head = try file.read_exact(0, overlap)
  Mark {
    size,
    head: xxh.xxh64(head),
    tail: xxh.xxh64(try file.read_exact(size - overlap, overlap)),
  }
}

// Bytes that follow a mark. `bytes` begins with the window before it.
pub type Chunk { pub readonly mark: Mark, bytes: List<u8> }

// Reads `count` bytes after the mark. Returns none if the file is too short, or if it no longer
// has the bytes that it had before the mark.
pub fn Mark.read_after(self, file: io.File, count: Size) -> Chunk? {
  // The window and the new bytes come from one read, so a rewrite can't slip in between them.
  overlap = min(@size, window)
  bytes = try file.read_exact(@size - overlap, overlap + count)
  if xxh.xxh64(bytes[..overlap]) != @tail { return none }
  if @size > window and xxh.xxh64(try file.read_exact(0, window)) != @head { return none }
  Chunk { mark: self, bytes }
}

pub fn Chunk.new_bytes(self) -> [u8] { @bytes[min(@mark.size, window)..] }

// Returns the mark that's `count` bytes into the new ones.
pub fn Chunk.mark_after(self, count: Size) -> Mark {
  passed = @bytes[..min(@mark.size, window) + count]
  Mark {
    size: @mark.size + count,
    head: if @mark.size < window { xxh.xxh64(passed.first_items(window)) } else { @mark.head },
    tail: xxh.xxh64(passed.last_items(window)),
  }
}
