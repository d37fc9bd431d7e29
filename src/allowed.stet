// The folders that may be read, and the only code that opens anything.
//
// A path is first resolved by looking at its names and links, which opens nothing. If it leads
// into an allowed folder, the result is opened in a way that follows no link. So a link that's
// swapped in between makes the open fail, and can't redirect it.
import file_details
import io
import system
import unix { Watcher }

// Linux gives up on a path after this many links.
const max_links = 40

// Where a path leads. `real` is absolute, and has no links, `.` or `..`.
pub data Target { real: Text, found: Found }

pub type Found =
  | file
  | something_else                 // such as a folder or a pipe
  | nothing(nearest_folder: Text)  // the last folder on the way that exists

pub data Outside {}

// Each of `folders` is a real path with a slash at its end. They're resolved just once, so a run
// can't widen them by putting a link in the place of one.
pub type Allowed { root: io.Folder, pub readonly folders: List<Text> }

// Takes absolute paths, which needn't exist yet.
pub fn Allowed.new(folders: [Text]) -> Allowed {
  claim never uses files except [
    io.Folder.open_to_read,
    file_details.metadata,
    file_details.link_target,
  ]

  Allowed {
    root: io.Folder.open_to_read("/"),
    folders: folders.map(folder => "{resolve(folder).real.trim_suffix("/")}/"),
  }
}

pub fn Allowed.covers(self, real: Str) -> Bool {
  claim result == any folder in @folders { real.starts_with(folder) }

  @folders.any(folder => real.starts_with(folder))
}

pub fn Allowed.open(self, real: Str) -> io.File {
  claim before io.Folder.open(_, path) { @covers(real) and real.strip_prefix("/") == path }
  claim never uses files except [io.Folder.open]

  @root.open(@below_root(real))
}

// Takes a real path with a slash at its end.
pub fn Allowed.list(self, folder: Str) -> List<io.Entry> {
  claim before io.Folder.list(_, path) {
    @covers(folder) and folder.strip_prefix("/")?.trim_suffix("/") == path
  }

  claim never uses files except [io.Folder.list]

  @root.list(@below_root(folder).trim_suffix("/"))
}

// Asks to hear of changes in a folder, if it's an allowed one, and returns the watch's id.
pub fn Allowed.watch(self, watcher: Watcher, folder: Str) -> Int? {
  claim before Watch.add(_, _) { @covers("{folder}/") }
  claim never uses files except [Watch.add]

  if @covers("{folder}/") and Watch.add(watcher, as_path(folder)) is :ok(id) { id } else { none }
}

// Whether some process has the file open for writing, if the system can tell.
pub fn Allowed.has_writer(self, real: Str) -> Bool? {
  claim before io.Folder.is_open_for_writing(_, path) {
    @covers(real) and real.strip_prefix("/") == path
  }

  claim never uses files except [io.Folder.is_open_for_writing]

  @root.is_open_for_writing(@below_root(real)) catch _ { none }
}

fn Allowed.below_root(self, real: Str) -> Str {
  if not @covers(real) { fail Outside {} }
  real.strip_prefix("/") else fail Outside {}
}

// Follows an absolute path as the kernel would, and goes on by its spelling once a name is missing.
pub fn resolve(path: Str) -> Target {
  var real = "", found = Found.something_else, links = 0
  var ahead = names_in_reverse(path)
  while ahead.pop() is some(name) {
    if found is :file { found = :nothing(folder_of(real)) }
    if name == "." { continue }
    if name == ".." {
      real.truncate(real.bytes.find_last('/') else 0)
      continue
    }

    next = "{real}/{name}"
    if found is not :nothing(_) {
      match file_details.metadata(as_path(next), false)?.kind {
        none => found = :nothing(folder_of(next))
        some(:file) => found = :file
        some(:link) => {
          links += 1
          if links > max_links { fail io.error(as_path(path), :invalid) }
          target = system.decode_file_name(file_details.link_target(as_path(next)))
          if target.starts_with("/") { real.clear() }
          ahead.append(names_in_reverse(target))
          continue
        }
        else => {}
      }
    }

    real = next
  }

  Target { real: if real.is_empty() { "/" } else { real }, found }
}

fn names_in_reverse(path: Str) -> List<Text> {
  path.split('/').filter(name => not name.is_empty()).map(name => copy name).reversed()
}

// Only for looking at a name or watching it. Whatever is opened goes through `Allowed`.
fn as_path(path: Str) -> Path { system.any_path(path) }

pub fn folder_of(path: Str) -> Str {
  (folder, _) = path.cut_last('/')
  if folder.is_empty() { "/" } else { folder }
}

// Returns `path` as an absolute path, taking it from `folder` if it's relative. Any `..` stays,
// since its meaning depends on links.
pub fn from_folder(folder: Str, path: Str) -> Text {
  whole = if path.starts_with("/") { copy path } else { "{folder}/{path}" }
  "/{whole.split('/').filter(name => name != "" and name != ".").join("/")}"
}

// Describes what an absolute path leads to, without opening it. Returns none if it's missing.
pub fn look(path: Str) -> io.Stat? {
  found = try file_details.metadata(as_path(path), true)
  io.Stat {
    kind: found.kind,
    size: found.size,
    modified: found.modified,
    device: found.device,
    inode: found.inode,
  }
}
