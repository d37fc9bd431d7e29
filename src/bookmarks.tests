import system { FakeDisk }
import tasks

with Fs, Disk, FileInfo, FileControl = FakeDisk.new()

fn rewrite(text: Str) {
  file = io.open_to_write("a.log")
  file.resize(0)
  file.add(text)
}

fn bookmark_after(text: Str) -> Bookmark {
  rewrite(text)
  file = io.open("a.log")
  chunk = Mark.start().read_after(file, text.size) else panic("it was just written")
  bookmark = Bookmark {
    mark: chunk.mark_after(text.size),
    past: :shown(1),
    modified: file.stat().modified,
  }

  _ = tasks.sleep(1m)
  bookmark
}

fn Bookmark.look(edit self, has_writer: Bool? = false) -> Change {
  @change(io.open("a.log"), () => has_writer)
}

test "a file that was left alone is the same, and one that was added to has grown" {
  var bookmark = bookmark_after("FAILED\n")
  expect bookmark.look() == :same
  file_details.append("a.log", "more\n", 0o644)
  expect bookmark.look() == :grown
}

test "a file that was written again is rewritten, even with the same bytes" {
  var bookmark = bookmark_after("FAILED\n")
  rewrite(each("", "PASSED\n", "FAILED\n", "starting\nFAILED\n"))
  expect bookmark.look() == :rewritten
}

test "a file that was only touched is the same, however often it's asked" {
  var bookmark = bookmark_after("FAILED\n")
  now = FileTime.of(Clock.now())
  file_details.set_times("a.log", now, now)
  expect bookmark.look() == :same
  file_details.set_times("a.log", now, FileTime.of(Clock.now() + 1s))
  expect bookmark.look() == :same
}

test "a new time with the old size is unclear while a write may be under way" {
  var bookmark = bookmark_after("FAILED\n")
  rewrite("FAILED\n")
  has_writer: Bool? = if each(true, false) { true } else { none }
  expect bookmark.look(has_writer) == :unclear
  _ = tasks.sleep(longest_write)
  expect bookmark.look(has_writer) == :rewritten
}

type Handling = touching | reading | appending | looking

test "a file is never rewritten by anything that leaves its bytes alone" (steps: List<Handling>) {
  var bookmark = bookmark_after("FAILED\n")
  for step in steps + [Handling.looking] {
    (now, modified) = (FileTime.of(Clock.now()), io.open("a.log").stat().modified)
    match step {
      :touching => file_details.set_times("a.log", now, now)
      :reading => file_details.set_times("a.log", modified, now)
      :appending => file_details.append("a.log", "more\n", 0o644)
      :looking => expect bookmark.look() is :same | :grown
    }

    _ = tasks.sleep(1s)
  }
}

test "a file is intact if it was only added to" {
  bookmark = bookmark_after("a\nb\n")
  expect bookmark.is_intact(io.open("a.log"))
  file_details.append("a.log", "c\n", 0o644)
  expect bookmark.is_intact(io.open("a.log"))
  rewrite(each("", "a\nb\n", "new\na\nb\n"))
  expect not bookmark.is_intact(io.open("a.log"))
}
