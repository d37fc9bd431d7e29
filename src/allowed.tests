import system { FakeDisk }

fn disk() -> FakeDisk {
  var fake = FakeDisk.new()
  for path in ["/run/a.log", "/run/sub/b.log", "/run2/c.log", "/secret/key.log"] {
    fake.files[path] = path.bytes
  }

  fake
}

with Fs, Disk, FileInfo, FileControl = disk()

fn link(at: Str, target: Str) { file_details.make_symlink(as_path(target), as_path(at)) }

fn read(allowed: Allowed, path: Str) -> List<u8> { allowed.open(resolve(path).real).read_all() }

test "a path is resolved as the kernel would" {
  link("/run/short", "sub")
  link("/run/sub/up", "/run/short/..")
  expect resolve("//run/./short/up/a.log") == Target { real: "/run/a.log", found: :file }
  expect resolve("/..") == Target { real: "/", found: :something_else }
}

test "a missing path has a target too" {
  link("/run/next", "later/deeper")
  expect resolve("/run/next/x.log")
    == Target { real: "/run/later/deeper/x.log", found: :nothing("/run") }
  expect resolve("/run/later/../a.log") == Target { real: "/run/a.log", found: :nothing("/run") }
  expect resolve("/run/a.log/../a.log").found == :nothing("/run")
}

test "links that form a loop are an error" {
  link("/run/loop.log", "loop.log")
  expect resolve("/run/loop.log") fails io.Error { reason: :invalid, .. }
}

test "nothing outside is opened, however it's spelled" {
  link("/run/file.log", "../secret/key.log")
  link("/run/folder", "/secret")
  path = each(
    "/run2/c.log",
    "/run/../secret/key.log",
    "/run/file.log",
    "/run/folder/key.log",
    "/run/folder/../run2/c.log",
  )
  expect read(Allowed.new(["/run"]), path) fails Outside {}
}

test "a link may lead from one allowed folder to another" {
  link("/run/other", "/run2")
  expect read(Allowed.new(["/run", "/run2/"]), "/run/other/c.log") == "/run2/c.log".bytes
}

test "a link that's swapped in after the path was resolved isn't followed" {
  allowed = Allowed.new(["/run"])
  target = resolve("/run/sub/key.log")
  io.remove_tree("/run/sub")
  link("/run/sub", "/secret")
  expect allowed.open(target.real) fails io.Error { reason: :link, .. }
}

test "an allowed folder that turns into a link allows nothing more" {
  allowed = Allowed.new(["/later"])
  link("/later", "/secret")
  expect read(allowed, "/later/key.log") fails Outside {}
}

type Name = run | sub | secret | up | out | back

test "no mix of links and dots reaches the secret" (names: List<Name>) {
  link("/run/out", "../secret")
  link("/run/sub/out", "/")
  link("/secret/back", "/run/sub")
  folder = names.first_items(6).map(name => if name is :up { ".." } else { name.name }).join("/")
  expect read(Allowed.new(["/run"]), "/run/{folder}/key.log") fails _
}
