// logtree LOG
import cli
import io
import ./allowed { Allowed }
import ./lines { Splitter }

// Shows a log.
data Options {
  log: cli.File,
  allow: List<cli.File>,  // read only in this folder, and not in LOG's (may be repeated)
}

Options is cli.Cli { log as "LOG", allow as "-a --allow FOLDER" }

fn read_log(options: Options) -> List<u8> {
  here = io.real_path(".")
  top = allowed.from_folder(here, options.log.text())
  var folders = options.allow.map(folder => allowed.from_folder(here, folder.text()))
  if folders.is_empty() { folders.push(allowed.folder_of(top)) }
  Allowed.new(folders).open(allowed.resolve(top).real).read_all()
}

fn main() -> u8 {
  options = cli.read<Options>("logtree") catch e { return cli.report(e) }
  bytes = read_log(options) catch e {
    return match e {
      io.Error(cause) => io.report(2, "logtree: {cause}")
      allowed.Outside(_) => io.report(2, "logtree: the log is outside the allowed folders")
    }
  }

  var splitter = Splitter.new(0), at = 0
  while at < bytes.size {
    (taken, line) = splitter.feed(bytes[at..])
    at += taken
    if line is some(whole) { Console.print(whole.text) }
  }

  0
}
