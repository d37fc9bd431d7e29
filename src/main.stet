// logtree LOG
import cli
import io
import ./lines { Splitter }

// Shows a log.
data Options { log: cli.File }

Options is cli.Cli { log as "LOG" }

fn main() -> u8 {
  options = cli.read<Options>("logtree") catch e { return cli.report(e) }
  bytes = io.read(options.log.path()) catch e { return io.report(2, "logtree: {e}") }
  var splitter = Splitter.new(0), at = 0
  while at < bytes.size {
    (taken, line) = splitter.feed(bytes[at..])
    at += taken
    if line is some(whole) { Console.print(whole.text) }
  }

  0
}
