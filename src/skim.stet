// A first pass over a log, for where its attempts start and which logs each of them names.
import io
import ./conventions { Announcement, Conventions, Verdict }
import ./ledger { FileId }
import ./lines { Line }
import ./scanning { Position, Scanner }
import ./seams { Beginning }

// All that one part says of one path.
pub data PathMentions { first: Frozen<Announcement>, only_refers: Bool, is_retried: Bool = false }

// The lines up to and including an end line, or those after the last one.
pub data Part {
  start: Position,
  verdict: Verdict? = none,
  // False if these lines may just follow the last attempt's end, as a wrapper's do.
  is_surely_an_attempt: Bool,
  mentions: Map<Text, PathMentions> = Map(),  // by the path as it's written
}

pub data Skim {
  file: FileId,
  look: io.Stat,
  parts: List<Part> = [],
  beginning: Beginning? = none,  // of the first part, even if the skim starts further down
  last_line: Int = 0,  // its number, even if it's blank, unless its names may be older than its end
}

// `earlier` has any lines from before `start` that still matter, in their order. They count as part
// of the attempt that goes on there.
pub data Remainder { start: Position = Position {}, earlier: List<Line> = [] }

pub fn Skim.of(file: io.File, rest: Remainder, rules: Conventions) -> Skim {
  var skim = Skim { file: FileId.of(file), look: file.stat() }
  var scanner = Scanner.new(rest.start), part_start = rest.start
  if rest.earlier.first() is some(line) { part_start.lines = line.number - 1 }
  for line in rest.earlier { _ = skim.add(line, part_start, rules) }

  scanner.read_to(file, skim.look.size, (line, after) => {
    if skim.add(line, part_start, rules) { part_start = after }
  })

  if scanner.unfinished() is some(line) { _ = skim.add(line, part_start, rules) }

  skim
}

// Returns where the last attempt starts.
pub fn Skim.last_start(self) -> Size {
  @parts.last_where(part => part.is_surely_an_attempt)?.start.bytes else 0
}

// Returns true for an end line.
//
// Nothing says how many attempts the log has had, so only an end line divides it, and the signs in
// seams.stet just say which parts are attempts. An end line is judged by its verdict alone.
fn Skim.add(edit self, line: Line, part_start: Position, rules: Conventions) -> Bool {
  @last_line = if rules.may_have_waited(line.text) { 0 } else { line.number }
  if line.text.is_empty() { return false }

  if @parts.last()?.start != part_start {
    @parts.push(Part { start: part_start, is_surely_an_attempt: @parts.is_empty() })
  }

  if @parts.size == 1 and @beginning is none { @beginning = Beginning.at(line) }

  last_end = @parts.get(@parts.size - 2)?.verdict
  edit part = @parts[@parts.size - 1]
  part.add_mentions(line, rules)

  part.verdict = rules.verdict(line)
  part.is_surely_an_attempt = part.is_surely_an_attempt
    or seams.is_more_than_an_epilogue(line, part.verdict, last_end)
    or (part.verdict is none and @beginning?.is_repeated_by(line) == true)

  part.verdict is not none
}

fn Part.add_mentions(edit self, line: Line, rules: Conventions) {
  found = rules.mentions(line.text)
  if found.is_empty() { return }

  announcement = Announcement.of(line)
  for each in found {
    if edit @mentions.get(each.path) is some(known) {
      known.only_refers = known.only_refers and each.only_refers
      known.is_retried = known.is_retried or announcement.is_retry_of(known.first)
    } else {
      @mentions[each.path] = PathMentions { first: announcement, only_refers: each.only_refers }
    }
  }
}
