// The logs that one log has announced, by the names that its reports may use for them.
import io
import system { FileTime }
import ./allowed
import ./conventions { Announcement, Conventions, Mention }
import ./dating { long_ago }
import ./exits { Exit, Status }
import ./lines { Line }

pub data Report {
  path: Text,
  status: Status,
  words: Frozen<Announcement>,
  is_repeat: Bool,                  // the log has been reported before, and not announced since
  is_echo: Bool,                    // it only says again what an attempt's first report said
  written_by: FileTime = long_ago,  // it had been written by then, once the follower has heard it
}

// An attempt's first report, and how its log looked then.
pub data Original { words: Frozen<Announcement>, status: Status, look: io.Stat? }

// A script reports each attempt in the same words, so other words are a trace's or a summary's. If
// only one of the two speaks of a retry, that's news or has come between them.
fn Original.is_echoed_by(self, words: Announcement, status: Status) -> Bool {
  status == @status
    and not words.repeats(@words)
    and words.speaks_of_retry == @words.speaks_of_retry
}

type Entry {
  first: Frozen<Announcement>,
  latest: Frozen<Announcement>,
  names: Set<Text> = Set(),
  status: Status? = none,  // none while it awaits a report
  was_reported: Bool = false,
  is_promised: Bool = false,  // `latest` only spoke of a retry, which may yet be announced as usual
  original: Original? = none,  // until another line announces the log, or it's seen to change
}

// The paths that one name fits.
type Fits { all: Set<Text> = Set(), awaited: Set<Text> = Set() }

// Both are keyed as a step's leads are, by absolute paths.
pub type Roster { entries: Map<Text, Entry> = Map(), names: Map<Text, Fits> = Map() }

pub fn Roster.new() -> Roster { Roster {} }

// Returns none unless the exit names exactly one log. Those that await a report come first.
pub fn Roster.report_of(self, exit: Exit, line: Line) -> Report? {
  fits = try @names.get(exit.step)
  paths = if fits.awaited.is_empty() { fits.all } else { fits.awaited }
  if paths.size != 1 { return none }

  (path, words) = (copy paths.keys()[0], Announcement.of(line))
  is_echo = @original(path)?.is_echoed_by(words, exit.status) == true
  Report { path, status: exit.status, words, is_repeat: @status(path) is not none, is_echo }
}

pub fn Roster.report_in(self, line: Line, rules: Conventions) -> Report? {
  @report_of(try rules.exit_in(line.text), line)
}

// Returns the report that a further one may be an echo of.
pub fn Roster.original(self, path: Str) -> read Original? { (try @entries.get(path)).original }

// The log has changed since the report on this line.
pub fn Roster.note_change(edit self, path: Str, line: Int) {
  if @original(path)?.words.line.number == line { @entries[path].original = none }
}

// Returns the log's last status, unless it has been announced since.
pub fn Roster.status(self, path: Str) -> Status? { try @entries.get(path)?.status }

pub fn Roster.has(self, path: Str) -> Bool { @entries.has(path) }

pub fn Roster.announcement(self, path: Str) -> Frozen<Announcement> { @entries[path].latest }

pub fn Roster.was_reported(self, path: Str) -> Bool { @entries.get(path)?.was_reported == true }

pub fn Roster.note_report(edit self, report: Report, look: io.Stat? = none) {
  if report.is_echo { return }

  edit entry = @entries[report.path]
  entry.original = Original { words: report.words, status: report.status, look }
  (entry.status, entry.was_reported, entry.is_promised) = (report.status, true, false)
  for name in entry.names { @names[name].awaited.swap_remove(report.path) }
}

// Returns true if the mention announces an attempt that may be reported. In a run that has no
// reports, the roster stays empty.
pub fn Roster.note_mention(
  edit self,
  path: Str,
  mention: Mention,
  announcement: Frozen<Announcement>,
  rules: Conventions,
) -> Bool {
  if not rules.has_reports() { return false }

  is_new = not @entries.has(path)
  if is_new and mention.only_refers { return false }

  edit entry = @entries.get_or_insert(path, Entry { first: announcement, latest: announcement })
  is_attempt = is_new or entry.note(announcement)
  if not mention.only_refers { entry.names.extend(names_of(mention.path, rules)) }

  for name in entry.names {
    edit fits = @names.get_or_insert(name, Fits {})
    fits.all.add(path)
    if entry.status is none { fits.awaited.add(path) }
  }

  is_attempt
}

// Returns true for a retry. Once a log has been reported, a report may have announced that already.
fn Entry.note(edit self, announcement: Frozen<Announcement>) -> Bool {
  if announcement.continues(@first) { @first = announcement }
  if @status is none and announcement.continues(@latest) { @latest = announcement }
  if @status is none and announcement.line == @latest.line { return false }

  is_usual = @was_reported and announcement.repeats(@first)
  if not (is_usual or announcement.is_retry_of(@latest)) { return false }

  if @original?.words.line != announcement.line { @original = none }

  was_promised = @is_promised and not announcement.repeats(@latest)
  @is_promised = @was_reported and not (is_usual or was_promised)
  (@latest, @status) = (announcement, none)
  not was_promised
}

fn names_of(written: Str, rules: Conventions) -> List<Text> {
  [written, written.cut_last('/').1 else written].flat_map(
    name => [copy name] + rules.suffixes.filter_map(suffix => copy name.strip_suffix(suffix))
  )
}

// Returns the mentions of a line, given the report that it is, if any. Relative ones start at
// `folder`. A report doesn't mention its own step unless it's the first to speak of a retry, and
// that has to wait until the line is finished, as the report does.
pub fn mentions_in(
  line: Line,
  report: Report?,
  folder: Str,
  rules: Conventions,
  is_unfinished: Bool = false,
) -> List<Mention> {
  some(own) = report else return rules.mentions(line.text)
  var found = rules.mentions_beside_exit(line.text)
  found.retain(each => allowed.from_folder(folder, each.path) != own.path)
  if own.words.speaks_of_retry and not (own.is_echo or is_unfinished) {
    found.insert(0, Mention { path: own.path, only_refers: false })
  }

  found
}

pub fn Roster.early_mentions(self, line: Line, folder: Str, rules: Conventions) -> List<Mention> {
  mentions_in(line, @report_in(line, rules), folder, rules, is_unfinished: true)
}
