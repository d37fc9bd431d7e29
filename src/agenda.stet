// The attempts that a run's logs announce and report, as far as they've been written. It reads
// ahead of the follower, and forgets each attempt once the follower has passed it.
//
// Logs are known here by their real paths. If one can't be read, that only hides its attempts.
import io
import system { FileTime }
import ./allowed { Allowed }
import ./conventions { Announcement, Conventions, Mention }
import ./dating { long_ago }
import ./dividing { Census, Period, Rivals }
import ./ledger { FileId, Ledger }
import ./lines { Line }
import ./marks { Mark }
import ./roster { Report, Roster }
import ./scanning { Position, Scanner }

// One attempt, as its parent's log tells of it. A further report that has no announcement is a turn
// too, and then both lines are that report's.
type Turn {
  line: Int,
  offset: Size,  // in the parent's log, where that line starts
  report_line: Int? = none,
  period: Period,
  is_reached: Bool = false,
  may_be_circular: Bool = false,  // then it only counts once it's reported
}

fn Turn.of(line: Line, offset: Size, since: FileTime) -> Turn {
  Turn { line: line.number, offset, period: Period { since, reported_by: none } }
}

fn Turn.is_announced(self) -> Bool { @report_line != @line }

// One log, as far as it has been read ahead.
type Preview {
  parent: Text?,
  folder: Text,  // where its relative mentions start
  depth: Int,
  start: Size,  // where the follower will go on
  scanner: Scanner,
  mark: Mark = Mark.start(),
  look: io.Stat? = none,
  roster: Roster = Roster.new(),
  reals: Map<Text, Text> = Map(),  // of the paths that it announces
  is_over: Bool = false,           // it's the top log and has had its end line, or a read failed
}

pub type Agenda {
  base: Text?,
  previews: Map<Text, Preview> = Map(),
  turns: Map<Text, Map<Text, Deque<Turn>>> = Map(),  // by the log, and then by its parent
  censuses: Map<Text, Census> = Map(),  // of each log's turns to come, until one is added
  unvisited: Map<Text, Text> = Map(),  // announced logs to read, and their parents
  awaited: Map<Text, Text> = Map(),  // by the follower at the last revisit, and their parents
}

pub fn Agenda.new(base: Text?) -> Agenda { Agenda { base } }

// Says where the follower starts in a log. What has been read ahead stands if that was expected.
pub fn Agenda.expect_start(edit self, real: Str, parent: Text?, file: io.File, start: Position) {
  if @previews.get(real)?.start == start.bytes and @is_intact(real, file) { return }

  @forget(real)
  depth = if parent is some(above) { (@previews.get(above)?.depth else 0) + 1 } else { 0 }
  folder = copy @base else allowed.folder_of(real)
  @previews[real] = Preview {
    parent,
    folder,
    depth,
    start: start.bytes,
    scanner: Scanner.new(start),
  }
}

// Whether the file still holds all that has been read ahead of it.
fn Agenda.is_intact(self, real: Str, file: io.File) -> Bool {
  @previews.get(real) is some(preview)
    and (preview.mark.read_after(file, 0) catch _ { none }) is not none
}

// Says where the follower has stopped in a log.
pub fn Agenda.put_down(edit self, real: Str, end: Size) {
  // If a later attempt has written over it, that couldn't be read ahead while it was in use.
  if @turns.get(real) is some(parents) and parents.size > 0 {
    @unvisited[real] = parents.key_at(parents.size - 1)
  }

  edit preview = @previews.get(real) else return
  preview.start = end
  if preview.mark.size <= end { @forget(real) }
}

fn Agenda.forget(edit self, real: Str) {
  preview = @previews.swap_remove(real) else return
  for _, log in preview.reals { @drop_turns(log, real, _ => true) }
}

pub fn Agenda.is_reading(self, real: Str) -> Bool { @previews.has(real) }

pub fn Agenda.has_read(self, real: Str, line: Int) -> Bool {
  @previews.get(real) is some(preview) and preview.scanner.position().lines >= line
}

// Takes in what has been added to the log.
pub fn Agenda.read_on(edit self, real: Str, file: io.File, rules: Conventions) {
  look = file.stat()
  edit preview = @previews.get(real) else return

  // A log that may have been written over keeps its old look, so that the next visit starts it
  // again. Unless it has grown, it isn't read, which would hide a retry that wrote the very same
  // bytes.
  if preview.is_over or look.size <= preview.scanner.position().bytes {
    if preview.look is none { preview.look = look }
    return
  }

  if preview.mark.read_after(file, 0) is none { return }

  // What's new is no older than the last look, and the last line has the log's own time.
  last_write = replace(edit preview.look, look)?.modified else long_ago
  since = max(last_write, FileId.of(file).birth(look.modified) else long_ago)
  ended = Period { since, reported_by: look.modified }
  preview.mark = Mark.at(file, look.size) else return
  var scanner = copy preview.scanner, offset = scanner.position().bytes
  scanner.read_to(file, look.size, (line, after) => {
    is_dated = after.bytes == look.size and not rules.may_have_waited(line.text)
    @add(
      real,
      line,
      Turn.of(line, offset, if is_dated { look.modified } else { since }),
      ended,
      rules,
    )
    offset = after.bytes
  }) catch _ {
    @previews[real].is_over = true
  }

  if not @previews[real].is_over and scanner.settled() is some(line) {
    mentions = @previews[real].roster.early_mentions(line, @previews[real].folder, rules)
    has_waited = scanner.unfinished() is some(whole) and rules.may_have_waited(whole.text)
    turn = Turn.of(line, offset, if has_waited { since } else { look.modified })
    @add_mentions(real, mentions, Announcement.of(line, is_unfinished: true), turn, rules)
  }

  @previews[real].scanner = scanner
}

// `turn` is for anything that the line announces, and `ended` for anything that it reports.
fn Agenda.add(edit self, real: Str, line: Line, turn: Turn, ended: Period, rules: Conventions) {
  edit preview = @previews[real]
  if preview.is_over { return }
  preview.is_over = preview.parent is none and rules.verdict(line) is not none

  report = preview.roster.report_in(line, rules)
  mentions = roster.mentions_in(line, report, preview.folder, rules)
  if report is some(found) { @add_report(real, found, Turn { ..turn, period: ended }) }
  if not mentions.is_empty() {
    @add_mentions(real, mentions, Announcement.of(line), turn, rules)
  }
}

// The report ends its log's last turn, or else it's a turn of its own.
fn Agenda.add_report(edit self, real: Str, report: Report, own: Turn) {
  if report.is_echo { return }

  edit preview = @previews[real]
  preview.roster.note_report(report)
  log = copy preview.reals.get(report.path) else return
  edit queue = @turns.get_or_insert(log, Map()).get_or_insert(real, Deque())
  if report.is_repeat or queue.is_empty() { queue.push_back(own) }
  edit last = queue[queue.size - 1]
  (last.report_line, last.period.reported_by) = (own.line, own.period.reported_by)
  @note_news(log, real)
}

fn Agenda.add_mentions(
  edit self,
  real: Str,
  mentions: [Mention],
  announcement: Frozen<Announcement>,
  turn: Turn,
  rules: Conventions,
) {
  for mention in mentions {
    path = allowed.from_folder(@previews[real].folder, mention.path)
    if not @previews[real].roster.note_mention(path, mention, announcement, rules) { continue }

    log = copy @previews[real].reals.get(path)
      else (allowed.resolve(path).real catch _ { continue })
    if log == real { continue }

    own = Turn { ..turn, may_be_circular: @is_above(log, real) }
    @previews[real].reals[path] = log
    @turns.get_or_insert(log, Map()).get_or_insert(real, Deque()).push_back(own)
    @note_news(log, real)
  }
}

fn Agenda.note_news(edit self, log: Str, parent: Str) {
  @unvisited[log] = parent
  _ = @censuses.swap_remove(log)
}

fn Agenda.is_above(self, log: Str, real: Str) -> Bool {
  var at = real
  for _ in (@previews.get(log)?.depth else return false)..@previews[real].depth {
    at = (@previews.get(at) else return false).parent else return false
  }

  at == log
}

// Has the next visit look at every log that's announced ahead, and those that the follower has yet
// to begin on, which come with their parents. Forgets any other, unless it's being read.
pub fn Agenda.revisit(edit self, being_read: Set<Text>, take awaited: Map<Text, Text>) {
  @awaited = awaited
  for real in @previews.keys() {
    if not (being_read.has(real) or @is_expected(real)) { @forget(real) }
  }

  for log, parent in @awaited { @unvisited[log] = parent }
  for log, parents in @turns {
    for parent, queue in parents {
      if queue.last()?.is_reached == false { @unvisited[log] = parent }
    }
  }
}

// A log's turn is forgotten once its parent has ended, though it may still be awaited.
fn Agenda.is_expected(self, log: Str) -> Bool { @turns.has(log) or @awaited.has(log) }

// Reads the logs that are announced ahead, but nothing that's from before `floor`.
pub fn Agenda.visit(
  edit self,
  allowed_folders: Allowed,
  edit files: Ledger,
  floor: FileTime,
  output: io.Stat?,
  rules: Conventions,
) {
  while not @unvisited.is_empty() {
    log = copy @unvisited.key_at(@unvisited.size - 1)
    parent = @unvisited.swap_remove(log)
    if not @is_expected(log) { continue }

    look = (allowed.look(log) catch _ { none }) else continue
    if look.kind is not :file or look.modified < floor or @previews.get(log)?.look == look {
      continue
    }

    if output is some(own) and own.is_same_file(look) { continue }

    file = allowed_folders.open(log) catch _ { continue }

    // A retry's log is in use while the last attempt's branch is still being read. The top log has
    // no retries, and may have other rules.
    if files.readers.has(FileId.of(file) catch _ { continue }) {
      if @previews.get(log)?.depth == 0 { continue }
    } else {
      start = (start_of_news(log, file, allowed_folders, edit files, floor) catch _ { none })
        else continue
      @expect_start(log, parent, file, start)
    }

    @read_on(log, file, rules) catch _ {}
  }
}

// Returns where the follower would start in the file, or none if it's unsettled.
fn start_of_news(
  real: Str,
  file: io.File,
  allowed_folders: Allowed,
  edit files: Ledger,
  floor: FileTime,
) -> Position? {
  id = FileId.of(file)
  files.note_write(id, file)
  var bookmark = copy files.bookmarks.get(id) else return Position {}
  if bookmark.past is :unread(written) and written >= floor { return Position {} }

  match bookmark.change(file, () => allowed_folders.has_writer(real), copy files.writes.get(id)) {
    :rewritten => {
      files.note_rewrite(id)
      Position {}
    }
    :grown => Position { bytes: bookmark.mark.size, lines: bookmark.lines(file) }
    :same | :unclear => none
  }
}

// The follower has come to this line of `parent`, which announces an attempt at the path.
pub fn Agenda.reach(edit self, parent: Str, path: Str, line: Int) {
  log = copy @log_at(parent, path) else return
  @drop_turns(log, parent, turn => turn.is_over_at(line))
  edit queue = (@turns.get(log) else return).get(parent) else return
  if queue[0].line != line { return }

  uncount(edit @censuses, log, queue[0])
  queue[0].is_reached = true
}

fn uncount(edit censuses: Map<Text, Census>, log: Str, turn: Turn) {
  if turn.is_to_come() and edit censuses.get(log) is some(census) { census.add(turn.period, -1) }
}

// The follower is done with this line of `parent`, which reports the path.
pub fn Agenda.pass(edit self, parent: Str, path: Str, line: Int) {
  log = copy @log_at(parent, path) else return
  @drop_turns(log, parent, turn => turn.is_over_at(line))
}

// The same for an echo, which may have been taken for a further report here.
pub fn Agenda.pass_echo(edit self, parent: Str, path: Str, line: Int) {
  log = copy @log_at(parent, path) else return
  @drop_turns(log, parent, turn => turn.report_line == line)
}

// The follower has seen the path change since the report on this line of `parent`.
pub fn Agenda.note_change(edit self, parent: Str, path: Str, line: Int) {
  if edit @previews.get(parent) is some(preview) { preview.roster.note_change(path, line) }
}

// Whether any attempt at the path is under way or still to come.
pub fn Agenda.has_turns(self, parent: Str, path: Str) -> Bool {
  @log_at(parent, path) is some(log) and @turns.has(log)
}

fn Turn.is_over_at(self, line: Int) -> Bool { @line < line or @report_line == line }

pub fn Agenda.log_at(self, parent: Str, path: Str) -> read Text? {
  (try @previews.get(parent)).reals.get(path)
}

// Returns the logs that this one announces, directly or further down, as far as they've been read.
// Each has the time of a log that announces it.
pub fn Agenda.logs_below(self, real: Str) -> Map<Text, FileTime> {
  var found = Map<Text, FileTime>(), stack: List<Text> = [real]
  while stack.pop() is some(next) {
    preview = @previews.get(next) else continue
    look = preview.look else continue
    for _, log in preview.reals {
      if log == real or found.has(log) { continue }

      found[log] = look.modified
      stack.push(log)
    }
  }

  found
}

pub fn Agenda.is_shared(self, log: Str) -> Bool {
  @turns.get(log) is some(parents) and parents.size > 1
}

// Returns each log whose next attempt is reported in this one or further down, and a time by which
// it was. One that's under way comes before any other.
pub fn Agenda.reports_below(self, real: Str) -> List<(Text, FileTime)> {
  var found = List<(Text, FileTime)>()
  for parent in [copy real] + @logs_below(real).keys() {
    for _, log in (@previews.get(parent) else continue).reals {
      turn = ((@turns.get(log) else continue).get(parent) else continue)[0]
      time = turn.period.reported_by else continue
      found.push((log, if turn.is_reached { long_ago } else { time }))
    }
  }

  found
}

// Drops turns from the front, for as long as they pass the test.
fn Agenda.drop_turns(edit self, log: Str, parent: Str, test: fn(Turn) -> Bool) {
  edit parents = @turns.get(log) else return
  edit queue = parents.get(parent) else return
  while queue.first() is some(turn) and test(turn) {
    uncount(edit @censuses, log, turn)
    _ = queue.pop_front()
  }

  if queue.is_empty() { _ = parents.swap_remove(parent) }
  if parents.is_empty() { _ = (@turns.swap_remove(log), @censuses.swap_remove(log)) }
}

// Returns what's known of the attempt that the follower is at, among those that `parent` has at the
// path.
pub fn Agenda.current(self, parent: Str, path: Str) -> Period? {
  turn = try (try (try @turns.get(try @log_at(parent, path))).get(parent)).first()
  if turn.is_current() { turn.period } else { none }
}

fn Turn.is_current(self) -> Bool { @is_reached or not @is_announced() }

// Counts the log's attempts that are still to come. The step that asks is in the log `parent`, and
// ends at `parent_end` if another attempt was added after it.
pub fn Agenda.add_rivals(edit self, log: Str, parent: Str, parent_end: Size?, edit rivals: Rivals) {
  parents = @turns.get(log) else return
  if @censuses.get(log)?.written != rivals.written {
    var census = Census.new(rivals.written)
    for _, queue in parents {
      for turn in queue {
        if turn.is_to_come() { census.add(turn.period, 1) }
      }
    }

    @censuses[log] = census
  }

  var others = copy @censuses[log]
  if parents.get(parent) is some(queue) {
    // One step may have tried thousands of times, too.
    if parents.size == 1 and parent_end is none {
      if queue[0].is_to_come() and queue[0].is_current() { others.add(queue[0].period, -1) }
      return rivals.add_all(others, :same_step)
    }

    for index, turn in queue {
      if not turn.is_to_come() { continue }

      others.add(turn.period, -1)
      if index == 0 and turn.is_current() { continue }

      is_in_a_retry = parent_end is some(end) and turn.offset >= end
      rivals.add(turn.period, if is_in_a_retry { :retry_of_step } else { :same_step })
    }
  }

  rivals.add_all(others, :other_step)
}

fn Turn.is_to_come(self) -> Bool {
  not @is_reached and not (@may_be_circular and @report_line is none)
}
