// Reads ahead through a run's logs without showing them, to learn which steps name each one.
import io
import system { FileTime }
import tasks
import ./allowed { Allowed }
import ./authorship { Naming, Span }
import ./conventions { Announcement, Conventions }
import ./ledger { FileId, Ledger }
import ./skim { Part, Remainder, Skim }

// How mentions lead to logs. One that was last written before `floor` isn't the run's.
pub data Scope {
  conventions: Conventions,
  base: Text?,
  floor: FileTime,
  remainders: Map<FileId, Remainder> = Map(),  // of the logs that needn't be read from their start
}

// A step is known by its log, and the number of lines there before its own.
type Namer {
  file: FileId,
  lines_before: Int,
  has_passed: Bool,
  is_retried: Bool,
  first_mention: Frozen<Announcement>,
  naming: Naming,
}

pub type Outline {
  skims: Map<FileId, Skim> = Map(),
  namers: Map<FileId, List<Namer>> = Map(),  // of each log, in the order that they were met
}

pub fn Outline.empty() -> Outline { Outline {} }

// By the time that a visit's turn comes again, its path may lead to another file.
type Visit { path: Text, namer: Namer, put_off_at: FileId? = none }

// Starts afresh from this top log, though a log that hasn't changed isn't read again. One that
// can't be read is passed over, and the account says why when it gets there.
pub fn Outline.read(
  edit self,
  top: Skim,
  top_real: Str,
  allowed_folders: Allowed,
  scope: Scope,
  edit files: Ledger,
) {
  var known = replace(edit @skims, Map()), parents = Map<FileId, FileId>()
  @namers = Map()
  var visits = Deque<Visit>()
  for visit in visits_from(top, top_real, none, none, scope) { visits.push_back(visit) }

  while tasks.yield_now() and visits.pop_front() is some(visit) {
    target = allowed.resolve(visit.path) catch _ { continue }
    if target.found is not :file { continue }

    file = allowed_folders.open(target.real) catch _ { continue }
    (id, look) = (FileId.of(file), file.stat()) catch _ { continue }
    if id == top.file or is_at_or_above(id, visit.namer.file, parents) { continue }
    if visit.put_off_at != id { @namers.get_or_insert(id, []).push(visit.namer) }
    if parents.has(id) or look.modified < scope.floor { continue }

    // A log that outlasted this step, or is only referred to, may belong below another step, which
    // it may even name.
    span = visit.namer.naming.span
    is_outlasted = span.ended_by is some(end) and end < look.modified
    if visit.put_off_at is none and (is_outlasted or visit.namer.naming.only_refers) {
      visits.push_back(Visit { ..visit, put_off_at: id })
      continue
    }

    files.note_write(id, file) catch _ { continue }
    @skims[id] = if take known.swap_remove(id) is some(last) and last.look == look {
      last
    } else {
      Skim.of(file, scope.remainders.get(id) else Remainder {}, scope.conventions) catch _ {
        continue
      }
    }

    parents[id] = visit.namer.file
    below = visits_from(@skims[id], target.real, @namers[id][0].naming.span, span, scope)
    for next in reverse below { visits.push_front(next) }
  }
}

fn is_at_or_above(log: FileId, step: FileId, parents: Map<FileId, FileId>) -> Bool {
  if not parents.has(log) { return false }

  var at = step
  while at != log { at = parents.get(at) else return false }

  true
}

// The log's first attempt is below the first step to name it, if there's more than one attempt.
fn visits_from(log: Skim, real: Str, first: Span?, parent: Span?, scope: Scope) -> List<Visit> {
  // A mention is passed on as the reference or the announcement that it is, and is only dated if
  // it's on the log's last line.
  claim every visit in result {
    visit.namer.file == log.file and any part in log.parts {
      part.start.lines == visit.namer.lines_before and any _, mention in part.mentions {
        mention.only_refers == visit.namer.naming.only_refers
          and visit.namer.naming.named_at
            == if mention.first.line.number == log.last_line { log.look.modified } else { none }
      }
    }
  }

  var visits = List<Visit>()
  last_attempt = log.parts.find_last_where(part => part.is_surely_an_attempt) else 0
  for index, part in log.parts {
    is_last = index >= last_attempt
    span = span_of(log, part, is_last, if index == 0 and not is_last { first } else { parent })
    for written, mention in part.mentions {
      naming = Naming {
        span,
        named_at: if mention.first.line.number == log.last_line { log.look.modified } else { none },
        only_refers: mention.only_refers,
      }

      namer = Namer {
        file: log.file,
        lines_before: part.start.lines,
        has_passed: part.verdict is some(:passed),
        is_retried: mention.is_retried,
        first_mention: mention.first,
        naming,
      }

      path = allowed.from_folder(scope.base else allowed.folder_of(real), written)
      visits.push(Visit { path, namer })
    }
  }

  visits
}

// A file's time dates only its last attempt. Any other, and one with no end line, is taken to have
// ended with its parent.
fn span_of(log: Skim, part: Part, is_last: Bool, parent: Span?) -> Span {
  // An end line that closes the log is dated by it, and no step ends earlier than its parent or its
  // own log shows.
  claim if is_last and part.verdict is not none { result.ended_by == log.look.modified }
  claim if result.ended_by is some(end) {
    (part.verdict is not none and end == log.look.modified) or end == parent?.ended_by
  }

  // A step had begun when its log was made, and isn't known to have begun any later.
  claim if log.file.born is some(born) and born <= log.look.modified {
    result.began is some(start) and start >= born
  }

  claim if result.began is some(start) { start == log.file.born or start == parent?.began }

  written = log.look.modified
  parents_end = parent?.ended_by
  ended_by = if part.verdict is none {
    if is_last and parents_end is some(end) and end < written { none } else { parents_end }
  } else if is_last {
    written
  } else {
    min(written, parents_end else written)
  }

  Span {
    began: [log.file.birth(written), parent?.began].filter_map(time => time).max(),
    heard_at: if is_last { written } else { none },
    ended_by,
  }
}

// Whether any step may have named the log by this time.
pub fn Outline.is_named_by(self, log: FileId, time: FileTime) -> Bool {
  @namers.get(log) is some(namers) and namers.any(namer => not namer.naming.is_later_than(time))
}

// Whether a step in some other file announced the log in time to have written it.
pub fn Outline.is_announced_outside(self, file: FileId, log: FileId, written: FileTime) -> Bool {
  @namers.get(log) is some(namers)
    and namers.any(
      namer => namer.file != file
        and not namer.naming.only_refers
        and namer.naming.may_have_led_to(written)
    )
}

// Returns where a log's last attempt starts, if this announcement is repeated by the last attempt
// that was added to its file, in time to have written that.
pub fn Outline.start_of_repeat(
  self,
  log: FileId,
  file: FileId,
  announcement: Announcement,
) -> Size? {
  skim = try @skims.get(log)
  repeat = try @namers[log].last_where(
    namer => namer.file == file and namer.first_mention.repeats(announcement)
  )
  is_later = repeat.lines_before >= announcement.line.number
  if is_later and repeat.naming.may_have_led_to(skim.look.modified) {
    skim.last_start()
  } else {
    none
  }
}

// Returns where a log's last attempt starts, if mentions lead to it from the top in time to have
// written it. References count only if `by_references` is set.
pub fn Outline.last_attempt_of_its_own(self, log: FileId, by_references: Bool) -> Size? {
  start = (try @skims.get(log)).last_start()
  var below: List<FileId> = [log], met = Set.of([log])
  while below.pop() is some(file) {
    // The top alone has no skim.
    skim = @skims.get(file) else return start
    for namer in @namers[file] {
      if namer.naming.only_refers and not by_references { continue }
      if namer.naming.may_have_led_to(skim.look.modified) and met.add(namer.file) {
        below.push(namer.file)
      }
    }
  }

  none
}

// The step that wrote a log's last attempt, which starts `start` bytes in.
pub data Author {
  file: FileId,
  lines_before: Int,
  is_retried: Bool,  // it announces the log more than once
  start: Size,
  is_surely_an_attempt: Bool,
}

spec fn Namer.had_ended_before(self, time: FileTime) -> Bool {
  @naming.span.ended_by is some(end) and end < time
}

// Whether the author is a step that names the log and may have been running at its last write. It
// has to have announced the log, if any step did.
pub spec fn Outline.is_fair(self, log: FileId, look: io.Stat, author: Author) -> Bool {
  namers = @namers.get(log) else return false
  @skims.get(log)?.look == look and any namer in namers {
    namer.file == author.file
      and namer.lines_before == author.lines_before
      and not namer.had_ended_before(look.modified)
      and not (namer.naming.span.began is some(start) and start >= look.modified)
      and not (namer.naming.named_at is some(named) and named > look.modified)
      and if namer.naming.only_refers {
        every other in namers { other.naming.only_refers }
      }
  }
}

// Whether the log has been read as it looks now, and a step that announced it was surely running.
pub spec fn Outline.has_sure_writer(self, log: FileId, look: io.Stat) -> Bool {
  (some(skim), some(namers)) = (@skims.get(log), @namers.get(log)) else return false
  skim.look == look and skim.parts.any(part => part.is_surely_an_attempt) and any namer in namers {
    namer.naming.was_surely_running_at(look.modified) and not namer.naming.only_refers
  }
}

// Returns the later step that takes this log from the step that names it at that line of that file.
pub fn Outline.later_author(self, log: FileId, look: io.Stat, file: FileId, line: Int) -> Author? {
  // It's asked of the attempt that has that line, and of the log as it looks now.
  claim if result is some(author) {
    @is_fair(log, look, author) and @namers.get(log) is some(namers) and any earlier in namers {
      earlier.file == file
        and earlier.lines_before < line
        and earlier.had_ended_before(look.modified)
    }
  }

  // A sure writer is never missed, if the attempts up to that line had ended.
  claim if @has_sure_writer(log, look) and @namers.get(log) is some(namers) {
    asking = namers.filter(namer => namer.file == file and namer.lines_before < line)
    if not asking.is_empty() and (every namer in asking { namer.had_ended_before(look.modified) }) {
      result is not none
    }
  }

  namers = try @namers.get(log)
  earlier = try namers.last_where(namer => namer.file == file and namer.lines_before < line)
  @author(log, look, earlier.naming.span, earlier.has_passed)
}

// The same for a step that's not in the outline, since its log has been written over.
pub fn Outline.author_after(self, log: FileId, look: io.Stat, end: FileTime) -> Author? {
  claim if result is some(author) { @is_fair(log, look, author) and end < look.modified }

  @author(log, look, Span { began: none, heard_at: none, ended_by: end }, has_passed: false)
}

fn Outline.author(self, log: FileId, look: io.Stat, earlier: Span, has_passed: Bool) -> Author? {
  claim if result is some(author) {
    @is_fair(log, look, author) and earlier.ended_by is some(end) and end < look.modified
  }

  claim if earlier.ended_by is some(end) and end < look.modified and @has_sure_writer(log, look) {
    result is not none
  }

  skim = try @skims.get(log)
  if skim.look != look { return none }

  namers = try @namers.get(log)
  namings = namers.map(namer => namer.naming)
  later = namers[try authorship.later_writer(earlier, look.modified, namings)]
  attempt = try last_attempt(skim.parts, has_passed, later)
  Author {
    file: later.file,
    lines_before: later.lines_before,
    is_retried: later.is_retried,
    start: attempt.start.bytes,
    is_surely_an_attempt: attempt.is_surely_an_attempt,
  }
}

// Lines after an end line may be all that the later step added, or just its helper's cleaning up.
// They're taken for that if the earlier step passed, and the later one ended as the log did.
fn last_attempt(parts: [Part], has_earlier_passed: Bool, later: Namer) -> read Part? {
  sure = try parts.last_where(part => part.is_surely_an_attempt)
  is_one = has_earlier_passed and (sure.verdict is some(:passed)) == later.has_passed
  if is_one { sure } else { parts.last() }
}
