// Divides a log among the reported attempts at it, for a follower that comes to it late. Those that
// are still to come each get one part from its end, and the attempt at hand gets the rest.
import io
import system { FileTime }
import ./conventions { Conventions }
import ./marks { Mark }
import ./scanning { Position, Scanner }
import ./seams { Seams }

// What file times show of when an attempt ran.
pub data Period {
  since: FileTime,         // it hadn't begun before this
  reported_by: FileTime?,  // none if no report has been written
}

pub fn Period.was_over_before(self, time: FileTime) -> Bool {
  @reported_by is some(end) and end < time
}

// Where an attempt stands to a log's last write.
data Timing { began_after: Bool, is_reported: Bool, was_over: Bool }

fn Period.timing(self, written: FileTime) -> Timing {
  Timing {
    began_after: @since > written,
    is_reported: @reported_by is not none,
    was_over: @was_over_before(written),
  }
}

// A count of a log's attempts, so that thousands of steps can share it and not each count them
// again.
pub type Census { pub readonly written: FileTime, counts: Map<Timing, Int> = Map() }

pub fn Census.new(written: FileTime) -> Census { Census { written } }

pub fn Census.add(edit self, period: Period, count: Int) {
  @counts.get_or_insert(period.timing(@written), 0) += count
}

// Where a later attempt is announced, as seen from the one at hand.
pub type Kinship =
  | same_step
  | retry_of_step  // further down the same log, in a later attempt of the step
  | other_step

// Counts the later attempts that may have written the log, which was last written at `written`.
pub type Rivals {
  own: Period,
  pub readonly written: FileTime,
  finished: Size = 0,
  unreported: Size = 0,
  outlasted: Size = 0,  // these didn't write the last part, so they only count if another did
  may_precede_a_report: Bool,
  is_made_afterward: Bool,  // the file is newer than the report of the attempt at hand
}

pub fn Rivals.new(own: Period, written: FileTime, born: FileTime? = none) -> Rivals {
  Rivals {
    own,
    written,
    may_precede_a_report: own.reported_by is some(end) and end >= written,
    is_made_afterward: born is some(made) and own.was_over_before(made),
  }
}

pub fn Rivals.add(edit self, later: Period, kinship: Kinship) {
  @add_some(later.timing(@written), kinship, 1)
}

pub fn Rivals.add_all(edit self, census: Census, kinship: Kinship) {
  for timing, count in census.counts {
    if count > 0 { @add_some(timing, kinship, count) }
  }
}

fn Rivals.add_some(edit self, later: Timing, kinship: Kinship, count: Size) {
  // If both began after the last write, the logs were copied, and their times say nothing.
  if later.began_after and @own.since <= @written { return }

  if later.was_over and kinship is :other_step and not @own.was_over_before(@written) {
    @outlasted += count
  } else if later.is_reported {
    @finished += count
    if not later.was_over { @may_precede_a_report = true }
  } else if kinship is :retry_of_step {
    @finished += count
  } else if kinship is :same_step or @own.reported_by is not none {
    @unreported += count
  }
}

// How many parts the later attempts take, and how many more if there are any to spare.
pub data Demand {
  sure: Size,
  doubtful: Size,
  takes_all: Bool = false,
  has_last_write: Bool = false,  // that came after the report of the attempt at hand
}

// Returns none if reports have nothing to say about the log.
pub fn Rivals.demand(self, has_writer: fn() -> Bool) -> Demand? {
  if @finished == 0 and (@unreported == 0 or @own.reported_by is none) { return none }

  is_sure = @unreported == 0 or not @may_precede_a_report or has_writer()
  (sure, doubtful) = if is_sure { (@finished + @unreported, 0) } else { (@finished, @unreported) }
  Demand {
    sure: if sure > 0 { sure + @outlasted } else { 0 },
    doubtful,
    takes_all: @is_made_afterward,
    has_last_write: @own.was_over_before(@written),
  }
}

// Returns where the attempt at hand stops, or none if it gets all that there is. `all` and `plain`
// are the cuts from `start` on. An attempt that has no lines yet may get none at all.
fn stop(demand: Demand, start: Size, has_lines: Bool, all: [Size], plain: [Size]) -> Size? {
  // A log is only divided for a later attempt, and at a place where one may begin. That may be
  // wherever the unread lines start, if they end with a write from after this attempt's report.
  claim if demand == Demand { sure: 0, doubtful: 0 } { result is none }
  claim if result is some(at) {
    all.has(at) or plain.has(at) or (at == start and (not has_lines or demand.has_last_write))
  }

  // An attempt that may not have begun never takes all of another's lines.
  claim if demand.sure == 0 and not (has_lines or demand.takes_all) { result != start }

  if demand.takes_all and not has_lines { return start }

  wanted = demand.sure + demand.doubtful
  if demand.doubtful > 0
      and wanted <= plain.size
      and (has_lines or plain[plain.size - wanted] > start) {
    return plain[plain.size - wanted]
  }

  if demand.sure == 0 { return none }

  // A log's own start is a plain cut, but says nothing about how its attempts begin.
  if demand.sure <= plain.size and (has_lines or plain[plain.size - demand.sure] > start) {
    return plain[plain.size - demand.sure]
  }

  if demand.sure <= all.size { return all[all.size - demand.sure] }
  if not has_lines { return start }

  // With no cut at all, a later attempt has begun in other words, or written the same start again.
  if all.is_empty() and demand.has_last_write { start } else { copy all.first() }
}

// A log's seams, which are kept as it grows, since thousands of attempts may have been added to it.
pub type Cuts { start: Size, scanner: Scanner, mark: Mark, seams: Seams }

pub fn Cuts.new(start: Size) -> Cuts {
  Cuts {
    start,
    scanner: Scanner.new(Position { bytes: start }),
    mark: Mark.start(),
    seams: Seams.new(start),
  }
}

// Finds those between `start` and `size`.
pub fn Cuts.update(edit self, file: io.File, start: Size, size: Size, rules: Conventions) {
  if start < @start or start > @mark.size or @mark.read_after(file, 0) is none {
    self = Cuts.new(start)
  }

  if size <= @mark.size { return }

  @seams.learn_beginning(file, rules)
  @mark = Mark.at(file, size) else fail file.error(:changed)
  @scanner.read_to(file, size, (line, after) => @seams.add(line, after.bytes, rules))
}

pub fn Cuts.stop(self, demand: Demand, start: Size, has_lines: Bool) -> Size? {
  (all, plain) = (@seams.all, @seams.plain)
  stop(
    demand,
    start,
    has_lines,
    all[all.partition_point(at => at < start)..],
    plain[plain.partition_point(at => at < start)..],
  )
}
