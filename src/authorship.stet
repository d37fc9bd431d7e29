// Decides which of the steps that name a log wrote its last attempt, from file times.
import system { FileTime }

// What file times show of when a step ran.
pub data Span {
  began: FileTime?,     // it wasn't running before this
  heard_at: FileTime?,  // its last line, unless a later attempt has been added to its log
  ended_by: FileTime?,  // it wasn't running after this
}

// One step's mention of the log.
pub data Naming {
  span: Span,
  named_at: FileTime?,  // known if that's the last line of the step's own log
  only_refers: Bool,
}

pub fn Naming.is_later_than(self, time: FileTime) -> Bool { @named_at is some(at) and at > time }

// Whether this mention is in its log's last attempt, and may have come before the write.
pub fn Naming.may_have_led_to(self, written: FileTime) -> Bool {
  @span.heard_at is not none
    and not @is_later_than(written)
    and not (@span.began is some(start) and start > written)
}

// Without a known start, a step that ended in the same tick may have begun in it, too.
fn Span.was_running_at(self, time: FileTime) -> Bool {
  if @began is some(start) and start >= time { return false }

  end = @ended_by else return true
  end > time or (end == time and @began is not none)
}

// A step with no end line seems to run on, though its log may be an earlier run's. So it has to
// have shown some life since the earlier step ended.
fn Naming.could_have_written(self, written: FileTime, earlier_end: FileTime) -> Bool {
  @span.was_running_at(written)
    and not @is_later_than(written)
    and not (@span.heard_at is some(at) and at <= earlier_end)
}

// It had named the log, hadn't just begun, and wrote its own last line afterward.
pub spec fn Naming.was_surely_running_at(self, time: FileTime) -> Bool {
  (if @named_at is some(named) { named <= time })
    and (if @span.began is some(start) { start < time })
    and (if @span.ended_by is some(end) { end > time })
    and @span.heard_at is some(at)
    and at > time
}

// Returns the position of the step that takes a log from `earlier`, if any does. The log was last
// written at `written`, and `namings` are in the order of the account.
pub fn later_writer(earlier: Span, written: FileTime, namings: [Naming]) -> Size? {
  // A step keeps what it may have written before its end.
  claim if result is not none { earlier.ended_by is some(end) and end < written }

  // No step gets a log that was last written before it began or named it, or after it ended.
  claim if result is some(at) {
    at < namings.size
      and not (namings[at].span.began is some(start) and start >= written)
      and not (namings[at].named_at is some(named) and named > written)
      and not (namings[at].span.ended_by is some(end) and end < written)
  }

  // Referring to a log never wins it, if any step announced it.
  claim if result is some(at) and namings[at].only_refers {
    every naming in namings { naming.only_refers }
  }

  // An earlier step never keeps what was written after its end, while a step that had announced the
  // log was surely running.
  claim if earlier.ended_by is some(end) and end < written {
    every naming in namings {
      if naming.was_surely_running_at(written) and not naming.only_refers { result is not none }
    }
  }

  earlier_end = try earlier.ended_by
  if earlier_end >= written { return none }

  is_announced = namings.any(naming => not naming.only_refers)
  var best: Size? = none
  for index, naming in namings {
    if is_announced and naming.only_refers { continue }
    if not naming.could_have_written(written, earlier_end) { continue }
    if naming.span.heard_at is some(at) and at >= written { return index }

    // A step that fell silent before the write may have died, so the search goes on.
    best = index
  }

  best
}
