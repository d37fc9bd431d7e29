// Places a log's last write before or after the start of the next run. A top log's time is that of
// its last line, so the start itself is seldom known.
import system { FileTime }

pub type How = emptied | replaced | added_to

// How the top log began again.
pub data Restart {
  how: How,
  not_before: FileTime,    // by file times, it was then or later
  likely_start: FileTime,  // the same, by weaker signs
  ended_by: FileTime,      // the top log's time at its end line, or else when it was last seen
}

// A doubtful write is the ended run's, unless the next run has named that log.
pub type Side = before | doubtful | after

pub fn Restart.side_of(self, written: FileTime) -> Side {
  // Only what's older than the restart is taken on trust.
  claim (result == :before) == (written < @not_before)

  // The run's own last lines are never dropped for their time alone.
  claim if written <= @ended_by { result != :after }

  if written < @not_before { return :before }
  if written <= @ended_by or written < @likely_start { :doubtful } else { :after }
}

// For a file that isn't announced, and so has only its time to tell by.
pub fn Restart.may_precede(self, changed: FileTime) -> Bool {
  changed >= max(@not_before, @likely_start)
}
