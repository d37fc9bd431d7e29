// Decides whose a file's contents are: the step that has just been announced, or an earlier one.
import system { FileTime }

pub const long_ago = FileTime { seconds: Int.min_value(), subsecond_nanos: 0 }

// Files are stamped by a clock that lags by up to this much.
pub const longest_tick = 10ms

// Whatever has an earlier time than this has been written already.
pub fn surely_past() -> FileTime { FileTime.of(Clock.now() - longest_tick) }

pub fn is_just_now(time: FileTime) -> Bool {
  now = Clock.now()
  FileTime.of(now - longest_tick * 2) <= time <= FileTime.of(now)
}

// What's known of the contents that a file had when it was last looked at.
pub type Past =
  | shown(lines: Int)          // an attempt has had them, or they were too old for it
  | skipped                    // they may be from a run that --next skipped
  | unread(written: FileTime)  // they were there when the file was first seen

// What was last written before `floor` is too old for the step, and what was written since
// `certain` is this run's. In between is a gap if the follower joined late, because a top log that
// was emptied and used again doesn't say when that happened.
pub data Times { floor: FileTime, certain: FileTime }

pub type Decision = read_all | read_all_undated | read_the_rest | wait_for_new | hold

// `is_in_use` says that undated contents aren't about to be replaced, as when they're being added
// to, or the step that announced them has ended.
pub fn decide(past: Past, has_grown: Bool, times: Times, is_in_use: Bool) -> Decision {
  spec reads_the_past = result is :read_all | :read_all_undated

  // Nothing is shown twice, and nothing from before the step is shown at all.
  claim if past is :shown(_) | :skipped { not reads_the_past }
  claim if past is :unread(written) and written < times.floor { not reads_the_past }

  // Contents of doubtful age are never passed off as certain.
  claim if past is :unread(written) and written < times.certain { result != :read_all }

  // Nothing new is kept waiting.
  claim if has_grown { result is not :wait_for_new | :hold }
  claim if past is :unread(written) and written >= times.floor and written >= times.certain {
    result == :read_all
  }

  if past is :unread(written) and written >= times.floor {
    if written >= times.certain { return :read_all }
    return if has_grown or is_in_use { :read_all_undated } else { :hold }
  }

  if has_grown { :read_the_rest } else { :wait_for_new }
}

// Returns the times for a log that's mentioned in a line written at `mentioned` or later. A step
// that's announced while the follower is there can't have been written before it came.
pub fn Times.for_mention(self, mentioned: FileTime) -> Times {
  claim result.floor >= @floor and result.certain == @certain
  claim if mentioned >= @certain { result.floor >= @certain }

  if mentioned >= @certain { @no_earlier_than(@certain) } else { self }
}

pub fn Times.no_earlier_than(self, time: FileTime) -> Times {
  claim result.floor >= @floor and result.floor >= time

  Times { floor: if time > @floor { time } else { @floor }, certain: @certain }
}

// When a line was written.
pub data Window {
  from: FileTime = long_ago,  // at this time or later, as far as the follower's looks show
  // The same by its log's file times, which may be much earlier. Only for a line that waited for
  // its step, as `a.log ... ok` did, does this go by the looks too.
  dated_from: FileTime = long_ago,
  by: FileTime = long_ago,  // at this time or earlier
}

// What's known of a log as its announced step is about to be read.
pub data Debut {
  announced: Window,
  was_seen_waiting: Bool,  // it had nothing new once it had been announced
  made: FileTime?,         // if it was made in time to be this step's own
  written: FileTime,
  is_empty: Bool,
}

// A step begins when it's announced, or when its log is first made or changed if that's earlier.
// Returns a time before which it hadn't.
pub fn Debut.earliest(self) -> FileTime {
  // A step that saves its output when it ends has been running since its announcement.
  claim result <= @announced.from

  // A log that's only announced afterward says nothing of when it first changed.
  claim if not (@was_seen_waiting or @is_empty) and @written <= @announced.by {
    result <= long_ago or (@made is some(born) and result <= born)
  }

  first_change = if @was_seen_waiting {
    @announced.from
  } else if @made is some(born) {
    born
  } else if @is_empty or @written > @announced.by {
    @written
  } else {
    long_ago
  }

  min(@announced.from, first_change)
}
