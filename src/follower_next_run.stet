// Keeping the next run in the same folder out of this one. Each question here is asked after
// reading what it's about, so that the next run can't begin in between.
part of follower

fn Follower.has_next_run(edit self) -> Bool {
  if @is_command_running() { return false }

  edit @lookout is some(lookout) and lookout.has_next_run(@allowed, @settings.conventions)
}

fn Follower.top_lookout(self) -> read Lookout {
  @lookout else panic("a step has begun at the top log")
}

// Once there is a next run, says whether a log that looks like this may be from after its start.
fn Follower.is_overtaken(edit self, real: Str, file: FileId, look: io.Stat) -> Bool {
  // An empty log is never taken on the strength of its time while it may be being emptied.
  claim if look.size == 0 and not result { Allowed.has_writer returned some(false) }

  restart = copy @top_lookout().restart else panic("there's a next run")
  match restart.side_of(look.modified) {
    :before => @may_be_half_emptied(real, look)
    :doubtful => look.size == 0 or @is_named_by_next_run(file, look.modified, restart.not_before)
    :after => true
  }
}

// The same for a file that needn't be a log, whether or not there is a next run. It may have been
// copied in with an old time, so this goes by its last change of any kind.
fn Follower.may_be_next_runs(edit self, file: io.File) -> Bool {
  if not @has_next_run() { return false }

  restart = @top_lookout().restart else panic("there's a next run")
  restart.may_precede(file_details.metadata_of(file).changed)
}

// Linux empties a file first and sets its time afterward, which for a large one is much later. It
// counts as open for writing until then, so the second look has to come last.
fn Follower.may_be_half_emptied(self, real: Str, look: io.Stat) -> Bool {
  if look.size > 0 { return false }
  @allowed.has_writer(real) != false or (allowed.look(real) catch _ { none }) != look
}

// Whether the next run may have named this log by the time that it was written.
fn Follower.is_named_by_next_run(
  edit self,
  file: FileId,
  written: FileTime,
  floor: FileTime,
) -> Bool {
  if written >= @next_run.as_of {
    skim = @top_lookout().skim_next_run(@allowed, @settings.conventions) catch _ { return true }
    real = copy @top_lookout().real
    @next_run.as_of = skim.look.modified
    @next_run.outline.read(skim, real, @allowed, @scope(floor), edit @ledger)
  }

  @next_run.outline.is_named_by(file, written)
}

// Returns how the step ends, if what has just been fetched from its log may be the next run's.
fn Follower.ending_by_next_run(edit self, id: StepId, fetched: Chunk?) -> Ending? {
  if @steps[id].lead == top { return @ending_of_emptied_run(id, fetched) }
  if fetched is some(chunk) and chunk.new_bytes().is_empty() { return none }
  if not @has_next_run() { return none }

  (real, file, look) = (@steps[id].real, @steps[id].file, @tail(id).file.stat())
  if fetched is none or @is_overtaken(real, file, look) { :unfinished } else { none }
}

// A run that's known to be over keeps its verdict, though the rest of its top log is lost.
fn Follower.ending_of_emptied_run(edit self, id: StepId, fetched: Chunk?) -> Ending? {
  if @is_command_running() { return none }

  if fetched is none and @tail(id).mark.size > 0 {
    edit lookout = @lookout else panic("a step has begun at the top log")
    lookout.note_emptied(@allowed, @settings.conventions)
  } else if not @is_top_emptied() {
    return none
  }

  verdict = @top_lookout().verdict() else return :unfinished
  @note_obstacle(top, :next_runs)
  ending_of(verdict)
}

fn Follower.is_top_emptied(edit self) -> Bool {
  @has_next_run() and @lookout?.restart?.how is some(:emptied)
}

// The next run may empty a step's log just before it empties the top one, which looks like a retry.
fn Follower.was_cleared_by_next_run(self, step: Step) -> Bool {
  step.origin is :noticed and step.excerpt.key_line() is none and @lookout?.restart is not none
}
