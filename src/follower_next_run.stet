// Keeping the next run in the same folder out of this one. Each question here is asked after
// reading what it's about, so that the next run can't begin in between.
part of follower

fn Follower.has_next_run(edit self) -> Bool {
  edit @lookout is some(lookout) and lookout.has_next_run(@allowed, @settings.conventions)
}

// Whether the next run, which has begun, may have written to a log that looks like this.
fn Follower.is_overtaken(self, look: io.Stat) -> Bool {
  look.modified >= (@lookout?.restart else panic("there's a next run")).not_before
}

// Returns how the step ends, if what has just been fetched from its log may be the next run's.
fn Follower.ending_by_next_run(edit self, id: StepId, fetched: Chunk?) -> Ending? {
  if fetched is some(chunk) and chunk.new_bytes().is_empty() { return none }

  // A run that's known to be over keeps its verdict, though the rest of its top log is lost.
  if @steps[id].lead == top {
    verdict = try @emptied_after()
    @give_notice(top, :next_runs)
    return ending_of(verdict)
  }

  if not @has_next_run() { return none }
  if fetched is none or @is_overtaken(@tail(id).file.stat()) { :unfinished } else { none }
}

// Returns the run's verdict, if the next run has emptied its top log.
fn Follower.emptied_after(edit self) -> Verdict? {
  if @lookout?.has_seen_the_end() != true or not @has_next_run() { return none }
  if @lookout?.restart?.how is some(:emptied(verdict)) { verdict } else { none }
}
