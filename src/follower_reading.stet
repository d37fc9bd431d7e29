// Reading a step's lines, as far as its end.
part of follower

fn Follower.tail(self, id: StepId) -> edit Tail {
  if edit @steps[id].state is :reading(tail) { tail } else { panic("the step has ended") }
}

// Takes in all that the step's file holds now. If that fails, the next round tries again.
fn Follower.drain(edit self, id: StepId) {
  @read_to_end(id) catch e { @note_obstacle(@steps[id].lead, :unreadable(e.reason)) }
}

fn Follower.read_to_end(edit self, id: StepId) {
  look = @look_at_file(id)
  part = @own_part(id, look) else return
  conventions = copy @rules_for(id)
  while tasks.yield_now() {
    fetched = @tail(id).fetch(part)
    spec mark = @tail(id).mark
    prove if fetched is some(chunk) { chunk.mark == mark }
    if @was_taken_over(id, look) { return }

    prove @steps[id].state is :reading(tail) and tail.mark == mark
    if @ending_by_next_run(id, fetched) is some(ending) { return @cut_short(id, ending) }

    progress = @tail(id).take_in(fetched, part, conventions)
    @note_end_in_sight(id, progress, look.modified)
    match progress {
      :more(found) => @take_batch(id, found, look)
      :caught_up(found) => return @take_batch(id, found, look)
      :ended(found, verdict) => {
        @take_batch(id, found, look)
        return @end_attempt(id, ending_of(verdict))
      }
      :rewritten => {
        if @start_top_again(id) { return }
        @cut_short(id, :replaced)
        return @ledger.forget(@steps[id].file)
      }
    }
  }
}

// Notes whether the step's file has anything new.
fn Follower.look_at_file(edit self, id: StepId) -> io.Stat {
  (now, look) = (dating.surely_past(), @tail(id).file.stat())
  if look.size == @tail(id).mark.size {
    @steps[id].quiet_at = now
  } else {
    @active_at = Clock.monotonic()
    @leads[@steps[id].lead].watch.active_at = @active_at

    // The disk's clock may be behind.
    if look.modified < @steps[id].quiet_at { @steps[id].quiet_at = @steps[id].caught_up }
  }

  look
}

// The lines that were just read may mention a log that was written after the step's end.
fn Follower.note_end_in_sight(edit self, id: StepId, progress: tail.Progress, written: FileTime) {
  claim if progress is :ended(_, _) { @steps[id].ended_by is some(end) and end <= written }

  may_end = progress is not :caught_up(_) or @has_unfinished_end_line(id)
  above = @leads[@steps[id].lead].owner.map(owner => @steps[owner].ended_by) else none
  @steps[id].ended_by = if may_end { min(written, above else written) } else { above }
}

// A file's time is that of its last write, so it dates the last line and all that come later.
fn Follower.take_batch(edit self, id: StepId, found: [Line], look: io.Stat) {
  if @tail(id).mark.size < look.size { return @take_lines(id, found) }

  dated = if @tail(id).unfinished_line() is none { min(found.size, 1) } else { 0 }
  @take_lines(id, found[..found.size - dated])
  @steps[id].caught_up = look.modified
  @take_lines(id, found.last_items(dated))
  @take_unfinished_line(id)
  @steps[id].quiet_at = max(@steps[id].quiet_at, look.modified)
}

// Shows each line, and acts on what it reports and mentions. This is the only way into the account
// and the trace for a log's lines.
fn Follower.take_lines(edit self, id: StepId, found: [Line]) {
  if found.is_empty() { return }

  (name, folder) = ("{@steps[id].label}", copy @folder_for_mentions(id))
  is_top = @steps[id].lead == top
  for line in found {
    if is_top and edit @command is some(command) { command.say.add(line, @settings.conventions) }
    if @steps[id].origin is :afterword { @see_if_begun_again(id, line) }
    unfinished = @finish_line(id, line)

    // A report is shown after its attempt's lines, and before that attempt's result.
    exit = @settings.conventions.exit_in(line.text)
    heard = if exit is some(said) { @hear_report(id, line, said) } else { none }
    @account.line(@steps[id].label.depth, name, line.text)
    @steps[id].excerpt.add(line)
    if heard is some(Heard { report, to_judge: some(lead) }) { @judge(lead, report) }

    mentions = roster.mentions_in(line, heard?.report, folder, @settings.conventions)
    if mentions.is_empty() { continue }

    announcement = Announcement.of(line)
    var names = unfinished else @new_names(id, line)
    for mention in mentions { @mention(id, mention, announcement, edit names) }
  }
}

fn Follower.see_if_begun_again(edit self, id: StepId, line: Line) {
  edit step = @steps[id]
  if @leads[step.lead].has_begun_again
      or (step.beginning is some(beginning) and beginning.is_repeated_by(line)) {
    step.origin = :begun_again
    step.excerpt = Excerpt.new()
  }
}

// Ends a step that will get no more bytes. Its last line needs no line break, and may give a
// verdict.
fn Follower.cut_short(edit self, id: StepId, ending: Ending) {
  var own = ending
  if @tail(id).unfinished_line() is some(line) {
    @take_lines(id, [line])
    if @settings.conventions.verdict(line) is some(verdict) { own = ending_of(verdict) }
  }

  @end_attempt(id, @end_by_command(id) else own)
}

fn ending_of(verdict: Verdict) -> Ending {
  match verdict {
    :passed => :passed
    :failed => :failed
  }
}

fn Follower.end_attempt(edit self, id: StepId, ending: Ending) {
  @end(id, ending)
  if @steps[id].counts(ending) { @note_attempt(id) }
}

fn Follower.end(edit self, id: StepId, ending: Ending) {
  // The step gives up its file, and all that it has read is on record as shown.
  claim @steps[id].state is :ended(_, _) and not @ledger.readers.has(@steps[id].file)
  claim old @steps[id].state is :reading(tail)
    and @ledger.bookmarks.get(@steps[id].file) is some(bookmark)
    and bookmark.mark == tail.mark
    and bookmark.past is :shown(_)

  // Once anything of the run has been read, the top log is closed to a further step, whose verdict
  // would be another run's.
  claim if old @steps[id].lead == top and old @steps[id].state is :reading(tail) {
    if tail.mark.size > 0 and not old @leads[top].is_awaited() { @leads[top].is_retired }
  }

  // If a report is what ends it, that says how.
  is_reported = not ending.is_verdict and @has_report_coming(@steps[id].lead)
  @reports.agenda.put_down(@steps[id].real, @tail(id).mark.size)

  now = Clock.monotonic()
  @ledger.check_in(@steps[id].file, @tail(id).bookmark())
  edit step = @steps[id]
  step.state = :ended(ending, at: now)
  @leads[step.lead].times = @leads[step.lead].times.no_earlier_than(step.caught_up)
  @leads[step.lead].has_begun_again = step.origin is :begun_again and not step.counts(ending)
  if step.lead == top and not step.fate().ending().is_verdict and @lookout?.restart is not none {
    @account.upset(step.label, :no_verdict)
  }

  if step.counts(ending) and not is_reported { @account.ended(step.label, step.fate()) }

  if step.lead != top { return }

  bookmark = @ledger.bookmarks[step.file]
  is_before_the_run = @leads[top].is_awaited() or (ending is :replaced and bookmark.mark.size == 0)
  if is_before_the_run and not ending.is_verdict { return }

  @top_ended_at = @command?.exited_at else now
  @leads[top].is_retired = true
  edit lookout = @lookout else panic("a step has begun at the top log")
  if ending.is_verdict and @command is none {
    lookout.note_end(if ending is :passed { :passed } else { :failed }, bookmark)
  }
}
