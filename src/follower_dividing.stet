// Keeping a reported attempt to its own part of a log. A follower that's behind finds the lines of
// later attempts there before it has read their announcements.
part of follower

// How long a parent tends to take to report a step that has exited.
const report_delay = 5ms

// Returns true if reports show that the opening starts at this lead's attempt, and fails if they
// show that it doesn't.
fn Follower.is_own_part(edit self, id: LeadId, opening: Opening) -> Bool {
  claim if succeeds and result { not (old @settings).conventions.exited.is_empty() }

  if not @has_reports() { return false }

  (start, look) = (opening.tail.mark.size, opening.look)
  if start == 0 and @is_rewritten_after_report(id, look) { fail Obstacle.later_attempts }

  var demand = @demand(id, opening.real, opening.file_id, look) else return false

  // The later attempt may have just exited, and then its report is about to settle the doubt.
  if demand.doubtful > 0 and dating.is_just_now(look.modified) {
    _ = tasks.sleep(report_delay)
    @update_agenda(id, FileTime.of(Clock.now()))
    demand = @demand(id, opening.real, opening.file_id, look) else return false
  }

  // An attempt that has had its lines can spare the rest for one that may not have begun.
  has_lines =
    demand.sure == 0 and start > 0 and not @leads[id].is_awaited() and @has_unjudged_lines(id)
  edit cuts = @reports.cuts.get_or_insert(opening.real, Cuts.new(start))
  cuts.update(opening.tail.file, start, look.size, @settings.conventions)
  stop = cuts.stop(demand, start, has_lines)
  if stop == start { fail Obstacle.later_attempts }

  stop is not none
}

// Returns the look cut down to the step's part of its log, or none if that's best left unread.
fn Follower.own_part(edit self, id: StepId, look: io.Stat) -> io.Stat? {
  if not @has_reports() { return look }

  (lead, seen) = (@steps[id].lead, @tail(id).bookmark())
  start = seen.mark.size

  // A retry may write the very same bytes at any moment, and reading them would hide that.
  if look.size == start
      and lead != top
      and (look.modified == seen.modified or @has_report_coming(lead)) {
    return none
  }

  if look.size <= start { return look }

  @ledger.note_reading(@steps[id].file, look)
  @steps[id].limit = none
  demand = @demand(lead, copy @steps[id].real, @steps[id].file, look) else return look
  edit step = @steps[id]
  :reading(tail) = step.state else panic("the step has ended")
  edit cuts = @reports.cuts.get_or_insert(step.real, Cuts.new(start))
  cuts.update(tail.file, start, look.size, @settings.conventions)
  has_lines = step.excerpt.key_line() is not none or tail.unfinished_line() is not none
  step.limit = cuts.stop(demand, start, has_lines)
  io.Stat { ..look, size: step.limit else look.size }
}

// Until a step has read something, it has no mark to show that a later attempt has written over it.
fn Follower.may_be_taken_over(self, id: StepId) -> Bool {
  @has_reports() and @tail(id).mark.size == 0
}

// Whether a later attempt has emptied the log since this look.
fn Follower.was_taken_over(edit self, id: StepId, look: io.Stat) -> Bool {
  if not @may_be_taken_over(id) { return false }

  now = @tail(id).file.stat()
  now != look and now.size > 0 and @own_part(id, now)?.size == 0
}

// The step's own report may have been written over too, and the retry's would then miss these
// lines.
fn Follower.has_only_a_retrys_lines(edit self, id: StepId) -> Bool {
  if not @may_be_taken_over(id) { return false }

  look = @tail(id).file.stat() catch _ { return false }
  look.size > 0 and @is_for_a_retry(@steps[id].lead, @steps[id].file, look, 0)
}

// Returns what the later attempts at the lead's log take of it, if anything. The look has to be
// from before this call, so that all the attempts that it shows have been announced.
fn Follower.demand(edit self, id: LeadId, real: Str, file: FileId, look: io.Stat) -> Demand? {
  owner = try @leads[id].owner
  @update_agenda(id, look.modified)
  own = @period_of(id, owner)
  var rivals = Rivals.new(own, look.modified, file.birth(look.modified))

  // The agenda can't see what a retry announces while the last attempt's lines are being taken in.
  if own.was_over_before(look.modified) and @is_above(id, step => @is_written_over(step)) {
    rivals.add(Period { since: long_ago, reported_by: none }, :retry_of_step)
  }

  // The agenda no longer counts an attempt that the follower has come to.
  heir = @uses.get(real)?.heir else id
  if heir != id
      and @leads.get(heir) is some(lead)
      and lead.is_queued()
      and lead.owner is some(step) {
    rivals.add(@period_of(heir, copy step), :other_step)
  }

  @reports.agenda.add_rivals(real, @steps[owner].real, @steps[owner].limit, edit rivals)
  found = rivals.demand(() => @allowed.has_writer(real) == true)
  if found is none { _ = @reports.cuts.swap_remove(real) }

  found
}

fn Follower.is_written_over(self, step: Step) -> Bool {
  :reading(tail) = step.state else return false
  (tail.mark.read_after(tail.file, 0) catch _ { return false }) is none
    or (@look_now(step.lead) is some(other) and not step.file.matches(other))
}

// An attempt with no report of its own is over by the last line of a step that has one.
fn Follower.period_of(edit self, id: LeadId, owner: StepId) -> Period {
  // After its report, a lead yields to any attempt that has been announced.
  is_over = @last_report(id) is not none and @leads[id].reports.unjudged is none
  own = @reports.agenda.current(@steps[owner].real, @leads[id].path)
    else Period { since: long_ago, reported_by: if is_over { long_ago } else { none } }
  if own.reported_by is not none or not @has_report_coming(@steps[owner].lead) { return own }

  :reading(tail) = @steps[owner].state else return own
  Period { ..own, reported_by: tail.bookmark().modified }
}

// Whether the lead's attempt has been reported, though the follower has yet to act on that.
fn Follower.has_report_coming(edit self, id: LeadId) -> Bool {
  if @leads[id].reports.unjudged is not none { return true }

  owner = @leads[id].owner else return false
  @read_agenda(owner)
  @reports.agenda.current(@steps[owner].real, @leads[id].path)?.reported_by is not none
}

// A log that's started again while its attempt's report is unread has most likely been retried. The
// report is only about the new contents if they're surely older than it, or its step is over.
fn Follower.is_rewritten_after_report(edit self, id: LeadId, look: io.Stat) -> Bool {
  if @leads[id].is_awaited() or not (@has_unjudged_lines(id) and @has_report_coming(id)) {
    return false
  }

  owner = @steps[@leads[id].owner else panic("nothing reports the top log")]
  is_older =
    look.modified < owner.caught_up or (owner.ended_by is some(end) and look.modified <= end)

  // A log keeps its time while it's being emptied.
  @leads[id].reports.unjudged is none or not is_older or look.size == 0
}

fn Follower.has_unjudged_lines(self, id: LeadId) -> Bool {
  @latest_attempt(id) is some(step)
    and @steps[step].status is none
    and @steps[step].excerpt.key_line() is not none
}

// Brings the agenda up to this time. All of the logs are read once in a round, and again for a
// reported attempt, since any step may have come after it. Otherwise only those above the lead are.
fn Follower.update_agenda(edit self, id: LeadId, time: FileTime) {
  // No reading would catch up with a time in the future.
  is_recent = @reports.as_of <= time <= FileTime.of(Clock.now())
  if (time >= @reports.as_of and @reports.round < @rounds)
      or (is_recent and (@last_report(id) is not none or @has_report_coming(id))) {
    (@reports.as_of, @reports.round) = (dating.surely_past(), @rounds)
    readers = @leads.keys().filter_map(lead => @reader(lead))
    for step in readers { @read_agenda(step) }
    var awaited = Map<Text, Text>()
    for _, lead in @leads {
      if lead.is_awaited() and (lead.reports.log, lead.owner) is (some(log), some(owner)) {
        awaited[log] = @steps[owner].real
      }
    }

    @reports.agenda.revisit(Set.of(readers.map(step => copy @steps[step].real)), awaited)
  } else if time >= @reports.as_of {
    var above = @leads[id].owner
    while above is some(step) {
      @read_agenda(step)
      above = @leads[@steps[step].lead].owner
    }
  }

  if @lookout?.restart is none and @leads[top].steps.last() is some(run) {
    floor = @steps[run].times.floor
    @reports.agenda.visit(@allowed, edit @ledger, floor, @output, @settings.conventions)
  }
}

fn Follower.read_agenda(edit self, id: StepId) {
  if not @reports.agenda.is_reading(@steps[id].real) { return }

  :reading(tail) = @steps[id].state else return
  @reports.agenda.read_on(@steps[id].real, tail.file, @rules_for(id)) catch _ {}
}

// The follower may have read further in the step's log than the agenda has.
fn Follower.read_agenda_to(edit self, id: StepId, line: Int) {
  if not @reports.agenda.has_read(@steps[id].real, line) { @read_agenda(id) }
}

// The follower has come to the announcement of an attempt at the path.
fn Follower.reach_turn(edit self, owner: StepId, path: Str, line: Int) {
  @read_agenda_to(owner, line)
  @reports.agenda.reach(@steps[owner].real, path, line)
}

fn Follower.enter_in_agenda(edit self, id: StepId) {
  if not @has_reports() { return }

  step = @steps[id]
  :reading(tail) = step.state else return
  parent = @leads[step.lead].owner.map(owner => copy @steps[owner].real)
  @reports.agenda.expect_start(step.real, parent, tail.file, tail.position())
}
