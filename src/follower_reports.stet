// Ending a step by its parent's report of its exit status.
//
// A report comes in two halves. Before its line is shown, all that the attempt wrote is gathered.
// Afterward the attempt is judged, which may also be long after it has ended or been released.
//
// Without --exited, the rosters and the agenda stay empty. So the other parts never ask whether a
// run has reports. They call what's here, in follower_dividing and in follower_precedence, and that
// finds nothing to do. `has_reports` is asked to keep those records empty, or by a rule that
// doesn't go by them.
part of follower

// What the follower keeps for the reports of the whole run.
type Reports {
  agenda: Agenda,
  as_of: FileTime = long_ago,     // all that's older had been written when the agenda was last read
  round: Int = 0,                 // in which that was
  cuts: Map<Text, Cuts> = Map(),  // of the logs that are being divided, by real path
  laggards: Laggards = Laggards {},
}

// What a lead keeps for the reports of its attempts.
type LeadReports {
  log: Text? = none,              // its real path, as the agenda had it at the announcement
  unjudged: Report? = none,       // one that has been read, while its attempt is still to be judged
  has_to_go_first: Bool = false,  // a later step uses one of its logs, so it isn't held back
}

fn Follower.has_reports(self) -> Bool { @settings.conventions.has_reports() }

// The file of an attempt that left nothing to read.
const no_file = FileId { device: -1, inode: -1, born: none }

// `to_judge` is the report's lead, unless it's an echo or its attempt's lines have to wait.
type Heard { report: Report, to_judge: LeadId? }

// The first half, for a line of this step's. Returns none if the exit names no log that it may
// report.
fn Follower.hear_report(edit self, id: StepId, line: Line, exit: Exit) -> Heard? {
  (owner, found) = try @report_of(id, exit, line)
  @read_agenda_to(id, line.number)
  is_echo = found.is_echo and not @has_run_unseen(id, owner, found.path)
  report = Report { ..found, is_echo, written_by: @tail(id).bookmark().modified }
  if report.is_echo {
    @reports.agenda.pass_echo(@steps[id].real, report.path, line.number)
    return Heard { report, to_judge: none }
  }

  lead = @reported_lead(owner, report.path)
  if @leads[lead].obstacle is some(:circular) { return none }

  @settle(lead, can_wait: false)
  look = @look_now(lead)
  @steps[owner].roster.note_report(report, look)
  @leads[lead].reports.unjudged = report
  is_gathered = @gather(lead, report, can_wait: true)
  @reports.agenda.pass(@steps[id].real, report.path, line.number)
  Heard { report, to_judge: if is_gathered { lead } else { none } }
}

// Returns the line of the lead's last report, if its log has changed since.
fn Follower.outdated_report(self, id: LeadId) -> Int? {
  original = try @steps[try @leads[id].owner].roster.original(@leads[id].path)
  if @look_now(id) != original.look { original.words.line.number } else { none }
}

// From now on, no report is an echo of that one.
fn Follower.note_change(edit self, id: LeadId, report_line: Int) {
  (owner, path) = (@leads[id].owner else panic("nothing reports the top log"), @leads[id].path)
  @steps[owner].roster.note_change(path, report_line)
  @reports.agenda.note_change(@steps[owner].real, path, report_line)
}

// A retry that nobody announces may come and go between two looks, or at a path that's no longer
// watched. Whether that explains a change since the owner's last report, by the lines that `id`
// has.
fn Follower.has_run_unseen(edit self, id: StepId, owner: StepId, path: Str) -> Bool {
  look = (allowed.look(path) catch _ { none }) else return false
  if look == @steps[owner].roster.original(path)?.look { return false }
  if look.modified > @tail(id).bookmark().modified { return false }

  @update_agenda(@steps[id].lead, look.modified)
  not @reports.agenda.has_turns(@steps[owner].real, path)
    and @allowed.has_writer(allowed.resolve(path).real catch _ { return false }) != true
}

// Acts on a report that had to wait for its attempt's lines, if there is one.
fn Follower.settle(edit self, id: LeadId, can_wait: Bool) {
  report = copy @leads[id].reports.unjudged else return
  if @gather(id, report, can_wait) { @judge(id, report) }
}

// Lines after a step's end line may report a log that it announced before.
fn Follower.report_of(self, id: StepId, exit: Exit, line: Line) -> (StepId, Report)? {
  for step in reverse @leads[@steps[id].lead].steps {
    if @steps[step].roster.report_of(exit, line) is some(report) { return (step, report) }
    if not @steps[step].label.is_afterword { break }
  }

  none
}

// A lead that passed is let go, and so may have to be made again. It doesn't take its path back
// from any other step.
fn Follower.reported_lead(edit self, owner: StepId, path: Str) -> LeadId {
  if @steps[owner].leads.get(path) is some(known) { return known }

  announcement = @steps[owner].roster.announcement(path)
  @add_lead(owner, Sighting { path, announcement, is_retry: false }, is_latest: false)
}

// Reads all that the reported attempt wrote, and lets go of its file. Returns false if that's left
// for a later round.
fn Follower.gather(edit self, id: LeadId, report: Report, can_wait: Bool) -> Bool {
  is_new_result = (report.status is :success) != @has_latest_passed(id)
  if report.is_repeat and @reader(id) is none and not @has_unjudged_lines(id) {
    // Whatever is new may be a retry that nobody announced, or just the last attempt's late lines.
    look = if is_new_result { none } else { @look_now(id) }
    @leads[id].awaited = if look is some(now) { :hinted(by: now.modified) } else { :attempt }
  }

  // The report may show that there's something new after all.
  if @leads[id].is_awaited() { @leads[id].watch.dull_look = none }

  @nesting += 1
  if @nesting <= max_nesting { @catch_up(id) }
  is_held_up = @nesting > max_nesting
    or tasks.is_canceled()
    or @leads[id].is_queued()
    or (@leads[id].is_awaited()
      and @leads[id].obstacle is some(:unreadable(:too_many) | :unsettled))
  @nesting -= 1
  if is_held_up and can_wait { return false }

  if @reader(id) is some(step) { @end_at_report(step, report, is_new_result) }

  // The report is of an attempt that has been written over.
  if @leads[id].is_awaited() and @leads[id].obstacle is some(:later_attempts) {
    @forget_attempt(@leads[id].owner else panic("nothing reports the top log"), @leads[id].path)
  }

  true
}

// Lines after an attempt's end make another attempt if a further report is theirs.
fn Follower.end_at_report(edit self, id: StepId, report: Report, is_new_result: Bool) {
  edit step = @steps[id]
  (step.status, step.last_report) = (none, report.status)
  is_attempt = report.is_repeat and (step.origin is :begun_again or is_new_result)
  if step.label.is_afterword and is_attempt {
    @uses[step.real].attempts += 1
    step.label = Label { ..step.label, attempt: @uses[step.real].attempts, is_afterword: false }
    step.origin = :noticed
  }

  @cut_short(id, :unfinished)
}

// Gives the lead's latest attempt its status, and says so if that makes a difference.
fn Follower.judge(edit self, id: LeadId, report: Report) {
  edit lead = @leads[id]
  (lead.reports.unjudged, lead.awaited, lead.watch.active_at) = (none, :nothing, Clock.monotonic())

  // The lines stay with the step that's reading them, which ends once they stop.
  if @latest_attempt(id) is none
      and @reader_in(@leads[id].obstacle) is some(other)
      and not @has_begun_since(other, report.written_by) {
    @steps[other].status = report.status
    if report.status is :success { return }
  }

  attempt = @latest_attempt(id) else @stand_in(id)
  edit step = @steps[attempt]
  before = step.fate()
  step.status = report.status
  if step.fate().words() == before.words() { return }

  step.label.is_afterword = false
  @account.ended(step.label, step.fate())

  // It's released again, to replace what it left with its parent.
  if step.is_set_aside {
    (step.is_set_aside, step.lead) = (false, id)
    @leads[id].steps.insert(0, attempt)
  }
}

// Whether the step began after this time, or has come to a further attempt that went on after it.
fn Follower.has_begun_since(self, id: StepId, time: FileTime) -> Bool {
  if @steps[id].times.floor > time { return true }

  (tail, rules) = (@tail(id), @settings.conventions)
  tail.bookmark().modified > time
    and (seams.last_seam(tail.file, 0, tail.mark.size, false, rules) catch _ { none }) is not none
}

// Returns the step that the obstacle says is already following a log, if it still is.
fn Follower.reader_in(self, obstacle: Obstacle?) -> StepId? {
  some(:same_as(label)) = obstacle else return none
  for other, _ in @leads {
    if @reader(other) is some(step) and @steps[step].label == label { return step }
  }

  none
}

// Returns the last attempt that has ended at the lead, unless another has been announced since.
fn Follower.latest_attempt(self, id: LeadId) -> StepId? {
  @steps[try @leads[id].owner].latest.get(@leads[id].path)
}

fn Follower.has_latest_passed(self, id: LeadId) -> Bool {
  @latest_attempt(id) is some(step) and @steps[step].fate().ending() is :passed
}

fn Follower.last_report(self, id: LeadId) -> Status? {
  @steps[try @leads[id].owner].roster.status(@leads[id].path)
}

// Remembers the attempt for any report that's still to come.
fn Follower.note_attempt(edit self, id: StepId) {
  lead = @steps[id].lead
  owner = @leads[lead].owner else return
  path = copy @leads[lead].path
  if not @steps[owner].roster.has(path) { return }

  @forget_attempt(owner, path)
  @steps[owner].latest[path] = id
}

fn Follower.forget_attempt(edit self, owner: StepId, path: Str) {
  step = @steps[owner].latest.swap_remove(path) else return
  if @steps[step].is_set_aside { _ = @steps.swap_remove(step) }
}

// A report is never of an attempt from before the last announcement, unless that's the retry
// itself, which was seen first.
fn Follower.await_attempt(edit self, id: LeadId) {
  owner = @leads[id].owner else panic("nothing announces the top log")
  @reach_turn(owner, copy @leads[id].path, @leads[id].announced_line())
  @leads[id].reports.log = copy @reports.agenda.log_at(@steps[owner].real, @leads[id].path)
  step = @latest_attempt(id) else return
  if @steps[step].origin is not :noticed or @steps[step].status is not none {
    @forget_attempt(owner, @leads[id].path)
  }
}

// Makes a step for an attempt that has nothing to show.
fn Follower.stand_in(edit self, id: LeadId) -> StepId {
  lead = @leads[id]
  real = allowed.resolve(lead.path).real catch _ { copy lead.path }
  edit use = @uses.get_or_insert(real, PathUse { heir: id })
  use.attempts += 1
  label = Label { ..lead.label, attempt: use.attempts }

  step = StepId(@new_id())
  @steps[step] = Step {
    lead: id,
    label,
    real,
    file: no_file,
    origin: :announced,
    beginning: none,
    first_round: @rounds,
    times: lead.times,
    state: :ended(:unfinished, at: Clock.monotonic()),
    announcement: lead.announcement,
  }

  @leads[id].steps.push(step)
  @note_attempt(step)
  step
}

// Returns the chain of a step that's being released. If it may yet be reported, it's set aside
// until its parent is released, and holds nothing but its excerpt and its children's chains.
fn Follower.remove_step(edit self, id: StepId) -> Chain? {
  // A step that exited with 0 and didn't write FAILED leaves nothing to blame, and any other status
  // does.
  spec fate = old @steps[id].fate()
  claim if fate.status is some(:success) and fate.own != :failed { result is none }
  claim if fate.status is some(:exit(_) | :signal(_)) or fate.own == :failed { result is not none }

  frame = @steps[id].frame(id, @folder_for_mentions(id))
  for child in @steps[id].latest.values() { _ = @steps.swap_remove(child) }

  lead = @steps[id].lead
  if @latest_attempt(lead) == id and @leads[lead].owner is some(owner) {
    // Copying the chains at every level would be slow in a deep run that's over.
    if @steps[owner].ended_at() is none or @steps[id].suspects.is_empty() {
      edit step = @steps[id]
      (step.is_set_aside, step.latest, step.roster) = (true, Map(), Roster.new())
      return blame.chain_through(frame, step.suspects.values())
    }

    @forget_attempt(owner, @leads[lead].path)
  }

  step = @steps.swap_remove(id) else panic("a lead's steps are in the tree")
  var suspects = List<Chain>()
  for (_, chain) in take (take step.suspects).into_list() { suspects.push(chain) }
  blame.chain_through(frame, suspects)
}
