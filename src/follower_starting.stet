// From a lead to a step: finding the file, and beginning once there's something new to read.
part of follower

// A mentioned log is read at once, so that its lines appear where it's announced. Any deeper than
// this it waits for the next round, to spare the stack.
const max_nesting = 100

// Whether the lead's path is worth a closer look. This is cheap enough to ask in every round.
fn Follower.is_stirring(self, id: LeadId) -> Bool {
  lead = @leads[id]
  if lead.is_retired { return false }
  if lead.is_held_back() and @is_past_its_turn(id) { return true }

  // The closer look reports the error.
  look = allowed.look(lead.path) catch _ { return true }
  if look is not none { return look != lead.watch.dull_look }

  lead.is_awaited() and (lead.obstacle is none or @has_new_folder(id))
}

// Whether the folder to watch for a missing log has changed, as those on the way to it are made.
fn Follower.has_new_folder(self, id: LeadId) -> Bool {
  target = allowed.resolve(@leads[id].path) catch _ { return true }
  target.found is :nothing(nearest) and @leads[id].watch.folder != nearest
}

fn Follower.try_to_begin(edit self, id: LeadId) {
  if @nesting > max_nesting { return }

  while @try_one_step(id) is some(step)
    and (@is_short_of_awaited_attempt(step) or @is_short_of_kept_attempt(step)) {}
}

// Whether this step had some lines, and they weren't yet those of the attempt that was announced.
fn Follower.is_short_of_awaited_attempt(self, id: StepId) -> Bool {
  @leads[@steps[id].lead].is_awaited() and @steps[id].excerpt.key_line() is not none
}

// Returns the step that began, once all that's there of it has been read.
fn Follower.try_one_step(edit self, id: LeadId) -> StepId? {
  // No step begins on a log that may be the next run's.
  claim before Follower.begin(_, lead, _) {
    lead == top
      or last Follower.has_next_run returned false
      or last Follower.is_overtaken returned false
  }

  @ledger.forget_rewritten()
  look = @look_now(id)
  opening = @find_opening(id) catch e {
    obstacle: Obstacle = match e {
      Obstacle(obstacle) => obstacle
      allowed.Outside(_) => :outside
      io.Error(cause) => if cause.reason is :missing { :missing } else { :unreadable(cause.reason) }
    }

    if obstacle is :unreadable(:too_many) and @free_files_for(id) { return @try_one_step(id) }
    if obstacle is :same_as(_) and @free_log_for(id, obstacle) { return @try_one_step(id) }

    // What was said of the path stands, whatever the next run has done to it.
    if @leads[id].obstacle is not none and id != top and @has_next_run() { return none }

    if @leads[id].is_awaited() or obstacle.is_fatal() { @note_obstacle(id, obstacle) }
    if obstacle is :undated { @note_held(id) }

    is_queued = @has_to_queue(id, obstacle)
    edit lead = @leads[id]
    lead.watch.dull_look = if obstacle.lasts_until_the_file_changes() { look } else { none }
    if obstacle is :circular { lead.is_retired = true }
    if obstacle.ends_the_wait() and not is_queued { lead.awaited = :nothing }

    return none
  }

  if id != top and @has_next_run() and @is_overtaken(opening.real, opening.file_id, opening.look) {
    if @leads[id].is_awaited() and @leads[id].obstacle is none { @note_obstacle(id, :next_runs) }
    @leads[id].is_retired = true
    return none
  }

  step = @begin(id, opening)
  @drain(step)

  // The announced attempt is still to come.
  if @leads[id].is_awaited() and @reader(id) == step { @cut_short(step, :unfinished) }

  step
}

// A file that nobody is reading, ready at the start of its new contents.
type Opening {
  real: Text,
  file_id: FileId,
  tail: Tail,
  look: io.Stat,
  is_undated: Bool,
  beginning: Beginning?,
}

// Whether the opening is past all that the ledger has for its file, or else nobody has been shown
// that and it's recent enough for this lead. If its age is in doubt, the opening has to say so.
spec fn Follower.has_nothing_old(self, id: LeadId, opening: Opening) -> Bool {
  (some(lead), some(bookmark)) =
    (@leads.get(id), @ledger.bookmarks.get(opening.file_id)) else return false
  if opening.tail.mark.size >= bookmark.mark.size { return true }

  bookmark.past is :unread(written)
    and written >= lead.times.floor
    and (written >= lead.times.certain or opening.is_undated or id == top)
}

spec fn Follower.has_nothing_of_a_rivals(self, id: LeadId, opening: Opening) -> Bool {
  if @rival(id, opening) is some(author) { opening.tail.mark.size < author.start }
}

// Fails with the reason if there's none.
fn Follower.find_opening(edit self, id: LeadId) -> Opening {
  claim if succeeds { not @ledger.readers.has(result.file_id) }
  claim if succeeds and @output is some(output) { not result.file_id.matches(output) }

  // A reference never opens a path that an announcement holds.
  claim if succeeds and (old @uses).get(result.real) is some(use) {
    if (old @leads).get(use.heir) is some(holder) and old @leads[id].only_refers {
      holder.only_refers
    }
  }

  claim if succeeds {
    @has_nothing_old(id, result) and @has_nothing_of_a_rivals(id, result)
  }

  // No log is opened for a step's helper, if it was last written before that step began.
  claim if succeeds and old @leads[id].owner is some(owner) {
    result.look.modified >= old @steps[owner].times.floor
  }

  claim if succeeds {
    Follower.is_own_part returned true
      or (Follower.is_another_steps returned false and Follower.is_for_a_retry returned false)
  }

  owner_began = @leads[id].owner.map(owner => @steps[owner].times.floor) else long_ago
  target = allowed.resolve(@leads[id].path)
  real = target.real
  @leads[id].watch.folder = if target.found is :nothing(nearest) {
    nearest
  } else {
    allowed.folder_of(real)
  }

  if not @allowed.covers(real) { fail Obstacle.outside }
  if @uses.has(real) and @is_above(id, step => step.real == real) { fail Obstacle.circular }

  last_heir = @uses.get(real)?.heir else id
  @lay_claim(id, real)
  if target.found is :nothing(_) { fail Obstacle.missing }
  if target.found is :something_else { fail Obstacle.not_a_file }

  file = @allowed.open(real)
  file_id = FileId.of(file)
  if @output is some(output) and file_id.matches(output) { fail Obstacle.own_output }
  if @ledger.knows(file_id) and @is_above(id, step => step.file == file_id) {
    fail Obstacle.circular
  }

  if @ledger.readers.get(file_id) is some(label) { fail Obstacle.same_as(label) }

  if @uses[real].heir == id {
    @ledger.skip_additions(file_id, file, @leads[id].announced.dated_from)
  }

  if @leads[id].is_awaited() and @leads[id].reports.unjudged is not none {
    @ledger.forget_if_hidden_by_reading(file_id, file.stat())
  }

  (bookmark, change) = @ledger.review(file_id, file, () => @allowed.has_writer(real))
  if change is :unclear { fail Obstacle.unsettled }

  times = @leads[id].times
  has_grown = change is :grown
  var decision = dating.decide(bookmark.past, has_grown, times, is_in_use: false)
  if decision is :hold and (@is_past_its_turn(id) or @allowed.has_writer(real) == true) {
    decision = dating.decide(bookmark.past, has_grown, times, is_in_use: true)
  }

  (mark, lines_before) = match decision {
    :read_all | :read_all_undated => (Mark.start(), 0)
    :read_the_rest => (bookmark.mark, bookmark.lines(file))
    :wait_for_new => fail if bookmark.past is :shown(_) {
      Obstacle.nothing_new
    } else {
      Obstacle.left_over
    }
    :hold => fail Obstacle.undated
  }

  look = file.stat()
  beginning = if mark.size > 0 { Beginning.of(file, @settings.conventions) } else { none }
  stop = if bookmark.past is :shown(_) and beginning is some(usual) {
    @end_of_epilogue(id, usual, file, mark.size, look)
  } else {
    none
  }

  opening = Opening {
    real,
    file_id,
    tail: Tail.new(file, mark, lines_before, stop),
    look,
    is_undated: decision is :read_all_undated,
    beginning,
  }

  heir = @uses[real].heir
  if heir != id { fail Obstacle.same_as(@leads[heir].label) }
  if look.modified < owner_began {
    @pass_over(id, opening, last_heir)
    fail Obstacle.left_over
  }

  is_for_another = @is_announced_ahead(id, opening)
  if not is_for_another and @is_own_part(id, opening) {
    // File times can only date a log's last attempt, and reports have shown an earlier one.
    _ = @findings.swap_remove(file_id)
    return opening
  }

  if is_for_another
      or @is_for_an_added_retry(id, opening)
      or @is_for_a_retry(id, opening.file_id, opening.look, opening.tail.mark.size)
      or @is_another_steps(id, opening) {
    @uses[real].heir = last_heir
    fail Obstacle.anothers
  }

  if id == top { @post_lookout(opening) } else { opening }
}

// The opening's lines are from before the lead's owner began. If that has ended, the step that had
// the path may still show them. Otherwise an attempt may yet be added, which has to start after
// them.
fn Follower.pass_over(edit self, id: LeadId, opening: Opening, last_heir: LeadId) {
  has_ended = @leads[id].owner is some(owner) and @steps[owner].ended_by is not none
  if has_ended and last_heir != id and @leads.has(last_heir) {
    @uses[opening.real].heir = last_heir
  } else {
    @ledger.pass_over(opening.file_id, opening.tail.file, opening.look)
  }
}

// Returns where the last attempt's lines end, if some are still unread ahead of an announced
// attempt.
fn Follower.end_of_epilogue(
  self,
  id: LeadId,
  beginning: Beginning,
  file: io.File,
  start: Size,
  look: io.Stat,
) -> Size? {
  // If there was nothing new after the announcement, no line can be from before it.
  lead = @leads[id]
  if not lead.is_awaited() or lead.obstacle is some(:nothing_new) { return none }

  match beginning.classify(file, start, look.size, @settings.conventions) {
    :attempt => none
    :epilogue(end) => end
    :unclear => if lead.awaited is :hinted(by) and look.modified <= by { look.size } else { none }
  }
}

// Whether it's too late for the attempt that was announced here to replace what's there.
fn Follower.is_past_its_turn(self, id: LeadId) -> Bool {
  @is_below_an_end(id)
    or @leads[id].takes_what_is_there()
    or @leads[id].reports.unjudged is not none
    or @is_above(id, step => @leads[step.lead].takes_what_is_there())
}

fn Lead.takes_what_is_there(self) -> Bool { @is_being_retried or @reports.has_to_go_first }

// When several leads go to one path, its next contents are for the one that was announced last.
fn Follower.lay_claim(edit self, id: LeadId, real: Str) {
  // A reference never takes a path from an announcement, and an announcement always takes it from
  // a reference.
  claim if (old @uses).get(real) is some(use) and @leads.get(use.heir) is some(rival) {
    if rival.only_refers != @leads[id].only_refers {
      succeeds and @uses[real].heir == if rival.only_refers { id } else { use.heir }
    }
  }

  edit use = @uses.get_or_insert(real, PathUse { heir: id })
  if @leads.get(use.heir) is some(rival) {
    lead = @leads[id]
    if lead.only_refers and not rival.only_refers { return }
    if lead.only_refers == rival.only_refers and rival.priority > lead.priority {
      fail Obstacle.same_as(rival.label)
    }
  }

  use.heir = id
}

fn Follower.origin_of(self, id: LeadId, opening: Opening) -> Origin {
  // Lines that were added before the step or its announcement never count as its attempt.
  spec is_kept = @findings.get(opening.file_id)?.author?.start == opening.tail.mark.size
  claim if opening.tail.mark.size > 0 and not is_kept and result != :afterword {
    opening.look.modified >= @leads[id].times.floor
      and opening.look.modified >= @leads[id].announced.dated_from
  }

  if opening.tail.stop is not none { return :afterword }

  lead = @leads[id]
  if opening.tail.mark.size == 0 or @is_kept_attempt(id, opening) {
    // A log that another step had when it was announced isn't awaited, but this is its attempt.
    is_announced = lead.is_awaited() or lead.obstacle is some(:same_as(_))
    return if is_announced { :announced } else { :noticed }
  }

  // What was added before the announcement can't be the announced attempt's.
  is_in_time = opening.look.modified >= max(lead.announced.dated_from, lead.times.floor)
  if lead.is_awaited() and is_in_time { :announced } else { :afterword }
}

// A step's children can't be older than its file, or than the announcement of its retry.
fn Follower.times_below(self, lead: Lead, opening: Opening, label: Label) -> Times {
  claim result.floor >= lead.times.floor and result.certain == lead.times.certain
  claim if @settings.since is none and opening.file_id.born is some(born) {
    born <= result.floor or born > opening.look.modified
  }

  claim if label.attempt > 1 and not label.is_afterword {
    lead.announced.dated_from <= result.floor or opening.look.modified <= result.floor
  }

  var times = lead.times
  if label.attempt > 1 and not label.is_afterword {
    times = times.no_earlier_than(min(lead.announced.dated_from, opening.look.modified))
  }

  if @settings.since is none and opening.file_id.birth(opening.look.modified) is some(born) {
    times = times.no_earlier_than(born)
  }

  times
}

// Returns a time before which the step that was announced here hadn't begun.
fn Follower.earliest_start(self, lead: Lead, opening: Opening) -> FileTime {
  // With --since, the logs that were there already may be copies, made in any order.
  written = opening.look.modified
  if opening.is_undated or (@settings.since is not none and written < @came_at) { return long_ago }

  born = opening.file_id.birth(written)
  is_own = opening.tail.mark.size == 0 and born is some(time) and time >= lead.times.floor
  Debut {
    announced: lead.announced,
    was_seen_waiting: lead.was_seen_waiting(),
    made: if is_own { born } else { none },
    written,
    is_empty: opening.look.size == 0,
  }.earliest()
}

fn Follower.begin(edit self, id: LeadId, take opening: Opening) -> StepId {
  proved require not @ledger.readers.has(opening.file_id)
  proved require @has_nothing_old(id, opening) and @has_nothing_of_a_rivals(id, opening)

  // The step reads on from there, has the caveat, and is the oldest that its own logs can be.
  claim @steps.get(result) is some(step)
    and step.file == old opening.file_id
    and step.state is :reading(tail)
    and tail.mark == old opening.tail.mark
    and step.label.is_undated == old opening.is_undated
    and step.times.floor >= old @leads[id].times.floor

  // Lines that were added before the step above it began don't start an attempt.
  spec start = old opening.tail.mark.size
  spec is_kept = old @findings.get(opening.file_id)?.author?.start == start
  claim if start > 0 and not is_kept and old opening.look.modified < old @leads[id].times.floor {
    @steps[result].origin == :afterword
  }

  origin = @origin_of(id, opening)
  real = opening.real
  file_id = opening.file_id
  if origin is not :afterword { @uses[real].attempts += 1 }

  label = Label {
    ..@leads[id].label,
    attempt: if id == top { 1 } else { @uses[real].attempts },
    is_afterword: origin is :afterword,
    is_undated: opening.is_undated,
  }

  @ledger.check_out(file_id, label)

  // What's left of the last attempt's branch mustn't get the lines of the new one's.
  began = if origin is :announced { @earliest_start(@leads[id], opening) } else { long_ago }
  times = @times_below(@leads[id], opening, label).no_earlier_than(began)
  if origin is not :afterword { @make_way_for_retry(id, times.floor) }

  step = StepId(@new_id())
  last_report = @last_report(id)
  is_after_its_report = origin is :noticed and @leads[id].is_unwritten()
  edit lead = @leads[id]
  lead.steps.push(step)
  if origin is :announced { lead.awaited = :nothing }
  lead.watch.dull_look = none
  lead.obstacle = none
  @steps[step] = Step {
    lead: id,
    label,
    real,
    file: file_id,
    origin,
    beginning: opening.beginning,
    first_round: @rounds,
    times,
    state: :reading(take opening.tail),
    announcement: lead.announcement,
    status: if is_after_its_report { last_report } else { none },
    last_report,
  }

  @enter_in_agenda(step)
  @has_begun_a_step = true
  if origin is not :afterword { @account.began(label) }

  step
}
