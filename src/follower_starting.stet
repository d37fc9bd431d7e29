// From a lead to a step: trying its path again, and beginning once there's something new to read.
part of follower

// A mentioned log is read at once, so that its lines appear where it's announced. Any deeper than
// this it waits for the next round, to spare the stack.
const max_nesting = 100

// Whether the lead's path is worth a closer look. This is cheap enough to ask in every round.
fn Follower.is_stirring(self, id: LeadId) -> Bool {
  lead = @leads[id]
  if lead.is_retired { return false }
  if lead.is_held_back() and @is_past_its_turn(id) { return true }

  // The closer look reports the error.
  look = allowed.look(lead.path) catch _ { return true }
  if look is not none { return look != lead.watch.dull_look }

  lead.is_awaited() and (lead.obstacle is none or @has_new_folder(id))
}

// Whether the folder to watch for a missing log has changed, as those on the way to it are made.
fn Follower.has_new_folder(self, id: LeadId) -> Bool {
  target = allowed.resolve(@leads[id].path) catch _ { return true }
  target.found is :nothing(nearest) and @leads[id].watch.folder != nearest
}

fn Follower.try_to_begin(edit self, id: LeadId) {
  if @nesting > max_nesting { return }

  while @try_one_step(id) is some(step)
    and (@is_short_of_awaited_attempt(step) or @is_short_of_kept_attempt(step)) {}
}

// Whether this step had some lines, and they weren't yet those of the attempt that was announced.
fn Follower.is_short_of_awaited_attempt(self, id: StepId) -> Bool {
  @leads[@steps[id].lead].is_awaited() and @steps[id].excerpt.key_line() is not none
}

// Returns the step that began, once all that's there of it has been read.
fn Follower.try_one_step(edit self, id: LeadId) -> StepId? {
  // No step begins on a log that may be the next run's.
  claim before Follower.begin(_, lead, _) {
    lead == top
      or last Follower.has_next_run returned false
      or last Follower.is_overtaken returned false
  }

  @ledger.forget_rewritten()
  look = @look_now(id)
  opening = @claim_and_open(id) catch e {
    obstacle: Obstacle = match e {
      Obstacle(obstacle) => obstacle
      allowed.Outside(_) => :outside
      io.Error(cause) => if cause.reason is :missing { :missing } else { :unreadable(cause.reason) }
    }

    if @clear_obstacle(id, obstacle) { return @try_one_step(id) }

    @stop_at_obstacle(id, obstacle, look)
    return none
  }

  if id != top and @has_next_run() and @is_overtaken(opening.real, opening.file_id, opening.look) {
    if @leads[id].is_awaited() and @leads[id].obstacle is none { @note_obstacle(id, :next_runs) }
    @leads[id].is_retired = true
    return none
  }

  step = @begin(id, opening)
  @drain(step)

  // The announced attempt is still to come.
  if @leads[id].is_awaited() and @reader(id) == step { @cut_short(step, :unfinished) }

  step
}

// Returns true if a finished step was ended to make room, so that another try may succeed.
fn Follower.clear_obstacle(edit self, id: LeadId, obstacle: Obstacle) -> Bool {
  match obstacle {
    :unreadable(:too_many) => @free_files_for(id)
    :same_as(_) => @free_log_for(id, obstacle)
    else => false
  }
}

// Settles what the lead waits for now. `look` is from before the try that failed.
fn Follower.stop_at_obstacle(edit self, id: LeadId, obstacle: Obstacle, look: io.Stat?) {
  // What was said of the path stands, whatever the next run has done to it.
  if @leads[id].obstacle is not none and id != top and @has_next_run() { return }

  if @leads[id].is_awaited() or obstacle.is_fatal() { @note_obstacle(id, obstacle) }
  if obstacle is :undated { @note_held(id) }

  is_queued = @has_to_queue(id, obstacle)
  edit lead = @leads[id]
  lead.watch.dull_look = if obstacle.lasts_until_the_file_changes() { look } else { none }
  if obstacle is :circular { lead.is_retired = true }
  if obstacle.ends_the_wait() and not is_queued { lead.awaited = :nothing }
}

fn Follower.origin_of(self, id: LeadId, opening: Opening) -> Origin {
  // Lines that were added before the step or its announcement never count as its attempt.
  spec is_kept = @findings.get(opening.file_id)?.author?.start == opening.tail.mark.size
  claim if opening.tail.mark.size > 0 and not is_kept and result != :afterword {
    opening.look.modified >= @leads[id].times.floor
      and opening.look.modified >= @leads[id].announced.dated_from
  }

  if opening.tail.stop is not none { return :afterword }

  lead = @leads[id]
  if opening.tail.mark.size == 0 or @is_kept_attempt(id, opening) {
    // A log that another step had when it was announced isn't awaited, but this is its attempt.
    is_announced = lead.is_awaited() or lead.obstacle is some(:same_as(_))
    return if is_announced { :announced } else { :noticed }
  }

  // What was added before the announcement can't be the announced attempt's.
  is_in_time = opening.look.modified >= max(lead.announced.dated_from, lead.times.floor)
  if lead.is_awaited() and is_in_time { :announced } else { :afterword }
}

// A step's children can't be older than its file, or than the announcement of its retry.
fn Follower.times_below(self, lead: Lead, opening: Opening, label: Label) -> Times {
  claim result.floor >= lead.times.floor and result.certain == lead.times.certain
  claim if @settings.since is none and opening.file_id.born is some(born) {
    born <= result.floor or born > opening.look.modified
  }

  claim if label.attempt > 1 and not label.is_afterword {
    lead.announced.dated_from <= result.floor or opening.look.modified <= result.floor
  }

  var times = lead.times
  if label.attempt > 1 and not label.is_afterword {
    times = times.no_earlier_than(min(lead.announced.dated_from, opening.look.modified))
  }

  if @settings.since is none and opening.file_id.birth(opening.look.modified) is some(born) {
    times = times.no_earlier_than(born)
  }

  times
}

// Returns a time before which the step that was announced here hadn't begun.
fn Follower.earliest_start(self, lead: Lead, opening: Opening) -> FileTime {
  // With --since, the logs that were there already may be copies, made in any order.
  written = opening.look.modified
  if opening.is_undated or (@settings.since is not none and written < @came_at) { return long_ago }

  born = opening.file_id.birth(written)
  is_own = opening.tail.mark.size == 0 and born is some(time) and time >= lead.times.floor
  Debut {
    announced: lead.announced,
    was_seen_waiting: lead.was_seen_waiting(),
    made: if is_own { born } else { none },
    written,
    is_empty: opening.look.size == 0,
  }.earliest()
}

fn Follower.begin(edit self, id: LeadId, take opening: Opening) -> StepId {
  proved require not @ledger.readers.has(opening.file_id)
  proved require @has_nothing_old(id, opening) and @has_nothing_of_a_rivals(id, opening)

  // The step reads on from there, has the caveat, and is the oldest that its own logs can be.
  claim @steps.get(result) is some(step)
    and step.file == old opening.file_id
    and step.state is :reading(tail)
    and tail.mark == old opening.tail.mark
    and step.label.is_undated == old opening.is_undated
    and step.times.floor >= old @leads[id].times.floor

  // Lines that were added before the step above it began don't start an attempt.
  spec start = old opening.tail.mark.size
  spec is_kept = old @findings.get(opening.file_id)?.author?.start == start
  claim if start > 0 and not is_kept and old opening.look.modified < old @leads[id].times.floor {
    @steps[result].origin == :afterword
  }

  origin = @origin_of(id, opening)
  real = opening.real
  file_id = opening.file_id
  if origin is not :afterword { @uses[real].attempts += 1 }

  label = Label {
    ..@leads[id].label,
    attempt: if id == top { 1 } else { @uses[real].attempts },
    is_afterword: origin is :afterword,
    is_undated: opening.is_undated,
  }

  @ledger.check_out(file_id, label)

  // What's left of the last attempt's branch mustn't get the lines of the new one's.
  began = if origin is :announced { @earliest_start(@leads[id], opening) } else { long_ago }
  times = @times_below(@leads[id], opening, label).no_earlier_than(began)
  if origin is not :afterword { @make_way_for_retry(id, times.floor) }

  step = StepId(@new_id())
  last_report = @last_report(id)
  is_after_its_report = origin is :noticed and @leads[id].is_unwritten()
  edit lead = @leads[id]
  lead.steps.push(step)
  if origin is :announced { lead.awaited = :nothing }
  lead.watch.dull_look = none
  lead.obstacle = none
  @steps[step] = Step {
    lead: id,
    label,
    real,
    file: file_id,
    origin,
    beginning: opening.beginning,
    first_round: @rounds,
    times,
    state: :reading(take opening.tail),
    announcement: lead.announcement,
    status: if is_after_its_report { last_report } else { none },
    last_report,
  }

  @enter_in_agenda(step)
  @has_begun_a_step = true
  if origin is not :afterword { @account.began(label) }

  step
}
