// Letting go of branches that have finished.
part of follower

// `now` is from before the lead was last looked at, so a slow round can't make it seem quiet.
fn Follower.release_if_finished(edit self, id: LeadId, now: MonotonicTime) {
  owner_ended_at = if @leads[id].owner is some(owner) { @steps[owner].ended_at() } else { none }
  quiet_since = max(@leads[id].watch.active_at, owner_ended_at else @leads[id].watch.active_at)
  is_quiet = now - quiet_since >= @settings.grace
  @settle(id, can_wait: not is_quiet or owner_ended_at is none)
  if is_quiet and @reader(id) is some(step) {
    is_idle_afterword = not @steps[step].counts(:unfinished) and @steps[step].leads.is_empty()

    // A step that was left running in the background is followed while it has its log open.
    is_abandoned = (owner_ended_at is not none or is_idle_afterword or @steps[step].is_done())
      and @allowed.has_writer(@steps[step].real) != true
    if is_abandoned or @has_unfinished_end_line(step) { @cut_short(step, :unfinished) }
  }

  @release_steps(id)
  if not @leads[id].steps.is_empty() { return }

  is_finished = if owner_ended_at is none {
    is_quiet and @has_passed(id)
  } else {
    is_quiet or not (@leads[id].is_awaited() or @is_stirring(id))
  }

  if is_finished { @drop(id) }
}

// Whether the step is only being read for what follows a report.
fn Step.is_done(self) -> Bool {
  @status is not none
    or @is_cleared_by_report()
    or (@last_report is not none and @origin is :afterword)
}

// A follower that's behind comes to many finished branches in one grace period. When their files
// are needed, it doesn't wait for that. Returns true if any was closed.
fn Follower.free_files_for(edit self, id: LeadId) -> Bool {
  var has_freed = false
  for other in @lead_ids() {
    step = @reader(other) else continue
    if not (@steps[step].is_done() or @is_below_an_end(other)) { continue }
    if @is_above(id, above => above.lead == other) { continue }

    if @ends_quietly(step) and @allowed.has_writer(@steps[step].real) != true {
      @cut_short(step, :unfinished)
      has_freed = true
    }
  }

  has_freed
}

// If not, ending the step would follow a mention or a report, and so could come back for another
// lead. Or it's in the middle of one already.
fn Follower.ends_quietly(self, id: StepId) -> Bool {
  if @is_interrupted(@steps[id].lead) { return false }

  last_words = @tail(id).unfinished_line()?.text else ""
  @settings.conventions.mentions(last_words).is_empty()
    and @settings.conventions.exit_in(last_words) is none
}

// While its owner runs, any other lead is kept in case of a retry that isn't announced.
fn Follower.has_passed(self, id: LeadId) -> Bool {
  lead = @leads[id]
  (some(owner), some(real)) = (lead.owner, lead.last_real) else return false
  not lead.is_awaited() and not @steps[owner].suspects.has(real)
}

fn Follower.has_unfinished_end_line(self, id: StepId) -> Bool {
  @tail(id).unfinished_line() is some(line) and @rules_for(id).verdict(line) is not none
}

// Removes the lead's steps that have ended and have nothing left below them, in the order that they
// began.
fn Follower.release_steps(edit self, id: LeadId) {
  while @leads[id].steps.first() is some(first) {
    :ended(ending, _) = @steps[first].state else return
    if not @steps[first].leads.is_empty() { return }

    _ = @leads[id].steps.remove(0)
    step = @steps[first]
    has_a_say = step.counts(ending)
      and not step.is_cleared_by_report()
      and not @only_repeats_a_failure(step, ending)
      and not @was_cleared_by_next_run(step)
    (real, judged) = (copy step.real, step.fate().ending())
    chain = @remove_step(first)
    if has_a_say { @pass_up(id, real, judged, chain) }
  }
}

// After a report of 0, it takes an announcement or a verdict to make the log a suspect again.
fn Step.is_cleared_by_report(self) -> Bool {
  @last_report is some(:success) and @origin is not :announced and not @fate().ending().is_verdict
}

// A script and its wrapper may both say that it failed, and the first of them says why.
fn Follower.only_repeats_a_failure(self, step: Step, ending: Ending) -> Bool {
  owner = @leads[step.lead].owner else return false
  step.origin is :afterword
    and ending is :failed
    and step.suspects.is_empty()
    and @steps[owner].suspects.has(step.real)
}

// Leaves an attempt's chain with the lead's owner, in place of the last attempt's.
fn Follower.pass_up(edit self, id: LeadId, take real: Text, ending: Ending, take chain: Chain?) {
  // An attempt that passed clears its path, and no other child's chain is lost.
  claim if @leads[id].owner is some(owner) {
    (@steps[owner].suspects.get(old real) is none) == (old chain is none)
      and (if old chain is some(found) { identical(@steps[owner].suspects[old real], found) })
      and every path, other in old @steps[owner].suspects {
        path == old real
          or path == old @leads[id].last_real
          or (@steps[owner].suspects.has(path) and identical(@steps[owner].suspects[path], other))
      }
  }

  edit lead = @leads[id]
  owner = lead.owner else {
    @outcome = match take chain {
      none => :passed
      some(found) => if ending is :failed { :failed(found) } else { :unfinished(found) }
    }

    return
  }

  edit suspects = @steps[owner].suspects
  if lead.last_real is some(earlier) { _ = suspects.swap_remove(earlier) }
  if take chain is some(found) { suspects[real] = found } else { _ = suspects.swap_remove(real) }
  lead.last_real = real
}

fn Step.frame(self, id: StepId, folder: Str) -> blame.Frame {
  fate = @fate()
  blame.Frame {
    label: @label,
    ending: fate.ending(),
    excerpt: @excerpt,
    folder,
    order: Int(id),
    announcement: @announcement,
    never_written: @never_written,
    failed_by: fate.failed_by(),
    has_said_passed: fate.own is :passed,
  }
}

fn Follower.drop(edit self, id: LeadId) {
  lead = @leads.swap_remove(id) else panic("a lead is dropped once")
  edit owner = @steps[lead.owner else panic("the top log's lead stays")]
  owner.leads.swap_remove(lead.path)
  if lead.last_real is none and lead.is_unwritten() { owner.never_written.push(lead.label) }
}

// Reads what's left at a lead and everywhere below it, and releases all of that but the lead
// itself.
fn Follower.close(edit self, id: LeadId) {
  var stack: List<LeadId> = [id]
  while stack.last() is some(next) {
    if next != id { @settle(next, can_wait: false) }
    @stop_reading(next)
    below = @leads_below(next)
    if below.is_empty() {
      @release_steps(next)
      if next != id { @drop(next) }
      _ = stack.pop()
    }

    stack.append(below.reversed())
  }
}

// Reads what's left of the lead's step, and ends it.
fn Follower.stop_reading(edit self, id: LeadId) {
  if @reader(id) is some(step) { @drain(step) }
  if @reader(id) is some(step) { @cut_short(step, :unfinished) }
}
