// Letting go of branches that have finished.
part of follower

// `now` is from before the lead was last looked at, so a slow round can't make it seem quiet.
fn Follower.release_if_finished(edit self, id: LeadId, now: MonotonicTime) {
  owner_ended_at = if @leads[id].owner is some(owner) { @steps[owner].ended_at() } else { none }
  quiet_since = max(@leads[id].active_at, owner_ended_at else @leads[id].active_at)
  is_quiet = now - quiet_since >= @settings.grace
  if is_quiet and @reader(id) is some(step) {
    // A step that was left running in the background is followed while it has its log open.
    is_abandoned = owner_ended_at is not none and not @allowed.has_writer(@steps[step].real)
    if is_abandoned or @has_unfinished_end_line(step) { @cut_short(step, :unfinished) }
  }

  @release_steps(id)
  if @leads[id].steps.is_empty() and owner_ended_at is not none {
    if is_quiet or not (@leads[id].is_awaited or @is_stirring(id)) { @drop(id) }
  }
}

fn Follower.has_unfinished_end_line(self, id: StepId) -> Bool {
  @tail(id).unfinished_line() is some(line) and @settings.conventions.verdict(line.text) is not none
}

// Removes the lead's steps that have ended and have nothing left below them, in the order that they
// began.
fn Follower.release_steps(edit self, id: LeadId) {
  while @leads[id].steps.first() is some(first) {
    :ended(ending, _) = @steps[first].state else return
    if not @steps[first].leads.is_empty() { return }

    _ = @leads[id].steps.remove(0)
    chain = @remove_step(first, ending)
    lead = @leads[id]
    if lead.owner is some(owner) {
      edit suspects = @steps[owner].suspects
      if take chain is some(found) {
        suspects[lead.path] = found
      } else {
        _ = suspects.swap_remove(lead.path)
      }
    } else if ending.is_verdict {
      @outcome = if take chain is some(found) { Outcome.failed(found) } else { Outcome.passed }
    }
  }
}

fn Follower.remove_step(edit self, id: StepId, ending: Ending) -> Chain? {
  step = @steps.swap_remove(id) else panic("a step is released once")
  frame = blame.Frame {
    label: step.label,
    ending,
    excerpt: step.excerpt,
    order: Int(id),
    announcement: step.announcement,
    never_written: step.never_written,
  }

  var suspects = List<Chain>()
  for (_, chain) in take (take step.suspects).into_list() { suspects.push(chain) }
  blame.chain_through(frame, suspects)
}

fn Follower.drop(edit self, id: LeadId) {
  lead = @leads.swap_remove(id) else panic("a lead is dropped once")
  edit owner = @steps[lead.owner else panic("the top log's lead stays")]
  owner.leads.swap_remove(lead.path)
  if lead.is_awaited and lead.notice is some(:missing) { owner.never_written.push(lead.label) }
}

// Reads what's left at a lead and everywhere below it, and releases all of that but the lead
// itself.
fn Follower.close(edit self, id: LeadId) {
  var stack: List<LeadId> = [id]
  while stack.last() is some(next) {
    if @reader(next) is some(step) { @drain(step) }
    if @reader(next) is some(step) { @cut_short(step, :unfinished) }

    below = @leads[next].steps.flat_map(step => @steps[step].leads.values())
    if below.is_empty() {
      @release_steps(next)
      if next != id { @drop(next) }
      _ = stack.pop()
    }

    stack.append(below.reversed())
  }
}
