// Letting the earlier users of a log go first. Its attempts are handed out from its start, so a
// step that's read out of turn would get their lines, and then their reports.
part of follower

// The leads that the follower may be behind with, in this round.
type Laggards {
  unsorted: List<LeadId> = [],
  by_log: Map<Text, Heap<Laggard>> = Map(),  // by each log that's reported in their branches
  has_held_one: Bool = false,
  interrupted: List<StepId> = [],  // those that are making way, in the middle of a line
}

type Laggard { lead: LeadId, reported_by: FileTime }

fn is_earlier(a: Laggard, b: Laggard) -> Bool { a.reported_by < b.reported_by }

fn Follower.note_laggards(edit self, ids: [LeadId]) {
  if not @has_reports() { return }

  @reports.laggards = Laggards { unsorted: ids.filter(id => id != top and @may_lag(id)) }
}

fn Follower.may_lag(self, id: LeadId) -> Bool {
  @leads.has(id) and (@leads[id].is_awaited() or @reader(id) is not none)
}

// The lead is being held back. Its log is read ahead now, while it still has its turn.
fn Follower.note_held(edit self, id: LeadId) {
  if @leads[id].reports.log is none { return }

  @update_agenda(id, @leads[id].announced.dated_from)
  @reports.laggards.unsorted.push(id)
  @reports.laggards.has_held_one = true
}

// Call this before the owner's announcement of the path is acted on.
fn Follower.let_earlier_users_go(edit self, owner: StepId, path: Str, line: Int, by: FileTime) {
  if @reports.laggards.unsorted.is_empty() and @reports.laggards.by_log.is_empty() { return }

  @read_agenda_to(owner, line)
  @update_agenda(@steps[owner].lead, by)
  log = copy @reports.agenda.log_at(@steps[owner].real, path) else return

  // If it's about to be read, those that were held back needn't come in the middle of its account.
  var announced = Map<Text, FileTime>()
  if @reports.laggards.has_held_one
      and (allowed.look(log) catch _ { none }) is some(look)
      and look.modified >= @steps[owner].times.certain {
    announced = @reports.agenda.logs_below(log)
  }

  announced[log] = by
  @reports.laggards.interrupted.push(owner)
  for each, time in announced {
    if @reports.agenda.is_shared(each) { @catch_up_with_reports(each, time) }
  }

  _ = @reports.laggards.interrupted.pop()
}

// Reads the branches that had reported an attempt at the log before this time.
fn Follower.catch_up_with_reports(edit self, log: Str, time: FileTime) {
  @sort_laggards()
  while (@reports.laggards.by_log.get(log) else return).peek() is some(next)
      and next.reported_by < time {
    id = copy next.lead
    _ = @reports.laggards.by_log[log].pop(is_earlier)
    if not @may_lag(id) or @is_interrupted(id) { continue }

    if @leads[id].is_held_back() { @leads[id].reports.has_to_go_first = true }
    if @look_at(id) and @leads[id].is_awaited() { @try_to_begin(id) }
  }
}

fn Follower.sort_laggards(edit self) {
  for id in replace(edit @reports.laggards.unsorted, []) {
    if not @may_lag(id) or @is_interrupted(id) { continue }

    for (log, reported_by) in @reports.agenda.reports_below(@leads[id].reports.log else continue) {
      @reports.laggards.by_log.get_or_insert(log, Heap())
        .push(Laggard { lead: id, reported_by }, is_earlier)
    }
  }
}

// Whether a step at this lead or below it is making way, so that it can't be read or ended now.
fn Follower.is_interrupted(self, id: LeadId) -> Bool {
  @reports.laggards.interrupted.any(
    step => @steps[step].lead == id or @is_above(@steps[step].lead, above => above.lead == id)
  )
}

// The late lines of a reported step give way to an attempt that another step announces there.
// Returns true if they did.
fn Follower.free_log_for(edit self, id: LeadId, obstacle: Obstacle) -> Bool {
  if not (@has_reports() and @leads[id].is_awaited()) or @leads[id].only_refers { return false }

  step = @reader_in(obstacle) else return false
  if not (@steps[step].label.is_afterword and @steps[step].last_report is not none) { return false }
  if not @ends_quietly(step) { return false }

  @cut_short(step, :unfinished)
  true
}

// A step above can't be read out of turn. So if its attempt has the log, and was reported before
// the last write, an announced one waits behind that.
fn Follower.has_to_queue(edit self, id: LeadId, obstacle: Obstacle) -> Bool {
  if not @leads[id].is_awaited() or @leads[id].reports.log is none { return false }

  earlier = @steps[@reader_in(obstacle) else return false].lead
  (some(owner), some(look)) = (@leads[earlier].owner, @look_now(id)) else return false
  @has_report_coming(earlier) and @period_of(earlier, owner).was_over_before(look.modified)
}

fn Lead.is_queued(self) -> Bool { @is_awaited() and @obstacle is some(:same_as(_)) }
