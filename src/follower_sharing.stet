// Keeping a log's last attempt for the step that wrote it. Followed live, that step claims the log
// by announcing it. But a follower that's behind comes to the earlier step's mention first.
part of follower

// An outline that was read when all that's older than `as_of` had been written.
type Lookahead { outline: Outline = Outline.empty(), as_of: FileTime = long_ago }

// The later step that takes a log, if any does, for as long as the log looks like this.
type Finding { look: io.Stat, author: Author? }

// Returns the other step that the opening's last attempt is kept for, as the log looks now.
spec fn Follower.rival(self, id: LeadId, opening: Opening) -> Author? {
  (lead, finding) = (try @leads.get(id), try @findings.get(opening.file_id))
  (owner, author) = (try @steps.get(try lead.owner), try finding.author)
  is_own = owner.file == author.file
    and lead.announcement is some(announcement)
    and announcement.line.number > author.lines_before
  if finding.look == opening.look and not is_own { author } else { none }
}

// Whether the opening starts at lines that another step wrote.
fn Follower.is_another_steps(edit self, id: LeadId, opening: Opening) -> Bool {
  spec owner_then = old @leads[id].owner
  spec is_new_look = (old @findings).get(opening.file_id)?.look != opening.look

  // A log is refused if it starts at a rival's attempt, and never if there's no rival.
  claim if @rival(id, opening) is some(author) and opening.tail.mark.size >= author.start { result }
  claim if result { @rival(id, opening) is not none }

  // A rival is the outline's answer for this step's mention, and for the log as it looks now.
  claim before Outline.later_author(_, log, look, file, line) {
    log == opening.file_id
      and look == opening.look
      and owner_then is some(step)
      and file == old @steps[step].file
      and line == old @leads[id].announcement?.line.number
  }

  claim if is_new_look and @rival(id, opening) is some(author) {
    Outline.later_author returned some(author)
  }

  claim every Outline.later_author(_, log, look, _, _) returned author {
    @findings.get(log) == Finding { look, author }
  }

  // It's asked whenever the follower is behind, and has seen the step end before the last write.
  claim if is_new_look
      and (old @nesting > 0 or old @stirred_count > 1)
      and owner_then is some(step) {
    if @steps[step].ended_by is some(end) and end < opening.look.modified {
      Outline.later_author called
    }
  }

  owner = @leads[id].owner else return false
  look = opening.look
  if @findings.get(opening.file_id)?.look != look {
    @findings.swap_remove(opening.file_id)
    if not (@is_behind() and @has_ended_before(owner, look.modified)) { return false }

    @read_ahead(look.modified)
    line = @leads[id].announced_line()
    later = @lookahead.outline.later_author(opening.file_id, look, @steps[owner].file, line)
    @findings[opening.file_id] = Finding { look, author: later }
  }

  author = @findings[opening.file_id].author else return false
  if @as_author(id, opening.file_id) is not none { return false }

  // Earlier attempts go to the steps in the order that they name the log, if it was there by then.
  opening.tail.mark.size >= author.start
    or (opening.file_id.birth(look.modified) is some(born) and @has_ended_before(owner, born))
}

// Whether this lead only refers to a log that's announced in lines the follower has yet to come to.
fn Follower.is_announced_ahead(edit self, id: LeadId, opening: Opening) -> Bool {
  if not (@leads[id].only_refers and @is_behind()) { return false }

  owner = @leads[id].owner else panic("nothing refers to the top log's lead")
  @read_ahead(opening.look.modified)
  @lookahead.outline.is_announced_outside(
    @steps[owner].file,
    opening.file_id,
    opening.look.modified,
  )
}

// Whether there may be steps that the follower has yet to hear of.
fn Follower.is_behind(self) -> Bool { @nesting > 0 or @stirred_count > 1 }

// A step whose log is only half read counts as ended, so that the outline is asked.
fn Follower.has_ended_before(self, id: StepId, time: FileTime) -> Bool {
  @steps[id].ended_by is some(end) and end < time
}

// Brings the outline up to this time, though only once in a round.
fn Follower.read_ahead(edit self, time: FileTime) {
  if time < @lookahead.as_of or @lookahead_round == @rounds { return }

  @lookahead_round = @rounds
  @lookahead.as_of = dating.surely_past()
  run = @leads[top].steps.last() else panic("every step is below the top log's")
  scope = outline.Scope { ..@scope(@steps[run].times.floor), remainders: @remainders() }
  rest = scope.remainders.get(@steps[run].file)
  skim = @top_lookout().skim_run(rest, @rules_for(run)) catch _ { return }
  if not @is_top_emptied() {
    @lookahead.outline.read(skim, @steps[run].real, @allowed, scope, edit @ledger)
  }
}

// Leaves out the branches that have been released, so that a long run isn't read again and again.
fn Follower.remainders(self) -> Map<FileId, Remainder> {
  var remainders = Map<FileId, Remainder>()
  for _, step in @steps {
    :reading(tail) = step.state else continue

    start = tail.batch_start
    leads = step.leads.values().sorted_by(lead => @leads[lead].priority)
    var announcements = leads.filter_map(lead => @leads[lead].announcement)
    announcements.retain(each => each.line.number <= start.lines)
    announcements.dedup()
    remainders[step.file] = Remainder { start, earlier: announcements.map(each => each.line) }
  }

  remainders
}

fn Follower.scope(self, floor: FileTime) -> outline.Scope {
  outline.Scope { conventions: @settings.conventions, base: @settings.base, floor }
}

// Returns what's being kept in this file for the lead's step, if anything is.
fn Follower.as_author(self, id: LeadId, file: FileId) -> read Author? {
  author = try (try @findings.get(file)).author
  owner = try @leads[id].owner
  is_own = @steps[owner].file == author.file and @leads[id].announced_line() > author.lines_before
  if is_own { author } else { none }
}

fn Lead.announced_line(self) -> Int {
  (@announcement else panic("only the top log has no announcement")).line.number
}

// Whether the opening is an attempt that was kept for the lead's step.
fn Follower.is_kept_attempt(self, id: LeadId, opening: Opening) -> Bool {
  author = @as_author(id, opening.file_id) else return false
  author.is_surely_an_attempt and author.start == opening.tail.mark.size
}

// Whether this step has ended short of the attempt that's kept for its lead, which no further
// announcement is going to fetch.
fn Follower.is_short_of_kept_attempt(self, id: StepId) -> Bool {
  step = @steps[id]
  author = @as_author(step.lead, step.file) else return false
  step.state is :ended(ending, _)
    and ending.is_verdict
    and not author.is_retried
    and @ledger.bookmarks.get(step.file) is some(bookmark)
    and bookmark.mark.size <= author.start
}
