// Opening a lead's log at the lines that are its own, or else saying why not.
part of follower

// A file that nobody is reading, ready at the start of its new contents.
type Opening {
  real: Text,
  file_id: FileId,
  tail: Tail,
  look: io.Stat,
  is_undated: Bool,
  beginning: Beginning?,
}

// Whether the opening is past all that the ledger has for its file, or else nobody has been shown
// that and it's recent enough for this lead. If its age is in doubt, the opening has to say so.
spec fn Follower.has_nothing_old(self, id: LeadId, opening: Opening) -> Bool {
  (some(lead), some(bookmark)) =
    (@leads.get(id), @ledger.bookmarks.get(opening.file_id)) else return false
  if opening.tail.mark.size >= bookmark.mark.size { return true }

  bookmark.past is :unread(written)
    and written >= lead.times.floor
    and (written >= lead.times.certain or opening.is_undated or id == top)
}

spec fn Follower.has_nothing_of_a_rivals(self, id: LeadId, opening: Opening) -> Bool {
  if @rival(id, opening) is some(author) { opening.tail.mark.size < author.start }
}

// Makes the lead the heir to its path, and opens the log there. Fails with the obstacle, if there's
// nothing for it to read.
//
// A stage that refuses doesn't undo those before it. So a lead keeps its claim while it waits for
// its log, and only `turn_away` ever gives one back.
fn Follower.claim_and_open(edit self, id: LeadId) -> Opening {
  claim if succeeds { not @ledger.readers.has(result.file_id) }
  claim if succeeds and @output is some(output) { not result.file_id.matches(output) }

  // A reference never opens a path that an announcement holds.
  claim if succeeds and (old @uses).get(result.real) is some(use) {
    if (old @leads).get(use.heir) is some(holder) and old @leads[id].only_refers {
      holder.only_refers
    }
  }

  claim if succeeds {
    @has_nothing_old(id, result) and @has_nothing_of_a_rivals(id, result)
  }

  // No log is opened for a step's helper, if it was last written before that step began.
  claim if succeeds and old @leads[id].owner is some(owner) {
    result.look.modified >= old @steps[owner].times.floor
  }

  claim if succeeds {
    Follower.is_own_part returned true
      or (Follower.is_another_steps returned false and Follower.is_for_a_retry returned false)
  }

  // A path that's refused here is watched, but never claimed.
  target = allowed.resolve(@leads[id].path)
  @leads[id].watch.folder = folder_to_watch(target)
  @check_path(id, target.real)

  // The claim comes before the file is looked at, since it's for contents that are still to come.
  last_heir = @lay_claim(id, target.real)
  (file_id, file) = @open_unfollowed(id, target)

  // From here on, the ledger is up to date with the file, whoever gets it.
  opening = @open_at_news(id, target.real, file_id, file)
  if @misfit(id, opening) is some(misfit) { fail @turn_away(id, opening, misfit, last_heir) }

  if id == top { @post_lookout(opening) } else { opening }
}

fn folder_to_watch(target: allowed.Target) -> Str {
  if target.found is :nothing(nearest) { nearest } else { allowed.folder_of(target.real) }
}

// Fails if the lead may never follow this path.
fn Follower.check_path(self, id: LeadId, real: Str) {
  if not @allowed.covers(real) { fail Obstacle.outside }
  if @uses.has(real) and @is_above(id, step => step.real == real) { fail Obstacle.circular }
}

// When several leads go to one path, its next contents are for the one that was announced last.
// Returns the lead that had the path, which is this one if no other did.
fn Follower.lay_claim(edit self, id: LeadId, real: Str) -> LeadId {
  // A reference never takes a path from an announcement, and an announcement always takes it from
  // a reference.
  claim if (old @uses).get(real) is some(use) and @leads.get(use.heir) is some(rival) {
    if rival.only_refers != @leads[id].only_refers {
      succeeds and @uses[real].heir == if rival.only_refers { id } else { use.heir }
    }
  }

  edit use = @uses.get_or_insert(real, PathUse { heir: id })
  if @leads.get(use.heir) is some(rival) {
    lead = @leads[id]
    if lead.only_refers and not rival.only_refers { return use.heir }
    if lead.only_refers == rival.only_refers and rival.priority > lead.priority {
      fail Obstacle.same_as(rival.label)
    }
  }

  replace(edit use.heir, id)
}

// Fails unless there's a file that isn't being followed under any name.
fn Follower.open_unfollowed(self, id: LeadId, target: allowed.Target) -> (FileId, io.File) {
  if target.found is :nothing(_) { fail Obstacle.missing }
  if target.found is :something_else { fail Obstacle.not_a_file }

  file = @allowed.open(target.real)
  file_id = FileId.of(file)
  if @output is some(output) and file_id.matches(output) { fail Obstacle.own_output }

  // A step above is a reader too, so this has to come first.
  if @ledger.knows(file_id) and @is_above(id, step => step.file == file_id) {
    fail Obstacle.circular
  }

  if @ledger.readers.get(file_id) is some(label) { fail Obstacle.same_as(label) }

  (file_id, file)
}

// Moves past all that has been shown or is too old for the lead. Fails if that leaves nothing.
fn Follower.open_at_news(
  edit self,
  id: LeadId,
  real: Str,
  file_id: FileId,
  take file: io.File,
) -> Opening {
  (bookmark, change) = @review(id, real, file_id, file)
  if change is :unclear { fail Obstacle.unsettled }

  decision = @decide(id, real, bookmark.past, has_grown: change is :grown)
  (mark, lines_before) = match decision {
    :read_all | :read_all_undated => (Mark.start(), 0)
    :read_the_rest => (bookmark.mark, bookmark.lines(file))
    :wait_for_new if bookmark.past is :shown(_) => fail Obstacle.nothing_new
    :wait_for_new => fail Obstacle.left_over
    :hold => fail Obstacle.undated
  }

  look = file.stat()
  beginning = if mark.size > 0 { Beginning.of(file, @settings.conventions) } else { none }
  stop = if bookmark.past is :shown(_) and beginning is some(usual) {
    @end_of_epilogue(id, usual, file, mark.size, look)
  } else {
    none
  }

  Opening {
    real,
    file_id,
    tail: Tail.new(file, mark, lines_before, stop),
    look,
    is_undated: decision is :read_all_undated,
    beginning,
  }
}

// Brings the file's bookmark up to date, by what the lead's announcement and report show too.
fn Follower.review(
  edit self,
  id: LeadId,
  real: Str,
  file_id: FileId,
  file: io.File,
) -> (Bookmark, Change) {
  lead = @leads[id]
  if @uses[real].heir == id {
    @ledger.skip_additions(file_id, file, lead.announced.dated_from)
  }

  if lead.is_awaited() and lead.reports.unjudged is not none {
    @ledger.forget_if_hidden_by_reading(file_id, file.stat())
  }

  @ledger.review(file_id, file, () => @allowed.has_writer(real))
}

// It's costly to ask whether a log is in use, so that's only done for one that would be held back.
fn Follower.decide(self, id: LeadId, real: Str, past: Past, has_grown: Bool) -> Decision {
  times = @leads[id].times
  decision = dating.decide(past, has_grown, times, is_in_use: false)
  if decision is :hold and (@is_past_its_turn(id) or @allowed.has_writer(real) == true) {
    dating.decide(past, has_grown, times, is_in_use: true)
  } else {
    decision
  }
}

// Whether it's too late for the attempt that was announced here to replace what's there.
fn Follower.is_past_its_turn(self, id: LeadId) -> Bool {
  @is_below_an_end(id)
    or @leads[id].takes_what_is_there()
    or @leads[id].reports.unjudged is not none
    or @is_above(id, step => @leads[step.lead].takes_what_is_there())
}

fn Lead.takes_what_is_there(self) -> Bool { @is_being_retried or @reports.has_to_go_first }

// Returns where the last attempt's lines end, if some are still unread ahead of an announced
// attempt.
fn Follower.end_of_epilogue(
  self,
  id: LeadId,
  beginning: Beginning,
  file: io.File,
  start: Size,
  look: io.Stat,
) -> Size? {
  // If there was nothing new after the announcement, no line can be from before it.
  lead = @leads[id]
  if not lead.is_awaited() or lead.obstacle is some(:nothing_new) { return none }

  match beginning.classify(file, start, look.size, @settings.conventions) {
    :attempt => none
    :epilogue(end) => end
    :unclear => if lead.awaited is :hinted(by) and look.modified <= by { look.size } else { none }
  }
}

// Why a log's new lines aren't the lead's.
type Misfit =
  | announced_by(Label)  // the lead only refers to the log, so its claim didn't take
  | too_old              // they're from before the lead's owner began
  | anothers             // they were written for a step that the follower has yet to come to

// Returns none if the opening is the lead's own. It reads ahead to find out, and the first of these
// that applies decides. If reports show that the lines are a later attempt's, it fails instead, and
// the lead keeps its claim.
fn Follower.misfit(edit self, id: LeadId, opening: Opening) -> Misfit? {
  heir = @uses[opening.real].heir
  if heir != id { return :announced_by(@leads[heir].label) }

  owner_began = @leads[id].owner.map(owner => @steps[owner].times.floor) else long_ago
  if opening.look.modified < owner_began { return :too_old }
  if @is_announced_ahead(id, opening) { return :anothers }

  // File times can only date a log's last attempt, so reports overrule what follows.
  if @is_own_part(id, opening) {
    _ = @findings.swap_remove(opening.file_id)
    return none
  }

  is_anothers = @is_for_an_added_retry(id, opening)
    or @is_for_a_retry(id, opening.file_id, opening.look, opening.tail.mark.size)
    or @is_another_steps(id, opening)
  if is_anothers { :anothers } else { none }
}

// Leaves the lines to whoever may still show them, and returns the lead's obstacle.
fn Follower.turn_away(
  edit self,
  id: LeadId,
  opening: Opening,
  misfit: Misfit,
  last_heir: LeadId,
) -> Obstacle {
  if @gives_path_back(id, misfit, last_heir) {
    @uses[opening.real].heir = last_heir
  } else if misfit is :too_old {
    // An attempt may yet be added for this lead, and has to start after them.
    @ledger.pass_over(opening.file_id, opening.tail.file, opening.look)
  }

  match misfit {
    :announced_by(label) => :same_as(label)
    :too_old => :left_over
    :anothers => :anothers
  }
}

// Lines that are too old go back to the lead that had the path, once this one's owner has ended.
fn Follower.gives_path_back(self, id: LeadId, misfit: Misfit, last_heir: LeadId) -> Bool {
  match misfit {
    :announced_by(_) => false
    :too_old => last_heir != id
      and @leads.has(last_heir)
      and @leads[id].owner is some(owner)
      and @steps[owner].ended_by is not none
    :anothers => true
  }
}
