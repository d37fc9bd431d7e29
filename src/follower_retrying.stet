// Ending an attempt's branch for a retry. A follower that's behind may hear of the retry before it
// has begun on some of that branch's logs, and by then the retry may have written them, too.
part of follower

type Retry {
  lead: LeadId,
  floor: FileTime,             // it takes nothing that was last written before this
  began_by: FileTime? = none,  // none if it hasn't written anything
  ahead: Lookahead = Lookahead {},
}

// Reads all that the lead's last attempt left, and releases it.
fn Follower.make_way_for_retry(edit self, id: LeadId, floor: FileTime) {
  @retries.push(Retry { lead: id, floor })
  @catch_up_below(id)
  _ = @retries.pop()
  @close(id)
}

// Reads what the logs below a lead hold now, even those that no step has begun on.
fn Follower.catch_up_below(edit self, id: LeadId) {
  @nesting += 1
  var stack = @leads_below(id).reversed()
  while stack.pop() is some(next) {
    if @reader(next) is some(step) and @has_only_a_retrys_lines(step) {
      @cut_short(step, :unfinished)
    }

    @catch_up(next)
    stack.append(@leads_below(next).reversed())
  }

  @nesting -= 1
}

// A replaced file's last lines may mention a log that the new file's attempt has written since.
fn Follower.drain_before_retry(edit self, id: StepId) {
  floor = @tail(id).file.stat().modified catch _ { long_ago }
  @retries.push(Retry { lead: @steps[id].lead, floor })
  @drain(id)
  _ = @retries.pop()
}

// A log that keeps changing mustn't hold up the retry.
fn Follower.catch_up(edit self, id: LeadId) {
  first_look = @look_now(id)
  while @look_at(id) and @try_one_step(id) is not none and @look_now(id) == first_look {}
}

// Whether the file's lines from `from` on are those that a retry above this lead is going to read
// as its own, or that another step wrote once the retry had begun.
fn Follower.is_for_a_retry(edit self, id: LeadId, file: FileId, look: io.Stat, from: Size) -> Bool {
  if @retries.is_empty() or @has_next_run() { return false }

  for index in 0..@retries.size {
    if look.modified >= @retries[index].ahead.as_of {
      @read_ahead_in_retry(index) catch _ { continue }
    }

    outline = @retries[index].ahead.outline
    start = outline.last_attempt_of_its_own(file, @leads[id].only_refers)
      else @start_of_later_steps(file, look, @retries[index].began_by)
    if start is some(at) and from >= at { return true }
  }

  false
}

// The same for a retry that has been added to the owner's own log, further down.
fn Follower.is_for_an_added_retry(edit self, id: LeadId, opening: Opening) -> Bool {
  (some(owner), some(announcement)) =
    (@leads[id].owner, copy @leads[id].announcement) else return false
  has_more = @steps[owner].state is :reading(tail) and tail.mark.size < tail.file.size()
  if not has_more or @steps[owner].lead == top or @has_next_run() { return false }

  @read_ahead(opening.look.modified)
  @lookahead.outline.start_of_repeat(opening.file_id, @steps[owner].file, announcement) is some(at)
    and opening.tail.mark.size >= at
}

// Returns where the log's last attempt starts, if a step takes it from one that had ended by `end`.
fn Follower.start_of_later_steps(edit self, file: FileId, look: io.Stat, end: FileTime?) -> Size? {
  if (try end) >= look.modified { return none }

  @read_ahead(look.modified)
  @lookahead.outline.author_after(file, look, try end)?.start
}

fn Follower.read_ahead_in_retry(edit self, index: Size) {
  (id, as_of) = (@retries[index].lead, dating.surely_past())
  scope = outline.Scope { ..@scope(@retries[index].floor), remainders: @unshown_from(id) }
  real = allowed.resolve(@leads[id].path).real
  file = @allowed.open(real)
  rest = scope.remainders.get(FileId.of(file)) else Remainder {}
  @ledger.note_write(FileId.of(file), file)
  skim = Skim.of(file, rest, @settings.conventions)
  edit retry = @retries[index]
  retry.ahead.outline.read(skim, real, @allowed, scope, edit @ledger)
  retry.ahead.as_of = as_of
  if retry.began_by is none and not skim.parts.is_empty() { retry.began_by = skim.look.modified }
}

// What has been shown of the logs at this lead and below it isn't the retry's.
fn Follower.unshown_from(self, id: LeadId) -> Map<FileId, Remainder> {
  var remainders = Map<FileId, Remainder>(), stack: List<LeadId> = [id]
  while stack.pop() is some(next) {
    stack.append(@leads_below(next))
    for step in @leads[next].steps {
      if (@end_of_shown(step) catch _ { none }) is some(start) {
        remainders[@steps[step].file] = Remainder { start }
      }
    }
  }

  remainders
}

// Returns how far the step's file has been shown, unless it has been rewritten since.
fn Follower.end_of_shown(self, id: StepId) -> Position? {
  step = @steps[id]
  var bookmark = if step.state is :reading(tail) {
    tail.bookmark()
  } else {
    copy try @ledger.bookmarks.get(step.file)
  }

  change = bookmark.change(
    @allowed.open(step.real),
    () => @allowed.has_writer(step.real),
    copy @ledger.writes.get(step.file),
  )
  :shown(lines) = bookmark.past else return none
  if change is :rewritten { none } else { Position { bytes: bookmark.mark.size, lines } }
}
