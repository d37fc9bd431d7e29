// Turning a mention into a lead, or into a retry of one.
part of follower

// One mention of a log, with all that's known of it.
type Sighting {
  path: Text,
  announcement: Frozen<Announcement>,
  written: Window = Window {},
  only_refers: Bool = false,
  is_retry: Bool?,  // none if only its words can tell
}

fn Follower.mention(
  edit self,
  owner: StepId,
  mention: Mention,
  announcement: Frozen<Announcement>,
  edit names: Names,
) {
  path = allowed.from_folder(@folder_for_mentions(owner), mention.path)
  is_attempt = @steps[owner].roster.note_mention(path, mention, announcement, @settings.conventions)
  if names.announced.has(path) and not is_attempt { return }

  // Once a log has been reported, the roster knows best what's a retry.
  is_retry: Bool? = if @steps[owner].roster.was_reported(path) { is_attempt } else { none }
  line = announcement.line.number
  seen = Sighting {
    path,
    announcement,
    written: names.written,
    only_refers: mention.only_refers,
    is_retry,
  }

  @nesting += 1
  if is_attempt {
    @let_earlier_users_go(owner, seen.path, line, seen.written.by)
  }

  is_announced = if @steps[owner].leads.get(seen.path) is some(known) {
    id = copy known
    if is_attempt { @settle(id, can_wait: false) }
    @mention_again(owner, id, seen)
  } else {
    id = @add_lead(owner, seen)
    if is_attempt { @await_attempt(id) }
    @try_to_begin(id)
    is_retry != false
  }

  if is_attempt { @reach_turn(owner, seen.path, line) }
  if is_announced { names.announced.add(seen.path) }
  @nesting -= 1
}

fn Follower.folder_for_mentions(self, id: StepId) -> Str {
  @settings.base else allowed.folder_of(@steps[id].real)
}

// With `is_latest`, its claim to its path comes before that of any earlier announcement.
fn Follower.add_lead(edit self, owner: StepId, seen: Sighting, is_latest: Bool = true) -> LeadId {
  id = LeadId(@new_id())
  @leads[id] = Lead {
    owner,
    path: seen.path,
    label: Label { name: @name_of(seen.path), depth: @steps[owner].label.depth + 1 },
    announcement: seen.announcement,
    announced: seen.written,
    only_refers: seen.only_refers,
    priority: if is_latest { Int(id) } else { 0 },
    times: @steps[owner].times.for_mention(seen.written.dated_from),
    awaited: if seen.is_retry == false { :nothing } else { :attempt },
    watch: PathWatch { active_at: Clock.monotonic() },
  }

  @steps[owner].leads[seen.path] = id
  id
}

// A step may name its child's log again just to refer to it. Only a retry changes anything, or the
// announcement of a log that it had only referred to. Returns true if this is either.
fn Follower.mention_again(edit self, owner: StepId, id: LeadId, seen: Sighting) -> Bool {
  (announcement, only_refers) = (seen.announcement, seen.only_refers)
  earlier = @leads[id].announcement else panic("only the top log has no announcement")
  if announcement.line == earlier.line and seen.is_retry is none { return false }

  is_first_announcement = @leads[id].only_refers and not only_refers and not @leads[id].has_begun()
  if not only_refers { @leads[id].only_refers = false }
  is_retry = seen.is_retry else announcement.is_retry_of(earlier)
  if not (is_retry or is_first_announcement) { return false }

  times = @steps[owner].times.for_mention(seen.written.dated_from)
  if is_retry {
    // Whatever is there by now may be the last attempt's, so the new one doesn't get it.
    @leads[id].is_being_retried = times.floor >= times.certain
    is_under_way = @end_last_attempt(id, seen.written.dated_from)
    @leads[id].is_being_retried = false
    if is_under_way { return true }
  }

  priority = @new_id()
  is_repeat = announcement.repeats(earlier)
  edit lead = @leads[id]
  lead.announcement = announcement
  lead.announced = seen.written
  lead.awaited = if is_retry and not is_repeat { :hinted(by: seen.written.by) } else { :attempt }
  lead.times = lead.times.no_earlier_than(times.floor)
  lead.priority = priority
  lead.watch.active_at = Clock.monotonic()
  @await_attempt(id)
  @try_to_begin(id)
  true
}

// Returns true if what's being read turns out to be the retry itself, which then goes on.
fn Follower.end_last_attempt(edit self, id: LeadId, announced: FileTime) -> Bool {
  if @reader(id) is some(step) {
    @drain(step)
  } else if @leads[id].is_held_back() and @leads[id].watch.dull_look == @look_now(id) {
    @catch_up(id)  // All that was held back is from before the retry, however many attempts it has.
  } else if @leads[id].is_awaited() {
    @try_to_begin(id)
  }

  step = @reader(id) else return false
  if @may_be_the_retry(step, announced) {
    @steps[step].origin = :announced
    return true
  }

  @make_way_for_retry(id, announced)
  false
}

// The follower may see a retry begin before it reads the announcement.
fn Follower.may_be_the_retry(self, id: StepId, announced: FileTime) -> Bool {
  match @steps[id].origin {
    :noticed => true
    :announced => @steps[id].first_round == @rounds
      and @steps[id].caught_up >= announced
      and @steps[id].limit is none
    :afterword | :begun_again => false
  }
}
