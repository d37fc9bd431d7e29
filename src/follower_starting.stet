// From a mention to a step: finding the file, and beginning once there's something new to read.
part of follower

// A mentioned log is read at once, so that its lines appear where it's announced. Any deeper than
// this it waits for the next round, to spare the stack.
const max_nesting = 100

fn Follower.mention(edit self, owner: StepId, written: Str, line: Line) {
  path = allowed.from_folder(@settings.base else allowed.folder_of(@steps[owner].real), written)
  @nesting += 1
  if @steps[owner].leads.get(path) is some(known) {
    @mention_again(copy known, line)
  } else {
    id = LeadId(@new_id())
    label = Label { name: @name_of(path), depth: @steps[owner].label.depth + 1 }
    @leads[id] = Lead {
      owner,
      path,
      label,
      announcement: line,
      priority: Int(id),
      active_at: Clock.monotonic(),
    }

    @steps[owner].leads[path] = id
    @try_to_begin(id)
  }

  @nesting -= 1
}

// A step may name its child's log again just to refer to it. Only a retry changes anything.
fn Follower.mention_again(edit self, id: LeadId, line: Line) {
  earlier = @leads[id].announcement else panic("only the top log has no announcement")
  if line == earlier or not conventions.announces_retry(line.text, earlier.text) { return }

  // Whatever is there by now may be the last attempt's, so the new one doesn't get it.
  if @reader(id) is some(step) { @drain(step) } else if @leads[id].is_awaited { @try_to_begin(id) }
  if @reader(id) is some(step) {
    if @may_be_the_retry(step) {
      @steps[step].origin = :announced
      return
    }

    @close(id)
  }

  priority = @new_id()
  edit lead = @leads[id]
  lead.announcement = line
  lead.priority = priority
  lead.active_at = Clock.monotonic()
  lead.is_awaited = true
  @try_to_begin(id)
}

// The follower may see a retry begin before it reads the announcement.
fn Follower.may_be_the_retry(self, id: StepId) -> Bool {
  match @steps[id].origin {
    :noticed => true
    :announced => @steps[id].first_round == @rounds
    :afterword => false
  }
}

// Whether the lead's path is worth a closer look. This is cheap enough to ask in every round.
fn Follower.is_stirring(self, id: LeadId) -> Bool {
  lead = @leads[id]
  if lead.is_retired { return false }

  // The closer look reports the error.
  look = allowed.look(lead.path) catch _ { return true }
  if look is none { lead.is_awaited and lead.notice is none } else { look != lead.dull_look }
}

fn Follower.try_to_begin(edit self, id: LeadId) {
  if @nesting > max_nesting { return }

  look = allowed.look(@leads[id].path) catch _ { none }
  opening = @find_opening(id) catch e {
    notice: Notice = match e {
      Notice(notice) => notice
      allowed.Outside(_) => :outside
      io.Error(cause) => if cause.reason is :missing { :missing } else { :unreadable(cause.reason) }
    }

    if @leads[id].is_awaited or is_fatal(notice) { @give_notice(id, notice) }
    edit lead = @leads[id]
    lead.dull_look = if notice.lasts_until_the_file_changes() { look } else { none }
    if notice is :circular { lead.is_retired = true }
    if notice is :circular | :same_as(_) | :outside { lead.is_awaited = false }
    return
  }

  @drain(@begin(id, opening))
}

// A file that nobody is reading, and where its new contents start.
type Opening { real: Text, file: io.File, file_id: FileId, from: Bookmark }

// Fails with the reason if there's none.
fn Follower.find_opening(edit self, id: LeadId) -> Opening {
  place = allowed.resolve(@leads[id].path)
  real = place.real
  if not @allowed.covers(real) { fail Notice.outside }
  if @uses.has(real) and @is_above(id, step => step.real == real) { fail Notice.circular }

  @lay_claim(id, real)
  if place.found is :nothing(_) { fail Notice.missing }
  if place.found is :something_else { fail Notice.not_a_file }

  file = @allowed.open(real)
  file_id = FileId.of(file)
  if @ledger.knows(file_id) and @is_above(id, step => step.file == file_id) { fail Notice.circular }
  if @ledger.readers.get(file_id) is some(label) { fail Notice.same_as(label) }

  from = match @ledger.review(file_id, file, () => @allowed.has_writer(real)) {
    none | some((_, :rewritten)) => Bookmark.start()
    some((bookmark, :grown)) => bookmark
    some((_, :same)) => fail Notice.nothing_new
    some((_, :unclear)) => fail Notice.unsettled
  }

  Opening { real, file, file_id, from }
}

// When several leads go to one path, its next contents are for the one that was announced last.
fn Follower.lay_claim(edit self, id: LeadId, real: Str) {
  edit use = @uses.get_or_insert(real, PathUse { heir: id })
  if @leads.get(use.heir) is some(rival) and rival.priority > @leads[id].priority {
    fail Notice.same_as(rival.label)
  }

  use.heir = id
}

// Whether any step on the way from this lead to the top passes the test.
fn Follower.is_above(self, id: LeadId, test: fn(Step) -> Bool) -> Bool {
  var above = @leads[id].owner
  while above is some(step) {
    if test(@steps[step]) { return true }
    above = @leads[@steps[step].lead].owner
  }

  false
}

fn Follower.begin(edit self, id: LeadId, take opening: Opening) -> StepId {
  Opening { real, file, file_id, from } = take opening
  origin: Origin = if @leads[id].is_awaited {
    :announced
  } else if from.mark.size > 0 {
    :afterword
  } else {
    :noticed
  }

  if origin is not :afterword { @uses[real].attempts += 1 }

  label = Label {
    ..@leads[id].label,
    attempt: @uses[real].attempts,
    is_afterword: origin is :afterword,
  }

  @ledger.check_out(file_id, label)

  // What's left of the last attempt's branch mustn't get the lines of the new one's.
  if origin is not :afterword { @close(id) }

  step = StepId(@new_id())
  edit lead = @leads[id]
  lead.steps.push(step)
  lead.is_awaited = false
  lead.dull_look = none
  lead.notice = none
  @steps[step] = Step {
    lead: id,
    label,
    real,
    file: file_id,
    origin,
    first_round: @rounds,
    state: :reading(Tail.new(file, from)),
    announcement: lead.announcement,
  }

  @has_begun_a_step = true
  if origin is not :afterword { @account.began(label) }

  step
}
