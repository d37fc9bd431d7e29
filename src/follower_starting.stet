// From a mention to a step: finding the file, and beginning once there's something to read.
part of follower

// A mentioned log is read at once, so that its lines appear where it's announced. Any deeper than
// this it waits for the next round, to spare the stack.
const max_nesting = 100

fn Follower.mention(edit self, owner: StepId, written: Str, line: Line) {
  path = allowed.from_folder(@settings.base else allowed.folder_of(@steps[owner].real), written)
  if @steps[owner].leads.has(path) { return }

  id = LeadId(@new_id())
  label = Label { name: @name_of(path), depth: @steps[owner].label.depth + 1 }
  @leads[id] = Lead { owner, path, label, announcement: line, active_at: Clock.monotonic() }
  @steps[owner].leads[path] = id
  if @nesting < max_nesting {
    @nesting += 1
    @try_to_begin(id)
    @nesting -= 1
  }
}

// Whether the lead's path is worth a closer look. This is cheap enough to ask in every round.
fn Follower.is_stirring(self, id: LeadId) -> Bool {
  lead = @leads[id]
  if lead.is_retired { return false }

  // The closer look reports the error.
  look = allowed.look(lead.path) catch _ { return true }
  if look is none { lead.is_awaited and lead.notice is none } else { look != lead.dull_look }
}

fn Follower.try_to_begin(edit self, id: LeadId) {
  step = @begin(id) catch e {
    @give_notice(id, match e {
      Notice(notice) => notice
      allowed.Outside(_) => :outside
      io.Error(cause) => if cause.reason is :missing { :missing } else { :unreadable(cause.reason) }
    })

    return
  }

  @drain(step)
}

// Fails with the reason if it can't.
fn Follower.begin(edit self, id: LeadId) -> StepId {
  place = allowed.resolve(@leads[id].path)
  if not @allowed.covers(place.real) { fail Notice.outside }
  if place.found is :nothing(_) { fail Notice.missing }
  if place.found is :something_else { fail Notice.not_a_file }

  file = @allowed.open(place.real)
  file_id = FileId.of(file)
  if @ledger.readers.has(file_id) or @ledger.bookmarks.has(file_id) {
    @leads[id].is_awaited = false
    @leads[id].dull_look = file.stat()
    if @is_above(id, file_id) {
      @leads[id].is_retired = true
      fail Notice.circular
    }

    if @ledger.readers.get(file_id) is some(label) { fail Notice.same_as(label) }
    if id != top { fail Notice.nothing_new }
  }

  step = StepId(@new_id())
  edit lead = @leads[id]
  lead.steps.push(step)
  lead.is_awaited = false
  lead.dull_look = none
  lead.notice = none
  @ledger.check_out(file_id, lead.label)
  tail = Tail.new(file, Bookmark.start())
  @steps[step] = Step {
    lead: id,
    label: lead.label,
    real: place.real,
    file: file_id,
    state: :reading(tail),
    announcement: lead.announcement,
  }

  @has_begun_a_step = true
  @account.began(lead.label)
  step
}

// Whether a step on the way from this lead to the top has this file.
fn Follower.is_above(self, id: LeadId, file: FileId) -> Bool {
  var above = @leads[id].owner
  while above is some(step) {
    if @steps[step].file == file { return true }
    above = @leads[@steps[step].lead].owner
  }

  false
}
