// Beginning a step, once there's something for it to read.
part of follower

fn Follower.try_to_begin(edit self, id: LeadId) {
  step = @begin(id) catch e {
    @give_notice(id, match e {
      Notice(notice) => notice
      allowed.Outside(_) => :outside
      io.Error(cause) => if cause.reason is :missing { :missing } else { :unreadable(cause.reason) }
    })

    return
  }

  @drain(step)
}

// Fails with the reason if it can't.
fn Follower.begin(edit self, id: LeadId) -> StepId {
  place = allowed.resolve(@leads[id].path)
  @leads[id].label.name = @name_of(place.real)
  if not @allowed.covers(place.real) { fail Notice.outside }
  if place.found is :nothing(_) { fail Notice.missing }
  if place.found is :something_else { fail Notice.not_a_file }

  tail = Tail.new(@allowed.open(place.real), Mark.start(), 0)
  step = StepId(@new_id())
  edit lead = @leads[id]
  lead.reading = step
  lead.notice = none
  @steps[step] = Step { lead: id, label: lead.label, tail }
  @account.began(lead.label)
  step
}
