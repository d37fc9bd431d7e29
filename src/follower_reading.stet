// Reading a step's lines, as far as its end.
part of follower

// Takes in all that the step's file holds now. If that fails, the next round tries again.
fn Follower.drain(edit self, id: StepId) {
  @read_to_end(id) catch e { @give_notice(@steps[id].lead, :unreadable(e.reason)) }
}

fn Follower.read_to_end(edit self, id: StepId) {
  look = @steps[id].tail.file.stat()
  if look.size != @steps[id].tail.mark.size {
    @leads[@steps[id].lead].active_at = Clock.monotonic()
  }

  while tasks.yield_now() {
    match @steps[id].tail.read(look, @settings.conventions) {
      :more(found) => @take_lines(id, found)
      :caught_up(found) => return @take_lines(id, found)
      :ended(found, verdict) => {
        @take_lines(id, found)
        return @end(id, ending_of(verdict))
      }
      :rewritten => return @end(id, :overwritten)
    }
  }
}

fn Follower.take_lines(edit self, id: StepId, found: [Line]) {
  @account.lines(@steps[id].label, found)
}

// An end line counts without its line break, once the log has gone quiet.
fn Follower.accept_unfinished_end_line(edit self, id: StepId) {
  line = @steps[id].tail.unfinished_line() else return
  verdict = @settings.conventions.verdict(line.text) else return
  @take_lines(id, [line])
  @end(id, ending_of(verdict))
}

fn ending_of(verdict: Verdict) -> Ending {
  match verdict {
    :passed => :passed
    :failed => :failed
  }
}

// Closes the step's file.
fn Follower.end(edit self, id: StepId, ending: Ending) {
  step = @steps.swap_remove(id) else panic("a step ends once")
  @leads[step.lead].reading = none
  @account.ended(step.label, ending)
  if ending is :passed | :failed { @outcome = ending }
}
