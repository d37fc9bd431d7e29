// Following the names on a line that has yet to be finished, as `logging to arm.log ... ` is while
// its step runs. The line itself is only taken in once it's whole.
part of follower

// What's known of the names on a line.
type Names {
  written: Window,
  settled: Text = "",            // as much of the line as has been acted on
  announced: Set<Text> = Set(),  // the paths that it has announced, which it can't do again
}

fn Follower.new_names(self, id: StepId, line: Line) -> Names {
  step = @steps[id]
  has_waited = @settings.conventions.may_have_waited(line.text)
  dated_from = if has_waited { step.quiet_at } else { step.caught_up }
  by = @tail(id).bookmark().modified
  Names { written: Window { from: max(dated_from, step.quiet_at), dated_from, by } }
}

// Takes what's known of the step's unfinished line, which may have had more names added since.
fn Follower.take_names(edit self, id: StepId) -> Names? {
  var names = try @steps[id].unfinished.take()
  names.written.by = @tail(id).bookmark().modified
  names
}

fn Follower.take_unfinished_line(edit self, id: StepId) {
  if @steps[id].unfinished is none {
    line = @tail(id).unfinished_line() else return
    if @settings.conventions.mentions(line.text).is_empty() { return }

    @steps[id].unfinished = @new_names(id, line)
  }

  line = @tail(id).settled_line() else return
  if @steps[id].unfinished?.settled == line.text { return }

  var names = @take_names(id) else panic("it was just made")
  names.settled = line.text
  announcement = Announcement.of(line, is_unfinished: true)
  mentions = @steps[id].roster.early_mentions(line, @folder_for_mentions(id), @settings.conventions)
  for mention in mentions { @mention(id, mention, announcement, edit names) }

  @steps[id].unfinished = names
}

// Returns what was known of the line while it was unfinished. Whatever it announced then now gets
// all of it, for the trace and to tell a retry by.
fn Follower.finish_line(edit self, id: StepId, line: Line) -> Names? {
  if @steps[id].unfinished is none { return none }

  names = try @take_names(id)
  whole = Announcement.of(line)
  for path in names.announced {
    var attempts = [@steps[id].latest.get(path)].filter_map(step => step)
    if copy @steps[id].leads.get(path) is some(child) {
      edit lead = @leads[child]
      conventions.fill_in(edit lead.announcement, whole)
      attempts.extend(lead.steps)
      if lead.last_real is some(real) and edit @steps[id].suspects.get(real) is some(chain) {
        chain.fill_in(whole)
      }
    }

    for step in attempts { conventions.fill_in(edit @steps[step].announcement, whole) }
  }

  names
}
