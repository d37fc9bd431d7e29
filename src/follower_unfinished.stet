// Following the names on a line that has yet to be finished, as `logging to arm.log ... ` is while
// its step runs. The line itself is only taken in once it's whole.
part of follower

// What's known of the names on a line.
type Names {
  since: FileTime,               // they were written at this time or later
  quiet_at: FileTime,            // the same, by the follower's looks
  settled: Text = "",            // as much of the line as has been acted on
  announced: Set<Text> = Set(),  // the paths that it has announced, which it can't do again
}

fn Follower.new_names(self, id: StepId, line: Line) -> Names {
  step = @steps[id]
  has_waited = @settings.conventions.may_have_waited(line.text)
  since = if has_waited { step.quiet_at } else { step.caught_up }
  Names { since, quiet_at: max(since, step.quiet_at) }
}

fn Follower.take_unfinished_line(edit self, id: StepId) {
  rules = copy @settings.conventions
  if @steps[id].unfinished is none {
    line = @tail(id).unfinished_line() else return
    if rules.mentions(line.text).is_empty() { return }

    @steps[id].unfinished = @new_names(id, line)
  }

  line = @tail(id).settled_line() else return
  if @steps[id].unfinished?.settled == line.text { return }

  var names = @steps[id].unfinished.take() else panic("it was just made")
  names.settled = line.text
  announcement = Announcement.of(line, is_unfinished: true)
  for mention in @steps[id].roster.early_mentions(line, @folder_for_mentions(id), rules) {
    @mention(id, mention, announcement, edit names)
  }

  @steps[id].unfinished = names
}

// Returns what was known of the line while it was unfinished. Whatever it announced then now gets
// all of it, for the trace and to tell a retry by.
fn Follower.finish_line(edit self, id: StepId, line: Line) -> Names? {
  if @steps[id].unfinished is none { return none }

  names = try @steps[id].unfinished.take()
  whole = Announcement.of(line)
  for path in names.announced {
    var attempts = [@steps[id].latest.get(path)].filter_map(step => step)
    if copy @steps[id].leads.get(path) is some(child) {
      edit lead = @leads[child]
      conventions.fill_in(edit lead.announcement, whole)
      attempts.extend(lead.steps)
      if lead.last_real is some(real) and edit @steps[id].suspects.get(real) is some(chain) {
        chain.fill_in(whole)
      }
    }

    for step in attempts { conventions.fill_in(edit @steps[step].announcement, whole) }
  }

  names
}
