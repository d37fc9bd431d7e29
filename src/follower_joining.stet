// The first look at the top log, which settles which run is followed and when it began.
part of follower

// Returns the opening at the start of the latest run.
fn Follower.join(edit self, take opening: Opening) -> Opening {
  file = @allowed.open(opening.real)
  if FileId.of(file) != opening.file_id { fail Notice.unsettled }

  var past = history.History.new(Position {})
  past.read_to(file, file.size(), @settings.conventions)
  run = past.latest_run(@settings.conventions)
  mark = Mark.at(file, run.start.bytes) else fail Notice.unsettled
  if @settings.since is none {
    was_seen_missing = @leads[top].notice is some(:missing)
    @leads[top].times.certain = if run.is_over() {
      long_ago  // Nothing is going to be written again, so there's no use in waiting to see.
    } else if was_seen_missing and opening.file_id.born is some(born) {
      born
    } else {
      opening.modified
    }
  }

  if run.start.lines > 0 {
    @account.remark("skipping the earlier runs, up to line {run.start.lines}")
  }

  if run.is_over() and @leads[top].notice is none {
    @account.remark("this run is over (--next waits for another)")
  }

  // If the top log was emptied and used again, this is too early, and only the user can know.
  floor = @times_below(@leads[top], opening, @leads[top].label).floor
  if run.is_over() and @settings.since is none and floor != long_ago {
    @account.remark("logs written since {floor.moment()} count as its own (--since changes that)")
  }

  Opening { ..opening, tail: Tail.new(file, mark, run.start.lines) }
}
