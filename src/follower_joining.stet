// The first look at the top log, which settles which run is followed and when it began.
part of follower

// If the top log can't be read, the first round says why.
pub fn Follower.skip_run_under_way(edit self) {
  target = allowed.resolve(@settings.top) catch _ { return }
  if target.found is not :file { return }

  file = @allowed.open(target.real) catch _ { return }
  if @output is some(output) and (FileId.of(file).matches(output) catch _ { return }) { return }

  @skipping = Skipping.of(@settings.top, target.real, file, @settings.conventions) catch _ { none }
  if @skipping is none { return }

  @account.remark("skipping the run that's under way, to follow the next")
  @leads[top].watch.folder = allowed.folder_of(target.real)
  @note_obstacle(top, :left_over)
}

fn Follower.is_still_skipping(edit self) -> Bool {
  edit run = @skipping else return false
  found = run.advance(@allowed, @settings.conventions)
  @active_at = max(@active_at, run.active_at)
  handover = found else return true
  @skipping = none
  @skipped_until = handover.floor
  @ledger = Ledger.new(handover.bookmarks)
  @leads[top].times = @leads[top].times.no_earlier_than(handover.floor)
  false
}

// Sets a lookout on the top log. Returns the opening at the start of the run to follow.
fn Follower.post_lookout(edit self, take opening: Opening) -> Opening {
  file = @allowed.open(opening.real)
  if FileId.of(file) != opening.file_id { fail Obstacle.unsettled }

  var lookout = Lookout.new(@leads[top].path, opening.real, file, opening.tail.position())
  is_first_look =
    @command is none and @uses[opening.real].attempts == 0 and opening.tail.mark.size == 0
  run = if is_first_look { lookout.skip_to_latest_run(@settings.conventions) } else { none }
  @lookout = lookout
  if @command?.status is not none { @watch_for_next_run() }
  if run is some(latest) { @join(opening, latest) } else { opening }
}

fn Follower.join(edit self, take opening: Opening, run: history.LatestRun) -> Opening {
  mark = Mark.at(opening.tail.file, run.start.bytes) else fail Obstacle.unsettled
  if @settings.since is none {
    was_seen_missing = @leads[top].obstacle is some(:missing)
    @leads[top].times.certain = if run.is_over() {
      long_ago  // Nothing is going to be written again, so there's no use in waiting to see.
    } else if was_seen_missing and opening.file_id.born is some(born) {
      born
    } else {
      opening.look.modified
    }
  }

  if run.start.lines > 0 {
    @account.remark("skipping the earlier runs, up to line {run.start.lines}")
  }

  if run.is_over() and @leads[top].obstacle is none {
    @account.remark("this run is over (--next waits for another)")
  }

  // If the top log was emptied and used again, this is too early, and only the user can know.
  floor = @times_below(@leads[top], opening, @leads[top].label).floor
  if run.is_over() and @settings.since is none and floor != long_ago {
    @account.remark("logs written since {floor.moment()} count as its own (--since changes that)")
  }

  opening.tail.skip_to(mark, run.start.lines)
  opening
}
