// The first look at the top log, which settles which run is followed and when it began.
part of follower

// Sets a lookout on the top log. Returns the opening at the start of the run to follow.
fn Follower.post_lookout(edit self, take opening: Opening) -> Opening {
  file = @allowed.open(opening.real)
  if FileId.of(file) != opening.file_id { fail Notice.unsettled }

  var lookout = Lookout.new(@leads[top].path, opening.real, file, opening.tail.position())
  is_first_look = @uses[opening.real].attempts == 0 and opening.tail.mark.size == 0
  run = if is_first_look { lookout.skip_to_latest_run(@settings.conventions) } else { none }
  @lookout = lookout
  if run is some(latest) { @join(opening, latest) } else { opening }
}

fn Follower.join(edit self, take opening: Opening, run: history.LatestRun) -> Opening {
  mark = Mark.at(opening.tail.file, run.start.bytes) else fail Notice.unsettled
  if @settings.since is none {
    was_seen_missing = @leads[top].notice is some(:missing)
    @leads[top].times.certain = if run.is_over() {
      long_ago  // Nothing is going to be written again, so there's no use in waiting to see.
    } else if was_seen_missing and opening.file_id.born is some(born) {
      born
    } else {
      opening.look.modified
    }
  }

  if run.start.lines > 0 {
    @account.remark("skipping the earlier runs, up to line {run.start.lines}")
  }

  if run.is_over() and @leads[top].notice is none {
    @account.remark("this run is over (--next waits for another)")
  }

  // If the top log was emptied and used again, this is too early, and only the user can know.
  floor = @times_below(@leads[top], opening, @leads[top].label).floor
  if run.is_over() and @settings.since is none and floor != long_ago {
    @account.remark("logs written since {floor.moment()} count as its own (--since changes that)")
  }

  opening.tail.skip_to(mark, run.start.lines)
  opening
}
