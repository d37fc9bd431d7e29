// Following the run of a command that logtree starts. Its exit ends the run, so the top log's end
// lines are only noted, and that log has one step whatever is done to it.
part of follower

// The command exited, and left nothing new in the top log.
pub data NeverWritten { label: Label, status: Status }

type Commanded {
  top_rules: Conventions,  // these have no end lines
  say: TopLog = TopLog.new(),
  status: Status? = none,
  exited_at: MonotonicTime? = none,
}

// Notes all that the logs hold now as old. Fails if the top log can't be followed.
pub fn Follower.prepare_for_command(edit self) {
  rules = @settings.conventions
  @command = Commanded { top_rules: Conventions { ..rules, passed: [], failed: [] } }
  while not @survey.is_done() {
    @survey.advance(@allowed, rules, (path, _) => {
      @ledger.note_old(@allowed.open(path)) catch _ {}
    })
  }

  // Its name needn't be a log's.
  if (allowed.resolve(@settings.top) catch _ { none }) is some(target) and target.found is :file {
    @ledger.note_old(@allowed.open(target.real)) catch _ {}
  }

  _ = @round()
  @refuse_if_fatal()
  @account.share_terminal()

  // Once a tick has passed, nothing that's written can seem older than the start.
  _ = tasks.sleep(dating.longest_tick)
  @active_at = Clock.monotonic()
}

fn Follower.is_command_running(self) -> Bool {
  @command is some(command) and command.status is none
}

// Returns the rules by which the step's own log is read.
fn Follower.rules_for(self, id: StepId) -> read Conventions {
  if @command is some(command) and @steps[id].lead == top {
    command.top_rules
  } else {
    @settings.conventions
  }
}

// Call this after each round that began once the command had exited. With `can_wait`, the top log
// gets the grace period too, as for a `tee` that has yet to write its last lines.
pub fn Follower.note_exit(edit self, status: Status, can_wait: Bool) {
  if @top_ended_at is not none { return }

  now = Clock.monotonic()
  edit command = @command else panic("there's a command")
  exited_at = command.exited_at else now
  if command.status is none {
    (command.status, command.exited_at) = (status, now)
    @watch_for_next_run()
  }

  is_in_time = now - exited_at < @settings.grace or @leads[top].obstacle is some(:unsettled)
  if can_wait and is_in_time { return }

  @refuse_if_fatal()
  step = @reader(top) else fail NeverWritten { label: @leads[top].label, status }
  @cut_short(step, :unfinished)
}

// The command was told to stop, so unless its run had ended, its status is no verdict.
pub fn Follower.ignore_exit(edit self) {
  if @top_ended_at is none and edit @command is some(command) { command.status = none }
}

// Nothing that the top log has had so far is a next run.
fn Follower.watch_for_next_run(edit self) {
  if edit @lookout is some(lookout) {
    _ = lookout.skip_to_latest_run(@settings.conventions) catch _ { return }
  }
}

// Returns how the step ends by its own lines, if it's the top log of a command.
fn Follower.end_by_command(edit self, id: StepId) -> Ending? {
  command = try @command
  if @steps[id].lead != top { return none }

  fate = command.say.fate(command.status)
  @steps[id].status = fate.status
  fate.own
}

// If the step is a running command's top log, goes on from the start of what's there now, and
// returns true. If that can't be read, the next round tries again.
fn Follower.start_top_again(edit self, id: StepId) -> Bool {
  if @steps[id].lead != top or not @is_command_running() { return false }

  (last_file, label) = (@steps[id].file, copy @steps[id].label)
  @ledger.check_in(last_file, @tail(id).bookmark())
  opening = @claim_and_open(top) catch e {
    if not @ledger.readers.has(last_file) { @ledger.check_out(last_file, label) }
    @note_obstacle(top, match e {
      Obstacle(obstacle) => obstacle
      allowed.Outside(_) => :outside
      io.Error(cause) => :unreadable(cause.reason)
    })

    return true
  }

  @ledger.check_out(opening.file_id, label)
  if @tail(id).unfinished_line() is some(line) { @take_lines(id, [line]) }
  if @tail(id).mark.size > 0 { @account.upset(label, :started_again) }

  edit command = @command else panic("there's a command")
  command.say.start_again()
  edit step = @steps[id]
  if not command.say.has_failed() { step.excerpt = Excerpt.new() }
  (step.file, step.real) = (opening.file_id, copy opening.real)
  step.state = :reading(take opening.tail)
  @leads[top].obstacle = none
  @enter_in_agenda(id)
  @drain(id)
  true
}

// Sends on what the account has held back. After `is_last`, it's printed as usual again.
pub fn Follower.flush(edit self, is_last: Bool = false) { @account.flush(is_last) }
