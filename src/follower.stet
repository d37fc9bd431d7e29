// Follows a run's logs, a round at a time.
//
// A *lead* is a path that was mentioned. A *step* is one attempt's worth of lines at that path, and
// owns the leads that those lines mention. So leads and steps take turns down the tree, which
// starts at the top log's lead.
//
// Start with `Follower.round`, below. Then read these parts in order, which is all that it takes to
// follow a plain run as it's written:
// - follower_tree has the leads and the steps.
// - follower_reading takes in a step's lines.
// - follower_mentions makes a lead of each log that they name.
// - follower_starting begins a step at a lead, once follower_opening has found it something to
//   read.
// - follower_releasing lets go of a finished branch, and passes its failure up for the trace.
//
// Each of the other parts adds one thing, and can wait until you need it:
// - follower_unfinished follows the names on a line that has no line break yet.
// - follower_retrying ends an attempt's branch for its retry.
// - follower_sharing finds which step wrote a log that several name.
// - follower_joining picks the run to follow, and follower_next_run keeps the next one out of it.
// - follower_reports ends a step by its exit status, with --exited. For a follower that's behind,
//   follower_dividing and follower_precedence give each reported attempt its own lines.
// - follower_command follows a command that logtree has started.
// - follower_quoting quotes the place that the cause points to.
//
// Only a step's `Tail` reads lines to show them, and the `Ledger` records how far each file was
// shown. These look at logs too, each to answer a question of its own:
// - The `Survey` asks where the old logs end. It lists the allowed folders when logtree starts, and
//   reads no lines.
// - The `Lookout` asks whether the next run has begun. It only reads the top log.
// - An `Outline` asks which steps name a log, and when they ran. It goes by end lines and file
//   times, and is made afresh when the follower is behind and in doubt.
// - A `Lookahead` is just an outline, and the time that it's good up to. The follower has one for
//   this run, one for the next, and one for each retry that it's making way for.
// - The `Agenda` asks which attempts are still to come at a log. It goes by announcements and
//   reports, so it's only for --exited, and it's kept up as the logs grow.
import file_details
import io
import system { FileTime }
import tasks
import ./account { Account }
import ./agenda { Agenda }
import ./alarm { Alarm }
import ./allowed { Allowed }
import ./blame { Chain }
import ./bookmarks { Bookmark, Change }
import ./conventions { Announcement, Conventions, Mention, Verdict }
import ./dating { Debut, Decision, Past, Times, Window, long_ago }
import ./dividing { Cuts, Demand, Period, Rivals }
import ./excerpts { Excerpt }
import ./exits { Exit, Status }
import ./history
import ./ledger { FileId, Ledger }
import ./lines { Line }
import ./lookout { Lookout }
import ./marks { Chunk, Mark }
import ./obstacles { Obstacle }
import ./outline { Author, Outline }
import ./places
import ./quotes { Quote }
import ./roster { Report, Roster }
import ./scanning { Position }
import ./seams { Beginning }
import ./skim { Remainder, Skim }
import ./skipping { Skipping }
import ./steps { Ending, Fate, Label }
import ./survey { Survey }
import ./tail { Tail }
import ./top_log { TopLog }

part follower_tree, follower_reading, follower_mentions, follower_starting, follower_opening
part follower_releasing, follower_unfinished, follower_retrying, follower_sharing, follower_joining
part follower_next_run, follower_reports, follower_dividing, follower_precedence, follower_command
part follower_quoting

pub data Settings {
  top: Text,         // an absolute path
  base: Text?,       // where relative mentions start, if not at the folder of the log that has them
  since: FileTime?,  // when the run began, if the user knows
  conventions: Conventions,
  grace: Duration,  // how long a log has to be quiet before it's given up on
}

// The top log can't be followed.
pub data Refused { label: Label, obstacle: Obstacle }

pub type Outcome =
  | passed
  | failed(Chain)
  | unfinished(Chain?)  // none if the top log isn't there

pub type Follower {
  settings: Settings,
  allowed: Allowed,
  account: Account,
  top_folder: Text,
  output: io.Stat?,  // where the account goes, if the system says
  survey: Survey,
  came_at: FileTime,
  leads: Map<LeadId, Lead> = Map(),
  steps: Map<StepId, Step> = Map(),
  ledger: Ledger = Ledger.new(),
  uses: Map<Text, PathUse> = Map(),  // by real path
  command: Commanded? = none,
  skipping: Skipping? = none,           // until the run to follow has begun
  skipped_until: FileTime = long_ago,   // that hadn't begun by then
  lookout: Lookout? = none,             // on the top log, once it has a step
  lookahead: Lookahead = Lookahead {},  // through this run
  lookahead_round: Int = 0,             // when that was last read
  next_run: Lookahead = Lookahead {},
  findings: Map<FileId, Finding> = Map(),
  reports: Reports,
  retries: List<Retry> = [],  // those that are being made way for, outermost first
  rounds: Int = 0,
  last_id: Int = 0,
  nesting: Int = 0,                       // how many mentions and retries are under way
  stirred_count: Int = 0,                 // how many leads had changed, in this round
  has_begun_a_step: Bool = false,         // in this round
  top_ended_at: MonotonicTime? = none,    // when the top log gave its verdict, or was lost
  pub readonly active_at: MonotonicTime,  // when any log last had something new
  pub readonly is_over: Bool = false,
  pub readonly outcome: Outcome = :unfinished(none),
}
  // What's too old for a step is too old for the logs that it mentions.
  claim every _, lead in @leads {
    if lead.owner is some(owner) {
      Int(owner) <= @last_id
        and if @steps.get(owner) is some(step) { lead.times.floor >= step.times.floor }
    }
  }

  claim every id, _ in @steps { Int(id) <= @last_id }
  claim if @leads.get(top) is some(lead) { lead.owner is none }
  claim @last_id >= 0

const top = LeadId(0)

pub fn Follower.new(
  settings: Settings,
  take allowed_folders: Allowed,
  account: Account,
) -> Follower {
  top_folder = allowed.resolve(allowed.folder_of(settings.top)).real
  survey = Survey.new(allowed_folders)
  var follower = Follower {
    settings,
    allowed: allowed_folders,
    account,
    top_folder,
    output: allowed.look("/dev/stdout") catch _ { none },
    survey,
    came_at: FileTime.of(Clock.now()),
    reports: Reports { agenda: Agenda.new(settings.base) },
    active_at: Clock.monotonic(),
  }

  label = Label { name: follower.name_of(settings.top), depth: 0 }
  start = settings.since else long_ago
  follower.leads[top] = Lead {
    owner: none,
    path: settings.top,
    label,
    announcement: none,
    times: Times { floor: start, certain: start },
    priority: 0,
    watch: PathWatch { active_at: Clock.monotonic() },
  }

  follower
}

// Takes in whatever has been written since the last round. Returns true if another round should
// follow at once.
pub fn Follower.round(edit self) -> Bool {
  if @is_still_skipping() { return false }

  began_at = Clock.monotonic()
  @rounds += 1
  @has_begun_a_step = false

  // This comes first, since reading the top log would hide a rewrite with the same bytes.
  has_next_run = @has_next_run()
  is_past_late_lines =
    @top_ended_at is some(at) and (began_at - at >= @settings.grace or has_next_run)

  // A lead is newer than those above it, so a step's last lines come before its parent's reaction.
  var stirred = List<LeadId>(), outdated = List<(LeadId, Int)>()
  ids = @lead_ids()
  @note_laggards(ids)
  for id in reverse ids {
    if not @leads.has(id) { continue }

    is_stirring = @look_at(id)
    if is_stirring { stirred.push(id) }
    if (is_stirring or @reader(id) is not none) and @outdated_report(id) is some(line) {
      outdated.push((id, line))
    }
  }

  // A change is acted on only now that the logs above it have been read again. So if it's a retry
  // that was announced first, that's known.
  for (id, line) in outdated {
    if @leads.has(id) { @note_change(id, line) }
  }

  @stirred_count = stirred.size
  for id in reverse stirred {
    if @leads.has(id) and @reader(id) is none { @try_to_begin(id) }
  }

  for id in reverse @lead_ids() {
    if @leads.has(id) { @release_if_finished(id, began_at) }
  }

  // A log that never stops talking mustn't keep a finished run open, and neither may the next run.
  if is_past_late_lines and not @has_begun_a_step { @close(top) }

  @is_over = @top_ended_at is not none and @leads[top].steps.is_empty()
  if not @is_command_running() { @refuse_if_fatal() }

  is_surveying = @top_ended_at is none and not @survey.is_done()
  if is_surveying {
    @survey.advance(@allowed, @settings.conventions, (path, _) => {
      @ledger.note(@allowed.open(path)) catch _ {}
    })
  }

  @has_begun_a_step or is_surveying
}

// Ends any steps that are still going, so that the outcome says where the run had got to.
pub fn Follower.finish(edit self) {
  // Once the top log's step has ended, nothing below it is held back.
  @stop_reading(top)
  @catch_up_below(top)
  @close(top)
  @account.show_status("")
}

// Waits until another round may find something.
pub fn Follower.wait(edit self, edit alarm: Alarm) {
  if @account.has_status_line { @account.show_status(@status()) }
  var folders = Set<Text>()
  for _, lead in @leads {
    if lead.watch.folder is some(folder) and not folders.has(folder) { folders.add(folder) }
  }

  alarm.wait(@allowed, folders)
}

// Names the steps that are doing the work, which are the active ones with no active child.
fn Follower.status(self) -> Text {
  active =
    @lead_ids().filter_map(id => @reader(id)).filter(step => @steps[step].origin is not :afterword)
  parents = Set.of(active.filter_map(step => @leads[@steps[step].lead].owner))
  names = active.filter(step => not parents.has(step)).map(step => "{@steps[step].label}")
  awaited = @leads.count((_, lead) => lead.is_awaited())
  "[{active.size} active, {awaited} awaited] {names.join(", ")}"
}

// Returns none if the lead's path is missing, or can't be looked at.
fn Follower.look_now(self, id: LeadId) -> io.Stat? {
  allowed.look(@leads[id].path) catch _ { none }
}

// Reads on if the lead is being read. Returns true if a step might begin there.
fn Follower.look_at(edit self, id: LeadId) -> Bool {
  if @reader(id) is some(step) {
    // This comes first, so that the old file's last lines are read.
    is_replaced = @is_replaced(step)
    if is_replaced { @drain_before_retry(step) } else { @drain(step) }
    if is_replaced and @reader(id) == step and not @start_top_again(step) {
      @cut_short(step, if @has_next_run() { :unfinished } else { :replaced })
    }
  }

  @reader(id) is none and @is_stirring(id)
}

// Whether another file has taken the step's name. A file that has only lost its name is still read.
fn Follower.is_replaced(self, id: StepId) -> Bool {
  @look_now(@steps[id].lead) is some(other) and not @steps[id].file.matches(other)
}

fn Follower.refuse_if_fatal(self) {
  if @leads[top].obstacle is some(obstacle) and obstacle.is_fatal() {
    fail Refused { label: @leads[top].label, obstacle }
  }
}

// The account gives a notice of an obstacle when it's new.
fn Follower.note_obstacle(edit self, id: LeadId, obstacle: Obstacle) {
  if @leads[id].obstacle == obstacle { return }

  @leads[id].obstacle = obstacle
  if @is_worth_a_notice(id, obstacle) { @account.obstacle(@leads[id].label, obstacle) }
}

fn Follower.is_worth_a_notice(self, id: LeadId, obstacle: Obstacle) -> Bool {
  if obstacle is :unsettled { return false }
  if obstacle is :nothing_new and @leads[id].reports.unjudged?.is_repeat == true { return false }

  // A fatal one becomes an error message, and skipping has a remark of its own.
  id != top or not (obstacle.is_fatal() or @command is not none or @skipping is not none)
}

// Paths are shown from the top log's folder, if they're in it, and without any `..`.
fn Follower.name_of(self, path: Str) -> Text {
  plain = if path.contains("/../") {
    allowed.resolve(path).real catch _ { copy path }
  } else {
    copy path
  }

  plain.trim_prefix("{@top_folder.trim_suffix("/")}/")
}

fn Follower.new_id(edit self) -> Int {
  @last_id += 1
  @last_id
}
