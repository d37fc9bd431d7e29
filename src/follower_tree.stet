// The tree of leads and steps, which every other part works on.
part of follower

type LeadId = distinct Int
type StepId = distinct Int

type Lead {
  owner: StepId?,  // none for the top log
  path: Text,      // absolute, with its links unresolved
  label: Label,

  // What its owner has said of it.
  announcement: Frozen<Announcement>?,  // the latest
  announced: Window = Window {},        // when that was written
  only_refers: Bool = false,            // by the words of every mention so far
  priority: Int,                        // higher for a later announcement
  times: Times,                         // how old its log may be

  // Where it stands.
  awaited: Awaited = :attempt,
  // The last thing that kept it from being read, until a step begins. Trying for a step that
  // nobody awaits only changes this if the obstacle is fatal.
  obstacle: Obstacle? = none,
  is_retired: Bool = false,        // no further step may begin
  is_being_retried: Bool = false,  // a retry was just announced, and will take nothing undated

  // Its attempts so far.
  steps: List<StepId> = [],       // those that haven't been released, oldest first
  last_real: Text? = none,        // where its last released step was
  has_begun_again: Bool = false,  // its last afterword had, but fell quiet before it counted

  watch: PathWatch,
  reports: LeadReports = LeadReports {},
}

// What the follower goes by, to tell when a lead needs another look.
type PathWatch {
  active_at: MonotonicTime,    // when it was mentioned, or last had something new
  dull_look: io.Stat? = none,  // while the path looks like this, there's nothing to begin
  folder: Text? = none,        // where it is, or the nearest folder on the way there
}

// What has been announced at a lead, and has no step yet.
type Awaited =
  | nothing
  | attempt
  // A retry has only been spoken of, and may never begin. What was written by this time may just
  // be the last attempt's cleaning up.
  | hinted(by: FileTime)

fn Lead.is_awaited(self) -> Bool { @awaited is not :nothing }

// Its log may be an earlier run's, so it isn't read until it changes or its turn has passed.
fn Lead.is_held_back(self) -> Bool { @obstacle is some(:undated) }

// Nothing has been written there that could be its own.
fn Lead.is_unwritten(self) -> Bool { @obstacle is some(:missing | :left_over) }

// Whatever its log gets from now on is from after the announcement.
fn Lead.was_seen_waiting(self) -> Bool { @is_unwritten() or @obstacle is some(:nothing_new) }

fn Lead.has_begun(self) -> Bool { not @steps.is_empty() or @last_real is not none }

type Step {
  lead: LeadId,
  label: Label,
  real: Text,
  file: FileId,
  origin: Origin,
  beginning: Beginning?,  // of its log, if it starts further down
  first_round: Int,
  times: Times,                    // for the logs that it mentions
  caught_up: FileTime = long_ago,  // its unread lines were written at this time or later
  quiet_at: FileTime = long_ago,   // the same by the clock, and for all of the lines being taken in
  unfinished: Names? = none,       // of its unfinished line, once that has a name in it
  ended_by: FileTime? = none,      // it or a step above it may have ended by then
  state: State,
  announcement: Frozen<Announcement>?,
  excerpt: Excerpt = Excerpt.new(),
  suspects: Map<Text, Chain> = Map(),  // by real path, if the latest attempt didn't pass
  never_written: List<Label> = [],
  leads: Map<Text, LeadId> = Map(),  // by their paths
  roster: Roster = Roster.new(),
  latest: Map<Text, StepId> = Map(),  // the attempt that a report of each lead would be about
  status: Status? = none,
  limit: Size? = none,          // where a later attempt begins in its log
  last_report: Status? = none,  // of its log, if it goes on after that with no announcement
  is_set_aside: Bool = false,   // it has been released, but may yet be reported
}

// Why a step began. Lines that follow an attempt's end get a step too, which is an *afterword*.
type Origin =
  | announced
  | noticed      // the file was started again, and nobody has said so yet
  | afterword    // the file went on after its end, which is only an attempt if it ends again
  | begun_again  // an afterword came to a line like the log's first

// The *heir* is the lead that gets a real path's next contents.
type PathUse { heir: LeadId, attempts: Int = 0 }

// A step that has ended holds no file. It stays in the tree until all its leads are gone.
type State = reading(Tail) | ended(Ending, at: MonotonicTime)

// A log may also close with its first line, so that alone doesn't make an attempt. And late lines
// don't overturn a report, unless they say that the step failed.
fn Step.counts(self, ending: Ending) -> Bool {
  @status is not none or ending is :failed or match @origin {
    :announced | :noticed => true
    :afterword => ending is :passed and @last_report is none | some(:success)
    :begun_again => ending is :passed
      or (@last_report is not some(:success)
        and (@excerpt.first_error is not none or not @suspects.is_empty()))
  }
}

fn Step.fate(self) -> Fate {
  Fate { own: if @state is :ended(ending, _) { ending } else { :unfinished }, status: @status }
}

fn Step.ended_at(self) -> MonotonicTime? {
  if @state is :ended(_, at) { at } else { none }
}

fn Follower.lead_ids(self) -> List<LeadId> { @leads.keys().sorted_by(id => Int(id)) }

fn Follower.leads_below(self, id: LeadId) -> List<LeadId> {
  @leads[id].steps.flat_map(step => @steps[step].leads.values())
}

// Returns the step that's reading this lead, if one is.
fn Follower.reader(self, id: LeadId) -> StepId? {
  step = try @leads[id].steps.last()
  if @steps[step].state is :reading(_) { step } else { none }
}

// Whether any step on the way from this lead to the top passes the test.
fn Follower.is_above(self, id: LeadId, test: fn(Step) -> Bool) -> Bool {
  var above = @leads[id].owner
  while above is some(step) {
    if test(@steps[step]) { return true }
    above = @leads[@steps[step].lead].owner
  }

  false
}

fn Follower.is_below_an_end(self, id: LeadId) -> Bool {
  @is_above(id, step => step.ended_at() is not none)
}
