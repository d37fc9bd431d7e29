// Follows a run's logs, a round at a time.
//
// A *lead* is a path to keep an eye on. A *step* is one attempt's worth of lines at that path.
import io
import tasks
import ./account { Account, Notice }
import ./allowed { Allowed }
import ./conventions { Conventions, Verdict }
import ./lines { Line }
import ./marks { Mark }
import ./steps { Ending, Label }
import ./tail { Tail }

part follower_starting, follower_reading

pub data Settings {
  top: Text,  // an absolute path
  conventions: Conventions,
  grace: Duration,  // how long a log has to be quiet before it's given up on
}

// The top log can't be followed.
pub data Refused { label: Label, notice: Notice }

type LeadId = distinct Int
type StepId = distinct Int

type Lead {
  path: Text,  // absolute, with its links unresolved
  label: Label,
  active_at: MonotonicTime,  // when it was mentioned, or last had something new
  reading: StepId? = none,
  notice: Notice? = none,  // the last one given, so that it isn't repeated
}

type Step { lead: LeadId, label: Label, tail: Tail }

pub type Follower {
  settings: Settings,
  allowed: Allowed,
  account: Account,
  top_folder: Text,
  leads: Map<LeadId, Lead> = Map(),
  steps: Map<StepId, Step> = Map(),
  last_id: Int = 0,
  pub readonly outcome: Ending? = none,
}

const top = LeadId(0)

pub fn Follower.new(
  settings: Settings,
  take allowed_folders: Allowed,
  account: Account,
) -> Follower {
  top_folder = allowed.resolve(allowed.folder_of(settings.top)).real
  var follower = Follower { settings, allowed: allowed_folders, account, top_folder }
  label = Label { name: follower.name_of(settings.top), depth: 0 }
  follower.leads[top] = Lead { path: settings.top, label, active_at: Clock.monotonic() }
  follower
}

// Takes in whatever has been written since the last round.
pub fn Follower.round(edit self) {
  began_at = Clock.monotonic()
  if @leads[top].reading is some(step) { @drain(step) } else { @try_to_begin(top) }
  if @leads[top].reading is some(step) and began_at - @leads[top].active_at >= @settings.grace {
    @accept_unfinished_end_line(step)
  }

  if @leads[top].notice is some(notice) and is_fatal(notice) {
    fail Refused { label: @leads[top].label, notice }
  }
}

fn is_fatal(notice: Notice) -> Bool { notice is :outside | :not_a_file | :unreadable(_) }

// Says why a lead isn't being read, unless that's been said.
fn Follower.give_notice(edit self, id: LeadId, notice: Notice) {
  edit lead = @leads[id]
  if lead.notice == notice { return }

  lead.notice = notice
  if id != top or not is_fatal(notice) { @account.notice(lead.label, notice) }
}

// Paths are shown from the top log's folder, if they're in it.
fn Follower.name_of(self, path: Str) -> Text { path.trim_prefix("{@top_folder.trim_suffix("/")}/") }

fn Follower.new_id(edit self) -> Int {
  @last_id += 1
  @last_id
}
