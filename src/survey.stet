// Finds the logs that already exist, to note where they end. A step that appends to one may do so
// before the follower has read its announcement, and by then nothing in the file shows which part
// is old.
import io
import ./allowed { Allowed }
import ./conventions { Conventions }

// The survey goes a slice at a time, so that a huge folder doesn't hold up the live account.
const entries_per_slice = 2000

pub type Survey { folders: Deque<Text> }

pub fn Survey.new(allowed_folders: Allowed) -> Survey {
  var folders = Deque<Text>()
  for folder in allowed_folders.folders { folders.push_back(folder) }

  Survey { folders }
}

pub fn Survey.is_done(self) -> Bool { @folders.is_empty() }

// Calls `visit` with each log's real path. What can't be read is passed over. If it's ever
// mentioned, the account says why then.
pub fn Survey.advance(
  edit self,
  allowed_folders: Allowed,
  rules: Conventions,
  visit: fn(Str, io.Stat),
) {
  var entries_seen = 0
  while entries_seen < entries_per_slice and @folders.pop_front() is some(folder) {
    entries_seen += 1
    device = (allowed.look(folder) catch _ { continue })?.device
    for entry in allowed_folders.list(folder) catch _ { continue } {
      entries_seen += 1
      path = "{folder}{entry.name}"
      if entry.stat.kind is :folder and entry.stat.device == device {
        @folders.push_back("{path}/")
      }

      if entry.stat.kind is :file and rules.is_log_name(entry.name) { visit(path, entry.stat) }
    }
  }
}
