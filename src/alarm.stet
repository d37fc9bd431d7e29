// Waits between rounds. The kernel's notices only cut a wait short: every round looks at the files
// themselves, so a notice that's lost, or a disk that gives none, costs time and nothing else.
import tasks
import unix { Watcher }
import ./allowed { Allowed }
import ./dating

pub const poll_interval = 200ms

// A busy log is read in batches, and not once for each write.
const shortest_wait = 5ms

// A watch is none if it couldn't be set, as when the system has run out of them.
pub type Alarm { watcher: Watcher?, watches: Map<Text, Int?> = Map(), was_woken: Bool = false }

pub fn Alarm.new() -> Alarm {
  Alarm { watcher: if take Watch.open() is :ok(watcher) { watcher } else { none } }
}

// Returns when something may have changed in one of these folders, or after the poll interval.
pub fn Alarm.wait(edit self, allowed_folders: Allowed, folders: Set<Text>) {
  some(watcher) = @watcher else {
    _ = tasks.sleep(poll_interval)
    return
  }

  @watches.retain((folder, watch) => {
    is_wanted = folders.has(folder)
    if not is_wanted and watch is some(id) { _ = Watch.remove(watcher, id) }
    is_wanted
  })

  // What changed before a watch was set isn't reported, so a new one calls for another round.
  watches_before = @watches.size
  for folder in folders {
    if not @watches.has(folder) { @watches[folder] = allowed_folders.watch(watcher, folder) }
  }

  _ = tasks.sleep(shortest_wait)
  if @watches.size > watches_before { return }

  // A further look, once a tick has passed, shows that whatever comes next is later than a change.
  limit = if replace(edit @was_woken, false) { dating.longest_tick } else { poll_interval }
  match tasks.limit_waits(limit, () => Watch.read(watcher)) {
    :ok(changes) => {
      @was_woken = true
      ended = Set.of(changes.filter(change => change.kind is :watch_ended).map(change => change.id))
      @watches.retain((_, watch) => not (watch is some(id) and ended.has(id)))
    }
    :timed_out | :canceled => {}
    :failed(_) | :malformed => self = Alarm { watcher: none }
  }
}
