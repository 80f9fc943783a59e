// One save is several file events, and between them the file may be empty or missing. Acting on
// that would cause a needless rebuild, so the watcher waits for the burst of events to end.
import unix { ChangeKind }

const quiet_time = 100ms

// A file that stays open or keeps changing mustn't hold up the others forever.
const longest_wait = 5s

pub type Burst {
  began: MonotonicTime,
  latest: MonotonicTime,
  pub readonly open_files: Set<Text> = Set(),  // those that are still being written
  pub readonly saved: Set<Text> = Set(),
}

pub fn Burst.new(now: MonotonicTime) -> Burst { Burst { began: now, latest: now } }

pub fn Burst.note(edit self, path: Str, kind: ChangeKind, is_folder: Bool) {
  if kind is :closed_after_write | :moved_here { @saved.add(path) }

  match kind {
    :created | :written => if not is_folder { @open_files.add(path) }
    :closed_after_write | :moved_here | :moved_away | :removed => { @open_files.swap_remove(path) }
    :metadata_changed | :unreadable | :events_lost | :watch_ended => {}
  }
}

pub fn Burst.prolong(edit self, now: MonotonicTime) { @latest = now }

// Makes the burst last for at least another quiet time, however long it has gone on.
pub fn Burst.restart(edit self, now: MonotonicTime) {
  @began = now
  @latest = now
}

pub fn Burst.end(self) -> MonotonicTime {
  limit = @began + longest_wait
  if @open_files.is_empty() { min(@latest + quiet_time, limit) } else { limit }
}
