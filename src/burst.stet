// One save is several file events, and between them the file may be empty or missing. Acting on
// that would cause a needless rebuild, so the watcher waits for the burst of events to end.
import unix { ChangeKind }

const quiet_time = 100ms

// A file that stays open or keeps changing mustn't hold up the others forever. Each file gets this
// long, so that a burst is never cut in the middle of a save that has only just begun.
const longest_wait = 5s

pub type Burst {
  began: MonotonicTime,
  latest: MonotonicTime,
  // These are the files that may be in the middle of a save, each with the time since when.
  pub readonly open_files: Map<Text, MonotonicTime> = Map(),  // still being written
  altered: Map<Text, MonotonicTime> = Map(),                  // added, missing or with other code
  pub readonly saved: Set<Text> = Set(),
}

pub fn Burst.new(now: MonotonicTime) -> Burst { Burst { began: now, latest: now } }

pub fn Burst.note(edit self, path: Str, kind: ChangeKind, is_folder: Bool, now: MonotonicTime) {
  if kind is :closed_after_write | :moved_here { @saved.add(path) }

  match kind {
    :created | :written => if not is_folder and not @open_files.has(path) {
      @open_files[path] = now
    }
    :closed_after_write | :moved_here | :moved_away | :removed => _ = @open_files.swap_remove(path)
    :metadata_changed | :unreadable | :events_lost | :watch_ended => {}
  }
}

// Records whether a path that has been read again may hold other code than before the burst.
pub fn Burst.note_reading(edit self, path: Str, is_altered: Bool, now: MonotonicTime) {
  if not is_altered {
    _ = @altered.swap_remove(path)
  } else if not @altered.has(path) {
    @altered[path] = now
  }
}

// Returns true just once, if one file after another has kept the burst going for too long.
pub fn Burst.prolong(edit self, now: MonotonicTime) -> Bool {
  before = replace(edit @latest, now)
  before < @began + longest_wait * 2 <= now
}

// Makes the burst last for at least another quiet time, however long it has gone on.
pub fn Burst.restart(edit self, now: MonotonicTime) {
  @began = now
  @latest = now
}

pub fn Burst.end(self) -> MonotonicTime {
  quiet = min(@latest + quiet_time, @limit_for(@altered))
  if @open_files.is_empty() { quiet } else { max(quiet, @limit_for(@open_files)) }
}

fn Burst.limit_for(self, files: Map<Text, MonotonicTime>) -> MonotonicTime {
  var newest = @began
  for _, since in files { newest = max(newest, since) }
  newest + longest_wait
}
