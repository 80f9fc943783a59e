// One save is several file events, and between them the file may be empty or missing. Acting on
// that would cause a needless rebuild, so the watcher waits for the burst of events to end.
import unix { ChangeKind }
import ./sources { Source }

const quiet_time = 100ms

// A file that stays open or keeps changing mustn't hold up the others forever. Each file gets this
// long, so that a burst is never cut in the middle of a save that has only just begun.
const longest_wait = 5s

// One file after another can keep a burst going. The saves that have had their time are then
// released this often, and the rest are held back.
const release_interval = 1s

// A file that was added, is missing or has other code, and what it held until then.
pub data Alteration { since: MonotonicTime, before: Source? }

pub type Burst {
  began: MonotonicTime,
  restarted: MonotonicTime,
  latest: MonotonicTime,
  listening_since: MonotonicTime,
  next_release: MonotonicTime,
  // These are the files that may be in the middle of a save, each with the time since when.
  pub readonly open_files: Map<Text, MonotonicTime> = Map(),  // still being written
  pub readonly altered: Map<Text, Alteration> = Map(),
  saved: Set<Text> = Set(),
}

pub fn Burst.new(now: MonotonicTime) -> Burst {
  Burst {
    began: now,
    restarted: now,
    latest: now,
    listening_since: now,
    next_release: now + longest_wait + release_interval,
  }
}

pub fn Burst.note(edit self, path: Str, kind: ChangeKind, is_folder: Bool, now: MonotonicTime) {
  if kind is :closed_after_write | :moved_here { @saved.add(path) }

  match kind {
    :created | :written => if not is_folder and not @open_files.has(path) {
      @open_files[path] = now
    }
    :closed_after_write | :moved_here | :moved_away | :removed => _ = @open_files.swap_remove(path)
    :metadata_changed | :unreadable | :events_lost | :watch_ended => {}
  }
}

// Records whether a file that has been read again has other code than the session knows of.
pub fn Burst.note_reading(
  edit self,
  path: Str,
  take before: Source?,
  is_altered: Bool,
  now: MonotonicTime,
) {
  if not is_altered {
    _ = @altered.swap_remove(path)
  } else if not @altered.has(path) {
    @altered[path] = Alteration { since: now, before }
  }
}

// Returns true just once, if one file after another has kept the burst going for too long.
pub fn Burst.prolong(edit self, now: MonotonicTime) -> Bool {
  before = replace(edit @latest, now)
  before < @began + longest_wait * 2 <= now
}

// Makes the burst last for at least another quiet time, however long it has gone on.
pub fn Burst.restart(edit self, now: MonotonicTime) {
  @restarted = now
  @latest = now
}

pub fn Burst.end(self) -> MonotonicTime {
  quiet = min(
    max(@latest, @listening_since) + quiet_time,
    @limit_for(@altered.map((_, change) => change.since)),
  )
  if @open_files.is_empty() { quiet } else { max(quiet, @limit_for(@open_files.values())) }
}

fn Burst.limit_for(self, times: [MonotonicTime]) -> MonotonicTime {
  var newest = @restarted
  for since in times { newest = max(newest, since) }
  newest + longest_wait
}

// Returns when to call `release`.
pub fn Burst.due(self) -> MonotonicTime { min(@end(), @next_release) }

pub data Release {
  is_last: Bool,        // The burst has ended, and holds nothing back.
  unclosed: Set<Text>,  // files to read as they are
  saved: Set<Text>,
  covers_restart: Bool,  // The saves that were under way at the last restart have had their time.
  complete_until: MonotonicTime,  // No save that had finished by then is unread or held back.
}

pub fn Burst.release(edit self, now: MonotonicTime) -> Release {
  is_last = now >= @end()
  unclosed = Set.of(@open_files.filter_map((file, since) => {
    if is_last or now >= @limit_for([since]) { "{file}" } else { none }
  }))

  @open_files.retain((file, _) => not unclosed.has(file))
  @altered.retain((_, change) => not is_last and now < change.since + longest_wait)
  saved = @saved.filter(file => not @altered.has(file))
  @saved.retain(file => not saved.has(file))
  complete_until = now - quiet_time - if is_last { 0s } else { longest_wait }
  covers_restart = is_last or now >= @limit_for([])
  Release { is_last, unclosed, saved, covers_restart, complete_until }
}

// Acting on a release takes time in a large project. Events wait meanwhile, so that wasn't quiet,
// and they need time to be read before the next one.
pub fn Burst.resume(edit self, now: MonotonicTime) {
  @listening_since = now
  @next_release = now + release_interval
}

// Returns the files as they were before the changes that are held back.
pub fn Burst.undo_held(self, take files: Map<Text, Source>) -> Map<Text, Source> {
  for file, change in @altered {
    if change.before is some(source) { files[file] = source } else { _ = files.swap_remove(file) }
  }

  files
}
