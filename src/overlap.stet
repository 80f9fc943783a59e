// The saves that overlap one build. The compiler may read a file at any moment, so it isn't enough
// that the code is unchanged once a burst has ended. Every save has to be read and checked.
import io
import unix { ChangeKind }
import ./snapshots { Snapshot }
import ./sources { Source }

// What a file held after a save. The stat tells apart two saves that have the same tokens.
pub data Reading { source: Source, stat: io.Stat }

pub type Overlap {
  writing: Set<Text> = Set(),
  pub readonly unread: Set<Text> = Set(),  // files whose latest save hasn't been checked
  last_readings: Map<Text, Reading> = Map(),
  // Files that had other code than the build's, or had contents that the watcher never saw.
  pub readonly suspects: Set<Text> = Set(),
  // Files that were missing, empty or half written for a moment, as in most editors' saves.
  pub readonly disturbed: Set<Text> = Set(),
  pub readonly has_lost_events: Bool = false,  // Then anything may have been saved, unseen.
}

pub fn Overlap.new() -> Overlap { Overlap {} }

// The files that are in the middle of a save, or may be, as a build starts.
pub data UnderWay {
  saved: List<Text>,  // They have other code than the build's, for now.
  missing: List<Text>,
  open: List<Text>,
}

// `built` has the code that's being built.
pub fn Overlap.during(saves: UnderWay, built: Snapshot) -> Overlap {
  claim every file in saves.saved {
    if built.code.has(file) { result.unread.has(file) }
  }

  claim every file in saves.open {
    if built.code.has(file) { result.writing.has(file) and result.disturbed.has(file) }
  }

  claim not result.has_lost_events

  Overlap {
    unread: Set.of(saves.saved.filter(file => built.code.has(file))),
    writing: Set.of(saves.open.filter(file => built.code.has(file))),
    disturbed: Set.of((saves.missing + saves.open).filter(file => may_be_read(file, built))),
  }
}

// Editors make temporary files, but a build might pick up one that's named like a source.
fn may_be_read(file: Str, built: Snapshot) -> Bool { built.code.has(file) or sources.is_c(file) }

// Returns the files whose saves have been read.
pub fn Overlap.saved(self) -> List<Text> { @last_readings.keys() }

pub fn Overlap.note_lost_events(edit self) {
  claim identical(self, Overlap { ..old self, has_lost_events: true })

  @has_lost_events = true
}

// `built` has the code that's being built.
pub fn Overlap.note(edit self, path: Str, kind: ChangeKind, built: Snapshot) {
  claim @suspects.has_all(old @suspects) and @disturbed.has_all(old @disturbed)
  claim @has_lost_events == old @has_lost_events

  // A finished save of one of the build's files waits to be checked, and is suspect if it replaces
  // one that's still waiting.
  claim if built.code.has(path)
      and (kind is :moved_here or (kind is :closed_after_write and (old @writing).has(path))) {
    @unread.has(path) and (@suspects.has(path) or not (old @unread).has(path))
  }

  claim if built.code.has(path) and kind is :created | :written {
    @writing.has(path) and @disturbed.has(path)
  }

  if not may_be_read(path, built) { return }
  if kind is :created | :written | :moved_away | :removed { @disturbed.add(path) }
  if not built.code.has(path) {
    if kind is :removed { @suspects.add(path) }
    return
  }

  match kind {
    :created | :written => { @writing.add(path) }
    :closed_after_write | :moved_away | :removed | :moved_here => {
      if @writing.swap_remove(path) { @note_save(path) }
      if kind is :moved_here { @note_save(path) }
    }
    :metadata_changed | :unreadable | :events_lost | :watch_ended => {}
  }
}

fn Overlap.note_save(edit self, file: Str) {
  if not @unread.add(file) { @suspects.add(file) }
}

// Checks a file in `unread`, once the events so far have been noted and it has been read again.
// There's no reading if it was missing, or changed as it was read.
pub fn Overlap.check(edit self, file: Str, reading: Reading?, built: Snapshot) {
  claim @suspects.has_all(old @suspects)

  // A save is only let through if it was read, and had the code that's being built.
  claim @suspects.has(file)
    or (reading is some(found)
      and built.code.get(file) is some(code)
      and code.digest == found.source.digest
      and code.clashing == found.source.marks.filter(mark => not built.settings.has(mark.name)))

  @unread.swap_remove(file)
  some(found) = reading else {
    @suspects.add(file)
    return
  }

  // A read that comes too late gets the next save's contents. That shows when the next save is
  // checked, and the file turns out to be just as it was.
  was_missed = @writing.has(file) or @last_readings.get(file) == found
  if was_missed or not built.has_code(file, found.source) { @suspects.add(file) }
  @last_readings[file] = found
}
