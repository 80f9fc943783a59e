// Finds why a running build is outdated, and which file is to blame for spoiling it, if any.
import ./file_times { FileTimes }
import ./overlap { Overlap }
import ./snapshots { Snapshot }
import ./tree

// Returns the file to blame for a change of code. A file's code also changes when another takes one
// of its names, so one whose own digest has changed comes first.
pub fn for_code_change(changed: [Text], before: Snapshot, after: Snapshot) -> Text? {
  edited =
    changed.first_where(file => before.code.get(file)?.digest != after.code.get(file)?.digest)
  edited else changed.first()
}

// A reason not to trust a running build, though the files have the code that it started with.
pub type Misgiving = suspect_save(Text) | old_date(Text) | lost_events

pub fn first_misgiving(saves: Overlap, times: FileTimes) -> Misgiving? {
  if saves.suspects.keys().min() is some(file) { return :suspect_save(file) }
  if times.backdated is some(file) { return :old_date(file) }
  if saves.has_lost_events { :lost_events } else { none }
}

pub fn Misgiving.file(self) -> Text? {
  match self {
    :suspect_save(file) | :old_date(file) => file
    :lost_events => none
  }
}

pub fn Misgiving.message(self) -> LogLine {
  match self {
    :suspect_save(file) => "code may have changed in {file} while it was being built"
    :old_date(file) => "the build may skip {file}, since it was given an old date"
    :lost_events => "code may have changed while it was being built, since the system lost events"
  }
}

// Returns what to do about builds that keep being spoiled.
pub fn advice(blamed: Text?) -> LogLine {
  file = blamed else return "too many files are changing at once"
  "if the build or the game writes {file}, add {tree.ignore_option(file)}"
}
