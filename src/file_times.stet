// Keeps new code newer than its object, since make skips a file that's older. New code can be older
// if it was saved while the old code was being compiled, or was restored from a backup, or is
// behind a link that was pointed elsewhere.
//
// A file is *due* once it has new code, or a build may have misread it. Before the next build it's
// *renewed*: it gets the current time, unless it's already newer than the last build's end. That
// end is then its *floor* until a build succeeds. If the file falls to its floor meanwhile, as when
// it's copied in again with its old date, it's *backdated*: it's due again, and a running build may
// skip it.
import ./overlap { Overlap }
import ./tree { Tree }

pub type FileTimes {
  last_build_start: Moment,
  last_build_end: Moment,
  due: Set<Text> = Set(),
  floors: Map<Text, Moment> = Map(),
  pub readonly backdated: Text? = none,  // the last such file, until it's renewed
}

// A build may have ended just as the watcher started.
pub fn FileTimes.new(now: Moment) -> FileTimes {
  FileTimes { last_build_start: now, last_build_end: now }
}

pub fn FileTimes.build_started(edit self, now: Moment) { @last_build_start = now }
pub fn FileTimes.build_exited(edit self, now: Moment) { @last_build_end = now }
pub fn FileTimes.build_succeeded(edit self) { @floors.clear() }

pub fn FileTimes.note_new_code(edit self, files: [Text]) { @due.extend(files) }

// Takes the saves that overlapped the last build.
pub fn FileTimes.note_misread(edit self, saves: Overlap, watched: Tree) {
  @due.add_all(saves.suspects.union(saves.disturbed))
  if saves.has_lost_events { @due.extend(watched.files_changed_since(@last_build_start)) }
}

// Takes files that may have been given other dates.
pub fn FileTimes.check_floors(edit self, files: [Text], watched: Tree) {
  for file in files {
    if @floors.get(file) is some(floor) and watched.is_as_old_as(file, floor) {
      @due.add(file)
      @backdated = file
    }
  }
}

// Returns the files to renew. Make goes by the time of a link's target, so those are among them.
pub fn FileTimes.take_due(edit self, watched: Tree) -> List<Text> {
  @backdated = none
  watched.with_linked_files(replace(edit @due, Set())).keys()
}

// Returns whether the file's time was set.
pub fn FileTimes.renew(edit self, file: Str, watched: Tree) -> Bool {
  @floors[file] = @last_build_end
  watched.make_newer_than(file, @last_build_end) catch e {
    Log.line("warning: the build may skip a file whose time can't be set: {e}")
    _ = @floors.swap_remove(file)
    false
  }
}
