// What the system reports of the watched folder.
import file_watch
import system
import tasks
import unix { Change }
import ./tree { Tree }

// Setting a file's time makes an event. If those piled up, the system would lose some, and that
// would spoil the build. So the watcher makes at most this many before it calls `take_own`, which
// is well below the 16,384 that Linux queues by default.
pub const max_own = 1000

// They come at once, unless the file is in a folder that has only just arrived and isn't watched.
const own_event_wait = 100ms

// What a change is about.
pub type Subject =
  | entry(Text)  // a path below the top
  | top          // The folder itself has changed, as by chmod.
  | lost_events
  | lost_folder

pub fn subject_of(change: Change) -> Subject {
  match change.kind {
    :events_lost => :lost_events
    :watch_ended => :lost_folder
    _ if change.name.is_empty() => :top
    else => :entry(system.decode_file_name(change.name))
  }
}

pub type Events { watch: file_watch.TreeWatch }

pub fn Events.new(watched: Tree) -> Events {
  watch = file_watch.watch_tree_filtered(
    watched.top,
    [],
    (path, is_folder) => skips(watched, path, is_folder),
  )
  Events { watch }
}

// Waits for some changes. Returns none if the task is canceled, or its time is up.
pub fn Events.next(edit self, watched: Tree) -> List<Change>? {
  @watch.next_skipping((path, is_folder) => skips(watched, path, is_folder))
}

fn skips(watched: Tree, path: [u8], is_folder: Bool) -> Bool {
  watched.skips(system.decode_file_name(path), is_folder)
}

// Takes at least as many changes as were made by setting these files' times. Returns any others
// that were among them.
pub fn Events.take_own(edit self, take touched: Set<Text>, watched: Tree) -> List<Change> {
  var others = List<Change>(), left = touched.size
  while left > 0 {
    changes = tasks.limit_waits(own_event_wait, () => @next(watched)) else break
    left -= changes.size
    for change in take changes {
      name = system.decode_file_name(change.name)
      if not (change.kind is :metadata_changed and touched.swap_remove(name)) {
        others.push(change)
      }
    }
  }

  others
}
