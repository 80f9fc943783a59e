// What the watched folder held when it was last read.
import file_details
import glob
import io
import shlex
import system
import ./links { Destination, Route }
import ./sources { Source }

// Hidden files, and the backups and temporary files that editors leave beside a file.
const ignored_by_default = ".*\n*~\n\\#*#\n*.tmp\n"

pub type Tree {
  pub readonly top: Path,
  ignored: glob.Gitignore,
  pub readonly files: Map<Text, Source> = Map(),       // by their paths below the top
  pub readonly links: Map<Text, Destination> = Map(),  // those of the files that are links
  // Those of the files that shrank as they were last read, which shows that a save had begun.
  pub readonly cut_short: Set<Text> = Set(),
  // Where the links have met a link. One that's gone is kept, since it may be made again.
  hops: Set<Text> = Set(),
}

// The patterns are lines of a .gitignore file. The tree is empty until it's refreshed.
pub fn Tree.new(top: Path, patterns: [Text]) -> Tree {
  Tree { top, ignored: glob.parse_gitignore(ignored_by_default + patterns.join("\n")) }
}

pub fn Tree.ignores(self, path: Str, is_folder: Bool) -> Bool { @ignored.ignores(path, is_folder) }

// Even an ignored link is watched if it decides where another leads.
pub fn Tree.skips(self, path: Str, is_folder: Bool) -> Bool {
  @ignores(path, is_folder) and not @hops.has(path)
}

// Returns the option that ignores just this file, ready to be pasted into a shell.
pub fn ignore_option(file: Str) -> LogLine {
  // No pattern can hold a line break, but a wildcard matches one.
  pattern = glob.escape_gitignore(file) else glob.escape(file).replace("\n", "?").replace("\r", "?")
  system.unquoted_line("--ignore {shlex.quote("/{pattern}")}")
}

// Some of the watched folder. A path stands for all that's below it too.
pub type Scope = everything | paths(Set<Text>)

fn Scope.has(self, file: Str) -> Bool {
  match self {
    :everything => true
    :paths(paths) => paths.has(file) or is_below_any(file, paths)
  }
}

fn is_below_any(path: Str, folders: Set<Text>) -> Bool {
  var rest = path
  while rest.cut_last('/') is (parent, some(_)) {
    if folders.has(parent) { return true }
    rest = parent
  }

  false
}

// Reads this much again. Returns what was held before for each file that was or now is in the
// scope, or that's a link which may lead elsewhere now.
pub fn Tree.refresh(edit self, scope: Scope) -> Map<Text, Source?> {
  var before = @read_again(scope)
  if @hops.any(hop => scope.has(hop)) {
    others = Set.of(@links.keys().filter(link => not before.has(link)))
    for link, source in @read_again(:paths(others)) { before[link] = source }
  }

  before
}

fn Tree.read_again(edit self, scope: Scope) -> Map<Text, Source?> {
  folder = io.Folder.open_to_read(@top)
  var before = Map<Text, Source?>()
  for file, source in @files {
    if scope.has(file) { before[file] = source }
  }

  @files.retain((file, _) => not before.has(file))
  @links.retain((link, _) => not before.has(link))
  @cut_short.retain(file => not before.has(file))
  match scope {
    :everything => @load_top(folder)
    :paths(paths) => for path in paths {
      if not is_below_any(path, paths) { @load(folder, path) }
    }
  }

  for file, _ in @files {
    if scope.has(file) and not before.has(file) { before[file] = none }
  }

  before
}

// Unlike what's in it, the top can't be ignored, and it's a failure if it can't be read.
fn Tree.load_top(edit self, folder: io.Folder) {
  itself = ""  // as an `io.Folder` names it
  if folder.stat(itself) is none { return }
  for name in folder.list_names(itself) { @load(folder, name) }
}

fn Tree.load(edit self, folder: io.Folder, path: Str) fails io.Error {
  @read_entry(folder, path) catch e {
    if e.reason is :canceled { fail e }
    if e.reason is :missing | :not_folder { return }

    // It may hold anything now, so it counts as a change of code.
    Log.line("warning: can't read {e}")
    @files[path] = sources.unknown("unreadable")
  }
}

fn Tree.read_entry(edit self, folder: io.Folder, path: Str) fails io.Error {
  stat = folder.stat(path) else return
  if @ignores(path, stat.kind is :folder) { return }

  match stat.kind {
    :folder => for name in folder.list_names(path) { @load(folder, "{path}/{name}") }
    :file => {
      source = read_source(folder, path) else {
        @cut_short.add(path)
        @files[path] = sources.unknown("cut short")
        return
      }

      for warning in source.warnings {
        Log.line("warning: {path}: {system.unquoted_line(warning)}")
      }

      @files[path] = source
    }
    :link => {
      Route { destination, hops } = links.follow(@top, path)
      target = file_details.link_target_in(folder, path)

      // Which ignored file it ends at is no more code than what's in that file.
      is_ignored = destination is :inside(file) and @ignores(file, true)
      end = if is_ignored { "ignored" } else { "{destination}" }
      @files[path] = sources.opaque("link", concat([target, "\0", end]))
      @links[path] = destination
      @hops.extend(hops)
    }
    :pipe | :socket | :char_device | :block_device | :unknown => {}
  }
}

// An asset can be huge, so a file is only held in memory if it has to be searched for marks.
// Returns none if any other was cut short.
fn read_source(folder: io.Folder, path: Str) -> Source? {
  if sources.is_searched(path) { return sources.parse(path, folder.read(path)) }

  file = folder.open(path)
  source = sources.opaque_with("file", add => file.read_with(piece => add(piece))) catch e {
    if e.reason is :busy { return none }
    fail e
  }

  source
}

// Returns none if the file is missing or out of reach.
pub fn Tree.stat(self, file: Str) -> io.Stat? {
  io.Folder.open_to_read(@top).stat(file) catch _ { none }
}

// Returns whether this is a link, a pipe or the like, which is made without being opened.
pub fn Tree.is_made_whole(self, path: Str) -> Bool {
  found = file_details.metadata_in(io.Folder.open_to_read(@top), path) catch _ { none }
  found is some(entry)
    and entry.kind is not :folder
    and (entry.kind is not :file or entry.links > 1)
}

// Adds the watched files that any links among these lead to, through however many more links.
pub fn Tree.with_linked_files(self, take files: Set<Text>) -> Set<Text> {
  loop {
    ends = @ends_of(files)
    more = @files.keys().filter(file => ends.has(file) and not files.has(file))
    if more.is_empty() { return files }
    files.extend(more)
  }
}

// Returns where the links among these files lead, within the folder.
fn Tree.ends_of(self, files: Set<Text>) -> Scope {
  var paths = Set<Text>()
  for link, destination in @links {
    if not files.has(link) { continue }
    match destination {
      :top => return :everything
      :inside(path) => { paths.add(path) }
      :outside | :nowhere => {}
    }
  }

  :paths(paths)
}

// Returns false if the file is newer than `time`, or isn't there.
pub fn Tree.is_as_old_as(self, file: Str, time: Moment) -> Bool {
  @stat(file) is some(stat) and stat.modified.moment() <= time
}

// FAT rounds a file's time down by up to this much.
const coarsest_tick = 2s

// Gives a file the current time, unless it's already newer than `time` or isn't there. If that
// isn't enough, as when the disk rounds it or the clock was set back, the file gets a later one.
// Returns whether its time was set.
pub fn Tree.make_newer_than(self, file: Str, time: Moment) -> Bool {
  if not @is_as_old_as(file, time) { return false }
  @set_time(file, Clock.now())
  if @is_as_old_as(file, time) { @set_time(file, time + coarsest_tick) }
  true
}

fn Tree.set_time(self, file: Str, time: Moment) {
  file_details.set_metadata(io.Folder.open_to_edit(@top), file, modified: system.FileTime.of(time))
}

// Returns the files that may have held something else since then, even for a moment. It goes by the
// time of the last change to each and to the folders that it's in, which nobody can set back.
// Where a link leads depends on more than that, so every link counts.
pub fn Tree.files_changed_since(self, time: Moment) -> List<Text> {
  top = io.Folder.open_to_read(@top)
  @files.keys().filter(file => @links.has(file) or has_changed(top, file, time - coarsest_tick))
}

fn has_changed(top: io.Folder, path: Str, since: Moment) -> Bool {
  entry = (file_details.metadata_in(top, path) catch _ { none }) else return true
  entry.changed.moment() >= since
    or (path.cut_last('/') is (parent, some(_)) and has_changed(top, parent, since))
}
