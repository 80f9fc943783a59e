// What editors and other programs do to the watched folder. A `file` is a path below src. Only the
// functions that say so in their names, or that take a length of time, let any time pass.
import file_details
import io
import system { Disk }
import /src/main { wait }

with main

pub type Way = in_place | by_rename | with_backup

pub fn save_at_once(file: Str, text: [u8], way: Way = :in_place) {
  if way is :by_rename {
    // This goes by way of a hidden file.
    return io.save(path_of(file), text) catch e { panic("the save failed: {e}") }
  }

  if way is :with_backup { rename(file, "{file}~") }
  finish_save(begin_save(file), text)
}

// Saves by rename, and gives the watcher a second to act on that.
pub fn save_and_wait(file: Str, text: [u8]) {
  save_at_once(file, text, :by_rename)
  wait(1s)
}

// Each step takes this long, so the file or a temporary one is empty or missing for a while.
pub fn save_slowly(file: Str, text: [u8], step: Duration, way: Way = :in_place) {
  written = if way is :by_rename { "sedAbC" } else { file }
  if way is :with_backup {
    rename(file, "{file}~")
    wait(step)
  }

  opened = begin_save(written)
  wait(step)
  finish_save(opened, text)
  if way is :by_rename {
    wait(step)
    rename(written, file)
  }
}

// Copies a file in as `cp -p` does, or by rename as rsync does.
pub fn save_with_date(file: Str, text: [u8], date: Moment, way: Way = :in_place) {
  if way is :by_rename {
    save_with_date(".new", text, date)
    return rename(".new", file)
  }

  save_at_once(file, text, way)
  set_date(file, date)
}

// Empties the file, and leaves it open.
pub fn begin_save(file: Str) -> io.File {
  {
    opened = io.open_to_write(path_of(file))
    opened.resize(0)
    opened
  } catch e {
    panic("the save failed: {e}")
  }
}

pub fn finish_save(take opened: io.File, text: [u8]) {
  opened.add(text) catch e { panic("the save failed: {e}") }
  close(opened)
}

// Writes the whole file, and leaves it open.
pub fn save_without_closing(file: Str, text: [u8]) -> io.File {
  opened = begin_save(file)
  opened.add(text) catch e { panic("the save failed: {e}") }
  opened
}

// Just dropping a fake file doesn't wake the watcher.
pub fn close(take opened: io.File) { _ = Disk.close(opened.into_handle()) }

fn path_of(file: Str) -> Path {
  top: Path = "src"
  top.inside(file) else panic("{file} isn't below src")
}

pub fn rename(from: Str, to: Str) { move(path_of(from), path_of(to)) }

pub fn move(from: Path, to: Path) {
  io.rename(from, to) catch e { panic("the move failed: {e}") }
}

pub fn link(target: Path, at: Path) {
  file_details.make_symlink(target, at) catch e { panic("the link failed: {e}") }
}

pub fn stat_of(file: Str) -> io.Stat {
  stat = io.stat(path_of(file)) catch e { panic("{e}") }
  stat else panic("{file} is missing")
}

pub fn date_of(file: Str) -> Moment { stat_of(file).modified.moment() }

pub fn set_date(file: Str, date: Moment) {
  time = system.FileTime.of(date)
  file_details.set_times(path_of(file), time, time) catch e { panic("{e}") }
}
