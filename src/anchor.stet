// Tells whether FOLDER still leads to the folder that's being watched. Linux doesn't report that a
// folder above it was moved or a link was pointed elsewhere, or its removal while a process is in
// it.
import file_details
import io
import tasks

const check_interval = 1s

// The folder is kept open, so that a new one can't be given its inode.
pub type Anchor { path: Path, folder: io.Folder }

pub fn Anchor.new(path: Path) -> Anchor { Anchor { path, folder: io.Folder.open_to_read(path) } }

pub fn Anchor.holds(self) -> Bool {
  {
    own = file_details.metadata_of(@folder)
    is_removed = own.links == 0  // Even so, `.` may still lead to it.
    found = io.stat(@path)
    not is_removed and found?.device == own.device and found?.inode == own.inode
  } catch _ {
    false
  }
}

// Returns when it no longer holds, or the task is canceled.
pub fn Anchor.wait_until_lost(self) {
  while tasks.sleep(check_interval) is :woke and @holds() {}
}
