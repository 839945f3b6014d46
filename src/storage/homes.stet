// Keeps a command to the folder that it started on. An operator may move or remove a store's
// folder, or point a link elsewhere, at any time, and its path may then lead to another store.
import io

pub type Home {
  path: Path,
  // What `path` named at first, and where all the store's files are.
  pub readonly folder: io.Folder,
}

pub fn Home.new(path: Path, take folder: io.Folder) -> Home { Home { path, folder } }

// The path that a store was opened by no longer names its folder.
pub data Moved {}

pub Moved is Shown {
  fn text(self) -> LogLine { "the store was moved or replaced" }
}

// While the folder is open, no other can be given its identity, even if it's removed.
fn Home.fail_if_moved(self) {
  if io.stat(@path) is not some(named)
      or @folder.stat() is not some(own)
      or not named.is_same_file(own) {
    fail Moved {}
  }
}

// Waits for other writers. The store may be replaced meanwhile, so that's checked afterwards.
pub fn Home.lock(self) -> io.Lock {
  lock = @folder.lock()
  @fail_if_moved()
  lock
}

// Files go missing when their folder is removed, and it's the removal that should be reported.
pub fn Home.fail_as_moved_or_with(self, take error: io.Error) -> never {
  @fail_if_moved()
  fail error
}
