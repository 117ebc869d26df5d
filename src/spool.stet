// The spool's folder, which one relay holds at a time.
import io

pub data Taken {}

Taken is Shown {
  fn text(self) -> LogLine { "another relay is using the spool" }
}

pub type Spool {
  pub readonly path: Path,
  folder: io.Folder,
  stat: io.Stat,
  lock: io.Lock? = none,
  // The path leads to something else or to nothing, so nothing there may be read or changed.
  pub readonly is_lost: Bool = false,
}

// Makes the folder if it's missing.
pub fn Spool.open(path: Path) -> Spool {
  io.make_folders(path)
  Spool.open_existing(path)
}

fn Spool.open_existing(path: Path) -> Spool {
  folder = io.Folder.open_to_edit(path)
  stat = folder.stat() else fail io.error(path, :missing)
  Spool { path, folder, stat }
}

// The system releases the lock however this process ends, so it's never left stale.
pub fn Spool.lock(edit self, wait: Duration) {
  @lock = @folder.lock(wait) catch io.Error { reason: :busy, .. } { fail Taken {} }
}

pub fn Spool.progress_path(self) -> Path { "{@path}/progress" }

pub fn Spool.fail_if_lost(self) {
  claim succeeds == not @is_lost

  if @is_lost { fail io.error(@path, :changed) }
}

// Makes the folder again if it has been removed or renamed. If that can't be done, it's lost until
// a later call can.
pub fn Spool.keep(edit self) {
  found = io.stat(@path) catch _ { return }  // A disk that's failing shows nothing either way.
  if found?.is_same_file(@stat) == true {
    @is_lost = false
    return
  }

  self = @take_over(exists: found is not none) catch e {
    if not replace(edit @is_lost, true) {
      Log.line("the spool was removed or renamed, and its path is left alone for now: {e}")
    }

    return
  }
}

// Fails if another relay has the folder that's now at the path, or has had it.
fn Spool.take_over(self, exists: Bool) -> Spool {
  claim if succeeds { io.Folder.lock returned _ and io.exists returned false }

  var spool = if exists { Spool.open_existing(@path) } else { Spool.open(@path) }
  spool.lock(0s)
  if io.exists(spool.progress_path()) { fail Taken {} }
  spool
}
