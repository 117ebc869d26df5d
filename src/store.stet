// The files in the spool: the progress, the segments, and the records that were set aside.
//
// The spool can be removed or renamed at any time, and then its path may lead to another relay's.
// `keep` looks for that, and makes the spool again if it can. If it can't, the spool is lost, and
// nothing at its path is touched: a write fails as on a failing disk, and a read finds a gap.
//
// What `keep` found may be out of date after any wait, including one for the disk.
import io
import ./entries { Entry, Loss, Number }
import ./progress { Progress, ProgressFile }
import ./segments { Segments }
import ./spool { Spool }

pub type Store {
  pub readonly spool: Spool,
  pub readonly file: ProgressFile,
  pub readonly segments: Segments,
}

// The caller has to have locked the spool.
pub fn Store.open(take spool: Spool) -> Store {
  segments = Segments.open("{spool.path}/segments")
  initial = Progress { status: if segments.last_number() > 0 { :running } else { :stopped } }
  file = ProgressFile.open(spool.progress_path(), initial)
  Store { spool, file, segments }
}

// Makes the spool's folder again if it has gone, and finds out whether it `needs_rebuilding`.
pub fn Store.keep(edit self) {
  @spool.keep()
  if not @spool.is_lost { @file.check_path() }
}

// Whether the progress file has gone, perhaps along with everything else.
pub fn Store.needs_rebuilding(self) -> Bool { @file.is_displaced }

// Records the progress. If its file has gone, that means rebuilding the spool around a new one.
pub fn Store.record_or_rebuild(edit self, progress: Progress, durable: Bool) {
  @spool.fail_if_lost()
  if @needs_rebuilding() {
    @rebuild(progress, durable)
  } else if durable or progress != @file.latest {
    @file.write(progress, durable)
  }
}

// Makes the progress file again, and puts a gap in place of each segment that went with it.
fn Store.rebuild(edit self, progress: Progress, durable: Bool) {
  @file.write(progress, durable)
  @segments.replace_missing() catch e { Log.line("can't record which segments have gone: {e}") }
  Log.line("the spool or its progress file was removed or renamed, so the relay made it again")
}

// See `Segments.save`.
pub fn Store.save(edit self, batch: [Entry], merges_after: Int?) {
  proved require every at in 1..batch.size { batch[at].first == batch[at - 1].last + 1 }

  @spool.fail_if_lost()
  @segments.save(batch, merges_after)
}

// See `Segments.find`.
pub fn Store.find(edit self, number: Number, uncovered: Loss) -> Entry {
  if @spool.is_lost {
    return entries.gap(number, @segments.last_number(), :damaged)
  }

  @segments.find(number, uncovered)
}

// Removes the segments that end at or before `number`.
pub fn Store.release_through(edit self, number: Int) {
  if not @spool.is_lost { @segments.release_through(number) }
}

// It fails at once if someone has locked the file.
pub fn Store.append_set_aside(self, line: [u8]) {
  @spool.fail_if_lost()
  io.append_lines("{@spool.path}/set-aside", line, wait: 0s)
}

// Whether a write failed because the disk is full or failing, and not because of that one file.
pub fn Store.is_disk_at_fault(self, error: io.Error) -> Bool {
  @spool.is_lost or error.reason is :full | :too_large | :read_only | :other
}
