// Keeps track of how the disk is failing, so that each failure is logged once, and not at every
// try.
import io
import ./entries { Number }

// A full memory would otherwise try to spill again for every line.
const pause_after_failed_spill = 100ms

pub type Health {
  pub readonly is_spill_failing: Bool = false,
  // When a full memory last failed to spill, until any spill works.
  pub readonly overflowed_at: MonotonicTime? = none,
  pub readonly is_progress_failing: Bool = false,
  has_warned_of_progress: Bool = false,
  dropped: Int = 0,  // the lines that there was no room for, since that was last logged
}
  claim @is_spill_failing or @overflowed_at is none

pub fn Health.new() -> Health { Health {} }

pub fn Health.note_spill_failed(edit self, error: io.Error) {
  if not replace(edit @is_spill_failing, true) { Log.line("can't save the backlog: {error}") }
}

pub fn Health.note_spill_worked(edit self) {
  @overflowed_at = none
  if replace(edit @is_spill_failing, false) { Log.line("the backlog can be saved again") }
  @log_dropped()
}

// Call this if the spill that failed was to make room for a line.
pub fn Health.note_overflow(edit self) {
  proved require @is_spill_failing

  @overflowed_at = Clock.monotonic()
}

pub fn Health.may_spill_for_room(self) -> Bool {
  overflowed_at = @overflowed_at else return true
  Clock.monotonic() - overflowed_at >= pause_after_failed_spill
}

pub fn Health.note_dropped(edit self, number: Number) {
  if @dropped == 0 {
    Log.line("memory and disk are full, so record {number} is lost")
  }

  @dropped += 1
}

pub fn Health.log_dropped(edit self) {
  if @dropped > 0 { Log.line("lines lost to the full disk: {@dropped}") }
  @dropped = 0
}

pub fn Health.note_progress_failed(edit self, reason: LogLine) {
  if not replace(edit @has_warned_of_progress, true) {
    Log.line("can't record progress, so a crash now may repeat records or reuse numbers: {reason}")
  }

  @is_progress_failing = true
}

pub fn Health.note_progress_worked(edit self, durable: Bool) {
  // Between a failing spill's tries, a write with no sync doesn't show that the disk works.
  if durable or not @is_spill_failing { @has_warned_of_progress = false }
  @is_progress_failing = false
}
