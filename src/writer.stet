// What a stop needs to know of a pipe's writer: how busy it is, and how it took being turned away.

// A stop doesn't wait any longer for a feed that has sent nothing for this long.
pub const quiet_time = 10ms

// A writer that has sent more than once is busy, until it has sent nothing for this long.
const busy_time = 100ms

// Only a stop makes a writer anything but `trusted`.
type Standing =
  | trusted
  | outstayed_refusal  // it was turned away, and didn't leave
  | lost_bytes         // some that the pipe accepted were given up, so no later ones are passed on

pub type Writer {
  heard_at: MonotonicTime? = none,
  reads: Int = 0,  // how many have had bytes from this writer
  standing: Standing = :trusted,
}

pub fn Writer.new() -> Writer { Writer {} }

// Call this for each read that has bytes.
pub fn Writer.note_bytes(edit self, splits_lines: Bool) {
  @heard_at = Clock.monotonic()
  @reads += 1

  // Part of a line may have been refused, and nothing shows where the next write began.
  if @standing is :outstayed_refusal and splits_lines { @standing = :lost_bytes }
}

// The next writer may be right behind this one, so the feed doesn't yet count as quiet.
pub fn Writer.note_leaving(edit self) { @reads = 0 }

// Call this once the pipe is open again.
pub fn Writer.note_refusal(edit self, has_left: Bool) {
  @heard_at = Clock.monotonic()  // It couldn't be heard until now.
  if not has_left { @standing = :outstayed_refusal }
}

pub fn Writer.note_lost_bytes(edit self) { @standing = :lost_bytes }

pub fn Writer.has_lost_bytes(self) -> Bool { @standing is :lost_bytes }

pub fn Writer.is_busy(self) -> Bool {
  not @is_quiet() or (@reads > 1 and @was_heard_within(busy_time))
}

pub fn Writer.is_quiet(self) -> Bool {
  not @was_heard_within(if @standing is :trusted { quiet_time } else { busy_time })
}

fn Writer.was_heard_within(self, time: Duration) -> Bool {
  @heard_at is some(heard_at) and Clock.monotonic() - heard_at < time
}
