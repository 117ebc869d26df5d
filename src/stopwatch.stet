// Measures how long the consumer has owed an acknowledgment.
//
// While the relay is away, storing lines or waiting for the disk, it neither writes to the consumer
// nor reads from it. Counting all of that time would blame the consumer for the relay's delay, and
// counting none would leave a hung one running for as long as the feed is busy. So each absence
// counts for only a small share of the timeout.

// The relay can write this much each time that it comes back.
const pipe_bytes = 64 << 10

// About how long the relay takes to pass on a pipeful of the consumer's messages.
const printing_time = 1ms

pub type Stopwatch {
  pub readonly elapsed: Duration = 0s,
  counted_until: MonotonicTime,
  message_bytes: Int = 0,  // read from the consumer's standard error since the last absence
}

pub fn Stopwatch.start() -> Stopwatch { Stopwatch { counted_until: Clock.monotonic() } }

// Call this when the relay comes back to the consumer, which has `awaited_bytes` to acknowledge.
pub fn Stopwatch.count_absence(edit self, timeout: Duration, awaited_bytes: Int) {
  // The absences that it takes to write those bytes and read a reply use a quarter of the timeout.
  absences = awaited_bytes / pipe_bytes + 2
  var share = timeout / (4 * absences)

  // A long message needs the relay to come back for each pipeful. A full pipe may be half empty.
  if replace(edit @message_bytes, 0) >= pipe_bytes / 2 { share = min(share, printing_time) }
  @elapsed += min(@lap(), share)
}

pub fn Stopwatch.note_messages(edit self, bytes: Int) { @message_bytes += bytes }

// Call this when the relay stops waiting for the consumer.
pub fn Stopwatch.count_wait(edit self) { @elapsed += @lap() }

fn Stopwatch.lap(edit self) -> Duration {
  now = Clock.monotonic()
  now - replace(edit @counted_until, now)
}
