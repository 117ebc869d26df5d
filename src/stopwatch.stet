// Measures how long the consumer has owed an acknowledgment.
//
// While the relay is away, storing lines or waiting for the disk, it neither writes to the consumer
// nor reads from it. Counting all of that time would blame the consumer for the relay's delay, and
// counting none would leave a hung one running for as long as the feed is busy. So each absence
// counts for only a small share of the timeout.

// The relay can write this much each time that it comes back.
const pipe_bytes = 64 << 10

pub type Stopwatch { pub readonly elapsed: Duration = 0s, counted_until: MonotonicTime }

pub fn Stopwatch.start() -> Stopwatch { Stopwatch { counted_until: Clock.monotonic() } }

// Call this when the relay comes back to the consumer, which has `awaited_bytes` to acknowledge.
pub fn Stopwatch.count_absence(edit self, timeout: Duration, awaited_bytes: Int) {
  // The absences that it takes to write those bytes and read a reply use a quarter of the timeout.
  absences = awaited_bytes / pipe_bytes + 2
  @elapsed += min(@lap(), timeout / (4 * absences))
}

// Call this when the relay stops waiting for the consumer.
pub fn Stopwatch.count_wait(edit self) { @elapsed += @lap() }

fn Stopwatch.lap(edit self) -> Duration {
  now = Clock.monotonic()
  now - replace(edit @counted_until, now)
}
