import tasks

// Returns what's counted if the relay is away for `absence` after reading each of 1,000 pieces.
fn count_while_printing(piece_bytes: Int, absence: Duration) -> Duration {
  var stopwatch = Stopwatch.start()
  for _ in 0..1000 {
    stopwatch.note_messages(piece_bytes)
    _ = tasks.sleep(absence)
    stopwatch.count_absence(10s, awaited_bytes: 20)
  }

  stopwatch.elapsed
}

test "a long message isn't held against the consumer when the relay is too busy to read it" {
  expect count_while_printing(each(33 << 10, 64 << 10), absence: each(100ms, 1m)) <= 1s
}

test "printing doesn't keep a hung consumer from being noticed" {
  expect count_while_printing(100, absence: 100ms) >= 100s
  expect count_while_printing(64 << 10, absence: 1ms) >= 1s
}
