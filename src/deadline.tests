test "the oldest line that's waiting decides, and later ones don't put its save off" {
  start = Clock.monotonic()
  var deadline = Deadline.new(8s)
  expect deadline.next_save() is none
  for number in 1..=5 {
    read_at = start + 1s * (number - 1)
    deadline.add(number, read_at, now: read_at)
    expect deadline.next_save() == start + 6s
  }

  deadline.release_through(2)
  expect deadline.next_save() == start + 8s
  deadline.release_through(5)
  expect deadline.next_save() is none
}

test "a line counts from when it was read, but the consumer gets a moment with it" {
  start = Clock.monotonic()
  (waited, due) = each((4s, 6s), (7s, 8s), (1m, 61s))
  var deadline = Deadline.new(8s)
  deadline.add(1, start, now: start + waited)
  expect deadline.next_save() == start + due
}

test "a save that fails is due again within a second, and before a new line would be" {
  (within, pause) = each((20ms, 10ms), (1h, 500ms))
  var deadline = Deadline.new(within), now = Clock.monotonic()
  for number in 1..=100 {
    deadline.add(number, now, now)
    now += within
    deadline.postpone(now)
    expect deadline.next_save() == now + pause and deadline.groups.size == 1
  }

  deadline.release_through(99)
  expect deadline.next_save() == now + pause
}

type Step = read(after_ms: u8) | release

test "a save is due after half the time and within all of it, for the oldest line that's waiting" (
  steps: List<Step>,
) {
  var deadline = Deadline.new(800ms), now = Clock.monotonic()
  var read_times = List<MonotonicTime>(), released = 0
  for step in steps {
    match step {
      :read(after_ms) => {
        now += Duration.from_ms(after_ms)
        read_times.push(now)
        deadline.add(read_times.size, now, now)
      }
      :release => {
        released = min(released + 1, read_times.size)
        deadline.release_through(released)
      }
    }

    if read_times.get(released) is some(read_at) {
      expect deadline.next_save() is some(due) and read_at + 400ms < due < read_at + 800ms
    } else {
      expect deadline.next_save() is none
    }
  }
}
