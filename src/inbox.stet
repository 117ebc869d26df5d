// Hands lines from the task that reads the feed to the task that stores and delivers them, so that
// the feed is still read while the other task waits for the disk.
import tasks
import ./echo
import ./lines { Line }
import ./tearing { Handover }

// The reader only waits if this much arrives while the disk is busy.
const max_waiting_bytes = 8 << 20

// Roughly what a line takes up in memory besides its text.
const bytes_per_line = 64

const changed = tasks.Notify.new()

// How many lines were read together, and when.
pub data Read { count: Int, at: MonotonicTime }

pub data Arrivals {
  lines: List<Line> = [],
  reads: List<Read> = [],            // `send` fills this in
  handover: Handover = Handover {},  // what the next run has to know, if these are the last lines
  is_last: Bool = false,
  // Whether the stop may have lost lines that the pipe had accepted. Only the last arrivals say so.
  is_cut_off: Bool = false,
}

pub shared port Inbox = Tray { put, take_all, has_room }

pub type Tray { max_bytes: Size, waiting: Arrivals? = none, bytes: Int = 0 }

pub fn Tray.new(max_bytes: Size = max_waiting_bytes) -> Tray { Tray { max_bytes } }

fn Tray.put(edit self, take arrivals: Arrivals) {
  // No line is dropped or reordered, and the flags are the newest.
  claim @waiting == Arrivals {
    ..old arrivals,
    lines: if old @waiting is some(earlier) {
      earlier.lines + old arrivals.lines
    } else {
      old arrivals.lines
    },
    reads: if old @waiting is some(earlier) {
      earlier.reads + old arrivals.reads
    } else {
      old arrivals.reads
    },
  }

  for line in arrivals.lines {
    @bytes += bytes_per_line
    if line is :whole(text) | :torn(text) { @bytes += text.size }
  }

  if @waiting.take() is some(earlier) {
    arrivals.lines = earlier.lines + arrivals.lines
    arrivals.reads = earlier.reads + arrivals.reads
  }

  @waiting = arrivals
  changed.wake_all()
}

fn Tray.take_all(edit self) -> Arrivals? {
  claim result == old @waiting and @waiting is none

  @bytes = 0
  if @waiting is not none { changed.wake_all() }
  @waiting.take()
}

fn Tray.has_room(self) -> Bool { @bytes < @max_bytes }

// Never drops anything, even in a canceled task.
pub fn send(take arrivals: Arrivals) {
  count = arrivals.lines.size
  if count > 0 { arrivals.reads = [Read { count, at: Clock.monotonic() }] }
  echo.add(arrivals.lines)
  Inbox.put(arrivals)
  _ = wait_for_room()
}

// Returns false if it's canceled first.
pub fn wait_for_room() -> Bool { changed.wait_until(forever, () => Inbox.has_room()) }

// Waits for lines, and returns all that have arrived. If it's canceled, it takes none.
pub fn receive() -> Arrivals? {
  :ok(arrivals) = changed.wait_for_item(() => Inbox.take_all()) else return none
  arrivals
}

test "lines that wait are received together, in order, with their times" with Inbox = Tray.new() {
  start = Clock.monotonic()
  send(Arrivals { lines: [:whole([1])], handover: Handover { may_end_mid_line: true } })
  _ = tasks.sleep(1s)
  send(Arrivals { lines: [:whole([2])], is_last: true })
  reads = [Read { count: 1, at: start }, Read { count: 1, at: start + 1s }]
  expect receive() == Arrivals { lines: [:whole([1]), :whole([2])], reads, is_last: true }
}

test "a sender that outruns the receiver waits, and loses nothing" with Inbox = Tray.new() {
  (_, sizes) = simulate(
    only: [],
    () => tasks.all(
      () => for _ in 0..3 {
        send(Arrivals { lines: [:whole(List.filled(max_waiting_bytes, u8(0)))] })
      },
      () => List.filled_by(3, _ => {
        _ = tasks.sleep(1s)
        receive()?.lines.size
      }),
    ),
  )
  expect sizes.all(size => size == 1)
}
