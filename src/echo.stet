// Prints the feed's lines on standard output as they're read.
//
// The feed's reader numbers the lines, and a task of the echo's own prints them. So the echo
// doesn't wait while the relay saves a backlog, and nothing waits for the echo.
import tasks
import ./entries { Number }
import ./lines { Line }
import ./outlet
import ./rows { Row, Rows }
import ./screen { Screen }
import ./unprinted { Unprinted }

const allowed = tasks.Notify.new()

pub shared port Echo = Pending { start, add, allow_through, has_allowed, take_allowed }

default Echo = Pending.new()

pub type Pending { rows: Rows? = none }  // There are none unless the echo has been started.

pub fn Pending.new() -> Pending { Pending {} }

fn Pending.start(edit self, next_number: Number) { @rows = Rows.new(next_number) }

fn Pending.add(edit self, lines: [Line]) {
  if edit @rows is some(rows) { rows.add(lines) }
  if @has_allowed() { allowed.wake_all() }
}

fn Pending.allow_through(edit self, number: Int) {
  if edit @rows is some(rows) { rows.allow_through(number) }
  if @has_allowed() { allowed.wake_all() }
}

fn Pending.has_allowed(self) -> Bool { @rows?.has_allowed() == true }

fn Pending.take_allowed(edit self) -> List<Row> {
  if edit @rows is some(rows) { rows.take_allowed() } else { [] }
}

// Call this with every line, in the order that the backlog gets them. It never waits.
pub fn add(lines: [Line]) { Echo.add(lines) }

// No line is printed until its number has been allowed.
pub fn allow_through(number: Int) { Echo.allow_through(number) }

// Runs `work`, and if `is_on`, prints the lines that are added meanwhile.
pub fn during(is_on: Bool, next_number: Number, work: fn() -> Bool) -> Bool {
  if not is_on { return work() }

  Echo.start(next_number)
  tasks.cancel_when(work, () => print_until_canceled())
}

fn print_until_canceled() {
  var screen = Screen.open(), unprinted = Unprinted.new()
  while not tasks.is_canceled() {
    print_allowed(edit screen, edit unprinted)
    if unprinted.is_empty() { wait_for_rows() }
  }

  tasks.uncanceled(
    outlet.closing_time,
    () => loop {
      print_allowed(edit screen, edit unprinted)
      if unprinted.is_empty() or screen.is_failing or tasks.is_canceled() { break }
    },
  )
}

// Prints as much as the screen takes. If that isn't all, it waits for room or for more rows.
fn print_allowed(edit screen: Screen, edit unprinted: Unprinted) {
  // Rows are only left out when the screen has refused the latest write.
  claim before Unprinted.drop_stale(_, _) { last Screen.write_some returned 0 }

  unprinted.add(Echo.take_allowed(), Clock.monotonic())
  while not unprinted.is_empty() {
    count = screen.write_some(unprinted.current)
    if count == 0 {
      // Rows grow stale during the wait, and the screen may never refuse another.
      _ = tasks.race(() => screen.wait(), () => wait_for_rows())
      return unprinted.drop_stale(Clock.monotonic())
    }

    unprinted.advance(count)
  }
}

fn wait_for_rows() { _ = allowed.wait_until(forever, () => Echo.has_allowed()) }
