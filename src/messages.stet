// Passes what the consumer prints on standard error to the relay's own, and never waits for its
// reader. The log isn't used for this, since it does wait for a terminal.
import exec
import net
import tasks
import unix
import ./outlet

// Once this much is waiting for room, later messages are dropped.
const max_waiting_bytes = 1 << 20

// How much is printed at a time, where each byte takes a write of its own.
const max_single_bytes = 1024

pub type Messages {
  stream: net.ConnId?,  // none if the relay has no standard error
  // A terminal that can't be opened again only says that it has some room, and waits for the rest.
  takes_single_bytes: Bool = false,
  waiting: List<u8> = [],
  is_mid_line: Bool = false,
}

pub fn Messages.open() -> Messages {
  match outlet.open("/dev/stderr", :error) {
    :own(stream) => Messages { stream }
    :shared(stream) => Messages { stream, takes_single_bytes: Exec.modes(stream) is :ok(_) }
    :missing => Messages { stream: none }
  }
}

pub fn Messages.is_empty(self) -> Bool { @waiting.is_empty() }

pub fn Messages.add(edit self, bytes: [u8]) {
  if @waiting.size >= max_waiting_bytes { return @end_line() }
  @waiting.extend(bytes)
  if bytes.last() is some(byte) { @is_mid_line = byte != '\n' }
  @print()
}

// Keeps what comes next off the line of an unfinished message.
pub fn Messages.end_line(edit self) {
  if replace(edit @is_mid_line, false) { @waiting.push('\n') }
  @print()
}

// Prints as much as there's room for.
pub fn Messages.print(edit self) {
  stream = @stream else return @waiting.clear()
  if @is_empty() or would_suspend_relay(stream) { return }

  end = if @takes_single_bytes { min(@waiting.size, max_single_bytes) } else { @waiting.size }
  var printed = 0
  while printed < end {
    piece = @waiting[printed..if @takes_single_bytes { printed + 1 } else { end }]
    :sent(count) = Net.write_some(stream, piece) else return @waiting.clear()
    if count == 0 { break }
    printed += count
  }

  @waiting.remove_range(0, printed)
}

// Waits until `print` is worth trying again.
pub fn Messages.wait_for_room(self) {
  outlet.wait(@stream, is_held_up: @stream is some(stream) and would_suspend_relay(stream))
}

pub fn Messages.close(edit self) {
  tasks.limit_waits(
    outlet.closing_time,
    () => while not @is_empty() and not tasks.is_canceled() {
      @wait_for_room()
      @print()
    },
  )
}

// Under `stty tostop`, a background job that writes to its terminal is suspended.
fn would_suspend_relay(stream: net.ConnId) -> Bool {
  Exec.foreground(stream) is :ok(group)
    and group != Process.identity().process_group
    and Exec.modes(stream) is :ok(modes)
    and modes.has(:tostop)
}
