// What the echo and the consumer's messages share: writing to a standard stream without waiting.
//
// They differ in three ways:
// - Output that's lost on the shared standard output changes the exit code, and on standard error
//   it doesn't. So src/screen.stet only uses the shared stream for a pipe or a socket, while
//   src/messages.stet uses it for anything, a byte at a time if it's a terminal.
// - The echo mustn't join two rows, so it logs a failure and goes on from where that came. A
//   failure to print a message can't be logged, since the log has failed too, so the message is
//   dropped.
// - Only the messages hold back under `stty tostop`, since nothing that the consumer prints may get
//   the relay suspended.
import exec
import net
import tasks

// How soon a stream that can't say when it's worth writing to is tried again.
pub const retry_interval = 100ms

// How long a stop waits for a stream to take what's left.
pub const closing_time = 1s

pub type Opened =
  | own(net.ConnId)     // it was opened again, so a write never waits
  | shared(net.ConnId)  // it's the one that the relay was started with, which a shell may have too
  | missing

// `path` is the name of `stream` in /dev. A file or a socket can't be opened again that way, and
// nor can another user's pipe or terminal.
pub fn open(path: Path, stream: exec.Stream) -> Opened {
  if open_own(path) is some(own) { return :own(own) }
  if Exec.standard_stream(stream) is :ok(inherited) { :shared(inherited) } else { :missing }
}

pub fn open_own(path: Path) -> net.ConnId? {
  if take Exec.open_stream(path, :writes) is :ok(stream) { stream.into_id() } else { none }
}

// Waits until a write is worth trying again. `is_held_up` says that it needs more than room.
pub fn wait(stream: net.ConnId?, is_held_up: Bool) {
  if stream is some(id) and not is_held_up {
    _ = Net.wait_for_any([], [id])
  } else {
    _ = tasks.sleep(retry_interval)
  }
}
