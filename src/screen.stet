// Writes to standard output, whatever that is, and never waits for its reader.
//
// The runtime turns an exit code of 0 into 101 if it thinks that output was lost, which mustn't
// happen over the echo. With `Stdout` it thinks so when a stalled terminal takes part of a write,
// and with `Exec.standard_stream` when a disk is full or a terminal is closed. So each kind of
// output gets the call that suits it.
import io
import net
import system
import tasks

// How soon an output that has failed, or can't say when it has room, is tried again.
const retry_interval = 100ms

pub type Screen {
  stream: net.ConnId?,  // none unless it's a pipe, a terminal or a socket
  pub readonly is_failing: Bool = false,
}

pub fn Screen.open() -> Screen { Screen { stream: open_stream() } }

fn open_stream() -> net.ConnId? {
  if take Exec.open_stream("/dev/stdout", :writes) is :ok(stream) { return stream.into_id() }

  // A socket can't be opened again, and nor can another user's pipe or terminal.
  :ok(shared_stream) = Exec.standard_stream(:output) else return none
  if stat()?.kind is some(:pipe | :socket) { return shared_stream }

  // Only the relay's controlling terminal has a foreground job, and anyone may open their own.
  if Exec.foreground(shared_stream) is not :ok(_) { return none }
  if take Exec.open_stream("/dev/tty", :writes) is :ok(stream) { stream.into_id() } else { none }
}

fn stat() -> io.Stat? {
  io.stat("/dev/stdout") catch _ { none }
}

// Returns how many of the bytes it took.
pub fn Screen.write_some(edit self, bytes: [u8]) -> Int {
  if @stream is some(stream) {
    :sent(count) = Net.write_some(stream, bytes) else {
      @note_failure(:closed)
      return 0
    }

    @is_failing = false
    return count
  }

  before = stat()
  match tasks.limit_waits(retry_interval, () => Stdout.write_unbuffered(bytes, 0)) {
    :done => {
      @is_failing = false
      bytes.size
    }
    :torn(count) => count
    :failed(reason) => {
      @note_failure(reason)

      // A disk that fills may have taken some of them, which only the file's size shows. Others may
      // have changed that too.
      growth = if before is some(was) and stat() is some(now) { now.size - was.size } else { 0 }
      growth.clamp(0, bytes.size)
    }
    else => 0
  }
}

// Waits until a write is worth trying again.
pub fn Screen.wait(self) {
  if @stream is some(stream) and not @is_failing {
    _ = Net.wait_for_any([], [stream])
  } else {
    _ = tasks.sleep(retry_interval)
  }
}

fn Screen.note_failure(edit self, reason: system.FsError) {
  if not replace(edit @is_failing, true) { Log.line("can't print the echo: {reason}") }
}
