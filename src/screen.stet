// Writes to standard output, whatever that is, and never waits for its reader.
//
// The runtime turns an exit code of 0 into 101 if it thinks that output was lost, which mustn't
// happen over the echo. With `Stdout` it thinks so when a stalled terminal takes part of a write,
// and with `Exec.standard_stream` when a disk is full or a terminal is closed. So each kind of
// output gets the call that suits it.
import io
import net
import system
import tasks
import ./outlet

pub type Screen {
  stream: net.ConnId?,  // none unless it's a pipe, a terminal or a socket
  pub readonly is_failing: Bool = false,
}

pub fn Screen.open() -> Screen { Screen { stream: open_stream() } }

fn open_stream() -> net.ConnId? {
  match outlet.open("/dev/stdout", :output) {
    :own(stream) => stream
    :shared(stream) if stat()?.kind is some(:pipe | :socket) => stream
    // Only the relay's controlling terminal has a foreground job, and anyone may open their own.
    :shared(stream) if Exec.foreground(stream) is :ok(_) => outlet.open_own("/dev/tty")
    :shared(_) | :missing => none
  }
}

fn stat() -> io.Stat? {
  io.stat("/dev/stdout") catch _ { none }
}

// Returns how many of the bytes it took.
pub fn Screen.write_some(edit self, bytes: [u8]) -> Int {
  if @stream is some(stream) {
    :sent(count) = Net.write_some(stream, bytes) else {
      @note_failure(:closed)
      return 0
    }

    @is_failing = false
    return count
  }

  before = stat()
  match tasks.limit_waits(outlet.retry_interval, () => Stdout.write_unbuffered(bytes, 0)) {
    :done => {
      @is_failing = false
      bytes.size
    }
    :torn(count) => count
    :failed(reason) => {
      @note_failure(reason)

      // A disk that fills may have taken some of them, which only the file's size shows. Others may
      // have changed that too.
      growth = if before is some(was) and stat() is some(now) { now.size - was.size } else { 0 }
      growth.clamp(0, bytes.size)
    }
    else => 0
  }
}

// Waits until a write is worth trying again.
pub fn Screen.wait(self) { outlet.wait(@stream, is_held_up: @is_failing) }

fn Screen.note_failure(edit self, reason: system.FsError) {
  if not replace(edit @is_failing, true) { Log.line("can't print the echo: {reason}") }
}
