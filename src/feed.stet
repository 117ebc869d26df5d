// Drains the named pipe into the inbox.
import exec
import file_details
import io
import net
import tasks
import ./inbox { Arrivals }
import ./lines { Line, Splitter }

const max_chunk_bytes = 256 << 10

// How often a quiet pipe is checked for having been replaced, and a failed open is tried again.
const check_interval = 1s

// How long the feed is still read after a stop signal, to empty the pipe and finish a line.
const closing_time = 500ms

pub data NotAPipe {}

// The pipe is open only for reading, so that a writer's exit shows as the end of a stream.
// Otherwise a line that it left unfinished would be joined to the next writer's first.
pub type Pipe { stream: net.Conn, stat: io.Stat }

// Makes the pipe if it's missing. It doesn't wait for a writer.
pub fn Pipe.open(path: Path) -> Pipe {
  if not io.exists(path) {
    file_details.make_pipe(path, 0o666) catch io.Error { reason: :exists, .. } {}
  }

  stat = io.stat(path) else fail io.error(path, :missing)
  if stat.kind is not :pipe { fail NotAPipe {} }
  match take Exec.open_stream(path, :reads) {
    :ok(stream) => Pipe { stream, stat }
    :failed(reason) => fail io.error(path, reason)
  }
}

NotAPipe is Shown {
  fn text(self) -> LogLine { "the feed isn't a named pipe" }
}

pub type Feed {
  pipe: Pipe,
  splitter: Splitter,
  // Whether a read has ever ended in the middle of a line. A crash then may do so too.
  splits_lines: Bool,
}

// `starts_mid_line` says that the last run may have left part of a line in the pipe.
pub fn Feed.new(take pipe: Pipe, max_line_bytes: Size, starts_mid_line: Bool) -> Feed {
  splitter = Splitter.new(max_line_bytes, lacks_start: starts_mid_line)
  Feed { pipe, splitter, splits_lines: starts_mid_line }
}

// Reads from one writer after another until the task is canceled.
pub fn Feed.drain(edit self, path: Path) {
  while not tasks.is_canceled() {
    reading = @read(check_interval)
    if reading is :ended or (reading is :quiet and @is_replaced(path)) {
      @send(@finish_line())
      @reopen(path)
    }
  }
}

// Reads what the pipe still holds, and tells the inbox that nothing more will come.
pub fn Feed.close(edit self) {
  deadline = Clock.monotonic() + closing_time
  while Clock.monotonic() < deadline {
    match @read(10ms) {
      :some_bytes => {}
      :quiet => if not @splitter.is_mid_line() { break }
      :ended => {
        @send(@finish_line())
        break
      }
    }
  }

  Net.close(@pipe.stream)
  may_end_mid_line = not @splitter.is_at_line_start()
  inbox.send(Arrivals { lines: @finish_line(), may_end_mid_line, is_last: true })
}

type Reading = some_bytes | quiet | ended

fn Feed.read(edit self, wait: Duration) -> Reading {
  var chunk = List<u8>()
  var reading: Reading = match tasks.limit_waits(
    wait,
    () => Net.read(@pipe.stream, edit chunk, max_chunk_bytes),
  ) {
    :ok(_) => :some_bytes
    :timed_out | :canceled => return :quiet
    :closed | :malformed => return :ended
  }

  // A first read may be short. Emptying the pipe keeps lines that were written whole in one piece.
  while chunk.size < max_chunk_bytes {
    :ok(size) = Net.read_some(@pipe.stream, edit chunk, max_chunk_bytes) else {
      reading = :ended
      break
    }

    if size == 0 { break }
  }

  lines = @splitter.push(chunk)
  if @splitter.is_mid_line() { @splits_lines = true }
  @send(lines)
  reading
}

fn Feed.send(self, take lines: List<Line>) {
  inbox.send(Arrivals { lines, may_end_mid_line: @splits_lines })
}

fn Feed.finish_line(edit self) -> List<Line> {
  if @splitter.finish() is some(line) { [line] } else { [] }
}

// A launch script may remove the pipe and make it again.
fn Feed.is_replaced(self, path: Path) -> Bool {
  current = io.stat(path) catch _ { return false }
  current is some(stat) and stat.kind is :pipe and not stat.is_same_file(@pipe.stat)
}

// The old stream stays open until there's a new one, so a writer never finds that nobody reads.
fn Feed.reopen(edit self, path: Path) {
  @pipe = Pipe.open(path) catch e {
    Log.line("can't open the feed again: {e}")
    _ = tasks.sleep(check_interval)
    return
  }
}
