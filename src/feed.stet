// Drains the named pipe into the inbox.
import exec
import file_details
import io
import net
import tasks
import ./inbox { Arrivals }
import ./lines { Line, Splitter }

const max_chunk_bytes = 256 << 10

// How often a quiet pipe is checked for having been replaced, and a failed open is tried again.
const check_interval = 1s

// How long the feed is still read after a stop signal, to empty the pipe and finish a line.
const closing_time = 500ms

// A stop doesn't wait any longer for a feed that has sent nothing for this long.
const quiet_time = 10ms

pub data NotAPipe {}

// The pipe is open only for reading, so that a writer's exit shows as the end of a stream.
// Otherwise a line that it left unfinished would be joined to the next writer's first.
pub type Pipe {
  stream: net.Conn,
  stat: io.Stat,
  // A reader is only told that a pipe has no writer once it has seen one. This one has, so it tells
  // whether there's a writer now. Nothing is read from it.
  lookout: net.Conn? = none,
}

// Makes the pipe if it's missing, but lets no writer in.
pub fn Pipe.make(path: Path) -> io.Stat {
  if not io.exists(path) {
    file_details.make_pipe(path, 0o666) catch io.Error { reason: :exists, .. } {}
  }

  stat = io.stat(path) else fail io.error(path, :missing)
  if stat.kind is not :pipe { fail NotAPipe {} }
  stat
}

// Makes the pipe if it's missing. It doesn't wait for a writer.
pub fn Pipe.open(path: Path) -> Pipe {
  stat = Pipe.make(path)
  first = open_end(path, stat, :reads)

  // Writers are in by now, so this doesn't give up. It just can't tell that there are none.
  fresh = Pipe.open_with_lookout(path, stat) catch _ { return Pipe { stream: first, stat } }

  // The first stream saw the lookout's writer leave, but only it is sure to have seen the others.
  if fresh.is_unused() { fresh } else { Pipe { ..fresh, stream: first } }
}

fn Pipe.open_with_lookout(path: Path, stat: io.Stat) -> Pipe {
  lookout = open_end(path, stat, :reads)
  Net.close(open_end(path, stat, :writes))
  Pipe { stream: open_end(path, stat, :reads), stat, lookout }
}

// Fails unless `path` still names the pipe that `stat` describes.
fn open_end(path: Path, stat: io.Stat, way: exec.Direction) -> net.Conn {
  end = match take Exec.open_stream(path, way) {
    :ok(stream) => stream
    :failed(reason) => fail io.error(path, reason)
  }

  if io.stat(path)?.is_same_file(stat) != true { fail io.error(path, :changed) }
  end
}

// Whether it's certain that no writer has the pipe open, and that there's nothing to read.
fn Pipe.is_unused(self) -> Bool {
  // The lookout's input is either bytes, which the stream then has too, or the lack of a writer.
  @lookout is some(lookout) and Net.peek(lookout) is :has_input and Net.peek(@stream) is :quiet
}

NotAPipe is Shown {
  fn text(self) -> LogLine { "the feed isn't a named pipe" }
}

// `is_last` says that the last writer has closed the pipe.
data Chunk { bytes: List<u8> = [], is_last: Bool = false }

// Returns no bytes if none come in that time.
fn Pipe.read(self, wait: Duration) -> Chunk {
  var bytes = List<u8>()
  match tasks.limit_waits(wait, () => Net.read(@stream, edit bytes, max_chunk_bytes)) {
    :ok(_) => {}
    :timed_out | :canceled => return Chunk {}
    :closed | :malformed => return Chunk { is_last: true }
  }

  // A first read may be short. Emptying the pipe keeps lines that were written whole in one piece.
  @read_waiting(bytes)
}

// Adds what the pipe holds to `bytes`. It never waits, so no other task runs in the meantime.
fn Pipe.read_waiting(self, take bytes: List<u8>) -> Chunk {
  while bytes.size < max_chunk_bytes {
    :ok(size) = Net.read_some(@stream, edit bytes, max_chunk_bytes)
      else return Chunk { bytes, is_last: true }

    if size == 0 { break }
  }

  Chunk { bytes }
}

// Returns what the pipe still held. What a writer adds between that read and the close is lost,
// unless another process has the pipe open for reading.
fn Pipe.close(self) -> Chunk {
  rest = @read_waiting([])
  Net.close(@stream)
  if @lookout is some(lookout) { Net.close(lookout) }
  rest
}

// A pipe can only be opened for writing while it has a reader.
pub fn has_reader(path: Path) -> Bool { Exec.open_stream(path, :writes) is :ok(_) }

pub type Feed {
  pipe: Pipe,
  splitter: Splitter,
  // Whether a read from this writer has ended in the middle of a line. A crash then may do so too.
  splits_lines: Bool,
  // A writer may have outlived a crash, and nothing has been read since.
  doubts_first_line: Bool,
}

// `starts_mid_line` says that the last run may have left part of a line in the pipe.
pub fn Feed.new(
  take pipe: Pipe,
  max_line_bytes: Size,
  starts_mid_line: Bool,
  follows_crash: Bool,
) -> Feed {
  // A crash can come before a split line is recorded, and a writer that outlived it has the rest.
  doubts_first_line = follows_crash and not pipe.is_unused()
  splitter = Splitter.new(max_line_bytes, lacks_start: starts_mid_line or doubts_first_line)
  Feed { pipe, splitter, splits_lines: starts_mid_line, doubts_first_line }
}

// Reads from one writer after another until the task is canceled.
pub fn Feed.drain(edit self, path: Path) {
  var empty_ends = 0
  while not tasks.is_canceled() {
    chunk = @pipe.read(check_interval)
    @pass_on(chunk)

    // A pipe with no name, such as /dev/stdin, has ended again as soon as it's reopened.
    empty_ends = if chunk.is_last and chunk.bytes.is_empty() { empty_ends + 1 } else { 0 }
    if empty_ends > 2 { _ = tasks.sleep(quiet_time) }

    if chunk.is_last or (chunk.bytes.is_empty() and @is_replaced(path)) {
      @reopen(path, retry_pause: check_interval)
    }
  }
}

// Reads what the pipe still holds, and tells the inbox that nothing more will come.
pub fn Feed.close(edit self, path: Path) {
  deadline = Clock.monotonic() + closing_time
  var is_quiet = false, heard_at = Clock.monotonic()
  while not is_quiet and Clock.monotonic() < deadline {
    chunk = @pipe.read(quiet_time)
    if not chunk.bytes.is_empty() { heard_at = Clock.monotonic() }
    is_quiet = Clock.monotonic() - heard_at >= quiet_time and not @splitter.is_mid_line()
    @pass_on(chunk)

    // A writer's exit doesn't mean that the feed is quiet, since the next may be right behind it.
    if chunk.is_last { @reopen(path, retry_pause: quiet_time) }
  }

  rest = @pipe.close()
  is_still_writing = not (is_quiet and rest.bytes.is_empty())
  may_have_lost_lines = is_still_writing and not has_reader(path)
  @pass_on(rest)

  may_end_mid_line = not @splitter.is_at_line_start()
  var lines = @finish_line()
  if may_have_lost_lines {
    Log.line("the stop cut off a writer, so its last lines may be lost")
    if lines.is_empty() { lines.push(:torn([])) }  // An unfinished line is a gap already.
  }

  inbox.send(Arrivals { lines, may_end_mid_line, is_last: true })
}

fn Feed.pass_on(edit self, chunk: Chunk) {
  if chunk.bytes.is_empty() and (@doubts_first_line or not chunk.is_last) { return }
  @doubts_first_line = false
  var lines = @splitter.push(chunk.bytes)
  if @splitter.is_mid_line() { @splits_lines = true }
  if chunk.is_last {
    lines.append(@finish_line())
    @splits_lines = false
  }

  inbox.send(Arrivals { lines, may_end_mid_line: @splits_lines })
}

fn Feed.finish_line(edit self) -> List<Line> {
  if @splitter.finish() is some(line) { [line] } else { [] }
}

// A launch script may remove the pipe and make it again.
fn Feed.is_replaced(self, path: Path) -> Bool {
  current = io.stat(path) catch _ { return false }
  current is some(stat) and stat.kind is :pipe and not stat.is_same_file(@pipe.stat)
}

// The old stream stays open until there's a new one, so a writer never finds that nobody reads.
fn Feed.reopen(edit self, path: Path, retry_pause: Duration) {
  next = Pipe.open(path) catch e {
    Log.line("can't open the feed again: {e}")
    _ = tasks.sleep(retry_pause)
    return
  }

  // If the pipe was replaced, only the old stream can read what has arrived in the meantime.
  previous = replace(edit @pipe, next)
  if not previous.stat.is_same_file(@pipe.stat) {
    @pass_on(Chunk { ..previous.close(), is_last: true })
  }
}
