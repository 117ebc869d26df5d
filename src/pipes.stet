// Opens, reads and closes one named pipe, and finds out who else has it open.
import exec
import file_details
import io
import net
import system
import tasks

const max_chunk_bytes = 256 << 10

// How long a consumer that's being started may still have the relay's descriptors.
const starting_time = 100ms

pub data NotAPipe {}

NotAPipe is Shown {
  fn text(self) -> LogLine { "the feed isn't a named pipe" }
}

// The pipe is kept open only for reading, so that a writer's exit shows as the end of a stream.
// Otherwise a line that it left unfinished would be joined to the next writer's first.
pub type Pipe {
  stream: net.Conn,
  stat: io.Stat,
  // A reader is only told that a pipe has no writer once it has seen one. This one has, so it tells
  // whether there's a writer now. Nothing is read from it.
  lookout: net.Conn? = none,
}

// Makes the pipe if it's missing, but lets no writer in.
pub fn Pipe.make(path: Path) -> io.Stat {
  _ = make_if_missing(path)
  stat_pipe(path)
}

// Returns whether it made a pipe.
pub fn make_if_missing(path: Path) -> Bool {
  if io.exists(path) { return false }
  file_details.make_pipe(path, 0o666) catch io.Error { reason: :exists, .. } { return false }
  true
}

pub fn stat_pipe(path: Path) -> io.Stat {
  stat = io.stat(path) else fail io.error(path, :missing)
  if stat.kind is not :pipe { fail NotAPipe {} }
  stat
}

// Makes the pipe if it's missing. It doesn't wait for a writer.
pub fn Pipe.open(path: Path) -> Pipe { Pipe.open_existing(path, Pipe.make(path)) }

pub fn Pipe.open_existing(path: Path, stat: io.Stat) -> Pipe {
  first = open_end(path, stat, :reads)

  // Writers are in by now, so this doesn't give up. It just can't tell that there are none.
  fresh = Pipe.open_with_lookout(path, stat) catch _ { return Pipe { stream: first, stat } }

  // The first stream saw the relay's own writer leave, which would pass for the end of a stream.
  // But if a real writer has been in, only the first is sure to see that one leave.
  if fresh.is_unused() { fresh } else { Pipe { ..fresh, stream: first } }
}

fn Pipe.open_with_lookout(path: Path, stat: io.Stat) -> Pipe {
  lookout = open_end(path, stat, :reads)

  // Now the lookout has seen a writer. If the relay may not write, it has to wait for a real one.
  Net.close(open_end(path, stat, :writes)) catch io.Error { reason: :denied, .. } {}
  Pipe { stream: open_end(path, stat, :reads), stat, lookout }
}

// A stream that has seen its writers leave can't wait for the next, so this takes a new one. The
// old one stays open until then, so a writer never finds that nobody reads.
pub fn Pipe.renew(edit self, path: Path) { @stream = open_end(path, @stat, :reads) }

// Opens it for writing, which keeps its contents even after `close`.
pub fn Pipe.hold(self, path: Path) -> net.Conn { open_end(path, @stat, :writes) }

// Opens it for reading again after `close`, and lets go of what `hold` returned.
pub fn Pipe.reopen(edit self, path: Path, take held: net.Conn) {
  @stream = open_end(path, @stat, :reads)
  @lookout = open_end(path, @stat, :reads) catch _ { none }
  Net.close(held)
}

// Fails unless `path` still names the pipe that `stat` describes.
fn open_end(path: Path, stat: io.Stat, way: exec.Direction) -> net.Conn {
  end = match take Exec.open_stream(path, way) {
    :ok(stream) => stream
    :failed(reason) => fail io.error(path, reason)
  }

  if io.stat(path)?.is_same_file(stat) != true { fail io.error(path, :changed) }
  end
}

// This is what to wait on, until there's something to read.
pub fn Pipe.id(self) -> net.ConnId { @stream.id() }

// Whether it's certain that no writer has the pipe open, and that there's nothing to read.
pub fn Pipe.is_unused(self) -> Bool {
  // The lookout's input is either bytes, which the stream then has too, or the lack of a writer.
  @lookout is some(lookout) and Net.peek(lookout) is :has_input and Net.peek(@stream) is :quiet
}

pub data Chunk {
  bytes: List<u8> = [],
  is_last: Bool = false,   // the last writer has closed the pipe
  has_more: Bool = false,  // the pipe wasn't emptied, so this may end in the middle of a write
}

// Returns what the pipe holds, or a fair share of it. It never waits, so no other task runs in the
// meantime.
pub fn Pipe.read(self) -> Chunk {
  // A first read may be short. Emptying the pipe keeps lines that were written whole in one piece.
  var bytes = List<u8>()
  while bytes.size < max_chunk_bytes {
    :ok(size) = Net.read_some(@stream, edit bytes, max_chunk_bytes)
      else return Chunk { bytes, is_last: true }

    if size == 0 { return Chunk { bytes } }
  }

  Chunk { bytes, has_more: true }
}

// Empties a pipe of any size, unless a writer keeps up with that for all of `time_limit`.
pub fn Pipe.read_all(self, time_limit: Duration) -> Chunk {
  deadline = Clock.monotonic() + time_limit
  var bytes = List<u8>()
  loop {
    chunk = @read()
    bytes.extend(chunk.bytes)
    if not chunk.has_more or Clock.monotonic() >= deadline { return Chunk { ..chunk, bytes } }
  }
}

// `rest` is what the pipe still held.
pub data Closed { rest: Chunk, may_have_writer: Bool }

// What a writer adds between the last read and the close stays in the pipe, and is lost once
// nothing has that open.
pub fn Pipe.close(self) -> Closed {
  was_unused = @is_unused()
  rest = @read()
  Net.close(@stream)
  if @lookout is some(lookout) { Net.close(lookout) }
  Closed { rest, may_have_writer: not rest.is_last and not (was_unused and rest.bytes.is_empty()) }
}

// A pipe can only be opened for writing while it has a reader.
pub fn has_reader(path: Path) -> Bool { Exec.open_stream(path, :writes) is :ok(_) }

// Whether something else keeps the pipe open for reading, now that the relay has closed it.
pub fn has_lasting_reader(path: Path) -> Bool {
  if not has_reader(path) or is_own_descriptor(path) { return false }
  _ = tasks.sleep(starting_time)
  has_reader(path)
}

// With a path such as /dev/stdin, the relay itself is a reader, until it exits.
fn is_own_descriptor(path: Path) -> Bool {
  // Only a path that isn't a link is invalid. A link that's in /proc can't be read.
  target = file_details.link_target(path) catch e { return e.reason is not :invalid }
  target.starts_with("/proc/") or target.starts_with("pipe:")
}

// Whether `path` still leads to this pipe. If that can't be found out, it's taken to.
pub fn Pipe.is_at(self, path: Path) -> Bool {
  (io.stat(path) catch _ { return true })?.is_same_file(@stat) == true
}

pub fn Pipe.is_same_file(self, stat: io.Stat) -> Bool { @stat.is_same_file(stat) }

pub fn written_at(path: Path) -> system.FileTime? {
  (io.stat(path) catch _ { none })?.modified
}
