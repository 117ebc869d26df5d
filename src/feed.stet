// Drains the named pipe into the inbox.
import tasks
import ./inbox { Arrivals }
import ./lines { Line }
import ./pipes { Chunk, Closed, Pipe }
import ./tearing { Doubt, Framer, Handover }

// How often the feed's path is checked for having lost its pipe.
const check_interval = 1s

// How long the feed is still read after a stop signal, to empty the pipe and finish a line.
const closing_time = 500ms

// A stop doesn't wait any longer for a feed that has sent nothing for this long.
const quiet_time = 10ms

// A writer that has sent more than once is busy, until it has sent nothing for this long.
const busy_time = 100ms

// How long a stop gives a busy writer to find the pipe broken, and leave.
const refusal_time = 250ms

// One pipe, and how far its writer has got.
type Source {
  pipe: Pipe,
  framer: Framer,
  heard_at: MonotonicTime? = none,
  reads: Int = 0,  // how many reads have had bytes from this writer
  // A stop turned the writer away, and it didn't leave.
  has_outstayed_refusal: Bool = false,
  // A stop has had to give up bytes that the pipe accepted, so nothing after them is passed on.
  has_lost_bytes: Bool = false,
  has_ended: Bool = false,  // the stream has seen its writers leave, and can't wait for the next
  is_named: Bool = true,    // the feed's path leads to it, so it's what the next run would read
}

fn Source.split(edit self, chunk: Chunk) -> List<Line> {
  @has_ended = chunk.is_last
  if not chunk.bytes.is_empty() {
    @heard_at = Clock.monotonic()
    @reads += 1

    // Part of a line may have been refused, and nothing shows where the next write began.
    if @has_outstayed_refusal and @framer.splits_lines { @has_lost_bytes = true }
  }

  if @has_lost_bytes { return [] }
  if chunk.is_last { @reads = 0 }
  @framer.push(chunk)
}

fn Source.was_heard_within(self, time: Duration) -> Bool {
  @heard_at is some(heard_at) and Clock.monotonic() - heard_at < time
}

fn Source.is_busy(self) -> Bool {
  not @is_quiet() or (@reads > 1 and @was_heard_within(busy_time))
}

fn Source.is_quiet(self) -> Bool {
  not @was_heard_within(if @has_outstayed_refusal { busy_time } else { quiet_time })
}

pub type Feed {
  // The pipe that has the feed's name, and those that have lost it but may still have a writer.
  sources: List<Source>,
  max_line_bytes: Size,
  doubt: Doubt,
  empty_ends: Int = 0,    // how many reads in a row have found nothing but the end of a stream
  warning: Text? = none,  // why the feed's path can't be read, once that has been logged
}

pub fn Feed.new(
  take pipe: Pipe,
  max_line_bytes: Size,
  handover: Handover,
  follows_crash: Bool,
) -> Feed {
  framer = Framer.resume(max_line_bytes, handover, follows_crash and not pipe.is_unused())
  Feed { sources: [Source { pipe, framer }], max_line_bytes, doubt: Doubt.for_whole_feed(handover) }
}

// Reads from one writer after another until the task is canceled.
pub fn Feed.drain(edit self, path: Path) {
  while not tasks.is_canceled() {
    // The path is checked on time, even if the feed is busy or the inbox is full.
    tasks.limit_waits(check_interval, () => {
      @follow(path)
      while inbox.wait_for_room() and tasks.yield_now() { _ = @read(path, forever) }
    })
  }
}

// Reads what the pipes still hold, and tells the inbox that nothing more will come.
pub fn Feed.close(edit self, path: Path) {
  is_silent = @read_until_quiet(path)
  if @sources.find_where(source => source.pipe.is_at(path)) is some(at)
      and (@sources[at].is_busy() or not is_silent)
      and @turn_writers_away(at, path) {
    _ = @read_until_quiet(path)
  }

  @close_pipes(path)
}

// Gives up after `closing_time`. Returns whether the last read found nothing.
fn Feed.read_until_quiet(edit self, path: Path) -> Bool {
  deadline = Clock.monotonic() + closing_time
  loop {
    is_silent = not @read(path, quiet_time)

    // A writer's exit doesn't mean that the feed is quiet, since the next may be right behind it.
    is_quiet = @sources.all(source => source.is_quiet() and not source.framer.is_mid_line())
    if (is_silent and is_quiet)
        or Clock.monotonic() >= deadline
        or @sources.any(source => source.has_lost_bytes) {
      return is_silent
    }
  }
}

// A pipe can't be read and closed in one step, but it keeps its contents while it's open for
// writing. So this holds it open that way, closes it for reading until its writers have had time to
// leave, and then reads the rest. Returns whether they were refused, and the pipe is open again.
fn Feed.turn_writers_away(edit self, at: Int, path: Path) -> Bool {
  held = @sources[at].pipe.hold(path) catch _ { return false }
  @pass_on(@sources[at].split(@sources[at].pipe.close().rest))
  _ = tasks.sleep(refusal_time)

  were_refused = not pipes.has_reader(path)
  last_write = pipes.written_at(path)
  @sources[at].pipe.reopen(path, held) catch _ {
    @sources[at].has_lost_bytes = true
    @sources[at].framer.note_broken_pipe()
    return false
  }

  if not were_refused { return false }

  // If a writer gets in before this read is over, nothing shows which line follows the break.
  kept = @sources[at].pipe.read_all(closing_time)
  if not kept.bytes.is_empty() and pipes.written_at(path) != last_write {
    @sources[at].has_lost_bytes = true
  }

  @pass_on(@sources[at].split_after_refusal(kept))
  @sources[at].framer.note_broken_pipe()
  true
}

fn Source.split_after_refusal(edit self, kept: Chunk) -> List<Line> {
  @has_outstayed_refusal = not kept.is_last
  @heard_at = Clock.monotonic()  // It couldn't be heard until now.

  // A writer that kept the pipe full may not have been seen to split lines before.
  if kept.has_more or (kept.bytes.last() is some(byte) and byte != '\n') {
    @framer.note_split_line()
  }

  @split(kept)
}

fn Feed.close_pipes(edit self, path: Path) {
  var lines = List<Line>(), may_end_mid_line = false, is_cut_off = false
  for edit source in @sources {
    Closed { rest, may_have_writer } = source.pipe.close()
    is_still_writing = not (source.is_quiet() and rest.bytes.is_empty())
    is_named = source.pipe.is_at(path)
    is_kept = (is_still_writing or may_have_writer) and is_named and pipes.has_lasting_reader(path)
    lines.append(source.split(rest))
    if may_have_writer and not is_kept { source.framer.note_broken_pipe() }
    if is_named {
      may_end_mid_line = source.has_lost_bytes or source.framer.may_stop_mid_line()
    }

    unfinished = source.framer.finish()
    if source.has_lost_bytes or (is_still_writing and not is_kept) {
      Log.line("the stop cut off a writer, so its last lines may be lost")
      is_cut_off = true
      lines.push(unfinished else :torn([]))  // An unfinished line is a gap already.
    } else if unfinished is some(line) {
      lines.push(line)
    }
  }

  inbox.send(Arrivals { ..@arrivals_of(lines, may_end_mid_line), is_last: true, is_cut_off })
}

// Passes on what the pipes hold, after waiting for one to have something. Returns whether any did.
fn Feed.read(edit self, path: Path, wait: Duration) -> Bool {
  streams = @sources.map(source => source.pipe.id())
  _ = tasks.limit_waits(wait, () => Net.wait_for_any(streams, []))

  var lines = List<Line>(), has_bytes = false
  for edit source in @sources {
    chunk = source.pipe.read()
    if not chunk.bytes.is_empty() { has_bytes = true }
    lines.append(source.split(chunk))
  }

  has_ended = @sources.any(source => source.has_ended)
  if has_bytes or has_ended { @pass_on(lines) }

  // A pipe with no name, such as /dev/stdin, has ended again as soon as it's reopened.
  @empty_ends = if has_ended and not has_bytes { @empty_ends + 1 } else { 0 }
  if @empty_ends > 2 { _ = tasks.sleep(quiet_time) }
  if has_ended and not tasks.is_canceled() { @follow(path) }
  has_bytes
}

fn Feed.pass_on(edit self, take lines: List<Line>) {
  may_end_mid_line = @sources.any(source => source.is_named and source.framer.may_crash_mid_line())
  inbox.send(@arrivals_of(lines, may_end_mid_line))
}

// Every line goes through here on its way to the inbox.
fn Feed.arrivals_of(edit self, take lines: List<Line>, may_end_mid_line: Bool) -> Arrivals {
  @doubt.tear_first(edit lines)
  follows_broken_pipe =
    @doubt.follows_broken_pipe or @sources.any(source => source.framer.doubt.follows_broken_pipe)
  Arrivals { lines, handover: Handover { may_end_mid_line, follows_broken_pipe } }
}

// Keeps a pipe open at `path`, and closes those that have lost both that name and their writers.
fn Feed.follow(edit self, path: Path) {
  // The path may change as it's being opened, so only a second failure is worth a warning.
  (@open(path) catch _ { @open(path) }) catch e {
    if replace(edit @warning, "{e}") != "{e}" {
      Log.line("lines written to the feed's path aren't relayed for now: {e}")
    }
  }

  for edit source in @sources { source.is_named = source.pipe.is_at(path) }
  while @sources.find_where(source => source.is_abandoned()) is some(at) {
    var source = @sources.remove(at)
    @pass_on(source.split(Chunk { ..source.pipe.close().rest, is_last: true }))
  }
}

fn Source.is_abandoned(self) -> Bool { not @is_named and (@has_ended or @pipe.is_unused()) }

fn Feed.open(edit self, path: Path) {
  if pipes.make_if_missing(path) {
    Log.line("the feed's pipe was removed, so the relay made it again")
  }

  stat = pipes.stat_pipe(path)
  if edit @sources.first_where(source => source.pipe.is_same_file(stat)) is some(source) {
    if source.has_ended { source.pipe.renew(path) }
    source.has_ended = false
  } else {
    pipe = Pipe.open_existing(path, stat)
    @sources.push(Source { pipe, framer: Framer.new(@max_line_bytes) })
  }

  @warning = none
}
