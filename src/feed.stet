// Drains the named pipe into the inbox, and follows its path when another pipe takes its place.
part feed_stop

import system
import tasks
import ./inbox { Arrivals }
import ./lines { Line }
import ./pipes { Chunk, Closed, Pipe }
import ./tearing { Doubt, Framer, Handover }
import ./writer { Writer, quiet_time }

// How often the feed's path is checked for having lost its pipe.
const check_interval = 1s

// One pipe, and how far its writer has got.
type Source {
  pipe: Pipe,
  framer: Framer,
  writer: Writer = Writer.new(),
  has_ended: Bool = false,  // the stream has seen its writers leave, and can't wait for the next
  is_named: Bool = true,    // the feed's path leads to it, so it's what the next run would read
}

fn Source.split(edit self, chunk: Chunk) -> List<Line> {
  @has_ended = chunk.is_last
  if not chunk.bytes.is_empty() { @writer.note_bytes(@framer.splits_lines) }
  if @writer.has_lost_bytes() { return [] }
  if chunk.is_last { @writer.note_leaving() }
  @framer.push(chunk)
}

pub type Feed {
  // The pipe that has the feed's name, and those that have lost it but may still have a writer.
  sources: List<Source>,
  max_line_bytes: Size,
  doubt: Doubt,           // about the first line from any of them
  empty_ends: Int = 0,    // how many reads in a row have found nothing but the end of a stream
  warning: Text? = none,  // why the feed's path can't be read, once that has been logged
}

pub fn Feed.new(
  take pipe: Pipe,
  max_line_bytes: Size,
  handover: Handover,
  follows_crash: Bool,
) -> Feed {
  framer = Framer.resume(max_line_bytes, handover, follows_crash and not pipe.is_unused())
  Feed { sources: [Source { pipe, framer }], max_line_bytes, doubt: Doubt.for_whole_feed(handover) }
}

// Reads from one writer after another until the task is canceled.
pub fn Feed.drain(edit self, path: Path) {
  while not tasks.is_canceled() {
    // The path is checked on time, even if the feed is busy or the inbox is full.
    tasks.limit_waits(check_interval, () => {
      @follow(path)
      while inbox.wait_for_room() and tasks.yield_now() { _ = @read(path, forever) }
    })
  }
}

// Passes on what the pipes hold, after waiting for one to have something. Returns whether any did.
fn Feed.read(edit self, path: Path, wait: Duration) -> Bool {
  streams = @sources.map(source => source.pipe.id())
  _ = tasks.limit_waits(wait, () => Net.wait_for_any(streams, []))

  var lines = List<Line>(), has_bytes = false
  for edit source in @sources {
    chunk = source.pipe.read()
    if not chunk.bytes.is_empty() { has_bytes = true }
    lines.append(source.split(chunk))
  }

  has_ended = @sources.any(source => source.has_ended)
  if has_bytes or has_ended { @pass_on(lines) }

  // A pipe with no name, such as /dev/stdin, has ended again as soon as it's reopened.
  @empty_ends = if has_ended and not has_bytes { @empty_ends + 1 } else { 0 }
  if @empty_ends > 2 { _ = tasks.sleep(quiet_time) }
  if has_ended and not tasks.is_canceled() { @follow(path) }
  has_bytes
}

fn Feed.pass_on(edit self, take lines: List<Line>) {
  may_end_mid_line = @sources.any(source => source.is_named and source.framer.may_crash_mid_line())
  inbox.send(@arrivals_of(lines, may_end_mid_line))
}

// Every line goes through here on its way to the inbox.
fn Feed.arrivals_of(edit self, take lines: List<Line>, may_end_mid_line: Bool) -> Arrivals {
  @doubt.tear_first(edit lines)
  follows_broken_pipe =
    @doubt.follows_broken_pipe or @sources.any(source => source.framer.doubt.follows_broken_pipe)
  Arrivals { lines, handover: Handover { may_end_mid_line, follows_broken_pipe } }
}

// Keeps a pipe open at `path`, and closes those that have lost both that name and their writers.
fn Feed.follow(edit self, path: Path) {
  // The path may change as it's being opened, so only a second failure is worth a warning.
  (@open(path) catch _ { @open(path) }) catch e {
    if replace(edit @warning, "{e}") != "{e}" {
      Log.line("lines written to the feed's path aren't relayed for now: {e}")
    }
  }

  for edit source in @sources { source.is_named = source.pipe.is_at(path) }
  while @sources.find_where(source => source.is_abandoned()) is some(at) {
    var source = @sources.remove(at)
    @pass_on(source.split(Chunk { ..source.pipe.close().rest, is_last: true }))
  }
}

fn Source.is_abandoned(self) -> Bool { not @is_named and (@has_ended or @pipe.is_unused()) }

fn Feed.open(edit self, path: Path) {
  if pipes.make_if_missing(path) {
    Log.line("the feed's pipe was removed, so the relay made it again")
  }

  stat = pipes.stat_pipe(path)
  if edit @sources.first_where(source => source.pipe.is_same_file(stat)) is some(source) {
    if source.has_ended { source.pipe.renew(path) }
    source.has_ended = false
  } else {
    pipe = Pipe.open_existing(path, stat)
    @sources.push(Source { pipe, framer: Framer.new(@max_line_bytes) })
  }

  @warning = none
}
