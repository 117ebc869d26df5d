// Ends the feed at a stop, and reports whatever that may have cost.
//
// A stop reads until the feed is quiet. If the writer is too busy for that, the stop turns it away
// by breaking the pipe for a moment, and reads what's left. Then it closes the pipes.
part of feed

// How long the feed is still read after a stop signal, to empty the pipe and finish a line.
const closing_time = 500ms

// How long a stop gives a busy writer to find the pipe broken, and leave.
const refusal_time = 250ms

// Reads what the pipes still hold, and tells the inbox that nothing more will come.
pub fn Feed.close(edit self, path: Path) {
  is_silent = @read_until_quiet(path)
  if @sources.find_where(source => source.pipe.is_at(path)) is some(at)
      and (@sources[at].writer.is_busy() or not is_silent)
      and @turn_writers_away(at, path) {
    _ = @read_until_quiet(path)
  }

  @close_pipes(path)
}

// Gives up after `closing_time`. Returns whether the last read found nothing.
fn Feed.read_until_quiet(edit self, path: Path) -> Bool {
  deadline = Clock.monotonic() + closing_time
  loop {
    is_silent = not @read(path, quiet_time)

    // A writer's exit doesn't mean that the feed is quiet, since the next may be right behind it.
    is_quiet = @sources.all(source => source.writer.is_quiet() and not source.framer.is_mid_line())
    if (is_silent and is_quiet)
        or Clock.monotonic() >= deadline
        or @sources.any(source => source.writer.has_lost_bytes()) {
      return is_silent
    }
  }
}

// A pipe can't be read and closed in one step, but it keeps its contents while it's open for
// writing. So this holds it open that way, closes it for reading until its writers have had time to
// leave, and then reads the rest. Returns whether they were refused, and the pipe is open again.
fn Feed.turn_writers_away(edit self, at: Int, path: Path) -> Bool {
  held = @sources[at].pipe.hold(path) catch _ { return false }
  @pass_on(@sources[at].split(@sources[at].pipe.close().rest))
  _ = tasks.sleep(refusal_time)

  were_refused = not pipes.has_reader(path)
  last_write = pipes.written_at(path)
  @sources[at].pipe.reopen(path, held) catch _ {
    @sources[at].writer.note_lost_bytes()
    @sources[at].framer.note_broken_pipe()
    return false
  }

  if not were_refused { return false }

  // What the pipe kept came before the break, so the doubt only begins after it.
  @pass_on(@sources[at].read_after_refusal(path, last_write))
  @sources[at].framer.note_broken_pipe()
  true
}

// Returns the lines that the pipe kept. `last_write` is when it was written to before it reopened.
fn Source.read_after_refusal(edit self, path: Path, last_write: system.FileTime?) -> List<Line> {
  kept = @pipe.read_all(closing_time)
  has_writer_got_in = not kept.bytes.is_empty() and pipes.written_at(path) != last_write
  @writer.note_refusal(has_left: kept.is_last)

  // If a writer got in before the read was over, nothing shows which line follows the break.
  if has_writer_got_in { @writer.note_lost_bytes() }

  // A writer that kept the pipe full may not have been seen to split lines before.
  if kept.has_more or (kept.bytes.last() is some(byte) and byte != '\n') {
    @framer.note_split_line()
  }

  @split(kept)
}

fn Feed.close_pipes(edit self, path: Path) {
  var lines = List<Line>(), may_end_mid_line = false, is_cut_off = false
  for edit source in @sources {
    Closed { rest, may_have_writer } = source.pipe.close()
    is_still_writing = not (source.writer.is_quiet() and rest.bytes.is_empty())
    is_named = source.pipe.is_at(path)
    is_kept = (is_still_writing or may_have_writer) and is_named and pipes.has_lasting_reader(path)
    lines.append(source.split(rest))
    if may_have_writer and not is_kept { source.framer.note_broken_pipe() }
    if is_named {
      may_end_mid_line = source.writer.has_lost_bytes() or source.framer.may_stop_mid_line()
    }

    unfinished = source.framer.finish()
    if source.writer.has_lost_bytes() or (is_still_writing and not is_kept) {
      Log.line("the stop cut off a writer, so its last lines may be lost")
      is_cut_off = true
      lines.push(unfinished else :torn([]))  // An unfinished line is a gap already.
    } else if unfinished is some(line) {
      lines.push(line)
    }
  }

  inbox.send(Arrivals { ..@arrivals_of(lines, may_end_mid_line), is_last: true, is_cut_off })
}
