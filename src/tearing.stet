// Decides when a line is torn because it may lack its start, and what the next run has to be told.
//
// A line can lose its start in two ways, and the doubt lasts for a different time in each:
// - An earlier run read the start. Only the same writer has the rest, so the doubt ends when that
//   writer leaves.
// - A stop broke the pipe, which refused the start. That may kill the writer, and leave the rest to
//   its successor. So the doubt only ends with the next line, whoever sends it.
//
// A stop knows where it left off and whose pipe it broke, and saves just that. A crash gives no
// notice, and may come between reading half a line and recording it. So a run records ahead of time
// that a crash could cut a line, and the run after a crash also doubts any writer that it finds.
import ./lines { Line, Splitter }
import ./pipes { Chunk }

// What one run of the relay tells the next about the feed. It's saved with the progress.
pub data Handover {
  // The run may have read the start of a line, and left the rest in the pipe or with its writer.
  may_end_mid_line: Bool = false,
  // A stop may have left a writer with a broken pipe, and no line has been read since.
  follows_broken_pipe: Bool = false,
}

// A pipe that something else kept open through a crash may hold the rest of a line.
pub fn Handover.after_crash(self, has_other_reader: Bool) -> Handover {
  Handover { ..self, may_end_mid_line: @may_end_mid_line or has_other_reader }
}

// Why an earlier run may have read the start of the next line.
type Cut =
  | same_writer  // it ended in the middle of this writer's line, or may have
  // It crashed, and a writer was found at the pipe. Nothing shows which writer that was, so it's
  // taken to be the first that sends anything.
  | first_writer_heard

// The reasons why the next line may lack its start. Both can hold at once.
pub type Doubt { cut: Cut? = none, pub readonly follows_broken_pipe: Bool = false }

pub spec fn Doubt.has_reason(self) -> Bool { @cut is not none or @follows_broken_pipe }

// A writer whose pipe an earlier run broke may come back to any of the feed's pipes.
pub fn Doubt.for_whole_feed(handover: Handover) -> Doubt {
  Doubt { follows_broken_pipe: handover.follows_broken_pipe }
}

// The first line settles the doubt, whether or not it was whole. The later ones are sound.
pub fn Doubt.tear_first(edit self, edit lines: List<Line>) {
  claim lines.size == old lines.size
  claim every at, line in old lines {
    lines[at]
      == if at == 0 and (old self).has_reason() and line is :whole(text) {
        :torn(text)
      } else {
        line
      }
  }

  claim if lines.is_empty() { self == old self } else { not @has_reason() }

  if lines.is_empty() or self == Doubt {} { return }
  self = Doubt {}
  if lines[0] is :whole(text) { lines[0] = :torn(copy text) }
}

// Turns what's read from one pipe into lines.
pub type Framer {
  splitter: Splitter,
  pub readonly doubt: Doubt = Doubt {},
  // Whether a write by the present writer has ended in the middle of a line.
  pub readonly splits_lines: Bool = false,
}

// This is for a pipe that no earlier run has read.
pub fn Framer.new(max_line_bytes: Size) -> Framer {
  claim not result.doubt.has_reason()

  Framer { splitter: Splitter.new(max_line_bytes) }
}

// This is for the pipe that a run starts with.
pub fn Framer.resume(
  max_line_bytes: Size,
  handover: Handover,
  writer_may_have_outlived_crash: Bool,
) -> Framer {
  claim result.doubt.has_reason()
    == (handover.may_end_mid_line or handover.follows_broken_pipe or writer_may_have_outlived_crash)

  cut: Cut? = if writer_may_have_outlived_crash {
    :first_writer_heard
  } else if handover.may_end_mid_line {
    :same_writer
  } else {
    none
  }

  Framer {
    splitter: Splitter.new(max_line_bytes),
    doubt: Doubt { cut, follows_broken_pipe: handover.follows_broken_pipe },
    splits_lines: handover.may_end_mid_line,
  }
}

// Returns the lines that the chunk completes, and then any that its writer has left unfinished.
pub fn Framer.push(edit self, chunk: Chunk) -> List<Line> {
  spec parts = (old @splitter).parts_with(chunk.bytes)

  // Each newline gives one line. Only the first can be torn, and it is just if it was in doubt.
  claim result.size == parts.size - 1
    or (chunk.is_last and result.size == parts.size and result[parts.size - 1] is not :whole(_))
  claim every at in 0..parts.size - 1 {
    (old @splitter).reports(result[at], parts[at], at == 0 and (old @doubt).has_reason())
  }

  // A doubt lasts until a line is read or a writer leaves, and a broken pipe's outlasts writers
  // too.
  claim if not result.is_empty() {
    not @doubt.has_reason()
  } else {
    @doubt.follows_broken_pipe == old @doubt.follows_broken_pipe
      and (chunk.is_last or @doubt.has_reason() == (old @doubt).has_reason())
  }

  // The next writer begins a new line, unless a crash's doubt is still waiting to hear from one.
  claim if chunk.is_last
      and (old @doubt.cut is not some(:first_writer_heard) or not chunk.bytes.is_empty()) {
    @doubt.cut is none and not @is_mid_line()
  }

  if @doubt.cut is some(:first_writer_heard) and not chunk.bytes.is_empty() {
    @doubt.cut = :same_writer
  }

  var lines = @splitter.push(chunk.bytes)
  if @is_mid_line() and not chunk.has_more { @splits_lines = true }
  has_writer_left = chunk.is_last and @doubt.cut is not some(:first_writer_heard)
  if has_writer_left and @finish() is some(unfinished) { lines.push(unfinished) }
  @doubt.tear_first(edit lines)
  if has_writer_left {
    @doubt.cut = none
    @splits_lines = false
  }

  lines
}

// Gives up on the unfinished line, if there is one, and returns it.
pub fn Framer.finish(edit self) -> Line? { @splitter.finish() }

pub fn Framer.is_mid_line(self) -> Bool { @splitter.is_mid_line() }

pub fn Framer.note_split_line(edit self) { @splits_lines = true }

pub fn Framer.note_broken_pipe(edit self) { @doubt.follows_broken_pipe = true }

// A writer that has split one line may split another just before a crash.
pub fn Framer.may_crash_mid_line(self) -> Bool { @is_mid_line() or @splits_lines }

// A stop goes by where the reading ended. A run that has read no line is where the last one was.
pub fn Framer.may_stop_mid_line(self) -> Bool { @is_mid_line() or @doubt.cut is not none }
