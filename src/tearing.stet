// Decides when a line is torn because it may lack its start.

// What one run of the relay tells the next about the feed. It's saved with the progress.
pub data Handover {
  // The run may have read the start of a line, and left the rest in the pipe or with its writer.
  may_end_mid_line: Bool = false,
  // A stop may have left a writer with a broken pipe, and no line has been read since.
  follows_broken_pipe: Bool = false,
}
