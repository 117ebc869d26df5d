// Cuts a stream of bytes into lines, and never passes off part of a line as a whole one.
// Whether the stream itself began in the middle of a line is for src/tearing.stet to say.

pub type Line =
  | whole(List<u8>)  // without its newline
  | torn(List<u8>)   // the part that arrived of a line whose start or end is missing
  | too_long

pub type Splitter {
  max_line_bytes: Size,
  partial: List<u8> = [],
  is_too_long: Bool = false,
  // all that was pushed since the last line ended
  unfinished: ProofOnly<List<u8>> = proof_only([]),
}
  claim not @unfinished.has('\n')
  claim @is_too_long == (@unfinished.size > @max_line_bytes)
  claim if @is_too_long { @partial.is_empty() } else { @partial == @unfinished }

// Whether `line` is the right report of `text`. `is_cut` says that a part of it may be missing.
pub spec fn Splitter.reports(self, line: Line, text: [u8], is_cut: Bool) -> Bool {
  match line {
    :whole(kept) => kept == text and text.size <= @max_line_bytes and not is_cut
    :torn(kept) => kept == text and text.size <= @max_line_bytes and is_cut
    :too_long => text.size > @max_line_bytes
  }
}

// The stream from the start of the unfinished line, with `bytes` added, cut at each newline.
pub spec fn Splitter.parts_with(self, bytes: [u8]) -> [[u8]] { (@unfinished + bytes).parts('\n') }

pub fn Splitter.new(max_line_bytes: Size) -> Splitter {
  claim result.unfinished.is_empty() and result.max_line_bytes == max_line_bytes

  Splitter { max_line_bytes }
}

pub fn Splitter.is_mid_line(self) -> Bool {
  claim result == not @unfinished.is_empty()

  not @partial.is_empty() or @is_too_long
}

// Returns the lines that these bytes complete.
pub fn Splitter.push(edit self, bytes: [u8]) -> List<Line> {
  spec parts = (old self).parts_with(bytes)

  // Wherever the reads end, each newline gives one line, which is all that came since the last.
  claim result.size == parts.size - 1 and @unfinished == parts[parts.size - 1]
  claim every at, line in result { @reports(line, parts[at], false) }
  claim @max_line_bytes == old @max_line_bytes

  var lines = List<Line>(), at = 0
  while bytes[at..].find('\n') is some(size) {
    // The lines so far report the first parts, and what's left of the stream makes up the others.
    invariant every done, line in lines { @reports(line, parts[done], false) }

    invariant parts[lines.size..] == @parts_with(bytes[at..])

    @keep(bytes[at..at + size])
    lines.push(@end_line(is_cut: false))
    at += size + 1
  }

  @keep(bytes[at..])
  lines
}

// Ends the stream, and returns its unfinished line. What's pushed next begins a new stream.
pub fn Splitter.finish(edit self) -> Line? {
  claim (result is none) == (old @unfinished).is_empty()
  claim if result is some(line) { @reports(line, old @unfinished, true) }
  claim @unfinished.is_empty()

  if @is_mid_line() { @end_line(is_cut: true) } else { none }
}

fn Splitter.keep(edit self, bytes: [u8]) {
  proved require not bytes.has('\n')

  @unfinished = proof_only(@unfinished + bytes)
  if @is_too_long or @partial.size + bytes.size > @max_line_bytes {
    @is_too_long = true
    @partial.clear()
  } else {
    @partial.extend(bytes)
  }
}

fn Splitter.end_line(edit self, is_cut: Bool) -> Line {
  @unfinished = proof_only([])
  text = replace(edit @partial, [])
  if replace(edit @is_too_long, false) { return :too_long }
  if is_cut { :torn(text) } else { :whole(text) }
}
