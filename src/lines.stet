// Cuts a stream of bytes into lines, and never passes off part of a line as a whole one.

pub type Line =
  | whole(List<u8>)  // without its newline
  | torn(List<u8>)   // the part that arrived of a line whose start or end is missing
  | too_long

pub type Splitter {
  max_line_bytes: Size,
  partial: List<u8> = [],
  is_too_long: Bool = false,
  lacks_start: Bool,
}

// With `lacks_start`, the stream may begin in the middle of a line, so its first line is torn.
pub fn Splitter.new(max_line_bytes: Size, lacks_start: Bool = false) -> Splitter {
  Splitter { max_line_bytes, lacks_start }
}

pub fn Splitter.is_mid_line(self) -> Bool { not @partial.is_empty() or @is_too_long }

// Whether the next byte is known to begin a line.
pub fn Splitter.is_at_line_start(self) -> Bool { not @is_mid_line() and not @lacks_start }

// Returns the lines that these bytes complete.
pub fn Splitter.push(edit self, bytes: [u8]) -> List<Line> {
  var lines = List<Line>(), at = 0
  while bytes[at..].find('\n') is some(size) {
    @keep(bytes[at..at + size])
    lines.push(@end_line())
    at += size + 1
  }

  @keep(bytes[at..])
  lines
}

// Ends the stream, and returns its unfinished line. What's pushed next begins a new stream.
pub fn Splitter.finish(edit self) -> Line? {
  if not @is_mid_line() {
    @lacks_start = false
    return none
  }

  match @end_line() {
    :whole(text) | :torn(text) => :torn(text)
    :too_long => :too_long
  }
}

fn Splitter.keep(edit self, bytes: [u8]) {
  if @is_too_long or @partial.size + bytes.size > @max_line_bytes {
    @is_too_long = true
    @partial.clear()
  } else {
    @partial.extend(bytes)
  }
}

fn Splitter.end_line(edit self) -> Line {
  text = replace(edit @partial, [])
  lacks_start = replace(edit @lacks_start, false)
  if replace(edit @is_too_long, false) { return :too_long }
  if lacks_start { :torn(text) } else { :whole(text) }
}
