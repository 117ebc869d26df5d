// The older part of the backlog, in files that are written once and removed when they're delivered.
//
// A file is named FIRST-LAST.seg. It has a line for each entry, with a checksum in front, so damage
// costs only the lines that it touches.
//
// Small files are merged by copying them into the next one. Adding to a file in place would be
// cheaper, but a power cut could then tear a block that holds earlier lines.
import crc
import file_changes
import io
import ./entries { Entry, Loss, Number }

// A file of this size is never merged into another.
const full_bytes = 128 << 10

// A file is merged into a new one if it's under a disk block, or under four times the new one's
// size. So at most four small files are left at the end, and a line is copied only a few times.
const block_bytes = 4 << 10
const size_ratio = 4

// This keeps a save quick even after thousands of small files, which a tiny --memory can leave.
const max_merged_files = 8

data Span { first: Number, last: Number } where first <= last

data Loaded { span: Span, contents: List<Entry> }

// A file that's about to be written, and how many of the newest files it replaces.
data Draft { span: Span, bytes: List<u8>, merged: Int = 0 }

pub type Segments {
  folder: Path,
  spans: List<Span> = [],      // in order of both their first and their last numbers
  loaded: Loaded? = none,      // the file that was read most recently
  lacks_folder: Bool = false,  // it was found missing, and hasn't been made again durably
  leftover: Span? = none,      // a file that the latest save may have left, though it failed
}
  claim if @leftover is some(file) {
    every span in @spans { span.last < file.last }
  }
  claim every later in 0..@spans.size {
    every at in 0..later { @spans[at].last < @spans[later].last }
  }
  claim if @loaded is some(file) {
    every entry in file.contents { entry.last <= file.span.last }
  }

// Whether a file was saved with this number in its span, and hasn't been removed.
pub spec fn Segments.covers(self, number: Int) -> Bool {
  any span in @spans { span.first <= number <= span.last }
}

pub fn Segments.open(folder: Path) -> Segments {
  io.make_folders(folder)
  _ = file_changes.remove_temps(folder)
  io.sync(folder)  // The last run may have been killed before its newest file's name was durable.

  // A merge may have been cut short, or a save that was reported as failed may have left a file,
  // and was then done again. So files can overlap, though they agree about every record.
  var segments = Segments { folder }
  found = io.list_names(folder).filter_map(name => parse_name(name))
  for span in found.sorted_by(each => (each.first, -each.last)) {
    if span.last > segments.last_number() {
      segments.spans.push(span)
    } else {
      segments.remove(span)
    }
  }

  segments
}

// Returns 0 if there are no files.
pub fn Segments.last_number(self) -> Int { @spans.last()?.last else 0 }

// Returns the first number after this one that's in a file.
pub fn Segments.first_after(self, number: Int) -> Int? {
  max((try @spans.first_where(span => span.last > number)).first, number + 1)
}

// Saves the entries durably, as one file. That replaces the small files just before it, if they
// start after `merges_after` and there's room to copy them.
pub fn Segments.save(edit self, batch: [Entry], merges_after: Int? = none) {
  require batch.size > 0, @last_number() < batch[0].first
  proved require every at in 1..batch.size { batch[at].first == batch[at - 1].last + 1 }

  // The batch only counts as saved once its file is safely on the disk.
  claim if succeeds {
    any Segments.write(_, draft) returned _ { draft.bytes.ends_with(encode(batch)) }
  }

  // An earlier file is only removed once one that spans it is safely there too.
  claim never uses io.remove except [Segments.remove, Segments.remove_leftover]
  claim before Segments.remove(_, earlier) {
    any Segments.write(_, draft) returned _ {
      draft.span.first <= earlier.first and earlier.last < draft.span.last
    }
  }

  claim every number: Int {
    @covers(number)
      == ((old self).covers(number)
        or (succeeds and batch[0].first <= number <= batch[batch.size - 1].last))
  }

  claim @last_number()
    == if succeeds { batch[batch.size - 1].last } else { (old self).last_number() }

  span = Span { first: batch[0].first, last: batch[batch.size - 1].last }
  var max_files = max_merged_files
  loop {
    var draft = Draft { span, bytes: encode(batch) }
    if merges_after is some(number) { @merge_into(edit draft, number, max_files) }
    @remove_leftover()
    @write(draft) catch e {
      @leftover = draft.span
      if draft.merged == 0 or e.reason is not :full | :too_large { fail e }
      max_files = draft.merged - 1
      continue
    }

    replaced = @spans.split_off(@spans.size - draft.merged)
    @spans.push(draft.span)
    for each in replaced { @remove(each) }
    return
  }
}

// Puts the newest files in front of the draft, for as long as they're small beside it.
fn Segments.merge_into(self, edit draft: Draft, after: Int, max_files: Int) {
  while draft.merged < min(@spans.size, max_files) {
    earlier = @spans[@spans.size - 1 - draft.merged]
    if earlier.first <= after or earlier.last + 1 != draft.span.first { return }
    small_bytes = (size_ratio * draft.bytes.size).clamp(block_bytes, full_bytes)

    // A file that's large, missing, unreadable or damaged is left as it is.
    bytes = io.read(@path_of(earlier), max_bytes: small_bytes) catch _ { return }
    contents = decode(bytes, earlier)
    if not fills(contents, earlier) { return }

    draft = Draft {
      span: Span { first: earlier.first, last: draft.span.last },
      bytes: encode(contents) + draft.bytes,
      merged: draft.merged + 1,
    }
  }
}

// Without this, each save that fails at its last step would leave another file.
fn Segments.remove_leftover(edit self) {
  if @leftover.take() is some(file) {
    io.remove(@path_of(file), durable: false) catch _ {}
  }
}

// It makes the folder again if that has been removed.
fn Segments.write(edit self, draft: Draft) {
  claim if succeeds { io.save(data: draft.bytes, durable: true) returned _ }

  path = @path_of(draft.span)
  if not @lacks_folder {
    io.save(path, draft.bytes) catch io.Error { reason: :missing, .. } { @lacks_folder = true }
  }

  if @lacks_folder {
    io.make_folders(@folder)
    @lacks_folder = false
    Log.line("the spool's folder of segments was removed, so the relay made it again")
    io.save(path, draft.bytes)
  }
}

// Puts a `damaged` gap in place of each file that has gone. Otherwise the run after a crash would
// blame that for the loss.
pub fn Segments.replace_missing(self) {
  io.make_folders(@folder)
  for span in @spans {
    if io.exists(@path_of(span)) { continue }
    gap = entries.gap(span.first, span.last, :damaged)
    io.save(@path_of(span), encode([gap]), durable: false)  // A torn one reads as the same gap.
    Log.line("{name_of(span)} has gone, so the consumer will get a gap")
  }

  io.sync(@folder)
}

// Returns the entry that covers `number`. What is missing or damaged is a gap, but a file that
// can't be read just now is a failure.
// Numbers that no file covers are a gap for the reason `uncovered`.
pub fn Segments.find(edit self, number: Number, uncovered: Loss = :damaged) -> Entry {
  require number <= @last_number()
  claim if succeeds { result.first <= number <= result.last <= @last_number() }
  claim @spans == old @spans

  span = @spans[@spans.partition_point(each => each.last < number)]
  if number < span.first { return entries.gap(number, span.first - 1, uncovered) }
  if @loaded?.span != span { @loaded = @load(span) }

  loaded = @loaded else panic("the file was just loaded")
  at = loaded.contents.partition_point(each => each.last < number)
  entry = loaded.contents.get(at) else return entries.gap(number, span.last, :damaged)
  if number < entry.first { entries.gap(number, entry.first - 1, :damaged) } else { entry }
}

pub fn Segments.can_release(self, number: Int) -> Bool {
  @spans.first() is some(oldest) and oldest.last <= number
}

// Removes the files that end at or before `number`.
pub fn Segments.release_through(edit self, number: Int) {
  // A file with a later entry is never removed.
  claim before Segments.remove(_, span) { span.last <= number }
  claim every later: Int {
    if later > number { @covers(later) == (old self).covers(later) }
  }

  claim @last_number()
    == if (old self).last_number() > number { (old self).last_number() } else { 0 }

  while @spans.first() is some(oldest) and oldest.last <= number {
    @remove(oldest)
    _ = @spans.remove(0)
  }
}

// A file that stays, or comes back after a power cut, is removed by the next run.
fn Segments.remove(self, span: Span) {
  io.remove(@path_of(span), durable: false) catch e { Log.line("can't remove {e}") }
}

fn Segments.load(self, span: Span) -> Loaded {
  bytes = io.read(@path_of(span)) catch io.Error { reason: :missing, .. } { [] }
  contents = decode(bytes, span)
  if not fills(contents, span) {
    Log.line("{name_of(span)} is damaged or missing, so the consumer will get a gap")
  }

  Loaded { span, contents }
}

// Whether a file's intact entries account for every number in its span.
fn fills(contents: [Entry], span: Span) -> Bool {
  contents.sum(entry => entry.last - entry.first + 1) > span.last - span.first
}

fn Segments.path_of(self, span: Span) -> Path { "{@folder}/{name_of(span)}" }

fn name_of(span: Span) -> Text { "{span.first.zero_pad(12)}-{span.last.zero_pad(12)}.seg" }

fn parse_name(name: Str) -> Span? {
  (before, after) = name.trim_suffix(".seg").cut('-')
  first = try entries.parse_number(before)
  last = try entries.parse_number(try after)
  if first > last { return none }
  span = Span { first, last }
  if name_of(span) == name { span } else { none }
}

fn checksum_of(line: [u8]) -> Text { crc.crc32c(0, line).hex(8) }

fn encode(batch: [Entry]) -> List<u8> {
  var bytes = List<u8>(), line = List<u8>()
  for entry in batch {
    line.clear()
    entry.write(edit line)
    bytes.extend(checksum_of(line[..line.size - 1]))
    bytes.push(' ')
    bytes.extend(line)
  }

  bytes
}

// Returns the entries that are intact and belong in this file, in order.
fn decode(bytes: [u8], span: Span) -> List<Entry> {
  claim every entry in result { entry.last <= span.last }

  var contents = List<Entry>(), next = span.first
  for stored in bytes.split('\n') {
    (checksum, some(line)) = stored.cut(' ') else continue
    if checksum != checksum_of(line).bytes { continue }
    entry = entries.parse(line) else continue
    if entry.first < next or entry.last > span.last { continue }
    next = entry.last + 1
    contents.push(entry)
  }

  contents
}
