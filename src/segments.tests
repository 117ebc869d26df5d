import system { FakeDisk, FakeLog }

with Fs, Disk, FileInfo, FileControl = FakeDisk.new(), Log = FakeLog.new()

const first_file = "s/000000000001-000000000003.seg"

fn record(number: Number) -> Entry { entries.record(number, "line {number}".bytes) }

fn records(first: Number, last: Number) -> List<Entry> {
  List.filled_by(last - first + 1, at => record(first + at))
}

fn with_two_files() -> Segments {
  var segments = Segments.open("s")
  segments.save(records(1, 3))
  segments.save([entries.gap(4, 8, :crash), record(9)])
  Segments.open("s")
}

test "what was saved is found by the next run" {
  var segments = with_two_files()
  expect segments.last_number() == 9
  for number in [9, 1, 3, 2] { expect segments.find(number) == record(number) }
  expect segments.find(6) == entries.gap(4, 8, :crash)
}

test "a file is removed only once all of it has been delivered" {
  var segments = with_two_files()
  segments.release_through(8)
  expect io.list_names("s") == ["000000000004-000000000009.seg"]
}

test "a damaged byte costs at most the two lines beside it, and never changes a record" (
  position: u16,
  flipped: u8,
) {
  var segments = with_two_files(), bytes = copy Fs.files[first_file]
  at = Int(position) % bytes.size
  bytes[at] ^= flipped
  Fs.files[first_file] = bytes

  var lost = 0
  for number in 1..=3 {
    entry = segments.find(number)
    if entry.content is :gap(:damaged) { lost += 1 } else { expect entry == record(number) }
  }

  expect lost <= 2
}

test "a missing file is a gap, whenever it went" {
  var segments = with_two_files()
  io.remove(first_file)
  if each(false, true) { segments = Segments.open("s") }
  expect segments.find(1) == entries.gap(1, 3, :damaged)
  expect segments.find(9) == record(9)
}

test "what's saved in a folder that was made again outlasts a power cut, whichever step failed" {
  var segments = Segments.open("s")
  io.remove("s")
  Fs.failing_changes = [each(0..12)]
  segments.save(records(1, 3)) catch _ { segments.save(records(1, 3)) }
  Fs.failing_changes = []
  Disk.restart(0)
  segments = Segments.open("s")
  expect segments.last_number() == 3 and segments.find(1) == record(1)
}

test "a file that can't be read just now isn't a gap" {
  var segments = with_two_files()
  Fs.denied = [first_file]
  expect segments.find(1) fails io.Error { reason: :denied, .. }
  Fs.denied = []
  expect segments.find(1) == record(1)
}

test "files that overlap give each record once, and other files are left alone" {
  io.make_folders("s")
  for (first, last) in [(1, 5), (2, 3), (4, 7)] {
    io.save("s/{name_of(Span { first, last })}", encode(records(first, last)))
  }

  io.save("s/1-2.seg", "not ours")
  var segments = Segments.open("s")
  for number in 1..=7 { expect segments.find(number) == record(number) }
  segments.release_through(7)
  expect io.list_names("s") == ["1-2.seg"]
}
