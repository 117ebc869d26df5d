import system { FakeDisk, FakeLog }

with Fs, Disk, FileInfo, FileControl = FakeDisk.new(), Log = FakeLog.new()

const first_file = "s/000000000001-000000000003.seg"

fn record(number: Number) -> Entry { entries.record(number, "line {number}".bytes) }

fn records(first: Number, last: Number) -> List<Entry> {
  List.filled_by(last - first + 1, at => record(first + at))
}

fn with_two_files() -> Segments {
  var segments = Segments.open("s")
  segments.save(records(1, 3))
  segments.save([entries.gap(4, 8, :crash), record(9)])
  Segments.open("s")
}

test "what was saved is found by the next run" {
  var segments = with_two_files()
  expect segments.last_number() == 9
  for number in [9, 1, 3, 2] { expect segments.find(number) == record(number) }
  expect segments.find(6) == entries.gap(4, 8, :crash)
}

test "a file is removed only once all of it has been delivered" {
  var segments = with_two_files()
  segments.release_through(8)
  expect io.list_names("s") == ["000000000004-000000000009.seg"]
}

test "a damaged byte costs at most the two lines beside it, and never changes a record" (
  position: u16,
  flipped: u8,
) {
  var segments = with_two_files(), bytes = copy Fs.files[first_file]
  at = Int(position) % bytes.size
  bytes[at] ^= flipped
  Fs.files[first_file] = bytes

  var lost = 0
  for number in 1..=3 {
    entry = segments.find(number)
    if entry.content is :gap(:damaged) { lost += 1 } else { expect entry == record(number) }
  }

  expect lost <= 2
}

test "a missing file is a gap, whenever it went" {
  var segments = with_two_files()
  io.remove(first_file)
  if each(false, true) { segments = Segments.open("s") }
  expect segments.find(1) == entries.gap(1, 3, :damaged)
  expect segments.find(9) == record(9)
}

test "what's saved in a folder that was made again outlasts a power cut, whichever step failed" {
  var segments = Segments.open("s")
  io.remove("s")
  Fs.failing_changes = [each(0..12)]
  segments.save(records(1, 3)) catch _ { segments.save(records(1, 3)) }
  Fs.failing_changes = []
  Disk.restart(0)
  segments = Segments.open("s")
  expect segments.last_number() == 3 and segments.find(1) == record(1)
}

test "a file that can't be read just now isn't a gap" {
  var segments = with_two_files()
  Fs.denied = [first_file]
  expect segments.find(1) fails io.Error { reason: :denied, .. }
  Fs.denied = []
  expect segments.find(1) == record(1)
}

test "files that overlap give each record once, and other files are left alone" {
  io.make_folders("s")
  for (first, last) in [(1, 5), (2, 3), (4, 7)] {
    io.save("s/{name_of(Span { first, last })}", encode(records(first, last)))
  }

  io.save("s/1-2.seg", "not ours")
  var segments = Segments.open("s")
  for number in 1..=7 { expect segments.find(number) == record(number) }
  segments.release_through(7)
  expect io.list_names("s") == ["1-2.seg"]
}

fn save_merging(edit segments: Segments, first: Number, last: Number) {
  segments.save(records(first, last), merges_after: 0)
}

fn expect_records(edit segments: Segments, last: Number) {
  for number in 1..=last { expect segments.find(number) == record(number) }
}

test "small files are merged into the next, with their gaps" {
  var segments = with_two_files()
  expect segments.find(1) == record(1)
  save_merging(edit segments, 10, 10)
  expect io.list_names("s") == ["000000000001-000000000010.seg"]
  if each(false, true) { segments = Segments.open("s") }
  for number in [1, 3, 9, 10] { expect segments.find(number) == record(number) }
  expect segments.find(6) == entries.gap(4, 8, :crash)
}

test "a file that's partly acknowledged isn't copied" {
  var segments = with_two_files()
  segments.save([record(10)], merges_after: each(1, 3))
  expect io.list_names("s") == ["000000000001-000000000003.seg", "000000000004-000000000010.seg"]
}

test "a file that's missing, unreadable or damaged is left alone, and later lines are saved" {
  var segments = Segments.open("s")
  segments.save(records(1, 3))
  intact = copy Fs.files[first_file]
  match each(0..3) {
    0 => io.remove(first_file)
    1 => Fs.denied = [first_file]
    else => Fs.files[first_file].truncate(intact.size - 2)
  }

  for number in 4..=5 { save_merging(edit segments, number, number) }
  Fs.denied = []
  Fs.files[first_file] = intact
  expect io.list_names("s") == ["000000000001-000000000003.seg", "000000000004-000000000005.seg"]
  segments = Segments.open("s")
  expect_records(edit segments, 5)
}

test "lines that fit on the disk are saved, even if there's no room to merge them" {
  var segments = with_two_files()
  if each(false, true) { Fs.free_bytes = 30 } else { Fs.max_file_size = 30 }
  save_merging(edit segments, 10, 10)
  expect io.list_names("s").size == 3 and Segments.open("s").last_number() == 10
}

test "a merge that's cut short harms nothing that was saved, and makes no gap" {
  var segments = Segments.open("s")
  for number in 1..=2 { segments.save([record(number)]) }
  Fs.garbles_torn_writes = true
  step = each(0..10)
  if each(false, true) { Fs.power_loss_after = step } else { Fs.failing_changes = [step] }
  save_merging(edit segments, 3, 4) catch _ {}
  Fs.failing_changes = []
  saved = segments.last_number()
  Disk.restart(each(0..10))

  segments = Segments.open("s")
  expect segments.last_number() >= saved
  expect_records(edit segments, segments.last_number())
}

test "saves that keep failing leave at most one file, whichever step they fail at" {
  var segments = Segments.open("s")
  segments.save(records(1, 3))
  step = each(0..10)
  for last in 4..10 {
    Fs.failing_changes = [step]
    save_merging(edit segments, segments.last_number() + 1, last) catch _ {}
    expect io.list_names("s")
        .count(name => parse_name(name) is some(span) and span.last > segments.last_number())
      <= 1
  }

  Fs.failing_changes = []
  save_merging(edit segments, segments.last_number() + 1, 10)
  Disk.restart(0)
  segments = Segments.open("s")
  expect_records(edit segments, 10)
}

test "a merged file that a killed run left is made durable before the files in it are removed" {
  var segments = Segments.open("s")
  segments.save(records(1, 3))
  io.save("s/unfinished", encode(records(1, 4)))
  io.rename("s/unfinished", "s/000000000001-000000000004.seg", durable: false)
  expect Segments.open("s").last_number() == 4
  Disk.restart(each(0..10))
  segments = Segments.open("s")
  expect_records(edit segments, 4)
}

type Power = Int where 0 <= it <= 17

// The lengths of the lines, in powers of two, and whether the relay restarts after each.
type Saves = List<(Power, Bool)> where it.size <= 40

test "whatever the sizes of the saves, at most four files are under 100K" (saves: Saves) {
  var segments = Segments.open("s")
  for at, (power, restarts) in saves {
    segments.save([entries.record(at + 1, List.filled(1 << power, u8('x')))], merges_after: 0)
    if restarts { segments = Segments.open("s") }
    expect io.list("s").count(file => file.stat.size < 100 << 10) <= 4
  }
}

test "through a long outage, few files are left and saves stay cheap" {
  set_time_limit(120s)
  var segments = Segments.open("s")
  for round in 0..4 {
    var written = 0
    for number in round * 400 + 1..=(round + 1) * 400 {
      segments.save([entries.record(number, List.filled(200, u8('x')))], merges_after: 0)
      files = io.list("s")
      written += files[files.size - 1].stat.size
      expect files.count(file => file.stat.size < 100 << 10) <= 4
    }

    expect written / 400 < 8 << 10
  }
}
