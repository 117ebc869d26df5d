import system { FakeDisk, FakeLog }
import tasks

with Fs, Disk, FileInfo, FileControl = FakeDisk.new(), Log = FakeLog.new()

// This has room for three short records.
fn open() -> Backlog { Backlog.open("spool", 220) }

fn Backlog.add_all(edit self, texts: Str) {
  for text in texts.words() { @add(:whole(copy text.bytes)) }
  @checkpoint()
}

// Acknowledges everything, and returns it in brief, as in "1=a 2-3:torn".
fn Backlog.deliver_all(edit self) -> Text {
  var shown = List<Text>()
  while @entry_at(@acknowledged + 1) is some(entry) {
    shown.push(match entry.content {
      :record(text) => "{entry.first}={text.utf8_lossy()}"
      :gap(reason) => "{entry.first}-{entry.last}:{reason.word}"
    })

    @acknowledge(entry.last)
  }

  @checkpoint()
  shown.join(" ")
}

fn segment_count() -> Int { io.list_names("spool/segments").size }

test "a backlog collects in memory, spills, and leaves no files once it's delivered" {
  var backlog = open()
  backlog.add_all("a b c")
  expect segment_count() == 0
  backlog.add_all("d e f g")
  backlog.add(:torn([]))
  expect segment_count() == 2
  expect backlog.deliver_all() == "1=a 2=b 3=c 4=d 5=e 6=f 7=g 8-8:torn"
  expect segment_count() == 0
}

test "after a stop, the next run resumes at the first unacknowledged record" {
  var backlog = open()
  backlog.add_all("a b c d")
  backlog.acknowledge(1)
  expect backlog.close()
  backlog = open()
  backlog.add_all("e")
  expect backlog.deliver_all() == "2=b 3=c 4=d 5=e"
}

test "after a crash, what was only in memory is a gap" {
  var backlog = open()
  backlog.add_all("a b c d")
  backlog = open()
  backlog.add_all("e")
  expect backlog.deliver_all() == "1=a 2=b 3=c 4-1000:crash 1001=e"
}

test "a power cut never frees a number that the consumer may have seen" {
  var backlog = Backlog.open("spool", 1 << 20)
  seen = each(1, 999, 1000, 1001, 2500)
  for _ in 0..seen { backlog.add_all("a") }
  Disk.restart(each(0..3))
  backlog = open()
  expect backlog.next_number() > seen
  expect backlog.deliver_all() == "1-{backlog.next_number() - 1}:crash"
}

test "a full disk loses the newest records, as a gap, until there's room" {
  var backlog = open()
  Fs.free_bytes = 0
  backlog.add_all("a b c d e")
  Fs.free_bytes = 10_000
  _ = tasks.sleep(1s)
  backlog.add_all("f")
  expect backlog.deliver_all() == "1=a 2=b 3=c 4-5:disk-full 6=f"
  expect Log.lines.has("lines lost to the full disk: 2")
}

test "a stop on a nearly full disk saves what fits, and the rest is a gap" {
  var backlog = open()
  backlog.add_all("a b c")
  Fs.free_bytes = 25
  expect not backlog.close()
  backlog = open()
  expect backlog.deliver_all() == "1=a 2-3:disk-full"
}

test "segments are still delivered after the progress file is removed" {
  var backlog = open()
  backlog.add_all("a b")
  expect backlog.close()
  io.remove("spool/progress")
  backlog = open()
  expect backlog.deliver_all() == "1=a 2=b 3-3:crash"
}

test "a record that was set aside stays aside in the next run" {
  var backlog = open()
  backlog.add_all("a b")
  backlog.set_aside(entries.record(1, "a".bytes))
  expect backlog.close()
  backlog = open()
  expect backlog.deliver_all() == "1-1:set-aside 2=b"
  expect io.read_text("spool/set-aside") == "record 1 a\n"
}

test "a bad record that a full disk can't keep doesn't hold up the rest" {
  var backlog = open()
  backlog.add_all("a b")
  Fs.free_bytes = 0
  backlog.set_aside(entries.record(1, "a".bytes))
  expect backlog.deliver_all() == "1-1:disk-full 2=b"
}

test "a power cut after a failed sync doesn't make delivered records look damaged" {
  var backlog = open()
  backlog.add_all("a b c d e f g")
  backlog.acknowledge(3)
  Fs.failing_syncs = 1
  backlog.checkpoint()
  io.sync("spool/segments")
  Disk.restart(0)
  backlog = open()
  expect backlog.deliver_all() == "1-3:crash 4=d 5=e 6=f 7-1000:crash"
}
