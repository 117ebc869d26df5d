import codec
import system { FakeDisk, FakeLog }
import tasks

with Fs, Disk, FileInfo, FileControl = FakeDisk.new(), Log = FakeLog.new()

// This has room for three short records.
fn open() -> Backlog { Backlog.open(Spool.open("spool"), 220) }

fn Backlog.add_all(edit self, texts: Str) {
  for text in texts.words() { @add(:whole(copy text.bytes)) }
  @checkpoint()
}

// Acknowledges everything, and returns it in brief, as in "1=a 2-3:torn".
fn Backlog.deliver_all(edit self) -> Text {
  var delivered = List<Entry>()
  while @entry_at(@acknowledged + 1) is some(entry) {
    delivered.push(entry)
    @acknowledge(entry.last)
  }

  @checkpoint()
  entries.in_brief(delivered)
}

fn segment_count() -> Int { io.list_names("spool/segments").size }

test "a backlog collects in memory, spills, and leaves no files once it's delivered" {
  var backlog = open()
  backlog.add_all("a b c")
  expect segment_count() == 0
  backlog.add_all("d e f g")
  backlog.add(:torn([]))
  expect segment_count() == 2
  expect backlog.deliver_all() == "1=a 2=b 3=c 4=d 5=e 6=f 7=g 8-8:torn"
  expect segment_count() == 0
}

test "after a stop, the next run resumes at the first unacknowledged record" {
  var backlog = open()
  backlog.add_all("a b c d")
  backlog.acknowledge(1)
  expect backlog.close()
  backlog = open()
  backlog.add_all("e")
  expect backlog.deliver_all() == "2=b 3=c 4=d 5=e"
}

// These are the bytes of a real spool. Its run was sent three lines, had the first acknowledged,
// and broke its writer's pipe as it stopped.
test "a spool that an earlier build wrote still opens, and means the same" {
  var stored = List<u8>()
  for slot in [
    "002086be4daf8236044e8504877c08481e243ce99fa4cdeed45fe9e019e8030100c032a30104",
    "0020294398d58236044e8505877c08481e243ce99fa4cdeed45fe9e019e8030100c0ac9d0104",
  ] {
    stored.append(codec.from_hex(slot) else panic("it's written in hex"))
    stored.grow_to(stored.size.round_up(4096), 0)
  }

  io.make_folders("spool/segments")
  io.save("spool/progress", stored)
  io.save(
    "spool/segments/000000000002-000000000003.seg",
    "bdf25e5d record 2 b\nead84f20 record 3 c\n",
  )

  var backlog = open()
  expect backlog.handover == Handover { follows_broken_pipe: true } and not backlog.follows_crash
  backlog.add_all("d")
  expect backlog.deliver_all() == "2=b 3=c 4=d"
}

test "stops that each save a little don't each leave a file" {
  for text in "a b c".words() {
    var backlog = open()
    backlog.add_all(text)
    expect backlog.close() and segment_count() == 1
  }

  var backlog = open()
  expect backlog.deliver_all() == "1=a 2=b 3=c"
}

test "after a crash, what was only in memory is a gap" {
  var backlog = open()
  backlog.add_all("a b c d")
  backlog = open()
  backlog.add_all("e")
  expect backlog.deliver_all() == "1=a 2=b 3=c 4-1000:crash 1001=e"
}

fn recovery_log() -> List<Text> { Log.lines.filter(line => line.contains("recovered")) }

test "after a crash, the log says which waiting numbers were recovered" {
  (acknowledged, recovered) =
    each((0, "1 to 6"), (1, "2 to 6"), (3, "4 to 6"), (6, "none"), (7, "none"))
  var backlog = open()
  backlog.add_all("a b c d e f g")
  if acknowledged > 0 { backlog.acknowledge(acknowledged) }
  backlog.checkpoint()
  expect open().close()
  _ = open()
  expect recovery_log() == ["waiting numbers recovered after the crash: {recovered}"]
}

test "numbers whose segment has gone aren't logged as recovered" {
  var backlog = open()
  backlog.add_all("a b c d e f g")
  io.remove("spool/segments/000000000001-000000000003.seg")
  _ = open()
  expect recovery_log() == ["waiting numbers recovered after the crash: 4 to 6"]
}

test "a power cut never frees a number that the consumer may have seen" {
  var backlog = Backlog.open(Spool.open("spool"), 1 << 20)
  seen = each(1, 999, 1000, 1001, 2500)
  for _ in 0..seen { backlog.add_all("a") }
  Disk.restart(each(0..3))
  backlog = open()
  expect backlog.next_number() > seen
  expect backlog.deliver_all() == "1-{backlog.next_number() - 1}:crash"
}

test "a full disk loses the newest records, as a gap, until there's room" {
  var backlog = open()
  Fs.free_bytes = 0
  backlog.add_all("a b c d e")
  Fs.free_bytes = 10_000
  _ = tasks.sleep(1s)
  backlog.add_all("f")
  expect backlog.deliver_all() == "1=a 2=b 3=c 4-5:disk-full 6=f"
  expect Log.lines.has("lines lost to the full disk: 2")
}

test "a timed save that has just failed doesn't keep a full memory from spilling" {
  var backlog = open()
  backlog.add_all("a b c")
  Fs.free_bytes = 0
  expect not backlog.spill()
  Fs.free_bytes = 10_000
  backlog.add_all("d")
  expect backlog.deliver_all() == "1=a 2=b 3=c 4=d"
}

test "a stop on a nearly full disk saves what fits, and the rest is a gap" {
  var backlog = open()
  backlog.add_all("a b c")
  Fs.free_bytes = 25
  expect not backlog.close()
  backlog = open()
  expect backlog.deliver_all() == "1=a 2-3:disk-full"
}

test "segments are still delivered after the progress file is removed" {
  var backlog = open()
  backlog.add_all("a b")
  expect backlog.close()
  io.remove("spool/progress")
  backlog = open()
  expect backlog.deliver_all() == "1=a 2=b 3-3:crash"
}

test "a removed segment is a gap for damage, whether or not it was the last" {
  var backlog = open()
  backlog.add_all("a b c d e f g")
  expect backlog.spill(merges: false) and backlog.close()
  io.remove("spool/segments/000000000001-000000000003.seg")
  io.remove("spool/segments/000000000007-000000000007.seg")
  backlog = open()
  expect backlog.deliver_all() == "1-3:damaged 4=d 5=e 6=f 7-7:damaged"
}

test "a removed folder of segments costs only the records that went with it" {
  var backlog = open()
  backlog.add_all("a b c d")
  io.remove_tree("spool/segments")
  backlog.add_all("e f g h")
  if each(false, true) {
    expect backlog.close()
    backlog = open()
  }

  expect backlog.deliver_all() == "1-3:damaged 4=d 5=e 6=f 7=g 8=h"
}

test "a stop on a full disk makes room by removing what was just acknowledged" {
  var backlog = open()
  backlog.add_all("a b c d")
  backlog.acknowledge(3)
  Fs.free_bytes = 0
  expect backlog.close()
  backlog = open()
  expect backlog.deliver_all() == "4=d"
}

test "the next run is told if a line may have been left half read, or a pipe broken" {
  var backlog = open()
  handover = Handover {
    may_end_mid_line: each(true, false),
    follows_broken_pipe: each(true, false),
  }

  backlog.add(:torn([]))
  backlog.set_handover(handover)
  match each(0..3) {
    0 => backlog.checkpoint()
    1 => expect backlog.spill()
    else => expect backlog.close()
  }

  expect open().handover == handover
}

test "the search for a record passes over any number of gaps" {
  var backlog = open()
  for line in [Line.torn([]), :too_long, :whole([7]), :too_long] { backlog.add(line) }
  expect backlog.record_from(1) == entries.record(3, [7]) and backlog.record_from(4) is none
}

test "a record that was set aside stays aside in the next run" {
  var backlog = open()
  backlog.add_all("a b")
  backlog.set_aside(entries.record(1, "a".bytes))
  expect backlog.close()
  backlog = open()
  expect backlog.deliver_all() == "1-1:set-aside 2=b"
  expect io.read_text("spool/set-aside") == "record 1 a\n"
}

test "a saved record that was set aside stays aside after a power cut" {
  var backlog = open()
  backlog.add_all("a b")
  expect backlog.spill()
  backlog.set_aside(entries.record(1, "a".bytes))
  backlog.checkpoint()
  Disk.restart(each(0..3))
  backlog = open()
  expect backlog.deliver_all() == "1-1:set-aside 2=b 3-1000:crash"
}

test "a bad record that a full disk can't keep doesn't hold up the rest" {
  var backlog = open()
  backlog.add_all("a b")
  Fs.free_bytes = 0
  backlog.set_aside(entries.record(1, "a".bytes))
  expect backlog.deliver_all() == "1-1:disk-full 2=b"
}

test "a bad record that a full disk couldn't keep isn't called set aside in the next run" {
  var backlog = open()
  backlog.add_all("a b c d")
  Fs.free_bytes = 0
  backlog.set_aside(entries.record(1, "a".bytes))
  Fs.free_bytes = 10_000
  expect backlog.close()
  backlog = open()
  expect backlog.deliver_all() == "1=a 2=b 3=c 4=d"
}

test "a bad record isn't lost because someone has locked the file that it goes in" {
  var backlog = open()
  backlog.add_all("a b")
  _lock = io.lock("spool/set-aside")
  backlog.set_aside(entries.record(1, "a".bytes))
  expect backlog.deliver_all() == "1=a 2=b"
}

test "a power cut after a failed sync doesn't make delivered records look damaged" {
  var backlog = open()
  backlog.add_all("a b c d e f g")
  backlog.acknowledge(3)
  Fs.failing_syncs = 1
  backlog.checkpoint()
  io.sync("spool/segments")
  Disk.restart(0)
  backlog = open()
  expect backlog.deliver_all() == "1-3:crash 4=d 5=e 6=f 7-1000:crash"
}

test "a spool that was made again outlasts a power cut" {
  var backlog = open()
  backlog.add_all("a b c d")
  takes_segments = each(false, true)
  io.remove_tree(if takes_segments { "spool" } else { "spool/progress" })
  backlog.keep_spool()
  Disk.restart(each(0..5))
  backlog = open()
  expect backlog.deliver_all()
    == if takes_segments { "1-3:damaged 4-1000:crash" } else { "1=a 2=b 3=c 4-1000:crash" }
}

test "a progress file that a full disk has no room for is made again once there is room" {
  var backlog = open()
  io.remove("spool/progress")
  Fs.free_bytes = 0
  for _ in 0..3 {
    backlog.keep_spool()
    backlog.add_all("a")
  }

  expect backlog.health.is_progress_failing and backlog.deliver_all() == "1=a 2=a 3=a"
  expect Log.lines.size == 1 and Log.lines[0].starts_with("can't record progress")

  Fs.free_bytes = 1 << 20
  expect backlog.close() and open().next_number() == 4
}

type Mishap = add_lines | save | deliver | remove_files | remove_folder | stop

// On a working disk, what's removed is reported as damage, and nothing else is lost.
test "whatever is removed from the segments and whenever, only that is lost" (steps: List<Mishap>) {
  var backlog = open(), removed = Set<Int>()
  for step in steps + [:deliver] {
    match step {
      :add_lines => backlog.add_all("a b")
      :save => expect backlog.spill()
      :deliver => {
        for entry in backlog.waiting() {
          if entry.content is :record(_) { continue }
          expect entry.content is :gap(:damaged)
          for number in entry.first..=entry.last { expect removed.has(number) }
        }

        _ = backlog.deliver_all()
      }
      :remove_files | :remove_folder => if io.exists("spool/segments") {
        for name in io.list_names("spool/segments") {
          [some(first), some(last)] = name.trim_suffix(".seg").split('-').map(part => part.to_int())
            else panic("a segment is named for its numbers")
          for number in first..=last { removed.add(number) }
          io.remove("spool/segments/{name}")
        }

        if step is :remove_folder { io.remove("spool/segments") }
      }
      :stop => {
        expect backlog.close()
        Disk.restart(0)
        backlog = open()
      }
    }
  }
}

type Count = Int where 1 <= it <= 5

type Step =
  | add(Count)
  | add_torn
  | add_too_long
  | acknowledge(Count)
  | checkpoint
  | save
  | cut_save_short(step: Count, seed: u8)
  | fill_disk
  | empty_disk
  | stop
  | kill
  | power_cut(seed: u8)

type Steps = List<Step> where it.size <= 40

// Everything that a consumer could be sent now. It fails the test if a number is skipped.
fn Backlog.waiting(edit self) -> List<Entry> {
  var found = List<Entry>(), number = @acknowledged + 1
  while @entry_at(number) is some(entry) {
    expect entry.first == number
    found.push(entry)
    number = entry.last + 1
  }

  expect number == @next_number()
  found
}

fn Backlog.records_after(edit self, number: Int) -> List<Entry> {
  @waiting().filter(entry => entry.first > number and entry.content is :record(_))
}

// The model is a list of the records that are owed to the consumer, and a map of what each number
// stood for when the consumer could see it.
test "over many runs, it agrees with a plain list of the records that are owed" (steps: Steps) {
  Fs.garbles_torn_writes = true
  var backlog = open(), owed = List<Entry>(), shown = Map<Int, entries.Content>()
  var lines = 0, acknowledged = 0, recorded = 0, saved = 0, is_full = false
  for step in steps {
    var may_lose_memory = false
    match step {
      :add(count) => for _ in 0..count {
        lines += 1
        record = entries.record(backlog.next_number(), "{lines}".bytes)
        backlog.add(:whole(copy "{lines}".bytes))
        if is_full and backlog.entry_at(record.first)?.content == :gap(:disk_full) { continue }
        owed.push(record)
      }
      :add_torn | :add_too_long => {
        number = backlog.next_number()
        backlog.add(if step is :add_torn { :torn([]) } else { :too_long })
        reason: Loss = if step is :add_torn { :torn } else { :too_long }
        content = backlog.entry_at(number)?.content
        expect content == :gap(reason) or (is_full and content == :gap(:disk_full))
      }
      :acknowledge(_) | :checkpoint => {
        backlog.checkpoint()
        recorded = backlog.acknowledged
        waiting = backlog.waiting()
        for entry in waiting {
          if entry.content is :record(_) {
            expect shown.get_or_insert(entry.first, entry.content) == entry.content
          }
        }

        if step is :acknowledge(count) and waiting.first_items(count).last() is some(entry) {
          backlog.acknowledge(entry.last)
          acknowledged = max(acknowledged, entry.last)
          owed.retain(record => record.first > acknowledged)
        }
      }
      :save => if backlog.spill() { saved = backlog.next_number() - 1 } else { expect is_full }
      :fill_disk => {
        Fs.free_bytes = 0
        is_full = true
      }
      :empty_disk => {
        Fs.free_bytes = 1 << 20
        is_full = false
        _ = tasks.sleep(1s)
      }
      :stop => {
        before = (backlog.acknowledged, backlog.next_number())
        may_lose_memory = not backlog.close()
        expect is_full or not may_lose_memory
        Disk.restart(0)
        backlog = open()
        expect (backlog.acknowledged, backlog.next_number()) == before
      }
      :kill | :power_cut(_) | :cut_save_short(_, _) => {
        if step is :cut_save_short(changes, _) {
          Fs.power_loss_after = changes + 1
          _ = backlog.spill()
        }

        if step is :power_cut(seed) | :cut_save_short(_, seed) { Disk.restart(Int(seed)) }
        backlog = open()
        may_lose_memory = true
        expect backlog.waiting().last()?.content == :gap(:crash)
        if step is :kill { expect backlog.acknowledged >= recorded }
        recorded = backlog.acknowledged
      }
    }

    // Only the newest records can go, no more than the three that memory holds, and none that was
    // saved.
    records = backlog.records_after(acknowledged)
    if may_lose_memory and owed.size - 3 <= records.size <= owed.size {
      expect owed[records.size..].all(record => record.first > saved)
      owed.truncate(records.size)
    }

    expect records == owed
    expect backlog.waiting().all(entry => entry.content != :gap(:damaged))
    expect backlog.acknowledged <= acknowledged
    expect shown.all((number, _) => number < backlog.next_number())
  }
}
