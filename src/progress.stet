// What one run of the relay tells the next.
//
// The file is overwritten in place, and isn't replaced, so that it still works on a full disk. It
// has two slots. Writes go to the one that wasn't synced last, so a power cut can only tear that
// one.
import bytes { Bytes }
import crc
import io
import ./entries { Number }

const slot_bytes = 4096  // a disk block, so that writing one slot can't harm the other
const header_bytes = 6   // the length, and the checksum

// A run that's still `running` when the next one starts has crashed.
pub type Status = running | stopped | stopped_with_full_disk

pub data Progress {
  status: Status = :stopped,
  acknowledged: Int = 0,      // the consumer has acknowledged every number up to this one
  next_number: Number = 1,    // exact after a stop, and may be behind after a crash
  reserved: Int = 0,          // no later number has been shown to the consumer
  set_aside: Number? = none,  // the record that was set aside most recently
  may_end_mid_line: Bool = false,
  follows_broken_pipe: Bool = false,
}

data Slot { generation: Int, progress: Progress }

Slot is Bytes { is_saved = true }

pub data Damaged {}

Damaged is Shown {
  fn text(self) -> LogLine {
    "the spool's progress file is damaged. Remove it to deliver what the segments hold"
  }
}

pub type ProgressFile {
  path: Path,
  file: io.File?,  // none after a failure, which leaves a handle unusable
  stat: io.Stat,
  pub readonly is_displaced: Bool = false,  // the path was found not to lead to this file
  generation: Int,
  spare_slot: Int,
  pub readonly latest: Progress,  // what was written last, synced or not
}

// If there's no file, it makes one that holds `initial`.
pub fn ProgressFile.open(path: Path, initial: Progress) -> ProgressFile {
  claim before io.File.read_all(_) { io.File.sync returned _ }

  if not io.exists(path) { create(path, Slot { generation: 0, progress: initial }) }

  file = io.open_to_write(path, create: false)
  file.sync()  // The last run may not have synced its newest slot.
  (newest, slot) = find_newest(file.read_all())
  ProgressFile {
    path,
    stat: file.stat(),
    file,
    generation: slot.generation,
    spare_slot: 1 - newest,
    latest: slot.progress,
  }
}

fn create(path: Path, slot: Slot) {
  var stored = encode(slot)
  stored.grow_to(slot_bytes, 0)
  io.save(path, stored + stored)
}

// Returns the newest slot that's intact, after its position.
fn find_newest(contents: [u8]) -> (Int, Slot) {
  slots = contents.chunks(slot_bytes).map(stored => decode(stored))
  if slots.size != 2 { fail Damaged {} }
  newest = if (slots[1]?.generation else -1) > (slots[0]?.generation else -1) { 1 } else { 0 }
  (newest, slots[newest] else fail Damaged {})
}

// If the file has been removed, renamed or replaced, the next write makes it again.
pub fn ProgressFile.check_path(edit self) {
  found = io.stat(@path) catch _ { return }
  @is_displaced = found?.is_same_file(@stat) != true
}

// It replaces a progress file, such as an old copy, but leaves anything else alone.
fn ProgressFile.make_again(edit self, progress: Progress) {
  if io.exists(@path) { _ = find_newest(io.read(@path, max_bytes: 2 * slot_bytes)) }
  create(@path, Slot { generation: @generation, progress })
  file = io.open_to_write(@path, create: false)
  @stat = file.stat()
  @file = file
  @is_displaced = false
}

// Without `durable`, it outlasts a kill but perhaps not a power cut.
pub fn ProgressFile.write(edit self, progress: Progress, durable: Bool) {
  claim @latest == if succeeds { progress } else { old @latest }
  claim if succeeds { io.File.write_at returned _ }
  claim if succeeds and durable {
    after io.File.write_at(_, _, _) returned _ { io.File.sync returned _ }
  }

  // The slot that was synced last is never written, and the newer slot can be told from the older.
  claim before io.File.write_at(_, at, stored) {
    at == old @spare_slot * slot_bytes
      and stored == encode(Slot { generation: old @generation + 1, progress })
  }

  claim @spare_slot == if succeeds and durable { 1 - old @spare_slot } else { old @spare_slot }
  claim if succeeds { @generation == old @generation + 1 }

  if @is_displaced { @make_again(progress) }
  file = @file.take() else io.open_to_write(@path, create: false)
  @generation += 1
  file.write_at(@spare_slot * slot_bytes, encode(Slot { generation: @generation, progress }))
  if durable {
    file.sync()
    @spare_slot = 1 - @spare_slot
  }

  @file = file
  @latest = progress
}

fn encode(slot: Slot) -> List<u8> {
  body = bytes.encode(slot)
  var stored = List<u8>()
  stored.put_be16(u16(body.size))
  stored.put_be32(crc.crc32c(0, body))
  stored + body
}

fn decode(stored: [u8]) -> Slot? {
  body = try stored.slice(header_bytes, header_bytes + Int(try stored.be16(0)))
  if stored.be32(2) != crc.crc32c(0, body) { return none }
  bytes.try_decode<Slot>(body)
}
