// Everything that the consumer hasn't acknowledged: the older part in segments, the newer in
// memory.
//
// Once it's open, a disk that fails never stops it. It carries on in memory, and what doesn't fit
// there becomes a gap.
import io
import ./entries { Entry, Loss, Number }
import ./health { Health }
import ./lines { Line }
import ./memory { Memory }
import ./progress { Progress, ProgressFile, Status }
import ./segments { Segments }
import ./spool { Spool }
import ./store { Store }
import ./tearing { Handover }

const segment_bytes = 1 << 20

// Numbers are reserved on the disk before the consumer sees them, so that none is used again after
// a crash. Reserving more at once takes fewer syncs, and makes a crash's gap wider.
const numbers_per_reservation = 1000

pub type Backlog {
  store: Store,
  memory: Memory,
  pub readonly acknowledged: Int,
  pub readonly handover: Handover,
  skipped: Entry?,  // the gap that stands in for the record that was set aside most recently
  pub readonly follows_crash: Bool,
  pub readonly health: Health = Health.new(),
}
  // Memory takes over where the segments or the acknowledgments end.
  claim @store.segments.last_number() < @memory.first_number()
  claim @memory.first_number() <= max(@store.segments.last_number(), @acknowledged) + 1
  claim @acknowledged < @memory.next_number
  claim if @skipped is some(gap) { gap.first == gap.last }

  // Nothing is let go of until it has been acknowledged, and no number is handed out twice.
  claim every method {
    every number: Int {
      if (old self).holds(number) and number > @acknowledged { @holds(number) }
    } and @memory.next_number >= old @memory.next_number
  }

pub spec fn Backlog.holds(self, number: Int) -> Bool {
  @store.segments.covers(number) or @memory.first_number() <= number < @memory.next_number
}

// Whether a crash now would be noticed, and the next run would use no number up to this one again.
pub spec fn Backlog.has_reserved(self, number: Int) -> Bool {
  @store.file.latest.status is :running and number <= @store.file.latest.reserved
}

// What it means when the last run used numbers that aren't in any segment.
table reason_for_missing(status: Status) -> Loss {
  :running                => :crash
  :stopped_with_full_disk => :disk_full
  :stopped                => :damaged
}

// The caller has to have locked the spool.
pub fn Backlog.open(take spool: Spool, memory_bytes: Size) -> Backlog {
  // It only discards what the last run recorded as acknowledged.
  claim before Segments.release_through(_, number) {
    any ProgressFile.open(_, _) returned file { number == file.latest.acknowledged }
  }

  // After a crash, it starts above every number that was reserved.
  claim every ProgressFile.open(_, _) returned file {
    if succeeds and file.latest.status is :running { result.next_number() > file.latest.reserved }
  }

  // A gap that it reports covers no number that was saved.
  claim before Memory.add_gap(memory, _, _) {
    any Segments.open(_) returned found { memory.next_number > found.last_number() }
  }

  claim if succeeds { result.has_reserved(result.next_number() - 1) }

  var store = Store.open(spool)
  last_run = store.file.latest
  Progress { acknowledged, may_end_mid_line, follows_broken_pipe, .. } = last_run

  follows_crash = last_run.status is :running
  if follows_crash { log_recovered(store.segments, acknowledged) }

  var memory = Memory.new(memory_bytes, max(acknowledged, store.segments.last_number()) + 1)
  missing = count_missing(last_run, memory.next_number)
  if missing > 0 {
    reason = reason_for_missing(last_run.status)
    first = memory.next_number
    memory.add_gap(missing, reason)
    Log.line("the last run left a gap from {first} to {memory.next_number - 1}: {reason.word}")
  }

  store.release_through(acknowledged)
  skipped = last_run.set_aside.map(number => entries.gap(number, number, :set_aside))
  var backlog = Backlog {
    store,
    memory,
    acknowledged,
    handover: Handover { may_end_mid_line, follows_broken_pipe },
    skipped,
    follows_crash,
  }

  backlog.update_store(:running, durable: true)
  backlog
}

fn log_recovered(segments: Segments, acknowledged: Int) {
  if segments.first_after(acknowledged) is some(first) {
    Log.line("waiting numbers recovered after the crash: {first} to {segments.last_number()}")
  } else {
    Log.line("waiting numbers recovered after the crash: none")
  }
}

// Returns how many numbers to report as lost, starting at the first that isn't on the disk.
fn count_missing(last_run: Progress, first: Number) -> Int {
  // A crash is always reported, and no number that the consumer may have seen is used again.
  claim if last_run.status is :running { result >= 1 and first + result > last_run.reserved }
  claim if last_run.status is not :running { first + result == max(first, last_run.next_number) }

  if last_run.status is :running {
    max(last_run.reserved - first + 1, 1)
  } else {
    max(last_run.next_number - first, 0)
  }
}

pub fn Backlog.next_number(self) -> Number { @memory.next_number }

// The numbers up to this one may be shown, even before their lines have been added. As with
// delivery, that goes on while the progress file is failing.
pub fn Backlog.showable_through(self) -> Int {
  claim result <= 0
    or @has_reserved(result)
    or (@health.is_progress_failing and result < @next_number())

  // No line is held back once a checkpoint has been made for it.
  claim every number: Int {
    if @has_reserved(number) { number <= result }
  }

  claim if @health.is_progress_failing { result >= @next_number() - 1 }

  reserved = if @store.file.latest.status is :running { @store.file.latest.reserved } else { 0 }
  if @health.is_progress_failing { max(reserved, @next_number() - 1) } else { reserved }
}

// Every number up to this one has been saved or acknowledged.
pub fn Backlog.safe_through(self) -> Int {
  claim every number: Int {
    if @holds(number) and @acknowledged < number <= result { @store.segments.covers(number) }
  }

  max(@memory.first_number() - 1, @acknowledged)
}

// It's saved with the next checkpoint.
pub fn Backlog.set_handover(edit self, handover: Handover) {
  claim @acknowledged == old @acknowledged

  @handover = handover
}

// Gives the line the next number, as a record if it's whole and there's room, or else as a gap.
pub fn Backlog.add(edit self, take line: Line) {
  claim @next_number() == (old self).next_number() + 1
  claim @acknowledged == old @acknowledged

  // Only a whole line becomes a record, and it does unless the latest spill failed.
  claim @memory.waiting.last() is some(newest) and match newest.content {
    :record(text) => old line == :whole(text)
    :gap(reason) =>
      old line is not :whole(_) or (reason is :disk_full and @health.overflowed_at is not none)
  }

  text: [u8] = if line is :whole(bytes) { bytes } else { [] }
  if not @memory.has_room_for(text) and @health.may_spill_for_room() {
    if not @spill(merges: false) { @health.note_overflow() }
  }

  if not @memory.has_room_for(text) {
    @health.note_dropped(@next_number())
    return @memory.add_gap(1, :disk_full)
  }

  match take line {
    :whole(record) => @memory.add_record(record)
    :torn(part) => {
      Log.line("line {@next_number()} may not be whole, so it's a gap: {part.utf8_lossy()}")
      @memory.add_gap(1, :torn)
    }
    :too_long => {
      Log.line("line {@next_number()} is longer than --memory, so it's a gap")
      @memory.add_gap(1, :too_long)
    }
  }
}

// Returns the entry that starts at `number`, or none if that's still to come.
pub fn Backlog.entry_at(edit self, number: Number) -> Entry? {
  require number > @acknowledged

  // Every number that's waiting has an entry, unless a segment can't be read just now.
  claim if succeeds { (result is not none) == (number < @next_number()) }
  claim if succeeds and result is some(entry) {
    entry.first == number and entry.last < @next_number()
  }

  if number >= @next_number() { return none }
  if @skipped is some(gap) and gap.first == number { return gap }
  entry = if number <= @store.segments.last_number() {
    // A crash can lose the acknowledgments of segments that have already been removed.
    @store.find(number, uncovered: if @follows_crash { :crash } else { :damaged })
  } else {
    try @memory.find(number)
  }

  Entry { ..entry, first: number }
}

// Returns the first record at or after `number`, passing over gaps and blank lines.
pub fn Backlog.record_from(edit self, number: Number) -> Entry? {
  var entry = try @entry_at(number)
  while not entry.has_text() { entry = try @entry_at(entry.last + 1) }
  entry
}

// Keeps a copy of the record for the crew, and puts a gap in its place. If the disk works but the
// file can't be written, as when it's locked, the record stays where it is.
pub fn Backlog.set_aside(edit self, record: Entry) {
  require record.first == @acknowledged + 1, record.content is :record(_)

  // A record is only given up once its copy has been kept, or the disk is full or failing.
  claim @skipped == old @skipped
    or @store.spool.is_lost
    or io.append_lines returned _
    or io.append_lines failed io.Error { reason: :full | :too_large | :read_only | :other, .. }

  var line = List<u8>(), reason = Loss.set_aside
  record.write(edit line)
  Log.line("setting record {record.first} aside, since the consumer fails on it and handles others")

  @store.append_set_aside(line) catch e {
    if not @store.is_disk_at_fault(e) {
      return Log.line("can't keep it ({e}), so it stays in the backlog")
    }

    // Waiting for room would never end, since the segments behind this record are what fills the
    // disk.
    Log.line("can't keep it ({e}), so it's lost: {line.utf8_lossy()}")
    reason = :disk_full
  }

  @skipped = entries.gap(record.first, record.first, reason)
}

pub fn Backlog.has_set_aside(self, number: Number) -> Bool { @skipped?.first == number }

pub fn Backlog.acknowledge(edit self, through: Number) {
  require @acknowledged < through < @next_number()
  claim @acknowledged == through

  @acknowledged = through
  @memory.release_through(through)
  if @memory.waiting.is_empty() { @health.log_dropped() }
}

// Makes the spool or its progress file again, if that has been removed or renamed. Call it after
// each wait for lines or for the consumer. A save looks again for itself.
pub fn Backlog.keep_spool(edit self) {
  claim @acknowledged == old @acknowledged and @next_number() == (old self).next_number()

  @store.keep()
  if @store.needs_rebuilding() { _ = @try_update_store(:running, durable: true) }
}

// Records the progress, and removes delivered segments. Call it before showing the consumer
// anything that was added since the last call.
pub fn Backlog.checkpoint(edit self) {
  claim @acknowledged == old @acknowledged and @next_number() == (old self).next_number()
  claim @has_reserved(@next_number() - 1) or @health.is_progress_failing
  claim if @health.is_progress_failing { @store.spool.is_lost or ProgressFile.write failed }

  // Without a sync, a power cut would make a delivered segment look like a lost one.
  _ = @try_update_store(:running, durable: @store.segments.can_release(@acknowledged))
  @store.release_through(@acknowledged)
}

// Moves what's in memory to the disk, and returns whether all of it fit. A full memory makes a file
// of a fair size by itself, so it needs no `merges` with earlier ones.
pub fn Backlog.spill(edit self, merges: Bool = true) -> Bool {
  claim result == @memory.waiting.is_empty()
  claim result or @health.is_spill_failing
  claim @acknowledged == old @acknowledged and @next_number() == (old self).next_number()

  if @memory.waiting.is_empty() { return true }
  _ = @save_progress(:running)

  var max_bytes = segment_bytes
  while not @memory.waiting.is_empty() {
    batch = @memory.oldest(max_bytes)
    @keep_spool()  // It may have gone during the last sync.

    // Copying what has been acknowledged would keep its room from being given back.
    @store.save(batch, merges_after: if merges { @acknowledged } else { none }) catch e {
      if e.reason is :full and batch.size > 1 {
        max_bytes /= 2
        continue
      }

      @health.note_spill_failed(e)
      return false
    }

    @memory.release_through(batch[batch.size - 1].last)
  }

  @health.note_spill_worked()
  true
}

// Saves all that it can, and returns whether the next run will have everything.
pub fn Backlog.close(edit self) -> Bool {
  claim if result {
    every number: Int {
      if (old self).holds(number) and number > @acknowledged { @store.segments.covers(number) }
    }
  }

  claim @acknowledged == old @acknowledged

  @keep_spool()  // It may have gone while the stop waited for the consumer.
  @checkpoint()
  is_saved = @spill()
  @health.log_dropped()
  if not is_saved {
    first = max(@memory.first_number(), @acknowledged + 1)
    Log.line("couldn't save {first} to {@next_number() - 1}, so the next run will report a gap")
  }

  status: Status = if is_saved { :stopped } else { :stopped_with_full_disk }
  @save_progress(status) and is_saved
}

// It looks for the spool first, since another relay may have taken its path while lines were being
// added or saved.
fn Backlog.save_progress(edit self, status: Status) -> Bool {
  @keep_spool()
  @try_update_store(status, durable: true)
}

// Brings the store up to date with all but the lines, and reserves more numbers if they're needed.
fn Backlog.update_store(edit self, status: Status, durable: Bool) {
  claim if succeeds and status is :running { @has_reserved(@next_number() - 1) }

  latest = @store.file.latest
  needs_numbers = @next_number() > latest.reserved or latest.status is not :running
  now = Progress {
    status,
    acknowledged: @acknowledged,
    next_number: @next_number(),
    reserved: if needs_numbers {
      @next_number() - 1 + numbers_per_reservation
    } else {
      latest.reserved
    },
    set_aside: if @skipped is some(gap) and gap.content is :gap(:set_aside) {
      gap.first
    } else {
      none
    },
    may_end_mid_line: @handover.may_end_mid_line,
    follows_broken_pipe: @handover.follows_broken_pipe,
  }

  // A segment may already hold the record, so this is where a set-aside gap is saved.
  needs_sync = durable or needs_numbers or now.set_aside != latest.set_aside
  @store.record_or_rebuild(now, durable: needs_sync)
}

// Delivery goes on after a failure, since holding it up would lose records for certain.
fn Backlog.try_update_store(edit self, status: Status, durable: Bool) -> Bool {
  @update_store(status, durable) catch e {
    @health.note_progress_failed("{e}")
    return false
  }

  @health.note_progress_worked(durable)
  true
}
