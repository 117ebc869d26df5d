// Numbers what arrives, and holds the newest part of the backlog.
import ./entries { Entry, Loss, Number }

// Roughly what an entry takes up besides its text.
const bytes_per_entry = 64

pub type Memory {
  limit: Size,
  pub readonly waiting: Deque<Entry> = Deque(),
  pub readonly next_number: Number,
  bytes: Int = 0,
}
  // The entries are in order, and account for every number up to the next one, exactly once.
  claim every at in 1..@waiting.size { @waiting[at].first == @waiting[at - 1].last + 1 }
  claim if @waiting.size > 0 { @waiting[@waiting.size - 1].last + 1 == @next_number }
  claim every entry in @waiting { entry.last < @next_number }
  claim every later in 0..@waiting.size {
    every at in 0..later { @waiting[at].last < @waiting[later].first }
  }

pub fn Memory.new(limit: Size, next_number: Number) -> Memory { Memory { limit, next_number } }

// Every number below this one has been released.
pub fn Memory.first_number(self) -> Number { @waiting.first()?.first else @next_number }

// An empty memory has room for any record.
pub fn Memory.has_room_for(self, text: [u8]) -> Bool {
  @waiting.is_empty() or @bytes + text.size + bytes_per_entry <= @limit
}

pub fn Memory.add_record(edit self, take text: List<u8>) {
  claim @next_number == old @next_number + 1
  claim @first_number() == (old self).first_number()
  claim @waiting.size == old @waiting.size + 1
  claim @waiting[@waiting.size - 1].content == :record(old text)
  claim every at in 0..old @waiting.size { @waiting[at] == (old @waiting)[at] }

  @push(entries.record(@next_number, text))
}

// Uses up `count` numbers. A gap right after another with the same reason takes no more memory.
pub fn Memory.add_gap(edit self, count: Int, reason: Loss) {
  require count >= 1
  claim @next_number == old @next_number + count
  claim @first_number() == (old self).first_number()
  claim @waiting.last()?.content == :gap(reason)
  claim every at, entry in old @waiting {
    @waiting[at].first == entry.first and @waiting[at].content == entry.content
  }

  last = @next_number + count - 1
  if @waiting.last() is some(newest) and newest.content == :gap(reason) {
    @waiting[@waiting.size - 1] = entries.gap(newest.first, last, reason)
    @next_number = last + 1
  } else {
    @push(entries.gap(@next_number, last, reason))
  }
}

// Forgets the entries that end at or before `number`.
pub fn Memory.release_through(edit self, number: Int) {
  // Nothing later is forgotten.
  claim @first_number() <= max((old self).first_number(), number + 1)
  claim @next_number == old @next_number

  // What's left is unchanged, and none of it ends that early.
  claim @waiting.size <= old @waiting.size
  claim every at in 0..@waiting.size {
    @waiting[at] == (old @waiting)[at + old @waiting.size - @waiting.size]
  }

  claim every entry in old @waiting { (entry.last <= number) == (entry.last < @first_number()) }

  while @waiting.first() is some(oldest) and oldest.last <= number {
    @bytes -= size_of(oldest)
    _ = @waiting.pop_front()
  }
}

// Returns the oldest entries, stopping once they take up `max_bytes`.
pub fn Memory.oldest(self, max_bytes: Int) -> List<Entry> {
  claim min(@waiting.size, 1) <= result.size <= @waiting.size
  claim every at in 0..result.size { result[at] == @waiting[at] }

  var batch = List<Entry>(), bytes = 0
  for entry in @waiting {
    batch.push(entry)
    bytes += size_of(entry)
    if bytes >= max_bytes { break }
  }

  batch
}

// Returns the entry that covers `number`.
pub fn Memory.find(self, number: Number) -> Entry? {
  claim (result is not none) == (@first_number() <= number < @next_number)
  claim if result is some(entry) { entry.first <= number <= entry.last < @next_number }

  if not (@first_number() <= number < @next_number) { return none }
  var low = 0, high = @waiting.size - 1
  while low < high {
    invariant @waiting[low].first <= number <= @waiting[high].last

    middle = (low + high) / 2
    if @waiting[middle].last < number { low = middle + 1 } else { high = middle }
  }

  @waiting[low]
}

fn Memory.push(edit self, take entry: Entry) {
  proved require entry.first == @next_number

  @bytes += size_of(entry)
  @next_number = entry.last + 1
  @waiting.push_back(entry)
}

fn size_of(entry: Entry) -> Int {
  bytes_per_entry + if entry.content is :record(text) { text.size } else { 0 }
}
