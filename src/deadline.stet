// Decides when the lines that wait in memory have to be saved.
//
// A line has to be on the disk within the set time, and mustn't be written if it's acknowledged
// within half of that. Saves are timed for between the two, so that neither hangs on an exact
// timer.

const longest_retry_pause = 500ms

// The numbers after the group before, up to `last`, are saved when `due` comes.
data Group { last: Int, due: MonotonicTime }

pub type Deadline { within: Duration where it > 0s, groups: Deque<Group> = Deque() }

pub fn Deadline.new(within: Duration) -> Deadline {
  require within > 0s

  Deadline { within }
}

// Returns none if nothing is waiting.
pub fn Deadline.next_save(self) -> MonotonicTime? { @groups.first()?.due }

pub fn Deadline.is_due(self, now: MonotonicTime) -> Bool {
  @next_save() is some(due) and due <= now
}

// Notes that the lines up to `last` had been read at `read_at`.
pub fn Deadline.add(edit self, last: Int, read_at: MonotonicTime, now: MonotonicTime) {
  // Their save is due between half the set time and all of it, unless they've waited that already.
  claim @groups.last() is some(newest)
    and newest.last == last
    and newest.due <= max(read_at + @within, now + @within / 8)
    and (newest.due >= read_at + @within / 2 or read_at + @within == MonotonicTime.distant_future())

  // No earlier line's save is put off.
  claim every at, group in old @groups {
    @groups[at].due == group.due and (@groups[at].last == group.last or at == @groups.size - 1)
  }

  eighth = @within / 8

  // If the lines have waited for the disk, the consumer still gets a moment with them. Otherwise on
  // a slow disk, each save would bring about the next.
  due = max(read_at + (@within - eighth * 2), now + eighth)
  if @groups.last() is some(newest) and newest.due <= due <= newest.due + eighth {
    @groups[@groups.size - 1].last = last
  } else {
    @groups.push_back(Group { last, due })
  }
}

// Forgets the numbers up to `number`, which have been saved or acknowledged.
pub fn Deadline.release_through(edit self, number: Int) {
  claim every group in old @groups {
    group.last <= number or any kept in @groups { kept == group }
  }

  while @groups.first() is some(oldest) and oldest.last <= number { _ = @groups.pop_front() }
}

// Call this when a save has failed. What's due is tried again soon enough for any line that arrives
// in the meantime.
pub fn Deadline.postpone(edit self, now: MonotonicTime) {
  // They become one group, so that groups don't pile up for as long as the disk fails.
  while @groups.get(1) is some(second) and second.due <= now { _ = @groups.pop_front() }
  if @is_due(now) { @groups[0].due = now + min(@within / 2, longest_retry_pause) }
}
