// Decides when the lines that wait in memory have to be saved.
//
// A line has to be on the disk within the set time, and mustn't be written if it's acknowledged
// within half of that. Saves are timed for between the two, so that neither hangs on an exact
// timer.
import ./entries { Number }

// The numbers after the group before, up to `last`, are saved when `due` comes.
data Group { last: Number, due: MonotonicTime }

pub type Deadline { within: Duration where it > 0s, groups: Deque<Group> = Deque() }

pub fn Deadline.new(within: Duration) -> Deadline {
  require within > 0s

  Deadline { within }
}

// Returns none if nothing is waiting.
pub fn Deadline.next_save(self) -> MonotonicTime? { @groups.first()?.due }

// Notes that the lines up to `last` had been read at `read_at`.
pub fn Deadline.add(edit self, last: Number, read_at: MonotonicTime, now: MonotonicTime) {
  eighth = @within / 8

  // If the lines have waited for the disk, the consumer still gets a moment with them. Otherwise on
  // a slow disk, each save would bring about the next.
  due = max(read_at + (@within - eighth * 2), now + eighth)
  if @groups.last() is some(newest) and newest.due <= due <= newest.due + eighth {
    @groups[@groups.size - 1].last = last
  } else {
    @groups.push_back(Group { last, due })
  }
}

// Forgets the numbers up to `number`, which have been saved or acknowledged.
pub fn Deadline.release_through(edit self, number: Int) {
  while @groups.first() is some(oldest) and oldest.last <= number { _ = @groups.pop_front() }
}
