// The event loop, which owns the backlog and the consumer.
import tasks
import ./backlog { Backlog }
import ./consumer { Consumer }
import ./deadline { Deadline }
import ./echo
import ./inbox { Read }

// How often the spool is checked for having been removed, while nothing else happens.
const check_interval = 1s

// Relays what arrives in the inbox until the feed is closed, and then saves what's left. Returns
// whether all that the feed had accepted was saved.
pub fn run(edit backlog: Backlog, take options: consumer.Options, save_within: Duration) -> Bool {
  require save_within > 0s

  // Saving comes first, in case whoever sent the signal won't wait for a hung consumer.
  claim before Consumer.finish(_, _) {
    after Backlog.add(_, _) returned _ { Backlog.spill called }
  }

  // It only reports success if closing the backlog did, and the feed didn't cut a writer off.
  claim last Backlog.close returned is_saved
    and result == (is_saved and not any inbox.receive() returned some(last) { last.is_cut_off })

  var consumer = Consumer.new(options), is_feed_open = true, is_cut_off = false

  // The gap that the last run left, if there is one, is saved like a line.
  var deadline = Deadline.new(save_within)
  deadline.add(backlog.next_number() - 1, Clock.monotonic(), Clock.monotonic())
  allow_echo(backlog)
  while is_feed_open and not tasks.is_canceled() {
    // Only the consumer's own steps move the acknowledgments on.
    invariant consumer.agrees_with(backlog)
    invariant is_cut_off == any inbox.receive() returned some(last) { last.is_cut_off }

    next_check = Clock.monotonic() + check_interval
    latest = min(deadline.next_save() else next_check, next_check)
    (_, received) = tasks.race(() => consumer.wait(latest), () => inbox.receive())
    woke_at = Clock.monotonic()
    var reads = List<Read>()
    if take received is some(arrivals) {
      is_feed_open = not arrivals.is_last
      if arrivals.is_cut_off { is_cut_off = true }
      backlog.set_handover(arrivals.handover)
      reads = take arrivals.reads
      for line in take arrivals.lines {
        backlog.add(line)
        allow_echo(backlog)  // A spill reserves numbers too, and a batch may take many.
      }
    }

    backlog.keep_spool()
    if is_feed_open {
      consumer.step(edit backlog)
      allow_echo(backlog)
      note_reads(edit deadline, reads, backlog.next_number())

      // Acknowledgments that came after the wait haven't been read, so they may yet spare a save.
      save_if_due(edit backlog, edit deadline, woke_at)
    }
  }

  _ = backlog.spill()
  backlog.checkpoint()  // This records how the feed ended, even if there was nothing to save.
  allow_echo(backlog)
  consumer.finish(edit backlog)
  is_closed = backlog.close()
  consumer.close_messages()
  is_closed and not is_cut_off
}

// Call this whenever more numbers may have been reserved.
fn allow_echo(backlog: Backlog) { echo.allow_through(backlog.showable_through()) }

// The reads brought the lines just before `next_number`. Call this once the consumer has been sent
// them, since a step may wait for the disk before it sends anything.
fn note_reads(edit deadline: Deadline, reads: [Read], next_number: Int) {
  now = Clock.monotonic()
  var last = next_number - 1 - reads.sum(read => read.count)
  for read in reads {
    last += read.count
    deadline.add(last, read.at, now)
  }
}

fn save_if_due(edit backlog: Backlog, edit deadline: Deadline, now: MonotonicTime) {
  // It saves just if a line is due, and forgets no line that's still only in memory.
  claim (Backlog.spill called) == (Deadline.is_due returned true)
  claim before Deadline.release_through(_, number) {
    last Backlog.safe_through returned safe and number == safe
  }

  deadline.release_through(backlog.safe_through())
  if not deadline.is_due(now) { return }

  is_saved = backlog.spill()
  deadline.release_through(backlog.safe_through())
  if not is_saved { deadline.postpone(Clock.monotonic()) }
}
