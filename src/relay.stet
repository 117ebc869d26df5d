// The event loop, which owns the backlog and the consumer.
import tasks
import ./backlog { Backlog }
import ./consumer { Consumer }
import ./inbox

// Relays what arrives in the inbox until the feed is closed, and then saves what's left. Returns
// whether all that the feed had accepted was saved.
pub fn run(edit backlog: Backlog, take options: consumer.Options) -> Bool {
  // Saving comes first, in case whoever sent the signal won't wait for a hung consumer.
  claim before Consumer.finish(_, _) {
    after Backlog.add(_, _) returned _ { Backlog.spill called }
  }

  // It only reports success if closing the backlog did, and the feed didn't cut a writer off.
  claim last Backlog.close returned is_saved
    and result == (is_saved and not any inbox.receive() returned some(last) { last.is_cut_off })

  var consumer = Consumer.new(options), is_feed_open = true, is_cut_off = false
  while is_feed_open and not tasks.is_canceled() {
    // Only the consumer's own steps move the acknowledgments on.
    invariant consumer.agrees_with(backlog)
    invariant is_cut_off == any inbox.receive() returned some(last) { last.is_cut_off }

    (_, received) = tasks.race(() => consumer.wait(), () => inbox.receive())
    if take received is some(arrivals) {
      is_feed_open = not arrivals.is_last
      if arrivals.is_cut_off { is_cut_off = true }
      backlog.set_may_end_mid_line(arrivals.may_end_mid_line)
      for line in take arrivals.lines { backlog.add(line) }
    }

    if is_feed_open { consumer.step(edit backlog) }
  }

  _ = backlog.spill()
  consumer.finish(edit backlog)
  backlog.close() and not is_cut_off
}
