// The conversation with one consumer process: what to send next, and what its replies mean.
import ./entries { Entry, Number }
import ./evidence { Finding, Recent }

// How much may be sent ahead of the acknowledgments. It's well under what a pipe holds, so that a
// line of ordinary size is written in one piece.
const window_bytes = 16 << 10

// A line that has been sent, and not yet acknowledged.
data Awaited { entry: Entry, bytes: Int }

pub type Session {
  pub readonly next_number: Number,
  awaited: Deque<Awaited> = Deque(),
  pub readonly awaited_bytes: Int = 0,
  pub readonly first_unacknowledged: Number,
  has_acknowledged: Bool = false,
}
  // Lines are sent in order, and skip no number.
  claim every at in 1..@awaited.size { @awaited[at].entry.first == @awaited[at - 1].entry.last + 1 }
  claim if @awaited.size > 0 {
    @awaited[0].entry.first == @first_unacknowledged
      and @awaited[@awaited.size - 1].entry.last + 1 == @next_number
  } else {
    @first_unacknowledged == @next_number
  }
  claim every line in @awaited { line.entry.first <= line.entry.last }

  // Until it has acknowledged something, a process has been sent at most one line.
  claim @has_acknowledged or @awaited.size <= 1

pub fn Session.new(first_unacknowledged: Number) -> Session {
  claim result.first_unacknowledged == first_unacknowledged and result.finding() is :nothing

  Session { next_number: first_unacknowledged, first_unacknowledged }
}

pub fn Session.is_waiting(self) -> Bool { not @awaited.is_empty() }

// The first line goes alone, so that a failure on it can't be due to one that came after.
pub fn Session.can_send(self) -> Bool {
  if @has_acknowledged { @awaited_bytes < window_bytes } else { @awaited.is_empty() }
}

// What it would show if the process ended now.
pub fn Session.finding(self) -> Finding {
  claim result is :nothing | :passed | :failed_alone(_)
  claim (result is :passed) == @has_acknowledged

  // A record fails alone only if it's the one line that the process was ever sent.
  claim (result is :failed_alone(_))
    == (not @has_acknowledged and @awaited.size == 1 and @awaited[0].entry.content is :record(_))
  claim if result is :failed_alone(number) { number == @first_unacknowledged }

  if @has_acknowledged { return :passed }
  if @awaited.first() is some(only) and only.entry.content is :record(_) {
    :failed_alone(only.entry.first)
  } else {
    :nothing
  }
}

pub fn Session.send(edit self, take entry: Entry, edit out: List<u8>) {
  require entry.first == @next_number, @can_send()
  claim @first_unacknowledged == old @first_unacknowledged
  claim @has_acknowledged == old @has_acknowledged
  claim @next_number == old entry.last + 1 and @awaited.size == old @awaited.size + 1
  claim @awaited[@awaited.size - 1].entry == old entry

  start = out.size
  entry.write(edit out)
  bytes = out.size - start
  @awaited_bytes += bytes
  @next_number = entry.last + 1
  @awaited.push_back(Awaited { entry, bytes })
}

// Returns false, and changes nothing, unless `number` is that of the oldest unacknowledged line.
pub fn Session.acknowledge(edit self, number: Number, edit recent: Recent) -> Bool {
  claim result == ((old self).is_waiting() and number == old @first_unacknowledged)
  claim @first_unacknowledged
    == if result { (old @awaited)[0].entry.last + 1 } else { old @first_unacknowledged }
  claim @has_acknowledged == (result or old @has_acknowledged)

  // Each line that's acknowledged is noted once, and no other is.
  claim Recent.add.calls.size == if result { 1 } else { 0 }
  claim before Recent.add(_, entry) { entry == (old @awaited)[0].entry }

  if @awaited.first()?.entry.first != number { return false }
  oldest = @awaited.pop_front() else panic("a line is awaited")
  @first_unacknowledged = oldest.entry.last + 1
  @has_acknowledged = true
  @awaited_bytes -= oldest.bytes
  recent.add(take oldest.entry)
  true
}

// Reads a reply such as "ack 17".
pub fn parse_ack(reply: [u8]) -> Number? {
  entries.parse_number(try reply.trim().strip_prefix("ack "))
}

expect parse_ack("ack 17\r") == 17

expect parse_ack(each("17", "ack", "ack 0", "ack -1", "ack 1 2", "ack 99999999999999999999"))
  is none

test "only the oldest line can be acknowledged, and a gap by its first number" {
  var session = Session.new(3), recent = Recent.new(), out = List<u8>()
  expect not session.acknowledge(3, edit recent)
  session.send(entries.record(3, []), edit out)
  expect not session.can_send() and session.finding() == :failed_alone(3)
  expect session.acknowledge(3, edit recent) and session.finding() == :passed

  session.send(entries.gap(4, 9, :crash), edit out)
  session.send(entries.record(10, "a".bytes), edit out)
  expect out == "record 3 \ngap 4 9 crash\nrecord 10 a\n".bytes
  expect not session.acknowledge(10, edit recent) and not session.acknowledge(9, edit recent)
  expect session.acknowledge(4, edit recent) and session.first_unacknowledged == 10
}

test "it sends at most a window ahead, and each acknowledgment makes room" {
  var session = Session.new(1), recent = Recent.new(), out = List<u8>()
  text = List.filled(6 << 10, u8('x'))
  for number in 1..=10 {
    while session.can_send() and session.next_number < 100 {
      session.send(entries.record(session.next_number, copy text), edit out)
    }

    expect session.next_number - number == if number == 1 { 1 } else { 3 }
    expect session.acknowledge(number, edit recent)
  }
}
