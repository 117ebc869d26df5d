// The conversation with one consumer process: what to send next, and what its replies mean.
import ./entries { Entry, Number }
import ./evidence { Finding }

// How much may be sent ahead of the acknowledgments. It's well under what a pipe holds, so that a
// line of ordinary size is written in one piece.
const window_bytes = 16 << 10

// A line that has been sent, and not yet acknowledged.
data Awaited { first: Number, last: Number, is_record: Bool, bytes: Int }

pub type Session {
  pub readonly next_number: Number,
  awaited: Deque<Awaited> = Deque(),
  pub readonly awaited_bytes: Int = 0,
  pub readonly first_unacknowledged: Number,
  has_acknowledged: Bool = false,
}
  // Lines are sent in order, and skip no number.
  claim every at in 1..@awaited.size { @awaited[at].first == @awaited[at - 1].last + 1 }
  claim if @awaited.size > 0 {
    @awaited[0].first == @first_unacknowledged
      and @awaited[@awaited.size - 1].last + 1 == @next_number
  } else {
    @first_unacknowledged == @next_number
  }
  claim every line in @awaited { line.first <= line.last }

  // Until it has acknowledged something, a process has been sent at most one line.
  claim @has_acknowledged or @awaited.size <= 1

pub fn Session.new(first_unacknowledged: Number) -> Session {
  claim result.first_unacknowledged == first_unacknowledged and result.finding() is :nothing

  Session { next_number: first_unacknowledged, first_unacknowledged }
}

pub fn Session.is_waiting(self) -> Bool { not @awaited.is_empty() }

// The first line goes alone, so that a failure on it can't be due to one that came after.
pub fn Session.can_send(self) -> Bool {
  if @has_acknowledged { @awaited_bytes < window_bytes } else { @awaited.is_empty() }
}

// What it would show if the process ended now.
pub fn Session.finding(self) -> Finding {
  claim result is :nothing | :passed | :failed_alone(_)
  claim (result is :passed) == @has_acknowledged

  // A record fails alone only if it's the one line that the process was ever sent.
  claim (result is :failed_alone(_))
    == (not @has_acknowledged and @awaited.size == 1 and @awaited[0].is_record)
  claim if result is :failed_alone(number) { number == @first_unacknowledged }

  if @has_acknowledged { return :passed }
  if @awaited.first() is some(only) and only.is_record {
    :failed_alone(only.first)
  } else {
    :nothing
  }
}

pub fn Session.send(edit self, entry: Entry, edit out: List<u8>) {
  require entry.first == @next_number, @can_send()
  claim @first_unacknowledged == old @first_unacknowledged
  claim @has_acknowledged == old @has_acknowledged
  claim @next_number == entry.last + 1 and @awaited.size == old @awaited.size + 1
  claim @awaited[@awaited.size - 1].is_record == (entry.content is :record(_))

  start = out.size
  entry.write(edit out)
  bytes = out.size - start
  is_record = entry.content is :record(_)
  @awaited.push_back(Awaited { first: entry.first, last: entry.last, is_record, bytes })
  @awaited_bytes += bytes
  @next_number = entry.last + 1
}

// Returns false, and changes nothing, unless `number` is that of the oldest unacknowledged line.
pub fn Session.acknowledge(edit self, number: Number) -> Bool {
  claim result == ((old self).is_waiting() and number == old @first_unacknowledged)
  claim @first_unacknowledged
    == if result { (old @awaited)[0].last + 1 } else { old @first_unacknowledged }
  claim @has_acknowledged == (result or old @has_acknowledged)

  oldest = @awaited.first() else return false
  if number != oldest.first { return false }
  @first_unacknowledged = oldest.last + 1
  @has_acknowledged = true
  @awaited_bytes -= oldest.bytes
  _ = @awaited.pop_front()
  true
}

// Reads a reply such as "ack 17".
pub fn parse_ack(reply: [u8]) -> Number? {
  entries.parse_number(try reply.trim().strip_prefix("ack "))
}

expect parse_ack("ack 17\r") == 17

expect parse_ack(each("17", "ack", "ack 0", "ack -1", "ack 1 2", "ack 99999999999999999999"))
  is none

test "only the oldest line can be acknowledged, and a gap by its first number" {
  var session = Session.new(3), out = List<u8>()
  expect not session.acknowledge(3)
  session.send(entries.record(3, []), edit out)
  expect not session.can_send() and session.finding() == :failed_alone(3)
  expect session.acknowledge(3) and session.finding() == :passed

  session.send(entries.gap(4, 9, :crash), edit out)
  session.send(entries.record(10, "a".bytes), edit out)
  expect out == "record 3 \ngap 4 9 crash\nrecord 10 a\n".bytes
  expect not session.acknowledge(10) and not session.acknowledge(9)
  expect session.acknowledge(4) and session.first_unacknowledged == 10
}

test "it sends at most a window ahead, and each acknowledgment makes room" {
  var session = Session.new(1), out = List<u8>()
  text = List.filled(6 << 10, u8('x'))
  for number in 1..=10 {
    while session.can_send() and session.next_number < 100 {
      session.send(entries.record(session.next_number, copy text), edit out)
    }

    expect session.next_number - number == if number == 1 { 1 } else { 3 }
    expect session.acknowledge(number)
  }
}
