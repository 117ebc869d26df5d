// These tests use a simulated pipe, so that a write can come at an exact moment of a stop.
// The scripts in test/ use real ones.
import exec { FakeExec, FakeStreams, Scripts }
import file_details
import io
import net
import system { FakeDisk, FakeLog }
import ./inbox { Inbox, Tray }

with Exec, Scripts = FakeExec.new(), Net = FakeStreams.new()
with Fs, Disk, FileInfo, FileControl = FakeDisk.new(), Log = FakeLog.new()

// With so little room, the feed waits after each line until that's received, as on a busy disk.
with Inbox = Tray.new(max_bytes: 1)

// Returns the feed, and the writer's end of its pipe.
fn open_feed(handover: Handover = Handover {}) -> (Feed, net.Conn) {
  (pipe, writer) = pipes.simulate_at("feed")
  (Feed.new(pipe, 100, handover, follows_crash: false), writer)
}

// What reached the inbox, in brief, as in "a b torn:c", and how long that took.
data Received { lines: Text, may_end_mid_line: Bool, is_cut_off: Bool, time: Duration }

fn receive_all(pause: Duration) -> Received {
  start = Clock.monotonic()
  var received = List<Line>()
  loop {
    arrivals = inbox.receive() else panic("nothing cancels this")
    received.extend(arrivals.lines)
    if arrivals.is_last {
      return Received {
        lines: lines.in_brief(received),
        may_end_mid_line: arrivals.handover.may_end_mid_line,
        is_cut_off: arrivals.is_cut_off,
        time: Clock.monotonic() - start,
      }
    }

    _ = tasks.sleep(pause)
  }
}

// The receiver takes `pause` over each batch.
fn stop(edit feed: Feed, pause: Duration = 0s) -> Received {
  (_, received) = tasks.all(() => feed.close("feed"), () => receive_all(pause))
  received
}

// Returns what the next run would be told if the relay crashed after reading each of these.
fn warnings_after(edit feed: Feed, reads: [Str]) -> List<Bool> {
  reads.map(text => {
    lines = feed.sources[0].split(Chunk { bytes: copy text.bytes, is_last: text == "" })
    feed.pass_on(lines)
    (inbox.receive() else panic("each read is passed on")).handover.may_end_mid_line
  })
}

test "once a writer has split a line, a crash may be in the middle of one until it leaves"
    with Inbox = Tray.new() {
  var (feed, _writer) = open_feed()
  expect warnings_after(edit feed, ["a\n", "b", "\n", "c\n", "", "d\n"])
    == [false, true, true, true, false, false]
}

test "a writer that split a line in the last run may do so again" with Inbox = Tray.new() {
  var (feed, _writer) = open_feed(Handover { may_end_mid_line: true })
  expect warnings_after(edit feed, ["a\n", "b\n", ""]) == [true, true, false]
}

test "a stop takes what the pipe holds, and doesn't wait for a quiet writer" {
  var (feed, writer) = open_feed()
  writer.add("a\nb\n")
  received = stop(edit feed)
  expect received.lines == "a b" and not received.may_end_mid_line and received.time < 50ms
  expect Net.write(writer, "c\n") is :closed
}

test "a stop waits for the rest of a line" {
  var (feed, writer) = open_feed()
  writer.add("a\nfirst")
  delay = each(1ms, 20ms, 480ms)
  (received, _) = tasks.all(
    () => stop(edit feed),
    () => {
      _ = tasks.sleep(delay)
      expect Net.write(writer, "-half\n") is :sent
    },
  )

  expect received.lines == "a first-half" and not received.may_end_mid_line
}

test "a stop gives up on a line after half a second, and warns the next run" {
  var (feed, writer) = open_feed()
  writer.add("a\nfirst")
  received = stop(edit feed)
  expect received.lines == "a torn:first" and received.may_end_mid_line
  expect 500ms <= received.time <= 520ms and not received.is_cut_off
}

test "a stop doesn't wait for the line of a writer that has gone" {
  var (feed, writer) = open_feed()
  writer.add("a\nfirst")
  Net.close(writer)
  received = stop(edit feed)
  expect received.lines == "a torn:first" and not received.may_end_mid_line and received.time < 50ms
}

test "a run that reads nothing passes on the last run's warning" {
  var (feed, _writer) = open_feed(Handover { may_end_mid_line: true })
  received = stop(edit feed)
  expect received.lines == "" and received.may_end_mid_line
}

// Returns the lines that the pipe accepted, in brief.
fn write_until_refused(writer: net.Conn, interval: Duration) -> Text {
  var accepted = List<Text>()
  while Net.write(writer, "{accepted.size}\n") is :sent {
    accepted.push("{accepted.size}")
    _ = tasks.sleep(interval)
  }

  accepted.join(" ")
}

test "a stop passes on all that the pipe accepted from a writer that's still writing" {
  var (feed, writer) = open_feed()
  interval = each(1ms, 3ms, 7ms, 30ms)
  pause = each(0s, 40ms, 2s)
  (received, accepted) =
    tasks.all(() => stop(edit feed, pause), () => write_until_refused(writer, interval))

  // It can't open this pipe for writing, so it can't see that nothing came after its last read.
  is_cut_off = interval < 10ms
  expect received.lines == if is_cut_off { "{accepted} torn:" } else { accepted }
  expect received.is_cut_off == is_cut_off
}

test "a line that arrives just as a stop finds the pipe quiet is still read" {
  var (feed, writer) = open_feed()
  (received, _) = tasks.all(
    () => stop(edit feed),
    () => {
      _ = tasks.sleep(10ms)
      expect Net.write(writer, "a\n") is :sent
    },
  )

  expect received.lines == "a"
}

test "a line that arrives between a stop's last two reads shows that the writer isn't quiet" {
  var (feed, writer) = open_feed()
  writer.add("a\n")
  (_, received) = tasks.all(() => feed.close_pipes("feed"), () => receive_all(0s))
  expect received.lines == "a torn:"
}

test "a writer isn't cut off if another reader keeps the pipe for the next run" {
  var (feed, writer) = open_feed()
  Exec.streams = ["feed"]
  (received, accepted) = tasks.all(() => stop(edit feed), () => write_until_refused(writer, 3ms))
  expect received.lines == accepted and not received.may_end_mid_line and not received.is_cut_off
}

// Lets a stop turn the writer away and open the pipe again, which then holds `kept`. Returns the
// writer's end from then on.
fn allow_refusal(kept: Str) -> net.Conn {
  :ok(_, keeper) = take Exec.pipe() else panic("a simulated pipe can always be made")
  :ok(stream, writer) = take Exec.pipe() else panic("a simulated pipe can always be made")
  writer.add(kept)
  Exec.open_stream.answer_next(:ok(keeper))
  Exec.open_stream.answer_next(:failed(:closed))  // There's no other reader.
  Exec.open_stream.answer_next(:ok(stream))
  writer
}

test "a stop turns a busy writer away, and passes on what the pipe took as it was closed" {
  var (feed, writer) = open_feed()
  later = allow_refusal(kept: "last\n")
  if each(true, false) { Net.close(later) }
  interval = each(1ms, 7ms, 10ms)
  pause = each(0s, 40ms, 2s)
  (received, accepted) =
    tasks.all(() => stop(edit feed, pause), () => write_until_refused(writer, interval))
  expect received.lines == "{accepted} last" and not received.is_cut_off
}

test "a stop doesn't turn away a writer that has sent only once" {
  var (feed, writer) = open_feed()
  writer.add("a\n")
  expect stop(edit feed).lines == "a"
  expect Exec.open_stream.calls.size == 1  // That only looks for another reader.
}

test "a writer that keeps trying is cut off in the end" {
  var (feed, writer) = open_feed()
  later = allow_refusal(kept: "")
  (received, (first, second)) = tasks.all(
    () => stop(edit feed),
    () => (write_until_refused(writer, 3ms), write_until_refused(later, each(3ms, 50ms))),
  )

  // One line follows the broken pipe, and so is torn.
  (before, some(after)) = received.lines.cut_text("torn:") else panic("no line is torn")
  expect "{before}{after}" == "{first} {second} torn:" and before.starts_with(first)
  expect received.is_cut_off and received.time < 2s
}

test "a line that a refusal may have cut in the middle is only trusted if its writer has left" {
  var (feed, writer) = open_feed()
  later = allow_refusal(kept: "-half\n")
  has_left = each(true, false)
  if has_left { Net.close(later) }
  (received, _) = tasks.all(
    () => stop(edit feed),
    () => {
      writer.add("a\nfirst")
      while Net.write(writer, "-half\na\nfirst") is :sent { _ = tasks.sleep(3ms) }
    },
  )

  expect received.lines.ends_with(if has_left { "a first-half" } else { "a torn:first" })
  expect received.is_cut_off != has_left and received.may_end_mid_line != has_left
}

test "a stop that can't open the pipe again reports what it may have held" {
  var (feed, writer) = open_feed()
  :ok(_, keeper) = take Exec.pipe() else panic("a simulated pipe can always be made")
  Exec.open_stream.answer_next(:ok(keeper))
  (received, accepted) = tasks.all(() => stop(edit feed), () => write_until_refused(writer, 3ms))
  expect received.lines == "{accepted} torn:" and received.is_cut_off
}

// Puts a new pipe at the feed's path, and returns its writer's end.
fn replace_pipe() -> net.Conn {
  file_details.make_pipe("new", 0o666)
  io.rename("new", "feed")
  :ok(stream, writer) = take Exec.pipe() else panic("a simulated pipe can always be made")
  Exec.open_stream.answer_next(:ok(stream))
  writer
}

// Drains the feed for as long as `write` runs, and then stops. It returns the lines in brief, and
// what `write` returned.
fn drain_during(edit feed: Feed, write: concurrent fn() -> Bool, pause: Duration) -> (Text, Bool) {
  (written, received) = tasks.all(
    () => {
      (_, result) = tasks.race(() => feed.drain("feed"), write)
      feed.close("feed")
      result
    },
    () => receive_all(pause),
  )

  (received.lines, written)
}

test "whatever a replaced pipe accepted is passed on, and isn't joined to the new pipe's lines" {
  var (feed, writer) = open_feed()
  new_writer = replace_pipe()
  delay = each(0s, 999ms, 1s, 1001ms, 2s, 3s, 1m)
  (sent, expected) = each(("b\n", "a b c"), ("b", "a c torn:b"))
  writer.add("a\n")
  (lines, is_accepted) = drain_during(edit feed, () => {
    _ = tasks.sleep(delay)
    result = Net.write(writer, sent)
    expect Net.write(new_writer, "c\n") is :sent
    _ = tasks.sleep(10s)
    result is :sent
  }, pause: each(0s, 40ms, 2s))

  expect is_accepted and lines == expected
}

test "a path that changes just as it's opened is only warned about for what it then holds" {
  var (feed, _writer) = open_feed()
  Exec.open_stream.answer_next(:failed(each(system.FsError.missing, :invalid)))
  _new_writer = replace_pipe()
  feed.follow("feed")
  expect Log.lines.is_empty() and feed.sources.size == 2

  io.save("plain", "alt=9\n")
  io.rename("plain", "feed")
  for _ in 0..3 { feed.follow("feed") }
  expect Log.lines.size == 1 and io.read_text("feed") == "alt=9\n"
}
