// These tests use the helpers of feed.tests.
import exec { FakeExec, FakeStreams, Scripts }
import net
import system { FakeDisk, FakeLog }
import ./inbox { Inbox, Tray }

with Exec, Scripts = FakeExec.new(), Net = FakeStreams.new()
with Fs, Disk, FileInfo, FileControl = FakeDisk.new(), Log = FakeLog.new()

// With so little room, the feed waits after each line until that's received, as on a busy disk.
with Inbox = Tray.new(max_bytes: 1)

// The receiver takes `pause` over each batch.
fn stop(edit feed: Feed, pause: Duration = 0s) -> Received {
  (_, received) = tasks.all(() => feed.close("feed"), () => receive_all(pause))
  received
}

test "a stop takes what the pipe holds, and doesn't wait for a quiet writer" {
  var (feed, writer) = open_feed()
  writer.add("a\nb\n")
  received = stop(edit feed)
  expect received.lines == "a b" and not received.may_end_mid_line and received.time < 50ms
  expect Net.write(writer, "c\n") is :closed
}

test "a stop waits for the rest of a line" {
  var (feed, writer) = open_feed()
  writer.add("a\nfirst")
  delay = each(1ms, 20ms, 480ms)
  (received, _) = tasks.all(
    () => stop(edit feed),
    () => {
      _ = tasks.sleep(delay)
      expect Net.write(writer, "-half\n") is :sent
    },
  )

  expect received.lines == "a first-half" and not received.may_end_mid_line
}

test "a stop gives up on a line after half a second, and warns the next run" {
  var (feed, writer) = open_feed()
  writer.add("a\nfirst")
  received = stop(edit feed)
  expect received.lines == "a torn:first" and received.may_end_mid_line
  expect 500ms <= received.time <= 520ms and not received.is_cut_off
}

test "a stop doesn't wait for the line of a writer that has gone" {
  var (feed, writer) = open_feed()
  writer.add("a\nfirst")
  Net.close(writer)
  received = stop(edit feed)
  expect received.lines == "a torn:first" and not received.may_end_mid_line and received.time < 50ms
}

test "a run that reads nothing passes on the last run's warning" {
  var (feed, _writer) = open_feed(Handover { may_end_mid_line: true })
  received = stop(edit feed)
  expect received.lines == "" and received.may_end_mid_line
}

// Returns the lines that the pipe accepted, in brief.
fn write_until_refused(writer: net.Conn, interval: Duration) -> Text {
  var accepted = List<Text>()
  while Net.write(writer, "{accepted.size}\n") is :sent {
    accepted.push("{accepted.size}")
    _ = tasks.sleep(interval)
  }

  accepted.join(" ")
}

test "a stop passes on all that the pipe accepted from a writer that's still writing" {
  var (feed, writer) = open_feed()
  interval = each(1ms, 3ms, 7ms, 30ms)
  pause = each(0s, 40ms, 2s)
  (received, accepted) =
    tasks.all(() => stop(edit feed, pause), () => write_until_refused(writer, interval))

  // It can't open this pipe for writing, so it can't see that nothing came after its last read.
  is_cut_off = interval < 10ms
  expect received.lines == if is_cut_off { "{accepted} torn:" } else { accepted }
  expect received.is_cut_off == is_cut_off
}

test "a line that arrives just as a stop finds the pipe quiet is still read" {
  var (feed, writer) = open_feed()
  (received, _) = tasks.all(
    () => stop(edit feed),
    () => {
      _ = tasks.sleep(10ms)
      expect Net.write(writer, "a\n") is :sent
    },
  )

  expect received.lines == "a"
}

test "a line that arrives between a stop's last two reads shows that the writer isn't quiet" {
  var (feed, writer) = open_feed()
  writer.add("a\n")
  (_, received) = tasks.all(() => feed.close_pipes("feed"), () => receive_all(0s))
  expect received.lines == "a torn:"
}

test "a writer isn't cut off if another reader keeps the pipe for the next run" {
  var (feed, writer) = open_feed()
  Exec.streams = ["feed"]
  (received, accepted) = tasks.all(() => stop(edit feed), () => write_until_refused(writer, 3ms))
  expect received.lines == accepted and not received.may_end_mid_line and not received.is_cut_off
}

// Lets a stop turn the writer away and open the pipe again, which then holds `kept`. Returns the
// writer's end from then on.
fn allow_refusal(kept: Str) -> net.Conn {
  :ok(_, keeper) = take Exec.pipe() else panic("a simulated pipe can always be made")
  :ok(stream, writer) = take Exec.pipe() else panic("a simulated pipe can always be made")
  writer.add(kept)
  Exec.open_stream.answer_next(:ok(keeper))
  Exec.open_stream.answer_next(:failed(:closed))  // There's no other reader.
  Exec.open_stream.answer_next(:ok(stream))
  writer
}

test "a stop turns a busy writer away, and passes on what the pipe took as it was closed" {
  var (feed, writer) = open_feed()
  later = allow_refusal(kept: "last\n")
  if each(true, false) { Net.close(later) }
  interval = each(1ms, 7ms, 10ms)
  pause = each(0s, 40ms, 2s)
  (received, accepted) =
    tasks.all(() => stop(edit feed, pause), () => write_until_refused(writer, interval))
  expect received.lines == "{accepted} last" and not received.is_cut_off
}

test "a stop doesn't turn away a writer that has sent only once" {
  var (feed, writer) = open_feed()
  writer.add("a\n")
  expect stop(edit feed).lines == "a"
  expect Exec.open_stream.calls.size == 1  // That only looks for another reader.
}

test "a writer that keeps trying is cut off in the end" {
  var (feed, writer) = open_feed()
  later = allow_refusal(kept: "")
  (received, (first, second)) = tasks.all(
    () => stop(edit feed),
    () => (write_until_refused(writer, 3ms), write_until_refused(later, each(3ms, 50ms))),
  )

  // One line follows the broken pipe, and so is torn.
  (before, some(after)) = received.lines.cut_text("torn:") else panic("no line is torn")
  expect "{before}{after}" == "{first} {second} torn:" and before.starts_with(first)
  expect received.is_cut_off and received.time < 2s
}

test "a line that a refusal may have cut in the middle is only trusted if its writer has left" {
  var (feed, writer) = open_feed()
  later = allow_refusal(kept: "-half\n")
  has_left = each(true, false)
  if has_left { Net.close(later) }
  (received, _) = tasks.all(
    () => stop(edit feed),
    () => {
      writer.add("a\nfirst")
      while Net.write(writer, "-half\na\nfirst") is :sent { _ = tasks.sleep(3ms) }
    },
  )

  expect received.lines.ends_with(if has_left { "a first-half" } else { "a torn:first" })
  expect received.is_cut_off != has_left and received.may_end_mid_line != has_left
}

test "a stop that can't open the pipe again reports what it may have held" {
  var (feed, writer) = open_feed()
  :ok(_, keeper) = take Exec.pipe() else panic("a simulated pipe can always be made")
  Exec.open_stream.answer_next(:ok(keeper))
  (received, accepted) = tasks.all(() => stop(edit feed), () => write_until_refused(writer, 3ms))
  expect received.lines == "{accepted} torn:" and received.is_cut_off
}
