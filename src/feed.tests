// These tests use a simulated pipe, so that a write can come at an exact moment.
// The scripts in test/ use real ones.
import exec { FakeExec, FakeStreams, Scripts }
import file_details
import io
import net
import system { FakeDisk, FakeLog }
import ./inbox { Inbox, Tray }

with Exec, Scripts = FakeExec.new(), Net = FakeStreams.new()
with Fs, Disk, FileInfo, FileControl = FakeDisk.new(), Log = FakeLog.new()

// With so little room, the feed waits after each line until that's received, as on a busy disk.
with Inbox = Tray.new(max_bytes: 1)

// Returns the feed, and the writer's end of its pipe.
fn open_feed(handover: Handover = Handover {}) -> (Feed, net.Conn) {
  (pipe, writer) = pipes.simulate_at("feed")
  (Feed.new(pipe, 100, handover, follows_crash: false), writer)
}

// What reached the inbox, in brief, as in "a b torn:c", and how long that took.
data Received { lines: Text, may_end_mid_line: Bool, is_cut_off: Bool, time: Duration }

fn receive_all(pause: Duration) -> Received {
  start = Clock.monotonic()
  var received = List<Line>()
  loop {
    arrivals = inbox.receive() else panic("nothing cancels this")
    received.extend(arrivals.lines)
    if arrivals.is_last {
      return Received {
        lines: lines.in_brief(received),
        may_end_mid_line: arrivals.handover.may_end_mid_line,
        is_cut_off: arrivals.is_cut_off,
        time: Clock.monotonic() - start,
      }
    }

    _ = tasks.sleep(pause)
  }
}

// Returns what the next run would be told if the relay crashed after reading each of these.
fn warnings_after(edit feed: Feed, reads: [Str]) -> List<Bool> {
  reads.map(text => {
    lines = feed.sources[0].split(Chunk { bytes: copy text.bytes, is_last: text == "" })
    feed.pass_on(lines)
    (inbox.receive() else panic("each read is passed on")).handover.may_end_mid_line
  })
}

test "once a writer has split a line, a crash may be in the middle of one until it leaves"
    with Inbox = Tray.new() {
  var (feed, _writer) = open_feed()
  expect warnings_after(edit feed, ["a\n", "b", "\n", "c\n", "", "d\n"])
    == [false, true, true, true, false, false]
}

test "a writer that split a line in the last run may do so again" with Inbox = Tray.new() {
  var (feed, _writer) = open_feed(Handover { may_end_mid_line: true })
  expect warnings_after(edit feed, ["a\n", "b\n", ""]) == [true, true, false]
}

// Puts a new pipe at the feed's path, and returns its writer's end.
fn replace_pipe() -> net.Conn {
  file_details.make_pipe("new", 0o666)
  io.rename("new", "feed")
  :ok(stream, writer) = take Exec.pipe() else panic("a simulated pipe can always be made")
  Exec.open_stream.answer_next(:ok(stream))
  writer
}

// Drains the feed for as long as `write` runs, and then stops. It returns the lines in brief, and
// what `write` returned.
fn drain_during(edit feed: Feed, write: concurrent fn() -> Bool, pause: Duration) -> (Text, Bool) {
  (written, received) = tasks.all(
    () => {
      (_, result) = tasks.race(() => feed.drain("feed"), write)
      feed.close("feed")
      result
    },
    () => receive_all(pause),
  )

  (received.lines, written)
}

test "whatever a replaced pipe accepted is passed on, and isn't joined to the new pipe's lines" {
  var (feed, writer) = open_feed()
  new_writer = replace_pipe()
  delay = each(0s, 999ms, 1s, 1001ms, 2s, 3s, 1m)
  (sent, expected) = each(("b\n", "a b c"), ("b", "a c torn:b"))
  writer.add("a\n")
  (lines, is_accepted) = drain_during(edit feed, () => {
    _ = tasks.sleep(delay)
    result = Net.write(writer, sent)
    expect Net.write(new_writer, "c\n") is :sent
    _ = tasks.sleep(10s)
    result is :sent
  }, pause: each(0s, 40ms, 2s))

  expect is_accepted and lines == expected
}

test "a path that changes just as it's opened is only warned about for what it then holds" {
  var (feed, _writer) = open_feed()
  Exec.open_stream.answer_next(:failed(each(system.FsError.missing, :invalid)))
  _new_writer = replace_pipe()
  feed.follow("feed")
  expect Log.lines.is_empty() and feed.sources.size == 2

  io.save("plain", "alt=9\n")
  io.rename("plain", "feed")
  for _ in 0..3 { feed.follow("feed") }
  expect Log.lines.size == 1 and io.read_text("feed") == "alt=9\n"
}
