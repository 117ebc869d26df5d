// relay --feed PIPE --spool FOLDER [--memory SIZE] [--timeout DURATION]
//   [--save-within DURATION] [--echo] COMMAND...
import children
import cli
import io
import serving
import settings
import sockets
import tasks
import ./backlog { Backlog }
import ./consumer { Consumer }
import ./echo
import ./evidence { Evidence, Recent }
import ./feed { Feed }
import ./inbox { Inbox, Tray }
import ./pipes { Pipe }
import ./progress { ProgressFile }
import ./relay
import ./segments { Segments }
import ./session { Session }
import ./spool { Spool }

// No record is set aside unless the evidence has just singled it out.
claim before Backlog.set_aside(_, record) {
  last Evidence.add returned some(blamed) and blamed == record.first
}

// Each of these has claims on when it's called, and no new caller can get around them.
claim never uses Evidence.add except [Consumer.handle_exit]
claim never uses Backlog.acknowledge except [Consumer.handle_replies]
claim never uses Recent.add except [Session.acknowledge]

// Once the segments are open, a file is only removed by releasing it or by saving another.
claim never uses io.remove except [Segments.open, Segments.release_through, Segments.save]

// Nothing is written to the spool's path if that was last found to lead somewhere else.
claim before Segments.save(_, _, _) { last Spool.fail_if_lost returned _ }
claim before ProgressFile.write(_, _, _) { last Spool.fail_if_lost returned _ }
claim before io.append_lines(_, _) { last Spool.fail_if_lost returned _ }

// What the next run relies on after a power cut is never written without a sync. Within a run, the
// reserved numbers only grow.
claim before ProgressFile.write(file, progress, durable) {
  durable or (progress.reserved == file.latest.reserved and progress.status == file.latest.status)
}

claim before ProgressFile.write(file, progress, _) {
  if file.latest.status is :running { progress.reserved >= file.latest.reserved }
}

// Only one function writes to the consumer, and it requires that the numbers have been reserved.
claim never uses children.Children.send except [Consumer.send_entries]

// The echo is only allowed the numbers that the backlog says may be shown.
claim before echo.allow_through(number) {
  last Backlog.showable_through returned showable and number == showable
}

// Buffers the lines of a named pipe, and delivers them in order to a command that may crash.
//
// The command reads lines such as "record 17 TEXT", "gap 17 20 REASON" and "probe 17 TEXT", and
// prints "ack 17" for each. A probe is a record to try, but not to keep.
data Options {
  feed: cli.File,             // the named pipe, which is made if it's missing
  spool: cli.File,            // the folder for the backlog, which is made if it's missing
  memory: Text = "4M",        // how much backlog to hold in memory, and the longest line
  timeout: Timeout = 10s,     // how long to wait for an acknowledgment before a restart
  save_within: Timeout = 2s,  // how long a line may wait before it's on the disk
  echo: Bool,                 // print each line and its number on standard output as it arrives
  program: cli.Setting,       // the consumer
  arguments: cli.Rest,        // its arguments
}

Options is cli.Cli {
  feed as "--feed PIPE"
  spool as "--spool FOLDER"
  memory as "--memory SIZE"
  timeout as "--timeout DURATION"
  save_within as "--save-within DURATION"
  echo as "--echo"
  program as "COMMAND"
  arguments as "ARGUMENT"
}

type Timeout = Duration where it > 0s, "has to be more than 0s"

// Returns whether everything that was waiting at the stop signal was saved.
fn serve(
  feed_path: Path,
  spool_path: Path,
  memory_bytes: Size,
  save_within: Timeout,
  echoes: Bool,
  options: consumer.Options,
  signals: sockets.SignalQueue,
) -> Bool {
  // Opening the pipe lets writers in, so by then a crash has to be noticed by the next run.
  claim before Pipe.open(_) { Backlog.open returned _ }

  // Once they're in, it doesn't give up, which would throw their lines away.
  claim every Pipe.open(_) returned _ { succeeds }

  // A consumer that was just being started at a crash holds the lock for a moment longer.
  var held = Spool.open(spool_path)
  held.lock(1s)

  // A writer that comes while the backlog is being opened has to find a pipe to wait at.
  _ = Pipe.make(feed_path)
  var backlog = Backlog.open(held, memory_bytes)

  // Another reader can only be seen before the relay is one itself.
  if backlog.follows_crash {
    backlog.set_handover(
      backlog.handover.after_crash(has_other_reader: pipes.has_reader(feed_path))
    )
  }

  pipe = Pipe.open(feed_path) catch e {
    // The next run has to hear of a crash just if this one did.
    if not backlog.follows_crash { _ = backlog.close() }
    fail e
  }

  var source = Feed.new(pipe, memory_bytes, backlog.handover, backlog.follows_crash)

  // From here on, a log that nobody reads is dropped, so that it can't hold up the feed.
  _serving = serving.begin()
  Log.line("reading the feed, and the next record is {backlog.next_number()}")

  with Inbox = Tray.new() {
    echo.during(
      echoes,
      backlog.next_number(),
      () => tasks.cancel_when_with(
        edit source,
        () => relay.run(edit backlog, options, save_within),
        (edit reader) => {
          tasks.cancel_when(() => reader.drain(feed_path), () => { _ = signals.next() })
          reader.close(feed_path)
          _ = tasks.sleep(forever)  // Ending now would cancel the last save.
        },
      ),
    )
  }
}

fn parse_memory(text: Str) -> Size? {
  bytes = try settings.SizeBase.binary.parse_size(text)
  if bytes > 0 { Size.of(bytes) } else { none }
}

fn main() -> u8 {
  options = cli.read<Options>("relay") catch e { return cli.report(e) }
  memory_bytes = parse_memory(options.memory)
    else return cli.report(cli.invalid("relay", "--memory has to be a size, such as 64K or 4M"))

  consumer_options = consumer.Options {
    program: options.program.setting(),
    arguments: options.arguments.texts(),
    timeout: options.timeout,
  }

  is_saved = sockets.receive_signals([:term, :int, :hup], signals => {
    serve(
      options.feed.path(),
      options.spool.path(),
      memory_bytes,
      options.save_within,
      options.echo,
      consumer_options,
      signals,
    )
  }) catch e {
    return io.report(1, "relay: {e}")
  }

  if is_saved { 0 } else { 1 }
}
