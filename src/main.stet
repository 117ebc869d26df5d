import cli
import io
import sockets
import tasks
import ./entries
import ./feed { Feed, Pipe }
import ./inbox { Inbox, Tray }

// Prints the lines of a named pipe as numbered records.
data Options {
  feed: cli.File,  // the named pipe, which is made if it's missing
}

Options is cli.Cli { feed as "--feed PIPE" }

fn print_records() {
  var number = 1
  while inbox.receive() is some(arrivals) {
    var out = List<u8>()
    for line in arrivals.lines {
      entry = match line {
        :whole(text) => entries.record(number, text)
        :torn(_) => entries.gap(number, number, :torn)
        :too_long => entries.gap(number, number, :too_long)
      }

      entry.write(edit out)
      number += 1
    }

    io.write_stdout(out) catch _ { return }
    if arrivals.is_last { return }
  }
}

fn run(path: Path, signals: sockets.SignalQueue) {
  var feed = Feed.new(Pipe.open(path), 1 << 20, false)
  with Inbox = Tray.new() {
    _ = tasks.all(
      () => {
        tasks.cancel_when(() => feed.drain(path), () => { _ = signals.next() })
        feed.close()
      },
      () => print_records(),
    )
  }
}

fn main() -> u8 {
  options = cli.read<Options>("relay") catch e { return cli.report(e) }
  sockets.receive_signals(
    [:term, :int, :hup],
    signals => run(options.feed.path(), signals),
  ) catch e {
    return io.report(1, "relay: {e}")
  }

  0
}
