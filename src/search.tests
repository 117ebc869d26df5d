// How soon a good record is found behind bad ones.
import server/scenarios { becomes_true, read_file, start_command, wait }
import ./inbox { Arrivals, Inbox, Tray }
import ./lines { Line }
import ./machine {
  Mood, Plot, Plotter, expect_plotted, plotted, send_line, start_with_room, transmit, with_machine,
}

with Inbox = Tray.new(), Plotter = Plot.new()

fn count_set_aside() -> Int {
  Plotter.kept().count(entry => entry.content == :gap(:set_aside))
}

fn has_kept(text: Str) -> Bool {
  Plotter.kept().any(entry => entry.content == :record(copy text.bytes))
}

fn start_in_flight() {
  _ = start_with_room("")
  transmit("alt=1")
  expect becomes_true(1s, () => plotted() == "1=alt=1")
}

type FadeLines = Int where 1 <= it <= 12
type FadeSeconds = Int where 1 <= it <= 40
type Signal = good | bad(FadeLines) | blank | too_long | silence(FadeSeconds)
type Flight = List<Signal> where it.size <= 6

// Returns how many bad lines it sent.
fn play(signal: Signal) -> Int {
  match signal {
    :good => send_line("alt=2")
    :bad(count) => for _ in 0..count { send_line("poison") }
    :blank => send_line("")
    :too_long => inbox.send(Arrivals { lines: [:too_long] })
    :silence(seconds) => wait(1s * seconds)
  }

  if signal is :bad(count) { count } else { 0 }
}

// Returns how often the consumer is started in the second minute from now.
fn count_later_starts(each_second: Str) -> Int {
  var starts = 0
  for second in 0..120 {
    if second == 60 { starts = Plotter.starts() }
    transmit(each_second)
    wait(900ms)
  }

  Plotter.starts() - starts
}

// Unlike in the fades below, nothing has been acknowledged yet. So nothing shows that the consumer
// works, and the witness is guessed at the slow pace.
test "before anything is acknowledged, a good record behind bad ones is found slowly but surely"
    with scenarios {
  with_machine(() => {
    _ = start_command("")
    transmit("poison ".repeat(6))
    wait(each(0s, 1m))  // After a wait, the first witness is sure to be a bad record.
    transmit("a")

    // A guess takes three restarts of 5 s, and every second guess takes the next record in turn.
    expect becomes_true(6 * 2 * 3 * 5s + 30s, () => has_kept("a"))
    expect_plotted(List.filled_by(6, at => "{at + 1}-{at + 1}:set-aside ").join("") + "7=a")
  })
}

test "a fade holds up the last position for at most 20 seconds, and one for each bad line"
    with scenarios {
  set_time_limit(120s)
  with_machine(() => {
    (before, after) = each((20, 0), (60, 0), (20, 20))
    start_in_flight()
    transmit("poison ".repeat(before) + "alt=0" + " poison".repeat(after))
    expect becomes_true(20s + 1s * (before + after), () => has_kept("alt=0"))
    wait(1m)
    expect count_set_aside() == before and plotted().ends_with(" {before + 2}=alt=0")
  })
}

test "whatever comes before and after a good record, it's delivered in time" (
  before: Flight,
  after: Flight,
) with scenarios {
  set_time_limit(120s)
  with_machine(() => {
    start_in_flight()
    var bad_lines = 0
    for signal in before { bad_lines += play(signal) }
    waiting = bad_lines - count_set_aside()

    send_line("alt=0")
    var deadline = Clock.monotonic() + 20s + 1s * waiting
    for signal in after {
      if signal is not :silence(_) { deadline += 1s * play(signal) }
    }

    expect becomes_true(deadline - Clock.monotonic(), () => has_kept("alt=0"))
    expect count_set_aside() >= bad_lines
    expect (read_file("spool/set-aside") else "").lines().all(line => line.ends_with(" poison"))
  })
}

test "restarts slow down in a fade that has no end yet, and a good line still gets through"
    with scenarios {
  with_machine(() => {
    start_in_flight()
    transmit("poison ".repeat(20))
    expect count_later_starts("") <= 13 and count_set_aside() == 0
    transmit("alt=0")
    expect becomes_true(40s, () => plotted().ends_with(" 22=alt=0"))
  })
}

test "new lines don't speed up the restarts of a consumer that has begun to die on everything"
    with scenarios {
  with_machine(() => {
    start_in_flight()
    Plotter.set_mood(each(Mood.dies, :broken, :cannot_keep))
    expect count_later_starts("alt=2") <= 13 and read_file("spool/set-aside") is none
  })
}

test "gaps after a bad record don't delay its comparison" with scenarios {
  with_machine(() => {
    _ = start_command("")
    transmit("poison a")
    inbox.send(Arrivals { lines: List.filled(50, Line.too_long) })
    expect_plotted("1-1:set-aside 2=a 3-3:too-long 4-52:too-long")  // A spill splits the gap.
    expect Plotter.starts() == 8
  })
}

test "a crash's gap doesn't hide the good record in front of it" with scenarios {
  with_machine(() => {
    Plotter.set_mood(:hangs)
    relay = start_command("")
    transmit("poison a poison poison")
    relay.signal(:kill)
    expect relay.wait_for_exit(1s) is not none

    Plotter.set_mood(:works)
    transmit("poison")
    _ = start_command("")
    expect_plotted("1-1:set-aside 2=a")
  })
}

test "one good record is found in time, wherever it is among bad records and wide gaps"
    with scenarios {
  set_time_limit(120s)
  with_machine(() => {
    good = each(0..5)
    transmit("poison")
    for at in 0..5 {
      if at % 2 == 0 {
        inbox.send(Arrivals { lines: List.filled(300, Line.too_long) })
      }

      transmit(if at == good { "a" } else { "poison" })
    }

    _ = start_command("")
    expect becomes_true(5m, () => plotted().starts_with("1-1:set-aside"))
  })
}
