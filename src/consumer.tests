// When the consumer is restarted, and how soon.
import sim
import server/scenarios { becomes_true, read_file, set_disk_fault, start_command, wait }
import ./inbox { Inbox, Tray }
import ./machine { Mood, Plot, Plotter, expect_plotted, plotted, stop, transmit, with_machine }

with Inbox = Tray.new(), Plotter = Plot.new()

// Sends enough to spill, again and again, so that the relay spends its time on the disk.
fn keep_the_disk_busy(time: Duration) {
  end = Clock.monotonic() + time
  while Clock.monotonic() < end {
    transmit("a b c d")
    wait(900ms)
  }
}

test "a healthy consumer gets each record once, and isn't restarted while the feed is quiet"
    with scenarios {
  with_machine(() => {
    relay = start_command("")
    transmit("a b")
    wait(1m)
    transmit("c")
    expect_plotted("1=a 2=b 3=c")
    expect stop(relay) == 0 and Plotter.starts() == 1
  })
}

test "a slow consumer isn't restarted, as long as each acknowledgment comes in time"
    with scenarios {
  with_machine(() => {
    Plotter.set_mood(:slow(9s))
    _ = start_command("")
    transmit("a b c d e f")
    expect_plotted("1=a 2=b 3=c 4=d 5=e 6=f")
    expect Plotter.starts() == 1
  })
}

test "a long record isn't held against the consumer when the relay is too busy to send it"
    with scenarios {
  with_machine(() => {
    _ = start_command("")
    transmit("a")
    set_disk_fault(:slow(1s))
    transmit("x".repeat(1 << 20))
    keep_the_disk_busy(1m)
    set_disk_fault(:ok)
    wait(1m)
    expect Plotter.starts() == 1 and read_file("spool/set-aside") is none
  })
}

test "however busy the relay is, it restarts a consumer if and only if that hangs" with scenarios {
  set_time_limit(120s)
  with_machine(() => {
    _ = start_command("")
    transmit("a")
    mood = each(Mood.works, :slow(100ms), :hangs)
    Plotter.set_mood(mood)
    set_disk_fault(:slow(each(100ms, 1s, 15s)))
    transmit("x".repeat(each(1, 100 << 10, 1 << 20)) + " b c d")
    keep_the_disk_busy(1m)
    set_disk_fault(:ok)
    wait(1m)
    expect (Plotter.starts() > 1) == (mood is :hangs)
    expect read_file("spool/set-aside") is none
  })
}

test "a busy relay leaves time for the probe of a long record too"
    with scenarios, Inbox = Tray.new(max_bytes: 1) {
  // A simulated sync stops the whole machine, so a consumer whose calls took time would never run.
  sim.set_max_delay(0ms)
  with_machine(() => {
    Plotter.set_mood(:cannot_keep)
    relay = start_command("")
    set_disk_fault(:slow(1s))
    transmit("x".repeat(1 << 20))
    keep_the_disk_busy(20m)
    expect Plotter.starts() > 3 and not relay.stderr().contains("acknowledged nothing")
  })
}

// With so little room in the inbox, the feed goes just as fast as the disk.
test "a hung consumer is restarted while the relay is still busy"
    with scenarios, Inbox = Tray.new(max_bytes: 1) {
  with_machine(() => {
    Plotter.set_mood(:hangs)
    _ = start_command("")
    transmit("a")
    set_disk_fault(:slow(1s))
    keep_the_disk_busy(1m)
    expect Plotter.starts() > 1
  })
}

test "a consumer that was dead or hung is caught up" with scenarios {
  with_machine(() => {
    _ = start_command("")
    transmit("a")
    Plotter.set_mood(each(Mood.dies, :hangs))
    transmit("b c d e f g h")
    wait(1m)
    Plotter.set_mood(each(Mood.works, :dies_after_each))
    expect_plotted("1=a 2=b 3=c 4=d 5=e 6=f 7=g 8=h")
  })
}

test "restarts slow down while the consumer keeps dying" with scenarios {
  with_machine(() => {
    Plotter.set_mood(:dies)
    _ = start_command("")
    transmit("a")
    wait(1m)
    expect 15 <= Plotter.starts() <= 20
  })
}

test "restarts speed up again once something is delivered" with scenarios {
  with_machine(() => {
    Plotter.set_mood(:dies)
    _ = start_command("")
    transmit("a b c d e")
    wait(1m)
    Plotter.set_mood(:dies_after_each)
    expect becomes_true(1m, () => not Plotter.kept().is_empty())
    wait(1s)
    expect plotted() == "1=a 2=b 3=c 4=d 5=e"
  })
}
