// What a stop saves, and what the relay reports when its machine fails.
import server/scenarios { main_host, power_loss, start_command, wait }
import ./inbox { Arrivals, Inbox, Tray }
import ./machine {
  Plot, Plotter, expect_accounted_for, expect_plotted, plotted, stop, transmit, with_machine,
}

with Inbox = Tray.new(), Plotter = Plot.new()

test "a stop closes the consumer's input, and records its last acknowledgment" with scenarios {
  with_machine(() => {
    Plotter.set_mood(:slow(300ms))
    relay = start_command("")
    transmit("a")
    inbox.send(Arrivals { is_last: true })
    expect relay.wait_for_exit(500ms) == 0

    _ = start_command("")
    transmit("b")
    expect_plotted("1=a 2=b")
  })
}

test "a stop saves what a hung consumer hasn't taken, and the next run delivers it" with scenarios {
  with_machine(() => {
    relay = start_command("")
    transmit("a")
    Plotter.set_mood(:hangs)
    transmit("b c d e f")
    expect stop(relay) == 0

    Plotter.set_mood(:works)
    _ = start_command("")
    transmit("g")
    expect_plotted("1=a 2=b 3=c 4=d 5=e 6=f 7=g")
  })
}

test "a stop that cut a writer off saves the rest, but doesn't report success" with scenarios {
  with_machine(() => {
    Plotter.set_mood(:hangs)
    relay = start_command("")
    transmit("a")
    inbox.send(Arrivals { lines: [:torn([])], is_last: true, is_cut_off: true })
    expect relay.wait_for_exit(5s) == 1

    Plotter.set_mood(:works)
    _ = start_command("")
    expect_plotted("1=a 2-2:torn")
  })
}

test "a kill soon after a stop loses nothing, while the relay still waits for a hung consumer"
    with scenarios {
  with_machine(() => {
    Plotter.set_mood(:hangs)
    relay = start_command("")
    transmit("a b c d e")
    inbox.send(Arrivals { is_last: true })
    wait(100ms)
    expect relay.exit_code() is none
    if each(true, false) { relay.signal(:kill) } else { power_loss() }
    expect relay.wait_for_exit(1s) is not none

    Plotter.set_mood(:works)
    _ = start_command("")
    expect_plotted("1=a 2=b 3=c 4=d 5=e 6-1000:crash")
  })
}

test "whatever fails, each line arrives in order or is reported in a gap" with scenarios {
  set_time_limit(120s)
  with_machine(() => {
    var relay = start_command("")
    transmit("a")
    simulate(() => {
      transmit("b")
      Plotter.set_mood(:dies)
      transmit("c d e f g h i")
      Plotter.set_mood(:works)
      wait(1s)
      transmit("j")
    })

    if relay.exit_code() is not none { relay = start_command("") }
    wait(1m)
    transmit("last")
    wait(1m)
    expect_accounted_for("a b c d e f g h i j last".words().list())
  })
}

test "whatever fails during a stop, nothing is lost silently, and nothing at all if it exits with 0"
    with scenarios {
  set_time_limit(120s)
  with_machine(() => {
    Plotter.set_mood(:dies)
    relay = start_command("")
    transmit("a b c d e")
    exit_code = simulate(() => stop(relay))
    expect relay.wait_for_exit(1m) is not none
    _ = Inbox.take_all()  // A relay that was killed may not have heard the stop.

    power_loss()
    Plotter.set_mood(:works)
    _ = start_command("")
    wait(1s)
    transmit("last")
    wait(10s)
    expect_accounted_for("a b c d e last".words().list())
    if exit_code == 0 { expect plotted() == "1=a 2=b 3=c 4=d 5=e 6=last" }
  })
}

test "a segment that can't be read holds up delivery until it can, and loses nothing"
    with scenarios {
  with_machine(() => {
    Plotter.set_mood(:hangs)
    relay = start_command("")
    transmit("a b")
    expect stop(relay) == 0

    main_host().edit_disk(disk => {
      disk.denied = ["spool/segments/000000000001-000000000002.seg"]
    })

    Plotter.set_mood(:works)
    _ = start_command("")
    transmit("c")
    wait(1m)
    expect plotted() == ""
    main_host().edit_disk(disk => { disk.denied = [] })
    expect_plotted("1=a 2=b 3=c")
  })
}

test "a disk that fills and empties loses only what it reports" with scenarios {
  with_machine(() => {
    Plotter.set_mood(:dies)
    _ = start_command("")
    transmit("a b c d")
    main_host().edit_disk(disk => { disk.free_bytes = 0 })
    transmit("e f g h")
    Plotter.set_mood(:works)
    wait(10s)
    transmit("i")
    expect_plotted("1=a 2=b 3=c 4=d 5=e 6=f 7-8:disk-full 9=i")
  })
}
