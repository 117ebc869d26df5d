// When waiting lines are saved, and what a crash leaves of them.
import sim
import server/scenarios {
  DiskFault, HostProcess, count_writes_containing, main_host, power_loss, set_disk_fault,
  start_command, wait,
}
import ./inbox { Arrivals, Inbox, Tray }
import ./machine {
  Mood, Plot, Plotter, altitudes, expect_accounted_for, expect_plotted, plotted, send_line,
  start_with_room, stop, transmit, with_machine,
}
import ./tearing { Handover }

with Inbox = Tray.new(), Plotter = Plot.new()

// The records of `altitudes`, as they're plotted.
fn plotted_altitudes(last: Int) -> Text {
  List.filled_by(last, at => "{at + 1}=alt={at + 1} ").join("")
}

// Ends the relay by a kill or a power cut, and starts the next run with a consumer that works.
fn crash_and_restart(relay: HostProcess) -> HostProcess {
  if each(true, false) { relay.signal(:kill) } else { power_loss() }
  expect relay.wait_for_exit(1s) is not none
  Plotter.set_mood(:works)
  start_command("")
}

fn count_in_log(relay: HostProcess, text: Str) -> Int { relay.stderr().count(text) }

test "lines that have waited for the set time outlast a crash, whatever the consumer is doing"
    with scenarios {
  with_machine(() => {
    Plotter.set_mood(each(Mood.dies, :hangs, :slow(1m), :cannot_keep))
    relay = start_with_room("--save-within 1s --timeout 1h")
    wait(each(0s, 20s))
    transmit(altitudes(100))
    wait(900ms)
    _ = crash_and_restart(relay)
    expect_plotted(plotted_altitudes(100) + "101-1000:crash")
  })
}

test "lines that haven't waited for half the set time fall in the crash's gap" with scenarios {
  with_machine(() => {
    Plotter.set_mood(:dies)
    relay = start_with_room("--save-within 1h")
    transmit(altitudes(100))
    wait(each(2s, 29m))
    _ = crash_and_restart(relay)
    expect_plotted("1-1000:crash")
  })
}

test "lines that keep coming don't put off the save of earlier ones" with scenarios {
  with_machine(() => {
    Plotter.set_mood(:hangs)
    relay = start_with_room("--save-within 1s")
    count = each(10, 13, 17, 50)
    for line in altitudes(count).words() { transmit(line) }
    _ = crash_and_restart(relay)
    wait(10s)
    saved = Plotter.kept().size - 1
    expect saved >= count - 9 and plotted() == plotted_altitudes(saved) + "{saved + 1}-1000:crash"
  })
}

test "a line that's read while the disk is busy counts from then" with scenarios {
  with_machine(() => {
    Plotter.set_mood(:hangs)
    relay = start_with_room("--save-within 8s --timeout 1h")
    wait(1s)
    set_disk_fault(:slow(7s))
    send_line("a")
    wait(7s)
    send_line("b")  // The save of the first line has begun, and goes on for six more seconds.
    set_disk_fault(:ok)
    wait(8s)
    _ = crash_and_restart(relay)
    expect_plotted("1=a 2=b 3-1000:crash")
  })
}

test "gaps are saved with their reasons, and the next run starts after what was acknowledged"
    with scenarios {
  with_machine(() => {
    relay = start_command("--memory 1024 --save-within 1s --timeout 1h")
    transmit("alt=1 alt=2")
    Plotter.set_mood(:hangs)
    transmit("alt=3")
    handover = Handover { may_end_mid_line: true }
    inbox.send(Arrivals { lines: [:too_long, :whole("alt=5".bytes)], handover })
    wait(2s)
    _ = crash_and_restart(relay)
    expect_plotted("1=alt=1 2=alt=2 3=alt=3 4-4:too-long 5=alt=5 6-1000:crash")
  })
}

test "the gap that a run starts with is saved too" with scenarios {
  with_machine(() => {
    Plotter.set_mood(:dies)
    relay = start_command("")
    transmit("a")
    main_host().edit_disk(disk => { disk.free_bytes = 0 })
    expect stop(relay) == 1

    main_host().edit_disk(disk => { disk.free_bytes = 1 << 20 })
    second = start_command("")
    wait(2s)
    _ = crash_and_restart(second)
    expect_plotted("1-1:disk-full 2-1001:crash")
  })
}

test "no record is written while each is acknowledged within half the set time" with scenarios {
  with_machine(() => {
    (mood, interval) =
      each<(Mood, Duration)>((:works, 50ms), (:slow(45ms), 50ms), (:slow(490ms), 500ms))
    Plotter.set_mood(mood)
    _ = start_with_room("--save-within 1s")
    for line in altitudes(100).words() {
      send_line(line)
      wait(interval)
    }

    expect_plotted(plotted_altitudes(100).trim())
    expect count_writes_containing("alt=") == 0
  })
}

test "on a slow disk, saves end once the consumer has caught up" with scenarios {
  // A simulated sync stops the whole machine, so the consumer can't catch up during one.
  sim.set_max_delay(0ms)
  with_machine(() => {
    Plotter.set_mood(:dies)
    _ = start_with_room("--save-within 1s")
    transmit("a")
    set_disk_fault(:slow(500ms))
    for _ in 0..20 { transmit("b") }
    Plotter.set_mood(:works)
    for _ in 0..200 { transmit("c") }
    for _ in 0..50 { transmit("alt=1") }
    expect count_writes_containing("alt=") == 0
  })
}

test "lines are still saved for the next run after the segments are removed" with scenarios {
  with_machine(() => {
    Plotter.set_mood(:dies)
    relay = start_with_room("--save-within 1s")
    transmit("a")
    wait(1s)
    scenarios.remove_file("spool/segments/000000000001-000000000001.seg")
    transmit("b")
    wait(1s)
    _ = crash_and_restart(relay)
    expect_plotted("1-1:crash 2=b 3-1000:crash")
  })
}

test "a power cut at any step of a timed save harms no earlier line, and damages nothing"
    with scenarios {
  set_time_limit(120s)
  with_machine(() => {
    Plotter.set_mood(:dies)
    relay = start_with_room("--save-within 1s")
    transmit("alt=1")
    wait(2s)
    step = each(0..12)
    main_host().edit_disk(disk => {
      disk.garbles_torn_writes = true
      disk.power_loss_after = step
    })

    transmit("alt=2")
    wait(1s)
    relay.signal(:kill)
    expect relay.wait_for_exit(1s) is not none
    seed = each(0..5)
    main_host().edit_disk(disk => disk.restart(seed))

    Plotter.set_mood(:works)
    _ = start_command("")
    wait(10s)
    is_saved = plotted() == "1=alt=1 2=alt=2 3-1000:crash"
    expect is_saved or plotted() == "1=alt=1 2-1000:crash"
    if step is 0 | 11 { expect is_saved == (step == 11) }
  })
}

test "a timed save that fails warns once, and works again with no more lines" with scenarios {
  with_machine(() => {
    Plotter.set_mood(each(Mood.dies, :hangs))
    relay = start_with_room("--save-within 1s --timeout 1h")
    transmit("alt=1")
    wait(2s)
    set_disk_fault(each(DiskFault.full, :error))
    transmit("alt=2 alt=3")
    wait(5s)
    expect count_in_log(relay, "can't save") == 1 and count_in_log(relay, "can't record") <= 1
    expect count_in_log(relay, "saved again") == 0

    set_disk_fault(:ok)
    is_mended = each(true, false)
    if is_mended {
      wait(1s)
      expect count_in_log(relay, "saved again") == 1
    }

    _ = crash_and_restart(relay)
    expect_plotted(
      if is_mended { plotted_altitudes(3) + "4-1000:crash" } else { "1=alt=1 2-1000:crash" }
    )
  })
}

test "delivery goes on while timed saves fail, with one warning of each kind" with scenarios {
  with_machine(() => {
    Plotter.set_mood(:slow(1s))
    relay = start_with_room("--save-within 1s")
    wait(1s)
    set_disk_fault(each(DiskFault.full, :error))
    transmit(altitudes(10))
    expect_plotted(plotted_altitudes(10).trim())
    expect count_in_log(relay, "can't save") == 1 and count_in_log(relay, "can't record") <= 1
  })
}

test "whatever fails during timed saves, what was saved earlier arrives, and the rest is reported"
    with scenarios {
  set_time_limit(120s)
  with_machine(() => {
    Plotter.set_mood(:hangs)
    _ = start_with_room("--save-within 200ms --timeout 1h")
    transmit("a b")
    wait(200ms)
    simulate(
      () => for text in ["c", "d e", "f"] {
        transmit(text)
        wait(200ms)
      }
    )

    power_loss()
    Plotter.set_mood(:works)
    _ = start_command("")
    wait(1s)
    transmit("last")
    wait(10s)
    expect plotted().starts_with("1=a 2=b ")
    expect_accounted_for("a b c d e f last".words().list())
  })
}
