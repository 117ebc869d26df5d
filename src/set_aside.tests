// Which records are set aside, and which aren't.
import server/scenarios { becomes_true, main_host, read_file, start_command, wait }
import ./inbox { Arrivals, Inbox, Tray }
import ./machine {
  Mood, Plot, Plotter, expect_plotted, plotted, stop, transmit, transmit_lines, with_machine,
}

with Inbox = Tray.new(), Plotter = Plot.new()

test "a stop isn't held against the record that the consumer was busy with" with scenarios {
  with_machine(() => {
    relay = start_command("")
    transmit("tar a")

    // This process is the one whose failure would settle it.
    expect becomes_true(3m, () => Plotter.starts() == 7)
    wait(1s)
    expect stop(relay) == 0 and read_file("spool/set-aside") is none

    // It's set aside only once the next run has gathered the evidence again.
    _ = start_command("")
    expect_plotted("1-1:set-aside 2=a")
    expect Plotter.starts() == 7 + 8
  })
}

test "records that crash or hang the consumer are set aside, and the rest arrive in order"
    with scenarios {
  with_machine(() => {
    _ = start_command("")
    transmit("poison a poison tar b")
    expect_plotted("1-1:set-aside 2=a 3-3:set-aside 4-4:set-aside 5=b")
    expect read_file("spool/set-aside") == "record 1 poison\nrecord 3 poison\nrecord 4 tar\n"
  })
}

test "a bad record stays until its copy can be written" with scenarios {
  with_machine(() => {
    _ = start_command("")
    main_host().edit_disk(disk => { disk.denied = ["spool/set-aside"] })
    transmit("poison a")
    wait(1m)
    expect plotted() == ""
    main_host().edit_disk(disk => { disk.denied = [] })
    expect_plotted("1-1:set-aside 2=a")
    expect read_file("spool/set-aside") == "record 1 poison\n"
  })
}

test "a bad record stays until there's another to compare it with" with scenarios {
  with_machine(() => {
    _ = start_command("")
    transmit("a poison")
    wait(1m)
    expect plotted() == "1=a" and read_file("spool/set-aside") is none
    transmit("b")
    expect_plotted("1=a 2-2:set-aside 3=b")
  })
}

test "a consumer that fails on everything costs no data, after any number of starts"
    with scenarios {
  with_machine(() => {
    Plotter.set_mood(each(Mood.dies, :hangs, :cannot_keep, :dies_after_each))
    _ = start_command("")
    transmit("a b c d e")
    starts = each(2, 3, 4, 5, 12)
    expect becomes_true(5m, () => Plotter.starts() >= starts or Plotter.kept().size == 5)
    Plotter.set_mood(:works)
    expect_plotted("1=a 2=b 3=c 4=d 5=e")
    expect read_file("spool/set-aside") is none
  })
}

test "records that all crash the consumer aren't set aside, though earlier ones passed"
    with scenarios {
  with_machine(() => {
    _ = start_command("")
    transmit("a poison poison poison")
    wait(3m)
    expect plotted() == "1=a" and read_file("spool/set-aside") is none
  })
}

test "a consumer that breaks in mid-flight costs no data, though it still passes heartbeats"
    with scenarios {
  with_machine(() => {
    _ = start_command("")
    transmit("alt=1 alt=2 alt=3 hb")
    expect_plotted("1=alt=1 2=alt=2 3=alt=3 4=hb")
    Plotter.set_mood(:broken)
    transmit("alt=4 hb alt=5 hb")
    wait(5m)
    expect read_file("spool/set-aside") is none
    Plotter.set_mood(:works)
    expect_plotted("1=alt=1 2=alt=2 3=alt=3 4=hb 5=alt=4 6=hb 7=alt=5 8=hb")
  })
}

test "a consumer that passes only blank lines costs no data" with scenarios {
  with_machine(() => {
    Plotter.set_mood(:broken)
    _ = start_command("")
    transmit_lines(["alt=1", "", "alt=2", " \r"])
    wait(5m)
    expect read_file("spool/set-aside") is none
    Plotter.set_mood(:works)
    expect_plotted("1=alt=1 2= 3=alt=2 4= \r")
  })
}

test "bad records in a row are set aside by a consumer that still handles the earlier ones"
    with scenarios {
  with_machine(() => {
    _ = start_command("")
    transmit("alt=1 alt=2 poison poison alt=3")
    expect_plotted("1=alt=1 2=alt=2 3-3:set-aside 4-4:set-aside 5=alt=3")
    expect read_file("spool/set-aside") == "record 3 poison\nrecord 4 poison\n"
  })
}

test "a record is set aside just if the consumer handles the last five that weren't blank"
    with scenarios {
  set_time_limit(120s)
  with_machine(() => {
    _ = start_command("")
    transmit("hb ".repeat(each(0, 5)) + "alt=1")

    // Neither blank lines, gaps nor restarts make the relay forget a record.
    Plotter.set_mood(each(Mood.works, :dies_after_each))
    heartbeats = each(0, 1, 4, 5)
    for _ in 0..heartbeats {
      transmit_lines(["hb", "", "\t \r"])
      inbox.send(Arrivals { lines: [:too_long] })
    }

    wait(10s)
    Plotter.set_mood(:broken)
    transmit("alt=2 hb")
    wait(1m)
    expect (read_file("spool/set-aside") is not none) == (heartbeats == 5)
  })
}

test "a later line is evidence against a record just if it isn't blank" with scenarios {
  with_machine(() => {
    (later, is_blank) = each(
      ("", true),
      (" ", true),
      ("\t", true),
      ("\r", true),
      ("\r\t  ", true),
      (" . ", false),
      ("\u{c}", false),
      ("\u{0}", false),
      ("\u{a0}", false),
    )
    transmit_lines(["poison", " ", later, ""])
    _ = start_command("")
    wait(1m)
    expect (read_file("spool/set-aside") is none) == is_blank
  })
}
