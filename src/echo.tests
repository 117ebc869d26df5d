// What the echo shows, and when, while the disk is slow or fails.
import server/scenarios { DiskFault, HostProcess, power_loss, set_disk_fault, start_command, wait }
import ./inbox { Arrivals, Inbox, Tray }
import ./lines { Line }
import ./machine {
  Plot, Plotter, altitudes, expect_plotted, plotted, send_line, transmit, with_machine,
}

with Inbox = Tray.new(), Plotter = Plot.new()

// The relay has to be running before a line is sent, as it is when it reads a real pipe.
fn start_with_echo(flags: Str) -> HostProcess {
  relay = start_command("--echo {flags}")
  wait(1s)
  relay
}

// The rows of `altitudes`, as they're echoed.
fn echoed_altitudes(last: Int) -> Text {
  List.filled_by(last, at => "{at + 1} alt={at + 1}\n").join("")
}

test "the echo doesn't wait for a save on a slow disk" with scenarios {
  with_machine(() => {
    Plotter.set_mood(:dies)
    relay = start_with_echo("--save-within 1s")
    set_disk_fault(:slow(3s))
    for number in 1..=20 {
      send_line("alt={number}")
      wait(900ms)
      expect relay.stdout() == echoed_altitudes(number)
    }
  })
}

test "the echo goes on past the reserved numbers while the disk fails" with scenarios {
  with_machine(() => {
    Plotter.set_mood(:dies)
    relay = start_with_echo("")
    set_disk_fault(each(DiskFault.full, :error))
    transmit(altitudes(1200))
    expect relay.stdout() == echoed_altitudes(1200)
  })
}

test "a number that the echo has shown isn't used again after a power cut" with scenarios {
  with_machine(() => {
    Plotter.set_mood(:hangs)
    relay = start_with_echo("--memory 4194304 --save-within 1h")
    set_disk_fault(:slow(10s))
    transmit(altitudes(1200))
    is_reserved = each(false, true)
    wait(if is_reserved { 11s } else { 5s })
    expect relay.stdout() == echoed_altitudes(if is_reserved { 1200 } else { 1000 })

    power_loss()
    set_disk_fault(:ok)
    Plotter.set_mood(:works)
    next = start_with_echo("")
    transmit("a")
    last_lost = if is_reserved { 2200 } else { 1000 }
    expect_plotted("1-{last_lost}:crash {last_lost + 1}=a")
    expect next.stdout() == "{last_lost + 1} a\n"
  })
}

test "a stop shows its last lines, though their numbers weren't yet reserved" with scenarios {
  with_machine(() => {
    relay = start_with_echo("--memory 4194304")
    lines = altitudes(1200).words().map(text => Line.whole(copy text.bytes))
    inbox.send(Arrivals { lines, is_last: true })
    expect relay.wait_for_exit(5s) == 0 and relay.stdout() == echoed_altitudes(1200)
  })
}

test "the echo shows each whole line under the number that the consumer gets" (
  batches: List<List<Line>>,
) with scenarios {
  with_machine(() => {
    relay = start_with_echo("")
    var expected = List<Text>(), echoed = "", number = 0
    for batch in batches.first_items(4) {
      var lines = List<Line>()
      for line in batch.first_items(5) {
        number += 1
        lines.push(if line is :whole(_) { :whole("n{number}".bytes) } else { line })
        if line is :whole(_) {
          expected.push("{number}=n{number}")
          echoed.add("{number} n{number}\n")
        }
      }

      inbox.send(Arrivals { lines })
      wait(100ms)
      expect relay.stdout() == echoed
    }

    wait(5s)
    expect plotted().words().filter(word => word.contains("=")).join(" ") == expected.join(" ")
  })
}
