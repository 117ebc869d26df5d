fn comparison() -> Comparison {
  Comparison.new(entries.record(9, "good".bytes), entries.record(7, "bad".bytes))
}

// Runs one process of a consumer that fails on the lines for which `fails_on` is true.
fn run_once(evidence: Evidence, fails_on: fn(Number) -> Bool) -> Finding {
  if not evidence.needs_comparison() {
    return if fails_on(7) { :failed_alone(7) } else { :passed }
  }

  var probes = comparison(), out = List<u8>()
  for number in [9, 9, 9, 9, 9, 7] {
    probes.send(edit out)
    if fails_on(number) { break }
    expect probes.acknowledge(number)
  }

  probes.finding()
}

test "probes go one at a time, the witness's first" {
  var probes = comparison(), out = List<u8>()
  for _ in 0..5 {
    probes.send(edit out)
    probes.send(edit out)
    expect not probes.acknowledge(7) and probes.acknowledge(9) and not probes.acknowledge(9)
  }

  probes.send(edit out)
  expect out == ("probe 9 good\n".repeat(5) + "probe 7 bad\n").bytes
}

test "a record that always fails while another passes is blamed at its seventh failure" {
  var evidence = Evidence.new()
  for _ in 0..6 {
    expect evidence.add(run_once(evidence, number => number == 7)) is none
  }

  expect evidence.add(run_once(evidence, number => number == 7)) == 7
}

test "an outage blames nothing, at whichever line it ends" {
  var evidence = Evidence.new(), failures_left = each(0..40)
  for _ in 0..50 {
    finding = run_once(evidence, _ => {
      failures_left -= 1
      failures_left >= 0
    })

    expect evidence.add(finding) is none
  }
}
