fn comparison(recent: Recent = Recent.new()) -> Comparison {
  Comparison.new(recent, entries.record(9, "good".bytes), entries.record(7, "bad".bytes))
}

// Runs one process of a consumer that fails on the lines for which `fails_on` is true.
fn run_once(evidence: Evidence, fails_on: fn(Number) -> Bool) -> Finding {
  if not evidence.needs_comparison() {
    return if fails_on(7) { :failed_alone(7) } else { :passed }
  }

  var probes = comparison(), out = List<u8>()
  for number in [9, 9, 9, 9, 9, 7] {
    probes.send(edit out)
    if fails_on(number) { break }
    expect probes.acknowledge(number)
  }

  probes.finding()
}

test "probes go one at a time, the witness's first" {
  var probes = comparison(), out = List<u8>()
  for _ in 0..5 {
    probes.send(edit out)
    probes.send(edit out)
    expect not probes.acknowledge(7) and probes.acknowledge(9) and not probes.acknowledge(9)
  }

  probes.send(edit out)
  expect out == ("probe 9 good\n".repeat(5) + "probe 7 bad\n").bytes
}

test "the recent records are probed before the witness, and failing one shows nothing else" {
  var recent = Recent.new(), out = List<u8>()
  for number in 1..=6 { recent.add(entries.record(number, "old".bytes)) }
  var probes = comparison(recent)
  for number in [2, 3, 4, 5, 6, 9, 9, 9, 9, 9] {
    probes.send(edit out)
    expect probes.finding() == :failed_on_control and probes.acknowledge(number)
  }

  probes.send(edit out)
  expect probes.finding() == :failed_after_controls(7)
  expect out.starts_with("probe 2 old\nprobe 3 old\n") and out.ends_with("probe 7 bad\n")
}

test "a record that always fails while another passes is blamed at its seventh failure" {
  var evidence = Evidence.new()
  for _ in 0..6 {
    expect evidence.add(run_once(evidence, number => number == 7)) is none
  }

  expect evidence.add(run_once(evidence, number => number == 7)) == 7
  expect failures_to_blame == 7
}

test "an outage blames nothing, at whichever line it ends" {
  var evidence = Evidence.new(), failures_left = each(0..40)
  for _ in 0..50 {
    finding = run_once(evidence, _ => {
      failures_left -= 1
      failures_left >= 0
    })

    expect evidence.add(finding) is none
  }
}
