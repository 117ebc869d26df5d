// Decides whether one record is what makes the consumer fail.
//
// Failing on the same record again and again proves nothing, since a consumer that dies on
// everything does that too. So the record, the suspect, is compared with a later one, the witness.
// A broken consumer may still pass a witness, such as a heartbeat, so it also has to pass what it
// has lately been handling. Those records and the witness are the controls. One process is probed
// with the recent records, then with the witness several times, and then with the suspect. A probe
// isn't a delivery, so nothing gets out of order if the suspect turns out to be fine.
import ./entries { Entry, Number }

// A consumer that dies at random is very unlikely to get through this many probes of the witness,
// and then die on the suspect, this many times running.
const witness_probes = 5
const comparisons_needed = 3

// A single failure leads to no probes.
pub const failures_before_comparison = 2

// Those lone failures, the comparisons, and a real try between each comparison and the next.
pub const failures_to_blame =
  failures_before_comparison + comparisons_needed + (comparisons_needed - 1)

const max_recent_records = 5

// What the end of one consumer process shows. Hanging counts as failing.
pub type Finding =
  | nothing                        // it was sent no record
  | passed                         // it handled the first unacknowledged line
  | failed_alone(Number)           // on the only record that it was sent
  | failed_on_control              // the witness or a recent record, so it may fail on everything
  | failed_after_controls(Number)  // on the suspect, having passed every other probe

// Whether it's a record with something in it besides spaces, tabs and carriage returns.
pub spec fn has_substance(entry: Entry) -> Bool {
  entry.content is :record(text) and any byte in text { byte is not ' ' | '\t' | '\r' }
}

// The last records that were acknowledged in this run of the relay, leaving out blank ones.
pub type Recent { pub readonly records: List<Entry> = [] }
  claim @records.size <= 5

pub fn Recent.new() -> Recent { Recent {} }

pub fn Recent.add(edit self, take acknowledged: Entry) {
  claim @records
    == if has_substance(old acknowledged) {
      (old @records).last_items(4) + [old acknowledged]
    } else {
      old @records
    }

  if not acknowledged.has_text() { return }
  if @records.size == max_recent_records { _ = @records.remove(0) }
  @records.push(acknowledged)
}

// The probes for one process, which are sent one at a time.
pub type Comparison {
  pub readonly recent: List<Entry>,
  witness: Entry,
  pub readonly suspect: Entry,
  pub readonly passed_probes: Size = 0,
  pub readonly is_waiting: Bool = false,
}
  claim @witness.first > @suspect.first and has_substance(@witness)

// How many probes come before the suspect's.
spec fn Comparison.controls(self) -> Int { @recent.size + 5 }

spec fn Comparison.probe(self, at: Int) -> Entry {
  if 0 <= at < @recent.size { return @recent[at] }
  if at < @controls() { @witness } else { @suspect }
}

pub fn Comparison.new(recent: Recent, take witness: Entry, take suspect: Entry) -> Comparison {
  require witness.has_text(), suspect.content is :record(_), witness.first > suspect.first
  claim result.passed_probes == 0 and not result.is_waiting
  claim result.recent == recent.records
  claim result.witness == old witness and result.suspect == old suspect

  Comparison { recent: recent.records, witness, suspect }
}

// Adds the next probe, unless the last one hasn't been acknowledged.
pub fn Comparison.send(edit self, edit out: List<u8>) {
  claim identical(self, Comparison { ..old self, is_waiting: true })
  claim Entry.write_probe.calls.size == if old @is_waiting { 0 } else { 1 }
  claim before Entry.write_probe(entry, _) { entry == (old self).probe(old @passed_probes) }

  if not replace(edit @is_waiting, true) { @current().write_probe(edit out) }
}

// Returns false unless `number` is that of the probe that's awaited.
pub fn Comparison.acknowledge(edit self, number: Number) -> Bool {
  claim result == (old @is_waiting and number == @probe(old @passed_probes).first)
  claim @passed_probes == old @passed_probes + if result { 1 } else { 0 }
  claim @is_waiting == (old @is_waiting and not result)
  claim @recent == old @recent and @witness == old @witness and @suspect == old @suspect

  if not @is_waiting or number != @current().first { return false }
  @is_waiting = false
  @passed_probes += 1
  true
}

// The size of the record whose probe is awaited, if one is.
pub fn Comparison.awaited_bytes(self) -> Int {
  if @is_waiting and @current().content is :record(text) { text.size } else { 0 }
}

// What it would show if the process ended now.
pub fn Comparison.finding(self) -> Finding {
  claim match result {
    :failed_on_control => @passed_probes < @controls()
    :nothing => @passed_probes == @controls() and not @is_waiting
    :failed_after_controls(number) =>
      @passed_probes == @controls() and @is_waiting and number == @suspect.first
    :passed => @passed_probes > @controls()
    :failed_alone(_) => false
  }

  before_suspect = @recent.size + witness_probes
  if @passed_probes < before_suspect { return :failed_on_control }
  if @passed_probes > before_suspect { return :passed }
  if @is_waiting { :failed_after_controls(@suspect.first) } else { :nothing }
}

// If the process ended now, this is the witness that it failed on after passing the recent records.
pub fn Comparison.bad_witness(self) -> Number? {
  claim if result is some(number) {
    number == @witness.first and 0 < @recent.size <= @passed_probes < @controls()
  }

  has_passed_recent = not @recent.is_empty() and @passed_probes >= @recent.size
  if has_passed_recent and @finding() is :failed_on_control { @witness.first } else { none }
}

fn Comparison.current(self) -> read Entry {
  if @passed_probes < @recent.size { return @recent[@passed_probes] }
  if @passed_probes < @recent.size + witness_probes { @witness } else { @suspect }
}

// The failures of one record, since the consumer last passed it or failed on another's probe.
pub type Evidence {
  pub readonly suspect: Number = 1,
  pub readonly lone_failures: Size = 0,
  pub readonly comparisons: Size = 0,
}
  claim @comparisons == 0 or @lone_failures > @comparisons

pub fn Evidence.new() -> Evidence { Evidence {} }

// Each comparison follows a real try of the suspect.
pub fn Evidence.needs_comparison(self) -> Bool {
  @lone_failures >= @comparisons + failures_before_comparison
}

// Returns the record that's now singled out, if there is one.
pub fn Evidence.add(edit self, finding: Finding) -> Number? {
  // A record is only blamed after four failures alone, and three just after the controls passed.
  claim if result is some(blamed) {
    finding == :failed_after_controls(blamed)
      and blamed == old @suspect
      and old @lone_failures >= 4
      and old @comparisons >= 2
  }

  // That much is always enough.
  claim if finding == :failed_after_controls(old @suspect)
      and old @comparisons == 2
      and old @lone_failures >= 4 {
    result is not none
  }

  // Only a record's own failures count against it.
  claim if @comparisons > 0 { @suspect == old @suspect }
  claim @comparisons
    <= old @comparisons + if finding == :failed_after_controls(@suspect) { 1 } else { 0 }
  claim @lone_failures
    <= (if @suspect == old @suspect { old @lone_failures } else { 0 })
      + if finding == :failed_alone(@suspect) { 1 } else { 0 }

  // A consumer that fails on another record, or passes this one, wipes the slate clean.
  claim if finding is :passed | :failed_on_control { @lone_failures == 0 and @comparisons == 0 }

  match finding {
    :nothing => {}
    :passed | :failed_on_control => self = Evidence {}
    :failed_alone(number) => {
      if number != @suspect { self = Evidence { suspect: number } }
      @lone_failures += 1
    }
    :failed_after_controls(number) => if number == @suspect and @needs_comparison() {
      @comparisons += 1
      if @comparisons >= comparisons_needed {
        self = Evidence {}
        return number
      }
    }
  }

  none
}
