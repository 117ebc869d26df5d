// Runs the consumer, feeds it the backlog, and starts it again whenever it dies or hangs.
import children { Children }
import exec
import io
import system
import tasks
import ./backlog { Backlog }
import ./entries { Number }
import ./evidence { Comparison, Evidence, Finding, Recent }
import ./lines { Splitter }
import ./messages { Messages }
import ./pace { Pace, restarts_per_suspect, restarts_per_witness }
import ./search { Search }
import ./session { Session }
import ./stopwatch { Stopwatch }

// How long the consumer gets to exit, after its input is closed and again after SIGTERM.
const grace = 1s

// How soon a segment that couldn't be read is tried again.
const read_retry_interval = 1s

// Anything longer isn't an acknowledgment.
const max_reply_bytes = 200

const key = 0  // There's only ever one child.

pub data Options { program: Setting, arguments: List<Text>, timeout: Duration }

// One process, from its start until its exit has been seen.
type Run {
  comparison: Comparison?,  // the probes that come before anything is delivered
  session: Session,
  replies: Splitter = Splitter.new(max_reply_bytes),
  stopwatch: Stopwatch,       // for the next acknowledgment, if one is owed
  is_ending: Bool = false,    // it has been told to stop, and is sent nothing more
  has_strayed: Bool = false,  // it has printed something other than an acknowledgment
}
  // Nothing is delivered to a process until it has passed its probes.
  claim if @comparison is some(probes) and probes.finding() is not :passed {
    @session.finding() is :nothing and not @session.is_waiting()
  }

fn Run.is_probing(self) -> Bool {
  @comparison is some(probes) and probes.finding() is not :passed
}

fn Run.is_waiting(self) -> Bool { @comparison?.is_waiting == true or @session.is_waiting() }

fn Run.awaited_bytes(self) -> Int {
  @session.awaited_bytes + (@comparison?.awaited_bytes() else 0)
}

fn Run.acknowledge(edit self, number: Number, edit recent: Recent) -> Bool {
  if edit @comparison is some(probes) and probes.is_waiting { return probes.acknowledge(number) }
  @session.acknowledge(number, edit recent)
}

fn Run.finding(self) -> Finding {
  // A process that has handled a real line shows nothing against any record.
  claim if @session.finding() is :passed { result is :passed }
  claim if result is :failed_alone(_) { @comparison is none and result == @session.finding() }
  claim if @comparison is some(probes) { result == probes.finding() }

  if @comparison is some(probes) { probes.finding() } else { @session.finding() }
}

type State = resting(until: MonotonicTime) | running(Run)

pub type Consumer {
  options: Options,
  process: Children<Int> = Children<Int>.new(system.no_limit),
  state: State,
  messages: Messages,
  pace: Pace = Pace.new(),
  evidence: Evidence = Evidence.new(),
  recent: Recent = Recent.new(),
  search: Search = Search.new(),
  is_backlog_unreadable: Bool = false,
  is_finishing: Bool = false,  // the relay is stopping, so an exit is no record's fault
}

// Whether the backlog counts as acknowledged just what the running process has got to.
pub spec fn Consumer.agrees_with(self, backlog: Backlog) -> Bool {
  if @state is :running(run) {
    run.session.first_unacknowledged == backlog.acknowledged + 1
  } else {
    true
  }
}

pub fn Consumer.new(take options: Options) -> Consumer {
  Consumer { options, state: :resting(Clock.monotonic()), messages: Messages.open() }
}

// Waits until `step` has something to do, or `latest` comes. Canceling it loses nothing.
pub fn Consumer.wait(edit self, latest: MonotonicTime) {
  if edit @state is :running(run) {
    run.stopwatch.count_absence(@options.timeout, run.awaited_bytes())
  }

  var limit = match @state {
    :resting(until) => until - Clock.monotonic()
    :running(run) if run.is_waiting() and not run.is_ending =>
      @options.timeout - run.stopwatch.elapsed
    :running(_) => forever
  }

  if @is_backlog_unreadable { limit = min(limit, read_retry_interval) }
  limit = min(limit, latest - Clock.monotonic())
  tasks.limit_waits(max(limit, 1ms), () => {
    if @messages.is_empty() { return @process.wait() }
    _ = tasks.race(() => @process.wait(), () => @messages.wait_for_room())
  })

  if edit @state is :running(run) { run.stopwatch.count_wait() }
}

// Handles what has happened, and sends what there's room for. It never waits for the consumer.
pub fn Consumer.step(edit self, edit backlog: Backlog) {
  proved require @agrees_with(backlog)
  claim @agrees_with(backlog)

  // It doesn't wait for the consumer's output, its exit, or room in its pipe or for its messages.
  claim never uses Children.wait
  claim never uses Messages.wait_for_room
  claim never uses Exec.wait except [Children.add]  // That only waits for a child that it refuses.
  claim never uses Net.write except [Net.write_some]

  // A checkpoint reserves the numbers that the consumer is about to see.
  claim before Consumer.send_entries(_, _) { Backlog.checkpoint called }

  @messages.print()
  @handle_events(edit backlog)
  @stop_if_hung()
  if @state is :resting(until) and until <= Clock.monotonic() { @start(edit backlog) }
  backlog.checkpoint()
  @send_entries(edit backlog)
}

// Closes the consumer's input, and collects its last acknowledgments.
pub fn Consumer.finish(edit self, edit backlog: Backlog) {
  proved require @agrees_with(backlog)

  // An exit that the relay's own stop causes is no evidence against a record.
  claim Evidence.add never called

  @is_finishing = true
  if edit @state is :running(run) { run.is_ending = true }
  @process.close(key)
  @process.set_time_limit(key, grace)
  while not @process.is_empty() and not tasks.is_canceled() {
    @process.wait()
    @handle_events(edit backlog)
  }
}

// Gives standard error a moment to take the messages that it had no room for.
pub fn Consumer.close_messages(edit self) { @messages.close() }

fn Consumer.start(edit self, edit backlog: Backlog) {
  // A new process starts at the first number that wasn't acknowledged.
  claim backlog.acknowledged == old backlog.acknowledged
  claim @state is :running(_) and @agrees_with(backlog)

  // If a segment can't be read, this is an ordinary try, and sending will report the failure.
  comparison = @plan_comparison(edit backlog) catch io.Error(_) { none }
  options = exec.Start {
    input: :pipe,
    output: :pipe,
    error: :pipe,  // The relay's own could hang or suspend it, and get a good record blamed.
    // Whatever a script started goes with it, and none of it gets the terminal's Ctrl-C.
    group: :tree(0s),
    input_permit: exec.any_input(),
    // The operator chose the command, so it may do what it could in their shell.
    privileges: exec.any_privileges(),
  }

  started = exec.start(exec.any_program(@options.program, @options.arguments), options)
  if not @process.add(key, started, stop: exec.StopOptions { grace }) {
    panic("a consumer is only started once the last one has gone")
  }

  session = Session.new(backlog.acknowledged + 1)
  @state = :running(Run { comparison, session, stopwatch: Stopwatch.start() })
}

// Returns none if no comparison is due, or no later record has arrived that can be the witness.
fn Consumer.plan_comparison(edit self, edit backlog: Backlog) -> Comparison? {
  claim if succeeds and result is some(probes) { probes.recent == old @recent.records }

  first = backlog.acknowledged + 1
  has_later = backlog.next_number() > first + 1
  if not @evidence.needs_comparison() or @evidence.suspect != first or not has_later { return none }

  suspect = try backlog.entry_at(first)
  if suspect.content is :gap(_) { return none }
  Comparison.new(@recent, try @search.choose_witness(@recent, edit backlog), suspect)
}

fn Consumer.handle_events(edit self, edit backlog: Backlog) {
  proved require @agrees_with(backlog)
  claim @agrees_with(backlog)

  while @process.next() is some(event) {
    invariant @agrees_with(backlog)

    match event {
      :output(_, bytes) => @handle_replies(bytes, edit backlog)
      :error(_, bytes) => {
        if edit @state is :running(run) { run.stopwatch.note_messages(bytes.size) }
        @messages.add(bytes)
      }
      :exited(_, result) => {
        @messages.end_line()
        @handle_exit(result.status, edit backlog)
      }
      :writable(_) => {}
    }
  }
}

fn Consumer.handle_replies(edit self, bytes: [u8], edit backlog: Backlog) {
  proved require @agrees_with(backlog)
  claim @agrees_with(backlog)

  // Passing a probe acknowledges nothing.
  claim backlog.acknowledged == old backlog.acknowledged or Session.acknowledge returned true

  :running(run) = edit @state else panic("a child's exit is its last event")
  for reply in run.replies.push(bytes) {
    invariant run.session.first_unacknowledged > backlog.acknowledged

    // The session only gets ahead of the backlog by acknowledging a real line.
    invariant run.session.first_unacknowledged == backlog.acknowledged + 1
      or Session.acknowledge returned true

    text: [u8] = if reply is :whole(whole) { whole } else { "a long line" }
    if session.parse_ack(text) is some(number) and run.acknowledge(number, edit @recent) {
      run.stopwatch = Stopwatch.start()
    } else if not replace(edit run.has_strayed, true) {
      Log.line("ignoring output that isn't the next acknowledgment, such as {text.utf8_lossy()}")
    }
  }

  if run.session.first_unacknowledged - 1 > backlog.acknowledged {
    backlog.acknowledge(run.session.first_unacknowledged - 1)
    @pace.reset()
  }
}

fn Consumer.handle_exit(edit self, status: exec.ExitStatus, edit backlog: Backlog) {
  claim backlog.acknowledged == old backlog.acknowledged

  // Each process counts once, for what it was seen to do.
  claim Evidence.add.calls.size == if old @is_finishing { 0 } else { 1 }
  claim before Evidence.add(_, finding) { old @state is :running(run) and finding == run.finding() }

  :running(run) = replace(edit @state, :resting(Clock.monotonic())) else panic("a child exits once")

  // The consumer has just shown that it works, so there's no call to go slowly.
  if run.finding() is :failed_after_controls(_) { @pace.reset() }
  if not @is_finishing and run.comparison is some(probes) { @advance_search(probes, edit backlog) }

  pause = @pace.next_pause()
  if not run.is_ending {
    Log.line(
      "the consumer {describe(status)}, and will resume at {run.session.first_unacknowledged} in {pause}"
    )
  }

  @state = :resting(Clock.monotonic() + pause)
  if not @is_finishing { @weigh(run, edit backlog) }
}

fn Consumer.advance_search(edit self, probes: Comparison, edit backlog: Backlog) {
  @search.note_exit(probes)

  // The consumer works and the witness was bad, so the next is tried promptly.
  if probes.bad_witness() is not none and @search.can_sweep(@recent, edit backlog) {
    @pace.hurry(restarts_per_witness)
  }
}

fn Consumer.weigh(edit self, run: Run, edit backlog: Backlog) {
  if @evidence.add(run.finding()) is not none {
    comparison = run.comparison else panic("only a comparison singles a record out")
    backlog.set_aside(comparison.suspect)
    if backlog.has_set_aside(comparison.suspect.first) { @pace.hurry(restarts_per_suspect) }
  }
}

fn describe(status: exec.ExitStatus) -> LogLine {
  match status {
    :exited(code) => "exited with {code}"
    :killed(signal) => "was killed by signal {signal}"
    :not_runnable => "isn't a program"
    :failed(reason) => "couldn't be started ({reason})"
    :needs_terminal => "needed the terminal"
    :timed_out | :too_large | :canceled => "was stopped"
  }
}

fn Consumer.stop_if_hung(edit self) {
  :running(run) = edit @state else return
  if run.is_ending or not run.is_waiting() { return }
  if run.stopwatch.elapsed < @options.timeout { return }

  Log.line("the consumer has acknowledged nothing for {@options.timeout}, so it will be restarted")
  run.is_ending = true
  @process.stop(key)
}

fn Consumer.send_entries(edit self, edit backlog: Backlog) {
  proved require backlog.has_reserved(backlog.next_number() - 1)
    or backlog.health.is_progress_failing
  claim before Session.send(_, entry, _) {
    (old backlog).has_reserved(entry.last) or old backlog.health.is_progress_failing
  }

  :running(run) = edit @state else return
  if run.is_ending { return }

  was_idle = not run.is_waiting()
  var out = List<u8>()
  if run.is_probing() and edit run.comparison is some(probes) { probes.send(edit out) }
  while not run.is_probing() and run.session.can_send() {
    next = backlog.entry_at(run.session.next_number) catch e {
      if not @is_backlog_unreadable {
        Log.line("waiting until this can be read or is removed: {e}")
      }

      @is_backlog_unreadable = true
      break
    }

    @is_backlog_unreadable = false
    entry = next else break
    run.session.send(entry, edit out)
  }

  if was_idle { run.stopwatch = Stopwatch.start() }

  // If its input is closed, it will soon be found dead or hung.
  if not out.is_empty() { _ = @process.send(key, out) }
}
