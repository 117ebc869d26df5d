// Runs the relay and a consumer as processes of a simulated machine, for the tests that import
// this. They put lines straight into the inbox, since it has no named pipes. The scripts in test/
// use real ones.
import cli
import io
import tasks
import server/scenarios { HostProcess, becomes_true, start_command, wait }
import ./backlog { Backlog }
import ./consumer
import ./echo
import ./entries { Entry }
import ./inbox { Arrivals }
import ./relay
import ./spool { Spool }

// What the consumer does with a line, besides dying on "poison" and hanging on "tar".
pub type Mood =
  | works
  | slow(Duration)
  | dies
  | hangs
  | dies_after_each
  | cannot_keep
  | broken  // it dies on every record and probe but "hb" and blank ones

// What the consumer has kept, over all of its runs.
pub shared type Plot { mood: Mood = :works, kept: List<Entry> = [], starts: Int = 0 }

pub shared port Plotter = Plot { mood, set_mood, keep, kept, note_start, starts }

pub fn Plot.new() -> Plot { Plot {} }
fn Plot.mood(self) -> Mood { @mood }
fn Plot.set_mood(edit self, mood: Mood) { @mood = mood }
fn Plot.keep(edit self, entry: Entry) { @kept.push(entry) }
fn Plot.kept(self) -> List<Entry> { @kept }
fn Plot.note_start(edit self) { @starts += 1 }
fn Plot.starts(self) -> Int { @starts }

const blanks = ascii_set(" \t\r")

fn plot() -> u8 {
  Plotter.note_start()
  var input = io.stdin()
  while (input.read_until('\n') catch _ { return 2 }) is some(line) {
    probe = line.strip_prefix("probe ")
    entry = entries.parse(if probe is some(rest) { concat(["record ", rest]) } else { line })
      else panic("the relay sent a broken line")
    mood = Plotter.mood()
    if mood is :dies or line.ends_with("poison") { return 1 }
    if mood is :broken and entry.content is :record(text) {
      if text != "hb".bytes and not text.trim_chars(blanks).is_empty() { return 1 }
    }

    if mood is :hangs or line.ends_with("tar") { _ = tasks.sleep(forever) }
    if mood is :slow(time) { _ = tasks.sleep(time) }
    if probe is none {
      if mood is :cannot_keep { return 1 }
      Plotter.keep(entry)
    }

    io.write_stdout("plotting\nack {entry.first}\n") catch _ { return 2 }
    if mood is :dies_after_each { return 1 }
  }

  0
}

// By default, the memory has room for three short records.
data Flags { memory: Size = 220, timeout: Duration = 10s, save_within: Duration = 2s, echo: Bool }

Flags is cli.Cli

fn relay_main() -> u8 {
  flags = cli.read<Flags>("relay") catch e { return cli.report(e) }
  var backlog = (Backlog.open(Spool.open("spool"), flags.memory)) catch e {
    return io.report(1, "{e}")
  }

  options = consumer.Options { program: "plot", arguments: [], timeout: flags.timeout }
  is_saved = echo.during(
    flags.echo,
    backlog.next_number(),
    () => relay.run(edit backlog, options, flags.save_within),
  )
  if is_saved { 0 } else { 1 }
}

pub fn with_machine(scene: fn()) {
  scenarios.run(relay_main, autostart: false, other_programs: _ => plot(), scene)
}

pub fn start_with_room(flags: Str) -> HostProcess { start_command("--memory 4194304 {flags}") }

pub fn altitudes(last: Int) -> Text { List.filled_by(last, at => "alt={at + 1}").join(" ") }

pub fn send_line(text: Str) { inbox.send(Arrivals { lines: [:whole(copy text.bytes)] }) }

pub fn transmit(texts: Str) { transmit_lines(texts.words().list()) }

pub fn transmit_lines(texts: [Str]) {
  inbox.send(Arrivals { lines: texts.map(text => :whole(copy text.bytes)) })
  wait(100ms)
}

pub fn stop(process: HostProcess) -> Int? {
  inbox.send(Arrivals { is_last: true })
  process.wait_for_exit(5s)
}

// Returns what the consumer has kept, in brief, as in "1=a 2-3:torn".
pub fn plotted() -> Text { entries.in_brief(Plotter.kept()) }

pub fn expect_plotted(expected: Str) {
  _ = becomes_true(3m, () => plotted() == expected)
  wait(10s)
  expect plotted() == expected
}

// Checks what the consumer kept against the lines that were sent, which are all different. Lines
// may be repeated after a crash, or lost in a gap, but not skipped, reordered or renumbered.
pub fn expect_accounted_for(sent: [Str]) {
  var texts = Map<Int, List<u8>>(), highest = 0, next_line = 0, has_gap = false
  for entry in Plotter.kept() {
    expect entry.first <= highest + 1
    match entry.content {
      :gap(reason) => {
        expect reason is :crash | :disk_full
        if entry.last > highest { has_gap = true }
      }
      :record(text) => if entry.first <= highest {
        expect texts.get(entry.first) == text
      } else {
        position = sent.find_where(line => line.bytes == text) else panic("it was never sent")
        expect position == next_line or (has_gap and position > next_line)
        texts[entry.first] = text
        (next_line, has_gap) = (position + 1, false)
      }
    }

    highest = max(highest, entry.last)
  }

  expect next_line == sent.size
}
