# Balloon telemetry relay
A balloon keeps transmitting whether or not anyone on the ground is ready. This relay goes between
the named pipe that carries its telemetry and a plotting or logging command that tends to crash,
which is called the *consumer*. It runs on Linux.

The relay reads the pipe all the time, numbers each line, and feeds the lines to the consumer in order,
as *records*. If the consumer dies or hangs, the relay restarts it and catches it up. Records wait in
memory until the consumer acknowledges them, and within two seconds they're also on the disk, in a
folder called the *spool*. If any are lost, the consumer is sent a *gap* that says which, and why.

A launch crew needs [Running it](#running-it), [During a flight](#during-a-flight) and a look through
the [Limits](#limits). The rest is on [writing a consumer](#writing-a-consumer),
[what's proved and what's tested](#whats-proved-and-whats-tested), and [the code](#the-code).

## Running it
Run this from the top of the project. It builds the relay, starts it with examples/logger.sh as the
consumer, sends it three lines, and stops it.

    stet build
    tmp/main --feed tmp/telemetry --spool tmp/spool examples/logger.sh tmp/flight.log &
    sleep 1
    printf 'alt=120\ngarbled\nalt=135\n' > tmp/telemetry
    sleep 3
    kill $!
    wait $!
    cat tmp/flight.log tmp/spool/set-aside

The logger crashes on the garbled line, so the relay sets that line aside and goes on to the next.
After the relay's own log, you'll see this. If you run it again, the numbers go on from 4.

    1 alt=120
    lost 2 2 set-aside
    3 alt=135
    record 2 garbled

For a flight, send the radio's output to the pipe, and put your own consumer and its arguments after
the options. The relay logs to standard error.

| Option | Meaning |
|-|-|
| `--feed PIPE` | This is the named pipe. It's made if it's missing, or is removed later. Writers may come and go. |
| `--spool FOLDER` | The backlog is kept here. One relay uses it at a time. |
| `--memory SIZE` | This much backlog is held before it spills to the disk, and no line may be longer. The default is 4M. |
| `--save-within DURATION` | A line may wait this long unacknowledged before it's on the disk. The default is 2s. No record is written while the consumer acknowledges every line within half of that, and memory has room. |
| `--timeout DURATION` | The consumer is restarted once it has owed an acknowledgment for this long. The default is 10s. |
| `--echo` | Each line is printed on standard output as it arrives. Without this, nothing is printed there. |

## During a flight
### Watching the feed
With `--echo`, the relay prints each line within a second of reading its end, however far behind the
consumer is. It prints the number that the consumer gets for the line, a space and the text, as in
`17 alt=120`. That's for a glance at where the balloon is. The consumer's records remain the account
of the flight.

- One carriage return at the end is left off, and each other byte outside printable ASCII is shown as
  `?`. If more than 200 bytes remain, the first 200 are shown, followed by `...`.
- A blank line is shown, and so is one that's later set aside or that there's no room to keep.
- A line that's torn or too long isn't shown, so its number is skipped. Nor are gaps, probes, repeated
  deliveries or an earlier run's backlog.
- The relay never waits for the echo's reader. If standard output is paused, slow, full or closed,
  delivery goes on and the exit code is the same. Once it's a second behind, all but the newest 64K of
  the echo is left out, so numbers are skipped. A stop gives it up to a second to catch up.

### Stopping
SIGTERM, SIGINT (Ctrl-C) or SIGHUP saves what's waiting, and the next run on that spool delivers it.
The relay exits with 0 if everything was saved, with 1 if it may not have been or the relay couldn't
start, and with 2 for a wrong option.

A busy writer that keeps the pipe open, writes whole lines and leaves at its first broken pipe loses no
line that the pipe accepted, whatever the pipe's size. But **stopping the relay under a writer costs
the next line,** so stop the writer first if you can. See [Limits of a stop](#limits-of-a-stop).

### After a crash
If the relay is killed or loses power, start it again on the same spool. It has lost the
unacknowledged lines that it read in the last `--save-within`, plus the time that the disk takes, and
whatever was still in the pipe. It logs the first and last waiting numbers that it recovered, delivers
them, and then sends a `crash` gap for the rest.

### If the disk fails or the spool goes
If a save fails, the relay warns once, goes on delivering from memory, tries again at least once a
second, and logs when saving works again.

If the spool or its file `progress` is removed or renamed, the relay makes it again within two seconds,
or at a stop if that's sooner, and logs that. Saved records that went with it are a `damaged` gap. If
the spool can't be made, or another relay has taken it, the relay leaves what's there alone, warns, and
goes on as for a failing disk.

### In a radio fade
Garbled lines that crash the consumer are set aside, in the spool's file `set-aside`. A good record
that isn't blank is delivered within 20 seconds of arriving, plus one for each bad line that's waiting,
before or after it. A consumer that fails on everything, or on all that's waiting, slows to one restart
in five seconds, though each new line is tried promptly if it still passes its recent records.

### What a gap means
| Reason | What happened |
|-|-|
| `crash` | The relay was killed or lost power. The range is generous, and isn't a count of lost lines. |
| `disk-full` | Memory was full or the relay was stopping, and the disk was full or failing. |
| `set-aside` | The record makes the consumer fail. It's kept in the spool's file `set-aside`. |
| `torn` | The line's start or end may be missing, and the log shows what arrived. That goes for the first line after a crash, if a writer was already at the pipe, and after a stop that broke a writer's pipe. Or a stop cut off a busy writer, whose last lines may be missing. |
| `too-long` | The line was longer than `--memory`. |
| `damaged` | One of the spool's files of records, called *segments*, was corrupted or removed, alone or with its folder or the spool. |

## Limits
### Limits of the pipe
- Nothing else may read the pipe, not even a relay with another spool. Each reader gets only some of the
  bytes, so lines go missing or are spliced, with no gap.
- If a writer leaves a line unfinished, and another already has the pipe open or opens it at once,
  their text is joined into one record, with no gap.
- A writer that starts in mid-line can't be noticed, and the line's end becomes a record. The exception
  is the first line after a crash or a stop that found a writer at the pipe.
- What's written to the feed's path while that isn't a pipe is not relayed. If `echo > feed` comes
  before a removed pipe is made again, it makes a plain file, which the log warns of and which you have
  to remove.

### Limits of a stop
- A stop breaks the pipe of a writer that has it open, unless something else has it open for reading.
  That writer may lose the start of a line and send the rest later. So the next line that's read on that
  spool is logged and is a `torn` gap, whoever sends it, and even if it's whole.
- Where a stop can't be sure that it has every line, the records end with a `torn` gap, and it exits
  with 1. That happens with a writer that keeps retrying, or one that gets in just as the stop empties
  the pipe.
- A writer that has been quiet can get a line into the pipe in the few microseconds between the relay's
  last read and its close. That line is lost with no gap, and the exit code is 0.
- A writer that opens the pipe in the microseconds in which a stop closes it isn't noticed, so the end
  of its line can become a record. A stop also relies on the pipe's modification time to see that a
  writer which it turned away has come back.
- If another relay has taken the spool, a stop loses what's waiting. It logs that and exits with 1, but
  no later run reports a gap.
- A stop can take about eight seconds if standard error is full and unread.

### Limits of the disk
- `--save-within` can't be kept while the disk is full, failing or stalled, or slower than the feed, or
  while the relay itself is suspended or starved of the processor. A crash then can lose up to
  `--memory`, and up to 8M more while the disk is behind.
- A stalled disk may hold up the feed. During a sync the feed is read until 8 MB has arrived, but
  during a write, a rename or a removal it has only the pipe's 64 KB.
- A limit on file size below `--memory` can cost the backlog. That's a `disk-full` gap, and the stop
  exits with 1.
- A link that leads out of the spool is refused. If `segments` is one, the relay won't start, and if
  `set-aside` is one, a bad record holds up delivery.
- Each save merges the small files before it, so it writes a few kilobytes on average, besides its own
  lines. At the default `--memory`, the spool has at most ten files, plus one for each 100K. It can have
  more if the disk has no room for a merge, or after runs with a tiny `--memory`.
- A second relay can take a spool that's removed or renamed, in the two seconds before it's made again.
  A save that's under way when the spool is renamed may end up in whatever takes its place at once.

### Limits of numbers and gaps
A consumer that skips the numbers it already has will drop new records if their numbers are reused.
- Numbers can be reused, with no warning, if the progress file or the spool goes while no relay runs,
  or in the two seconds before a crash. A slow or stalled disk can make that time longer.
- Delivery goes on, with a warning, while the progress file can't be written. A crash in that time may
  reuse numbers. So may the run after a stop that exits with 1 because the spool was lost.
- A segment that's removed just before a crash, or between that and the next run, can be a `crash` gap
  instead of `damaged`.
- A `crash` gap that a stop couldn't save comes back as `disk-full`.

### Limits of the consumer and of bad records
- examples/logger.sh doesn't skip repeated records, so it can log one twice.
- A consumer that has passed only heartbeats in this run of the relay, or as its last five records,
  can still have good records set aside if it fails on everything else.
- A fade can take longer than is said above, even many minutes, in these cases:
  - The consumer hasn't yet acknowledged a record that isn't blank in this run of the relay. Nothing then
    shows that it works, so the search for a good record goes at the slow pace.
  - The consumer is slow to start, answer or fail. Each bad line takes up to eleven processes, and one
    that hangs takes all of `--timeout`.
  - The consumer also fails on good records now and then.
  - The disk is slow, or the file `set-aside` is locked or not writable.

### Limits of the echo and the log
- A number is only shown once it has been reserved on the disk, so that a crash can't give it to
  another line. Numbers are reserved 1,000 at a time, so on a slow disk the line after those can be
  late. So can a burst of more than 1,000 lines that has to spill many times.
- The echo can end in the middle of a row, if the relay exits while a terminal or a socket is stalled
  or the disk is full. A file that it's sent to can hold up the feed if its disk stalls, and on the
  spool's disk it takes room from the backlog.
- If standard output is another user's terminal, and isn't the relay's controlling terminal, the relay
  can't write to it without waiting. A stall there can hold up the feed, or make a stop exit with 101.
- The relay's own log can still wait for a stalled terminal. The log or the echo can suspend a relay
  that's in the background under `stty tostop`.
- A file that standard error is sent to can hold up the feed if its disk stalls.

## Writing a consumer
The consumer reads lines from its standard input. When it has dealt with one, it prints `ack N` on
its standard output and flushes that, where N is the line's second word. Every line needs its own
acknowledgment, in order. Other output is ignored, so print messages on standard error. That's a pipe
to the relay, which passes them to its own standard error in order, or drops them if that has no room.
Printing there never hangs or stops the consumer.

If the input ends without a newline, don't keep that last part: the relay was killed while it was
writing a long line.

| Line | What to do |
|-|-|
| `record N TEXT` | Keep it. TEXT is the feed's line, byte for byte. |
| `gap N LAST REASON` | Note that the numbers from N to LAST won't be coming as records. [What a gap means](#what-a-gap-means) lists the reasons. |
| `probe N TEXT` | Handle it as a record, failing if that would, but don't keep it or remember its number. N may be an old number that you already have, and the probe must still be tried. |

After either side restarts, a line whose acknowledgment didn't arrive or wasn't yet recorded is sent
again, or is covered by a gap if the relay lost it. To keep each record once, skip the records whose
numbers you already have, but never a probe.

**Probes** tell a bad record from a broken consumer. Once two new processes have failed on the same
record, the next is probed with the last five records that were acknowledged in this run of the
relay, or as many as there are, then five times with a later record, and then with the suspect. If it
passes the others and fails on the suspect, three times over with a failed real try between, the
suspect is set aside. Any other result starts the count again. A blank line, which has nothing but
spaces, tabs and carriage returns, is never one of those others. So a consumer that dies on
everything, or on what it has just been handling, loses nothing. One that acknowledges probes without
trying them stays stuck on a bad record. There's no limit on how many records are set aside.

## What's proved and what's tested
### Proved
Each rule below is proved, up to the part that it says is only tested. The proofs cover each stage, and
not the whole journey. So it's only tested that every line reaches the backlog, and comes out to the
consumer with the same text.

- **Lines are cut only at newlines.** Each newline gives one line, with exactly the bytes since the
  last, or a report that it's torn or too long. Only a whole line becomes a record, and it always does
  unless the latest save failed. The function that cuts a pipe's lines reports the first as torn if
  it's been given a reason to doubt that line's start. Reading the pipe, and noticing that a writer has
  gone or that there is such a reason, are only tested.
- **A relay that can't start takes no lines.** It opens the pipe for reading only once the spool is
  open, and doesn't refuse to start after that. The exception is a pipe that's replaced just as it's
  being opened.
- **The backlog lets go of no number early.** While the relay runs, each number stays in memory or in
  a file that was synced to the disk, until it's acknowledged. That looking it up gives the saved
  record and not a gap, and that the next run finds the file, are only tested.
- **A merge removes nothing early.** A save removes an earlier file only once a new one that spans its
  numbers has been synced, and a save that fails gives up no number. That the new file has the earlier
  one's lines, and that they outlast a power cut, are only tested.
- **A line's save is scheduled in time.** It's set for between half of `--save-within` and all of it
  after the line was read, and later lines don't put it off. If the relay gets to the line too late
  for that, the save is set for at most an eighth of `--save-within` later. That each line is given the
  right time, that the relay wakes up to save it, and the retries are only tested.
- **Delivery resumes in the right place.** A new consumer starts at the first unacknowledged number.
  An acknowledgment counts only if it names the oldest line that's awaited, and it covers just that
  line. Reading the replies, and carrying the place over to the relay's next run, are only tested.
- **Numbers are reserved before they're used.** No record or gap is sent until its numbers have been
  synced to the progress file, unless writing that file is failing. After a crash, the next run starts
  above every number that the file shows as reserved, and its gap covers no saved number. Reading the
  file back, making it again if it's removed, and the numbers in probes are only tested.
- **A spool that's lost gets no new data.** While its path was last found to lead to something that
  the relay doesn't hold, the relay starts no save of records, progress or a record that's set aside.
  Noticing that, making the spool again, and reading and removing nothing there are only tested.
- **A record is set aside only on evidence.** That takes four processes that failed on it alone, and
  three that passed the other probes described above and then failed on its probe. A process that
  fails another probe, or passes this record, starts the count again. Each process counts once, and
  one that a stop ends doesn't count. The record is given up only once a copy has been written, or the
  disk is full or failing, or the spool is lost. The proof can't tell why a consumer failed, so the
  record may still be a good one (see the limits above). That the probes use the latest records, that
  a consumer has its full time before it's called hung, what the copy holds, and that a bad record is
  set aside in the end, and how soon, are only tested.
- **A stop saves first.** It tries to save before it waits for the consumer. It counts as a success
  only if every unacknowledged number in the backlog is on the disk, and no writer was seen to be cut
  off. That the exit code follows from this, that a stop succeeds on a working disk, and emptying the
  pipe and noticing a cut-off writer are only tested.
- **The echo's rows hold no radio noise.** Each row is printable ASCII and one newline, and the function
  that cuts and masks a line's text does so as described above. That the row is the number, a space
  and that text is only tested.
- **The echo makes one row for each whole line, in order,** and none for any other line. That its
  numbers are the consumer's, that rows are printed whole, once, in order and in time, and that the
  echo changes nothing for the consumer are only tested.
- **The echo is only told to show numbers that are reserved,** unless writing the progress file is
  failing. That it then holds the later ones back is only tested.

The compiler checks that the step which feeds the consumer makes no blocking write to it, and doesn't
wait for its output or its exit. That the feed is never blocked, and that the consumer's messages
appear and cost nothing, are only tested.

As it runs, the relay checks that each delivered line starts at the number after the one before it, and
that what's read from the disk matches its checksum.

### Only tested
Everything else is only tested, including that each loss is reported with the right reason.
- The tests that import src/machine.tests run the relay on a simulated machine, where they kill it, cut
  the power, and slow or fail the disk.
- src/backlog.tests compares the backlog with a plain list, over many saves, stops and crashes.
- src/segments.tests cuts merges short at each step, and counts the files and bytes of a long outage.
- src/feed_stop.tests stops the feed, and src/feed.tests replaces its pipe, at exact moments while a
  writer is writing.
- test/spool.py removes, renames and replaces the spool, and lets another relay take it.
- test/echo.py and test/messages.py print to files, and to pipes, terminals and sockets that are unread
  or closed.
- The scripts in test/ use real pipes, processes and signals, and a backlog of a million lines. A disk
  that's really full is only simulated.

## The code
`stet prove` proves the claims, and `stet test --scripts` runs the tests. NOTES.md has the rules that
a change has to keep. One task reads the feed into the inbox, and another runs the loop in
src/relay.stet, which stores the lines and delivers them.

| Job | Where to start | What that uses |
|-|-|-|
| Reading the feed | src/feed.stet, and src/feed_stop.stet for a stop | pipes, lines, tearing, writer, inbox |
| Keeping the backlog | src/backlog.stet | memory, store, spool, segments, progress, health |
| Running the consumer | src/consumer.stet | session, evidence, search, pace, stopwatch, messages |
| Printing the echo | src/echo.stet | rows, unprinted, screen, outlet |
