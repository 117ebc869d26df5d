# Balloon telemetry relay
Sits between a named pipe that can't be paused and a command that keeps crashing. It drains the
pipe, numbers each line, and feeds the records to the command in order. What the command hasn't
acknowledged waits in memory, and then on disk. It runs on Linux.

## Running it
`stet build` writes the program to tmp/main. This runs it with examples/logger.sh as the consumer:

    tmp/main --feed telemetry --spool spool examples/logger.sh flight.log &
    sleep 1
    printf 'alt=120\ngarbled\nalt=135\n' > telemetry
    sleep 3
    kill $!
    cat flight.log spool/set-aside

The logger crashes on the garbled line, so that's set aside:

    1 alt=120
    lost 2 2 set-aside
    3 alt=135
    record 2 garbled

| Option | Meaning |
|-|-|
| `--feed PIPE` | The named pipe, which is made if it's missing. Writers may come and go |
| `--spool FOLDER` | Where the backlog is kept. One relay uses it at a time |
| `--memory SIZE` | How much backlog to hold before it spills to disk (4M). A crash of the relay can lose that much. It's also the longest line |
| `--timeout DURATION` | How long the consumer may owe an acknowledgment before it's restarted (10s) |

SIGTERM, SIGINT or SIGHUP saves what's waiting, and the next run delivers it. The relay exits with
0 if everything was saved, 1 if it wasn't or the relay couldn't start, and 2 for a wrong option.

## Writing a consumer
The consumer reads lines from its standard input. When it has dealt with one, it prints `ack N` on
its standard output and flushes that, where N is the line's second word. Every line needs its own
acknowledgment, in order. Other output is ignored, so print messages on standard error.

| Line | What to do |
|-|-|
| `record N TEXT` | Keep it. TEXT is the feed's line, byte for byte |
| `gap N LAST REASON` | Note that the numbers from N to LAST won't be coming as records |
| `probe N TEXT` | Handle it as a record, failing if that would, but don't keep it or remember its number |

After either side restarts, a line whose acknowledgment didn't arrive or wasn't yet recorded is sent
again, or is covered by a gap if the relay lost it. To keep each record once, skip the numbers that
you already have.

| REASON | What happened |
|-|-|
| `crash` | The relay was killed or lost power. The range is generous, and isn't a count of lost lines |
| `disk-full` | Memory was full or the relay was stopping, and the disk was full or failing |
| `set-aside` | The record makes the consumer fail. It's kept in the spool's file `set-aside` |
| `torn` | The line's start or end may be missing, and the log shows what arrived. Or a stop cut off a busy writer, whose last lines may be missing |
| `too-long` | The line was longer than `--memory` |
| `damaged` | A segment file was corrupted or removed |

**Probes** tell a bad record from a broken consumer. Once two new processes have failed on the same
record, the next is probed with a later record five times, and then with the suspect. If it passes
the five and fails on the suspect, three times over with a failed real try between, the suspect is
set aside. Any other result starts the count again. So a consumer that dies on everything loses
nothing, and one that acknowledges probes without trying them stays stuck on a bad record.

## How sure it is
Proved:
- A record is set aside only after four failures alone, and three that each followed five passed
  probes. A failed probe of the other record, or a pass of this one, starts the count again. Telling
  the counters what a process did is only tested.
- An acknowledgment counts only if it names the oldest line that's awaited, and covers just that line.
- The entries in memory account for each number once and in order, and releasing the acknowledged
  ones there or among the segment files never removes a later one.
- The gap that's worked out after a crash is never empty, and covers every number that the progress
  file has reserved. Reserving numbers before they're sent is only tested.

Checked as it runs: each delivered line starts at the number after the one before it, and what's
read from the disk matches its checksum.

Only tested: everything else, including that the feed isn't blocked, that lines are whole, that a
stop saves everything and that every loss is reported. src/relay.tests kills the relay, cuts the
power and fails the disk on a simulated machine. test/relay.py uses real pipes, processes and
signals, and a backlog of a million lines.
