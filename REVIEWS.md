# Reviews

## 2027-01-06, of 6153ed0
I ran the built relay with real pipes, terminals, sockets and signals, and found one bug.

### Bug: `--echo` can get a good record set aside
**Input.** This consumer, c.sh, handles every record, and prints a message for some:

    while read -r kind n text; do
      case $text in warn*) echo "low battery: $text" >&2;; esac
      [ $kind = probe ] || echo "$kind $n $text" >> out
      echo "ack $n"
    done

Run `tmp/main --feed feed --spool spool --echo --timeout 1s sh c.sh`, with standard output and error
on one pipe that isn't being read, as with `2>&1 | less`. Send `alt=1` to `alt=10000`, and a second
later `warn 1` and `alt=1`.

**The right answer** is `record 10001 warn 1`, which the same run delivers at once without `--echo`.
The ticket and rule 11 of NOTES.md say that `--echo` changes nothing in the records and gaps.

**What it did.** After 9 s the consumer got `gap 10001 10001 set-aside`. The record is in the file
`set-aside`, and is never delivered. It's the same on an unread terminal, after 81 s at the default
`--timeout`. README.md warned that such a consumer hangs, but not that this costs it records.

### For the owner to decide
README.md or NOTES.md names these gaps, except where it says otherwise. I saw each one. Worst first:
1. **Two writers' lines can be joined into a false record.** In a shell,
   `printf 'alt=1' > feed; printf 'alt=6\n' > feed` gave the record `alt=1alt=6` in 20 of 20 tries,
   with no gap or warning. A pause between them doesn't help if another writer keeps the pipe open.
2. **A second relay on the same feed takes half of it, silently** (not named before). With a spool
   each, both start. Of 100 slow lines, one got 48 and the other 52, with no gap, and both exited
   with 0. Of 300,000 fast lines, 33 records were spliced, such as `alt=3702,l1.5` where
   `alt=3702,lat=51.5` was sent. A crew that wants both a plot and a log might try this.
3. **Numbers are used again if the progress file goes while the relay runs.** I sent two lines,
   removed spool/progress, sent two more, and killed the relay 3 s later. The next run began at record
   1, with no `crash` gap, and neither run warned. A stop does warn, and exits with 1. But after
   `mv spool old` under a backlog, a stop exited with 0, and the next run reported `crash` gaps. And
   after `rm -r spool`, a second relay starts beside the first.
4. **A consumer that passes only heartbeats has its good records set aside.** With `hb`, `alt=1`, `hb`,
   `alt=2` and `hb`, one that dies on every `alt` lost both.
5. **A whole line is lost after a crash** if its writer kept the pipe open. It's a `torn` gap.
6. **Lines go to a plain file** if `echo a > feed` comes just after the pipe is removed. There's one
   warning, no gap, and the exit code is 0.
7. **With a tiny `--memory`, a burst makes the echo late.** The last of 100,000 lines took 9.5 s at 1K,
   and 0.06 s at the default.
8. **A link that leads out of the spool is refused** (not named before). If `segments` is a link to
   another disk, the relay won't start. If `set-aside` is one, a bad record holds up delivery. The log
   says so, but its advice is to edit package.stet.

Harmless: an unread log can make a stop take 8 s, a stalled terminal's last row can be cut short, and
a `crash` gap comes back as `disk-full` after a stop that couldn't save it (`ulimit -n 12`).

### What held
- 70 runs on one spool, with random kills and stops, four kinds of consumer and 51,000 lines. No number
  was skipped or reused, no line that was due to be safe was lost, and the echo agreed with the records.
- The echo to outputs that were closed, full, read-only, paused by Ctrl-S, shared with the log, or given
  a new reader, and into the feed itself.
- Consumers that flood their output, close it, stop themselves or leave daemons, and 20 bad records in
  a row, which took 26 s.
- Segments that were cut short, changed, swapped or removed. A feed and a spool reached through links.
- Lines that look like the protocol, repeated lines, three million blank ones, lines of exactly
  `--memory` and one byte more (4M and 300M), and extreme values of each option.
- 60 lines aimed at the moment that a stop closes the pipe. None was lost, though README.md allows it.

Not tried: a power cut, a disk that's really full or stalled, and another user's terminal.

## 2027-01-06, of 100f15e
A second review of the same code, which looked where the first didn't. It found four bugs. The last
two need an unusual setting.

### Bug 1: half a line is delivered as a record after a clean stop
**Input.** A raw terminal stands in for the radio's serial port, and sends a byte each millisecond. The
writer is `cat > feed`, reading from that, and a shell loop starts it again when it dies. The consumer
acknowledges everything. Send `31440,51.5,-0.12`, and half a second later SIGTERM. Send
`31450,51.5,-0.12` while the relay is down. Start it again, and send `31460,51.5,-0.12`.

**The right answer** for number 2 is a `torn` gap, since its first byte went to a broken pipe. SPEC.md
says that records arrive whole, and README.md's "Not guaranteed" has no such exception. NOTES.md lets a
line that's sent while no relay runs be lost, but doesn't say that its tail may become a record.

**What it did.** In 10 of 10 tries the consumer got `record 2 1450,51.5,-0.12`, a false altitude, with
no gap or warning. Both runs exited with 0. It's the same with a writer that stays and ignores the
broken pipe: `alt=31` while the relay is down, and then `450`, gives `record 2 450`. With SIGKILL in
place of SIGTERM, either kind of writer gets the `torn` gap, so here a stop is less safe than a crash.

### Bug 2: a radio fade holds up good records for ten minutes or more
**Input.** Run `tmp/main --feed feed --spool spool examples/logger.sh out`. Send `alt=1`, 20 lines of
`garbled`, and `alt=0`, and then nothing, as when a balloon fades and sends one last position.

**The right answer** is `22 alt=0` within seconds. The consumer works, and fails at once on a bad line.
Once the relay had set the first of the 20 aside, the rest took 14 s in every run.

**What it did.** In five runs, `alt=0` arrived after 91, 571, 586, 586 and 586 s. The slowest spent
nearly all of that in 113 pauses of 5 s. With 60 garbled lines, two runs took 44 and 390 s, and three
had delivered nothing after `alt=1` when I stopped them at 20 minutes. With a line each second, and good
ones going on after the 60, the first good one waited 71 to 191 s. Nothing is lost, and SPEC.md leaves
the pacing to the builder, but this is the position that the crew needs most. The time varies at random,
so try it several times. The first review saw 26 s.

### Bug 3: under `stty tostop`, a good record is set aside
**Input.** Run the relay in the foreground of a terminal that has `tostop` set and has room for output,
with the first review's c.sh, which prints a message on standard error for `warn`. Send `alt=1`, `warn`
and `alt=2`. There's no `--echo`.

**The right answer** is `record 2 warn`, as it is without `tostop`. The consumer handles every record,
and prints its messages where README.md tells it to.

**What it did.** It logged "the consumer needed the terminal", and within a second the consumer got
`gap 2 2 set-aside`.

### Bug 4: a stop loses accepted lines if the writer has enlarged the pipe
**Input.** The consumer is `false`. A writer sets the pipe's size to 1M with `F_SETPIPE_SZ`, sends 100
whole lines of 19 bytes in each write, flat out, and leaves at its first broken pipe. Send SIGTERM
after half a second.

**The right answer** is every accepted line saved, and exit code 0, which README.md promises for such a
writer. With the usual 64K pipe, that's what happened in 7 of 7 tries.

**What it did.** In 7 of 7 tries it lost over 37,000 accepted lines. It isn't silent: the records end
with a `torn` gap, and the exit code is 1.

### For the owner to decide
1. **A limit on file size can cost the whole backlog** (not named before). Under
   `prlimit --fsize=100000`, with a dead consumer, none of 10,000 short lines sent at once was saved.
   The stop exited with 1, and they became a `disk-full` gap. With `--memory 64K`, it exited with 0.
2. **A whole line is lost after a stop in the middle of a line,** even if that writer has gone and the
   pipe has been removed and made anew. It's a `torn` gap, as NOTES.md allows.
3. **A segment that's removed between a crash and the next run is a `crash` gap,** where README.md says
   `damaged` (not named before). With 16 to 30 removed, the log still said that 1 to 60 were recovered.
4. **examples/logger.sh logs a record twice** if its acknowledgment is lost at a stop. README.md says
   how to avoid that, but the sample that a crew would copy doesn't do it.

### What held
- The consumer's arguments (`--echo`, `--help`, `--feed`, empty, not UTF-8), environment, signals and
  limits. Paths that are odd, nested, or not UTF-8, and a feed inside the spool.
- The feed's folder removed or renamed and made again, and a link to the feed changed or left dangling.
- Repeated stop signals, SIGTERM to the relay and all its children, a suspended relay, and a stop while
  a line of 1M was being sent to the consumer. A kill of the relay left none of the consumer's pipeline.
- All three standard streams closed, a log whose reader left, and escape codes in a logged line.
- Syncs delayed by 300 ms, and EIO or ENOSPC on syncs, writes, renames and removals, injected by strace.
  Every number arrived as its record or in a gap, and no stop that lost a line exited with 0.
- A bad record of 3M that isn't UTF-8, set aside into a file whose last line was cut short.
- 60,000 writers in turn, and 400 consumers that each take one record. No descriptors or memory leaked.

Still not tried: a power cut, a disk that's really full, and another user's terminal.
