# Reviews

## 2027-01-06, of 6153ed0
I ran the built relay with real pipes, terminals, sockets and signals, and found one bug.

### Bug: `--echo` can get a good record set aside
**Input.** This consumer, c.sh, handles every record, and prints a message for some:

    while read -r kind n text; do
      case $text in warn*) echo "low battery: $text" >&2;; esac
      [ $kind = probe ] || echo "$kind $n $text" >> out
      echo "ack $n"
    done

Run `tmp/main --feed feed --spool spool --echo --timeout 1s sh c.sh`, with standard output and error
on one pipe that isn't being read, as with `2>&1 | less`. Send `alt=1` to `alt=10000`, and a second
later `warn 1` and `alt=1`.

**The right answer** is `record 10001 warn 1`, which the same run delivers at once without `--echo`.
The ticket and rule 11 of NOTES.md say that `--echo` changes nothing in the records and gaps.

**What it did.** After 9 s the consumer got `gap 10001 10001 set-aside`. The record is in the file
`set-aside`, and is never delivered. It's the same on an unread terminal, after 81 s at the default
`--timeout`. README.md warned that such a consumer hangs, but not that this costs it records.

### For the owner to decide
README.md or NOTES.md names these gaps, except where it says otherwise. I saw each one. Worst first:
1. **Two writers' lines can be joined into a false record.** In a shell,
   `printf 'alt=1' > feed; printf 'alt=6\n' > feed` gave the record `alt=1alt=6` in 20 of 20 tries,
   with no gap or warning. A pause between them doesn't help if another writer keeps the pipe open.
2. **A second relay on the same feed takes half of it, silently** (not named before). With a spool
   each, both start. Of 100 slow lines, one got 48 and the other 52, with no gap, and both exited
   with 0. Of 300,000 fast lines, 33 records were spliced, such as `alt=3702,l1.5` where
   `alt=3702,lat=51.5` was sent. A crew that wants both a plot and a log might try this.
3. **Numbers are used again if the progress file goes while the relay runs.** I sent two lines,
   removed spool/progress, sent two more, and killed the relay 3 s later. The next run began at record
   1, with no `crash` gap, and neither run warned. A stop does warn, and exits with 1. But after
   `mv spool old` under a backlog, a stop exited with 0, and the next run reported `crash` gaps. And
   after `rm -r spool`, a second relay starts beside the first.
4. **A consumer that passes only heartbeats has its good records set aside.** With `hb`, `alt=1`, `hb`,
   `alt=2` and `hb`, one that dies on every `alt` lost both.
5. **A whole line is lost after a crash** if its writer kept the pipe open. It's a `torn` gap.
6. **Lines go to a plain file** if `echo a > feed` comes just after the pipe is removed. There's one
   warning, no gap, and the exit code is 0.
7. **With a tiny `--memory`, a burst makes the echo late.** The last of 100,000 lines took 9.5 s at 1K,
   and 0.06 s at the default.
8. **A link that leads out of the spool is refused** (not named before). If `segments` is a link to
   another disk, the relay won't start. If `set-aside` is one, a bad record holds up delivery. The log
   says so, but its advice is to edit package.stet.

Harmless: an unread log can make a stop take 8 s, a stalled terminal's last row can be cut short, and
a `crash` gap comes back as `disk-full` after a stop that couldn't save it (`ulimit -n 12`).

### What held
- 70 runs on one spool, with random kills and stops, four kinds of consumer and 51,000 lines. No number
  was skipped or reused, no line that was due to be safe was lost, and the echo agreed with the records.
- The echo to outputs that were closed, full, read-only, paused by Ctrl-S, shared with the log, or given
  a new reader, and into the feed itself.
- Consumers that flood their output, close it, stop themselves or leave daemons, and 20 bad records in
  a row, which took 26 s.
- Segments that were cut short, changed, swapped or removed. A feed and a spool reached through links.
- Lines that look like the protocol, repeated lines, three million blank ones, lines of exactly
  `--memory` and one byte more (4M and 300M), and extreme values of each option.
- 60 lines aimed at the moment that a stop closes the pipe. None was lost, though README.md allows it.

Not tried: a power cut, a disk that's really full or stalled, and another user's terminal.
