# Notes

## Open questions
- **Should restarts slow down while garbled lines keep coming?** Here they don't, if the consumer still
  passes its recent records. Any new line may be the good one, and only a new process can tell, so a
  good record's deadline wins, and each new line costs three restarts. They slow to one in five
  seconds once all that's waiting has been tried.
- **May a stop exit with 1, where it used to exit with 0, to keep half a line out?** Here it may. If a
  writer gets in just as a stop opens the pipe again to empty it, nothing shows where that writer
  began. Rule 7 wins, so what the pipe then holds is given up, with a `torn` gap.

## Rules that must always hold
1. The feed never has to wait for the consumer, whether that is slow, hung or dead.
2. The consumer gets whole records in order, and a new one starts at the first that wasn't
   acknowledged.
3. Nothing is lost silently. Every number reaches the consumer, as a record or in a gap.
4. A number never stands for two different records, even after a crash or a power cut.
5. A record is set aside only if the consumer fails on it again and again while it handles another.
   A consumer that dies on everything, or on what it has just been handling, costs no data.
6. A stop signal saves everything that's waiting, and the next run delivers it. A stop that can't be
   sure of that exits with 1.
7. Half a line is never delivered as a record after a crash, and a stop never makes one a record.
8. On a disk that works and keeps up, a crash loses no line that had waited longer than
   `--save-within`.
9. What has been saved stays safe until it's acknowledged, however a later save ends.
10. The echo shows only lines that came from the feed, under their own numbers, in order, and none
    twice.
11. `--echo` changes nothing in the records and gaps that the consumer gets. Standard output that's
    slow, unread, full or closed holds up neither the feed nor delivery, and changes no exit code.
12. What the consumer prints on standard error costs no record, and never holds up the feed.

## Other rules
- README.md's "Not guaranteed" gives the exceptions to rules 3 to 7, and 10 to 12.
- A line with no newline is a `torn` gap, since it may have been cut short.
- When the memory and the disk are both full, the newest records go.
- A timed save begins once an unacknowledged line has waited five to six eighths of `--save-within`,
  and takes all that's in memory. A line that waited for a busy disk still leaves the consumer up to
  an eighth of that time to acknowledge it.
- A timed save that fails is tried again after 500 ms, or sooner if `--save-within` is short, for as
  long as its lines are unacknowledged. It never makes a line a `disk-full` gap.
- On a nearly full disk, the deadline wins over the limit on files. If there's room for the new lines
  but not for merging them with earlier ones, they get a file of their own.
- The gap that a run starts with is saved like any other. So after a second crash, it counts among the
  numbers that were recovered, and a new `crash` gap follows it.
- The recent records that a consumer is probed with include repeats.
- A stop exits with 0 over a line that a silent writer has left unfinished. The line is a `torn` gap.
- Lines that are sent while no relay runs are the writer's to notice, by SIGPIPE or a blocked open.
  A relay that refuses to start takes none.
- A pipe that's removed is made again within two seconds, and that's logged. If something else has
  its name, or it can't be made or opened, that's left alone and logged once, and the relay keeps
  trying.
- A pipe that's removed, renamed or replaced is read for as long as it has a writer, beside the new
  one. Lines from different pipes are numbered as they're read, and are never joined.
- If a run may have ended in the middle of a line, the next run reports its first line as torn,
  though that may be whole. After a crash, that's so if a writer already has the pipe open or is
  waiting at it, whoever then sends the line. It's also so if the writer had been seen to split lines,
  if something still has the pipe open for reading, or if the relay may not write to the pipe, which
  is how it looks for a writer.
- The `torn` line after a stop that broke a writer's pipe waits on the spool through any runs that
  read no line. If the pipe is replaced first, the old one's next line is torn too. Where the relay
  can't tell, it assumes a broken pipe: a pipe that was removed, or that it may not write to, counts as
  having no other reader, and the latter as having a writer until one has been seen to leave.
- A stop that breaks the pipe for a busy writer counts as such a stop even if the writer leaves. If a
  line comes while the stop is still reading, that's the torn one.
- A writer that opens the pipe before the relay has seen the last one leave continues that one's line.
- A stop finishes reading the feed, saves, and closes the consumer's input. The consumer gets SIGTERM
  a second later. A hung one gets it at once. SIGKILL follows after another second.
- A stop reads until the feed pauses for 10 ms between lines, or for 500 ms. A writer is busy if it
  never paused, or has sent more than once and was heard in the last 100 ms. The stop breaks the pipe
  for such a writer for 250 ms, and then reads for up to 500 ms more. If the writer has left, or is
  silent for 100 ms, nothing is lost.
- Otherwise the stop ends with a `torn` gap, which may stand for several lines or for none, and exits
  with 1. So it does if a writer that splits lines stays and sends more, since a line may lack its
  middle. And so it does for a writer that never pauses for 10 ms on a pipe that can't be broken and
  opened again: one that was removed, /dev/stdin, or one that the relay may not write to.
- If another process has the pipe open for reading, a stop leaves the later lines there for the next
  run, with no gap. They last as long as something keeps the pipe open.
- Whatever the consumer started is killed when it exits, and when the relay does.
- While the relay is busy storing lines, it neither writes to the consumer nor reads from it. Each
  such spell counts for at most an eighth of `--timeout`, and for less if the line or the consumer's
  message is a long one. So a relay that's overloaded takes longer to notice a hang.
- The pause before a restart doubles from 50 ms to 5 s while nothing is delivered. The relay never
  gives up, even if the command is missing or exits with 0. The pause is only 5 ms while a consumer
  that passes its recent records is tried on each waiting record in turn, and for the eight restarts
  after a record is set aside.
- A bad record isn't set aside until a later one has arrived that isn't blank and that the consumer
  can handle. If the disk is full or failing, it goes to the log, and its gap says `disk-full`. If the
  file `set-aside` is locked or not writable, the record holds up delivery until that's put right.
- A segment that can't be read holds up delivery until it can, or until someone removes it.
- If the folder `segments` is removed, it's made again at the next save, and that's logged. The
  records that went with it are a `damaged` gap.
- If the spool is removed or renamed, the saved records that were waiting in it are a `damaged` gap. A
  renamed spool isn't read or changed again. Neither makes a stop exit with 1, once it's been made again.
- A progress file that's replaced by a sound one, such as an old copy, is made again too. Anything
  else with its name is left alone.
- A folder that takes the spool's place counts as another relay's if it's locked or has a progress
  file, even if that relay has stopped. Until it goes, nothing is saved or set aside, as on a failing disk.
- The relay refuses to start if another one still has the spool after a second.
- The relay refuses to start if the progress file is damaged. Removing it while no relay runs
  keeps what the segments hold, but numbers may then be reused.
- The echo never waits for standard output, and leaves out the oldest lines first. On a slow disk, its
  second gives way to rule 4. The owner has confirmed both.
- The echo only leaves out lines that standard output has refused: those that have waited for it for a
  second, or that have 16M waiting behind them. The newest 64K are always kept, and a line that has
  been begun is finished before any other.
- If standard output fails, that's logged once until it works again, and the echo keeps trying.
- Once a stop has saved everything, the echo gets up to a second more for what it hasn't printed.
- While the progress file can't be written, the echo goes on, as delivery does.
- The consumer's messages are passed on byte for byte, with a newline added if it dies in mid-line.
  Once 1M is waiting for room, the newest are dropped, with no notice. So are those that standard error
  fails to take. They wait while the relay is in the background of a terminal that has `tostop` set.
  Once a stop has saved everything, they get up to a second more.
- Log lines are dropped if nobody reads standard error. The log shows at most 1,000 bytes of a line,
  and replaces those that aren't UTF-8.
- Under `nohup`, SIGHUP doesn't stop the relay.
