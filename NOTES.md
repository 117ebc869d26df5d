# Notes

## Rules that must always hold
README.md lists the limits that make exceptions to rules 3 to 7, 10 and 11.

1. The feed never has to wait for the consumer, whether that is slow, hung or dead.
2. The consumer gets whole records in order, and a new one starts at the first that wasn't
   acknowledged.
3. Nothing is lost silently. Every number reaches the consumer, as a record or in a gap.
4. A number never stands for two different records, even after a crash or a power cut.
5. A record is set aside only if the consumer fails on it again and again while it handles another.
   A consumer that dies on everything, or on what it has just been handling, costs no data.
6. A stop signal saves everything that's waiting, and the next run delivers it. A stop that can't be
   sure of that exits with 1.
7. Half a line is never delivered as a record after a crash, and a stop never makes one a record,
   even if it has to give up whole lines and exit with 1 to prevent that.
8. On a disk that works and keeps up, a crash loses no line that had waited longer than
   `--save-within`.
9. What has been saved stays safe until it's acknowledged, however a later save ends.
10. The echo shows only lines that came from the feed, under their own numbers, in order, and none
    twice. It changes no record, gap or exit code, and holds up neither the feed nor delivery, even if
    standard output is slow, unread, full or closed.
11. What the consumer prints on standard error costs no record, and never holds up the feed.

## Other rules
These are the rules that neither SPEC.md nor README.md gives.

### The pipe
- Lines that are sent while no relay runs are the writer's to notice, by SIGPIPE or a blocked open.
- A pipe that's removed is made again within two seconds, and that's logged. If something else has
  its name, or it can't be made or opened, that's left alone and logged once, and the relay keeps
  trying.
- A pipe that's removed, renamed or replaced is read for as long as it has a writer, beside the new
  one. Lines from different pipes are numbered as they're read, and are never joined.

### Torn lines
- A line with no newline is a `torn` gap, since it may have been cut short. A stop still exits with 0
  if the line's writer is silent.
- A first line that may lack its start is a `torn` gap, though it may be whole. It has three causes:
  - **The last run may have ended in the middle of a line.** A stop knows that. A crash counts if the
    writer had been seen to split lines, or if something still has the pipe open for reading.
  - **A writer may have outlived a crash.** That's so if one already has the pipe open or is waiting at
    it, whoever then sends the line.
  - **A stop broke a writer's pipe,** even if that writer was busy and then left. The torn line is the
    next that's read, whether that's during the stop or after any number of runs that read none. If
    the pipe is replaced first, the old one's next line is torn too.
- Where the relay can't tell, it assumes the worst. A pipe that it may not write to counts as having a
  writer until one has been seen to leave. At a stop, such a pipe counts as having no other reader,
  and so does one that was removed.

### Stops
- A stop finishes reading the feed, saves, and closes the consumer's input. The consumer gets SIGTERM
  a second later, or at once if it's hung, and SIGKILL after another second. Once everything is saved,
  the echo and the consumer's messages each get up to a second more.
- A stop reads until the feed pauses for 10 ms between lines, or for 500 ms. A writer is busy if it
  never paused, or has sent more than once and was heard in the last 100 ms. The stop breaks the pipe
  for such a writer for 250 ms, and then reads for up to 500 ms more. If the writer has left, or is
  silent for 100 ms, nothing is lost. Otherwise it's cut off: the records end with a `torn` gap, which
  may stand for several lines or for none, and the stop exits with 1. These writers are cut off too:
  - One that splits lines, stays and sends more, since a line may lack its middle.
  - One that gets in just as the stop opens the pipe again. Nothing shows where it began, so all that
    the pipe then holds is given up.
  - One that never pauses for 10 ms on a pipe that can't be broken and opened again: one that was
    removed, /dev/stdin, or one that the relay may not write to.
- If another process has the pipe open for reading, a stop leaves the later lines there for the next
  run, with no gap. They last as long as something keeps the pipe open.
- Under `nohup`, SIGHUP doesn't stop the relay.

### Saving
- When the memory and the disk are both full, the newest records go.
- A timed save begins once an unacknowledged line has waited five to six eighths of `--save-within`,
  and takes all that's in memory. A line that waited for a busy disk still leaves the consumer up to
  an eighth of that time to acknowledge it.
- A timed save that fails is tried again after 500 ms, or sooner if `--save-within` is short, for as
  long as its lines are unacknowledged. It never makes a line a `disk-full` gap.
- On a nearly full disk, the deadline wins over the limit on files. If there's room for the new lines
  but not for merging them with earlier ones, they get a file of their own.
- The gap that a run starts with is saved like any other. So after a second crash, it counts among the
  numbers that were recovered, and a new `crash` gap follows it.

### The spool
- The relay refuses to start if another one still has the spool after a second, or if the progress
  file is damaged. Removing that file while no relay runs keeps what the segments hold.
- A segment that can't be read holds up delivery until it can, or until someone removes it.
- If the folder `segments` is removed, it's made again at the next save, and that's logged.
- A spool that's renamed isn't read or changed again. Losing the spool doesn't make a stop exit with
  1, once it has been made again.
- A progress file that's replaced by a sound one, such as an old copy, is made again. Anything else
  with its name is left alone.
- A folder that takes the spool's place counts as another relay's if it's locked or has a progress
  file, even if that relay has stopped. Until it goes, nothing is saved or set aside.

### The consumer
- Whatever the consumer started is killed when it exits, and when the relay does.
- While the relay is busy storing lines, it neither writes to the consumer nor reads from it. Each
  such spell counts for at most an eighth of `--timeout`, and for less if the line or the consumer's
  message is a long one. So a relay that's overloaded takes longer to notice a hang.
- The pause before a restart doubles from 50 ms to 5 s while nothing is delivered. The relay never
  gives up, even if the command is missing or exits with 0. The pause is only 5 ms while a consumer
  that passes its recent records is tried on each waiting record in turn, and for the eight restarts
  after a record is set aside.
- A good record's deadline wins over slowing down. While garbled lines keep coming to a consumer that
  passes its recent records, each costs three quick restarts, since it may be the good one. Restarts
  slow down once all that's waiting has been tried.
- The recent records that a consumer is probed with include repeats.
- A bad record isn't set aside until a later one has arrived that isn't blank and that the consumer
  can handle. If the disk is full or failing, it goes to the log, and its gap says `disk-full`. If the
  file `set-aside` is locked or not writable, the record holds up delivery until that's put right.

### Output
- The echo only leaves out lines that standard output has refused, oldest first: those that have
  waited for a second, or that have 16M waiting behind them. A line that has been begun is finished
  before any other. The echo goes on while the progress file can't be written, and keeps trying if
  standard output fails, which is logged once until it works again.
- The consumer's messages are passed on byte for byte, with a newline added if it dies in mid-line.
  Once 1M is waiting for room, the newest are dropped, with no notice. So are those that standard error
  fails to take. They wait while the relay is in the background of a terminal that has `tostop` set.
- Log lines are dropped if nobody reads standard error. The log shows at most 1,000 bytes of a line,
  and replaces those that aren't UTF-8.
