# Notes

## Open questions
- **What is evidence that singles a record out?** Repeated crashes on one record aren't, since a
  consumer that dies on everything gives those too. Delivering the next record as a test would break
  the order, or blame a good record if the consumer had just recovered. So the relay asks the
  consumer to try records without keeping them, in `probe` lines. A consumer that acknowledges probes
  without looking at them never has a record set aside, and stays stuck on a bad one. Is that
  acceptable for the crew's consumers?
- **Is a line with no newline a record?** Here it isn't, since it may have been cut short. It's
  reported as a gap, and its text goes to the log.
- **Which records go when the disk and the memory are both full?** Here the newest, so that what was
  accepted is never taken back.

## Rules that must always hold
1. The feed never has to wait for the consumer, whether that is slow, hung or dead.
2. The consumer gets whole records in order, and a new one starts at the first that wasn't
   acknowledged.
3. Nothing is lost silently. Every number reaches the consumer, as a record or in a gap.
4. A number never stands for two different records, even after a crash or a power cut.
5. A record is set aside only if the consumer fails on it again and again while it handles another.
   A consumer that dies on everything costs no data.
6. A stop signal saves everything that's waiting, and the next run delivers it.
