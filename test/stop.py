#!/usr/bin/env python3
"""Stops the built relay while writers are writing."""
import contextlib
import itertools
import os
import signal
import subprocess
import time

from harness import *


def test_a_stop_in_the_middle_of_a_line_delivers_neither_half():
    relay = start(*HUNG)
    holder = os.open("feed", os.O_RDWR)
    os.write(holder, b"a\nfirst half")
    assert stop(relay, signal.SIGHUP) == 0

    os.write(holder, b" second half\nb\n")
    start(*LOGGER)
    expect_out(b"record 1 a", b"gap 2 2 torn", b"gap 3 3 torn", b"record 4 b")
    os.close(holder)


def numbered_lines(padding=b""):
    return (b"<line %d>%s\n" % (number, padding) for number in itertools.count())


def expect_all_saved_or_a_gap_and_a_failure(relay, writes, at_least=1, comes_back=True):
    """If the writer `comes_back` after a broken pipe, its next line is torn as well, and logged."""
    if relay.wait(60) == 0:
        return expect_all_saved(relay, writes)

    accepted, _ = lines_in(writes)
    log = read("log")
    *records, gap = arrived = deliver()
    assert relay.wait() == 1 and gap == b"gap %d %d torn" % (len(arrived), len(arrived)), gap
    assert len(records) >= at_least
    expected = as_records(accepted[:len(records)])
    torn = next((at for at, entry in enumerate(records) if entry.startswith(b"gap")), None)
    if comes_back and torn is not None and accepted[torn] in log:
        expected[torn] = b"gap %d %d torn" % (torn + 1, torn + 1)
    assert records == expected, records[-3:]


def test_a_stop_saves_every_line_of_a_writer_that_leaves_at_a_broken_pipe():
    for pause in [0, 0.001, 0.005, 0.01, 0.011, 0.05]:
        with in_new_folder(f"{pause}s between lines"):
            relay = start(*MUTE)
            with open("feed", "wb") as feed:
                accepted = write_through_a_stop(relay, feed.fileno(), numbered_lines(), pause)
            expect_all_saved(relay, accepted)


def test_a_stop_saves_every_line_of_a_writer_that_gives_up_but_keeps_the_pipe_open():
    relay = start(*HUNG)
    with open("feed", "wb") as feed:
        os.set_blocking(feed.fileno(), False)
        expect_all_saved(relay, write_through_a_stop(relay, feed.fileno(), numbered_lines()))


def test_a_stop_saves_every_line_of_a_writer_that_is_faster_than_the_disk():
    relay = start("--memory", "64K", *MUTE)
    with open("feed", "wb") as feed:
        accepted = write_through_a_stop(relay, feed.fileno(), numbered_lines(b"x" * 2000))
    expect_all_saved(relay, accepted)


def test_a_stop_does_not_report_success_over_the_lost_lines_of_a_writer_that_keeps_trying():
    for pause in [0, 0.01]:
        with in_new_folder(f"{pause}s between lines"):
            relay = start(*MUTE)
            with open("feed", "wb") as feed:
                accepted = write_through_a_stop(relay, feed.fileno(), numbered_lines(), pause, retries=True)
            expect_all_saved_or_a_gap_and_a_failure(relay, accepted)


def test_a_stop_does_not_report_success_over_lines_that_were_left_in_a_pipe_with_no_name():
    for path in ["/dev/stdin", "/dev/fd/0", "feed"]:
        with in_new_folder(path.replace("/", " ")):
            relay = start("--feed", path, *MUTE, stdin=subprocess.PIPE)
            with open("feed", "wb") if path == "feed" else relay.stdin as feed:
                if path == "feed":
                    os.remove("feed")
                accepted = write_through_a_stop(relay, feed.fileno(), numbered_lines())
            expect_all_saved_or_a_gap_and_a_failure(relay, accepted, comes_back=False)


def test_a_stop_never_joins_what_a_writer_sent_before_and_after_a_broken_pipe():
    for attempt in range(3):
        with in_new_folder(f"attempt {attempt}"):
            relay = start(*MUTE)
            with open("feed", "wb") as feed:
                for number in itertools.count():
                    if relay.poll() is not None:
                        break
                    # Each write ends one line and begins the next.
                    with contextlib.suppress(BrokenPipeError):
                        os.write(feed.fileno(), b"%d\n%d=" % (number, number + 1))
                    if number == 100:
                        relay.send_signal(signal.SIGTERM)
                    time.sleep(0.001)

            assert relay.wait() == 1
            _, *records, gap = deliver()
            lines = [b"record %d %d=%d" % (n + 1, n, n) for n in range(1, len(records) + 1)]
            assert records == lines and gap.endswith(b" torn"), (records[-3:], gap)


def come_and_go_through_a_stop(relay, lines_per_visit, pause):
    """Like write_through_a_stop, but opens the pipe again and again, as `echo > feed` does."""
    lines, is_stopping = [], False
    while True:
        try:
            feed = os.open("feed", os.O_WRONLY | os.O_NONBLOCK)
        except OSError:  # It has no reader any more.
            break
        try:
            for _ in range(lines_per_visit):
                line = b"line %d\n" % len(lines)
                os.write(feed, line)
                lines.append(line)
        except (BlockingIOError, BrokenPipeError):
            pass
        os.close(feed)
        if pause:
            time.sleep(pause)
        if len(lines) >= 1000 and not is_stopping:
            relay.send_signal(signal.SIGTERM)
            is_stopping = True
    return lines


def test_a_stop_that_cuts_off_writers_who_come_and_go_loses_nothing_silently():
    for lines_per_visit, pause in itertools.product([1, 2, 10, 100], [0, 0.0001]):
        with in_new_folder(f"{lines_per_visit} lines, then {pause}s"):
            relay = start(*MUTE)
            accepted = come_and_go_through_a_stop(relay, lines_per_visit, pause)
            expect_all_saved_or_a_gap_and_a_failure(relay, accepted, at_least=1000)


def test_a_stop_that_cuts_off_a_writer_who_waits_for_the_pipe_loses_nothing_silently():
    relay = start(*MUTE)
    script = 'trap "" PIPE; n=0; while :; do echo $n > feed && echo $n; n=$((n + 1)); done'
    with open("accepted", "wb") as accepted:
        writer = subprocess.Popen(["sh", "-c", script], stdout=accepted, stderr=subprocess.DEVNULL)
    relays.append(writer)
    wait_for(lambda: len(read("accepted")) > 100)
    stop(relay)
    writer.kill()
    writer.wait()
    expect_all_saved_or_a_gap_and_a_failure(relay, [read("accepted")])


def test_a_writer_that_keeps_the_pipe_open_loses_nothing_across_a_stop():
    relay = start(*HUNG)
    holder = os.open("feed", os.O_RDWR | os.O_NONBLOCK)
    accepted, _ = lines_in(write_through_a_stop(relay, holder, numbered_lines()))
    assert relay.wait(60) == 0

    start(*LOGGER)
    expect_out(*as_records(accepted))
    os.close(holder)


run_tests(globals())
