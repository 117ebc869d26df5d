#!/usr/bin/env python3
"""Stops the built relay while writers are writing."""
import itertools
import os
import signal
import time

from harness import *


def test_a_stop_in_the_middle_of_a_line_delivers_neither_half():
    relay = start(*HUNG)
    holder = os.open("feed", os.O_RDWR)
    os.write(holder, b"a\nfirst half")
    assert stop(relay, signal.SIGHUP) == 0

    os.write(holder, b" second half\nb\n")
    start(*LOGGER)
    expect_out(b"record 1 a", b"gap 2 2 torn", b"gap 3 3 torn", b"record 4 b")
    os.close(holder)


def write_through_a_stop(relay, feed):
    """Writes lines flat out until the relay has gone, and returns those that the pipe accepted."""
    lines = []
    os.set_blocking(feed, False)
    while relay.poll() is None:
        line = b"line %d" % len(lines)
        try:
            os.write(feed, line + b"\n")
        except BlockingIOError:
            continue
        except BrokenPipeError:
            break
        lines.append(line)
        if len(lines) == 1000:
            relay.send_signal(signal.SIGTERM)
    assert relay.wait(60) == 0
    return lines


def expect_delivered_or_reported(accepted):
    start(*LOGGER)
    transmit(b"end\n")
    wait_for(lambda: read("out").endswith(b" end\n"))
    *arrived, _ = read("out").splitlines()

    # The pipe may accept a few lines between the relay's last read and its close.
    if arrived != accepted:
        *records, gap = arrived
        assert gap == b"gap %d %d torn" % (len(arrived), len(arrived)), (gap, len(accepted))
        assert len(records) >= 1000 and records == accepted[:len(records)]


def test_a_stop_that_cuts_a_writer_off_loses_nothing_silently():
    relay = start(*HUNG)
    feed = os.open("feed", os.O_WRONLY)
    accepted = as_records(write_through_a_stop(relay, feed))
    os.close(feed)
    expect_delivered_or_reported(accepted)


def write_lines_through_a_stop(relay, feed, pause=0, retries=False):
    """Writes numbered lines, and sends SIGTERM meanwhile. Returns those that the pipe accepted.

    The writer leaves at its first broken pipe, unless it `retries`.
    """
    lines, stop_at = [], time.monotonic() + 0.1
    for number in itertools.count():
        line = b"<line %d>" % number
        try:
            os.write(feed, line + b"\n")
            lines.append(line)
        except BrokenPipeError:
            if not retries or relay.poll() is not None:
                os.close(feed)
                return lines
        if stop_at and time.monotonic() > stop_at:
            relay.send_signal(signal.SIGTERM)
            stop_at = None
        if pause:
            time.sleep(pause)


def deliver():
    """Returns what the next run delivers."""
    start(*LOGGER)
    transmit(b"next\nend\n")  # The first may be reported as torn.
    wait_for(lambda: read("out").endswith(b" end\n"))
    return read("out").splitlines()[:-2]


def expect_all_saved(relay, accepted):
    assert relay.wait(60) == 0, read("log")
    arrived = deliver()
    assert arrived == as_records(accepted), (arrived[-3:], len(accepted))


def expect_all_saved_or_a_gap_and_a_failure(relay, accepted):
    if relay.wait(60) == 0:
        return expect_all_saved(relay, accepted)

    *records, gap = arrived = deliver()
    assert relay.wait() == 1 and gap == b"gap %d %d torn" % (len(arrived), len(arrived)), gap
    assert records and records == as_records(accepted[:len(records)]), records[-3:]


def test_a_stop_saves_every_line_of_a_writer_that_leaves_at_a_broken_pipe():
    for pause in [0, 0.005]:
        with in_new_folder(f"{pause}s between lines"):
            relay = start(*MUTE)
            accepted = write_lines_through_a_stop(relay, os.open("feed", os.O_WRONLY), pause)
            expect_all_saved(relay, accepted)


def test_a_stop_does_not_report_success_over_the_lost_lines_of_a_writer_that_keeps_trying():
    relay = start(*MUTE)
    accepted = write_lines_through_a_stop(relay, os.open("feed", os.O_WRONLY), retries=True)
    expect_all_saved_or_a_gap_and_a_failure(relay, accepted)


def come_and_go_through_a_stop(relay, lines_per_visit, pause):
    """Like write_through_a_stop, but opens the pipe again and again, as `echo > feed` does."""
    lines, is_stopping = [], False
    while True:
        try:
            feed = os.open("feed", os.O_WRONLY | os.O_NONBLOCK)
        except OSError:  # It has no reader any more.
            break
        try:
            for _ in range(lines_per_visit):
                line = b"line %d" % len(lines)
                os.write(feed, line + b"\n")
                lines.append(line)
        except (BlockingIOError, BrokenPipeError):
            pass
        os.close(feed)
        if pause:
            time.sleep(pause)
        if len(lines) >= 1000 and not is_stopping:
            relay.send_signal(signal.SIGTERM)
            is_stopping = True
    assert relay.wait(60) == 0
    return lines


def test_a_stop_that_cuts_off_writers_who_come_and_go_loses_nothing_silently():
    for lines_per_visit, pause in itertools.product([1, 2, 10, 100], [0, 0.0001]):
        with in_new_folder(f"{lines_per_visit} lines, then {pause}s"):
            accepted = come_and_go_through_a_stop(start(*MUTE), lines_per_visit, pause)
            expect_delivered_or_reported(as_records(accepted))


def test_a_writer_that_keeps_the_pipe_open_loses_nothing_across_a_stop():
    relay = start(*HUNG)
    holder = os.open("feed", os.O_RDWR)
    accepted = as_records(write_through_a_stop(relay, holder))

    start(*LOGGER)
    expect_out(*accepted)
    os.close(holder)


run_tests(globals())
