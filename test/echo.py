#!/usr/bin/env python3
"""Checks what the built relay prints with --echo."""
import os
import signal
import time

from harness import *


def start_echo(*arguments, **options):
    with open("echo", "wb") as echo:
        return start("--echo", *arguments, stdout=echo, **options)


def send(*lines):
    transmit(b"".join(line + b"\n" for line in lines))


def as_rows(lines, first=1):
    return [b"%d %s" % (first + n, line) for n, line in enumerate(lines)]


def expect_echo(*rows, seconds=1):
    expected = b"".join(row + b"\n" for row in rows)
    wait_for(lambda: os.path.getsize("echo") >= len(expected), seconds)
    assert read("echo") == expected, read("echo")[-2000:]


def test_each_line_is_shown_and_delivered():
    start_echo(*LOGGER)
    send(*altitudes(3))
    expect_echo(b"1 alt=1", b"2 alt=2", b"3 alt=3")
    expect_out(*as_records(altitudes(3)))


def test_nothing_is_shown_without_the_option():
    with open("echo", "wb") as echo:
        relay = start(*LOGGER, stdout=echo)
    send(*altitudes(3))
    expect_out(*as_records(altitudes(3)))
    assert stop(relay) == 0 and read("echo") == b""


def test_a_line_is_shown_once_whatever_the_consumer_does():
    for name, consumer in {"dead": DEAD, "hung": ["--timeout", "1h", *HUNG]}.items():
        with in_new_folder(name):
            relay = start_echo(*consumer)
            send(b"alt=1")
            expect_echo(b"1 alt=1")
            time.sleep(3)
            send(b"alt=2")
            expect_echo(b"1 alt=1", b"2 alt=2")
            assert stop(relay) == 0
            expect_echo(b"1 alt=1", b"2 alt=2")


def test_an_earlier_runs_backlog_is_not_shown():
    relay = start_echo(*DEAD)
    send(b"alt=1", b"alt=2")
    time.sleep(1)
    assert stop(relay) == 0

    relay = start_echo(*LOGGER)
    expect_out(*as_records(altitudes(2)))
    expect_echo()
    send(b"alt=3")
    expect_echo(b"3 alt=3")
    assert stop(relay) == 0
    expect_echo(b"3 alt=3")


def test_numbers_go_on_after_a_crashs_gap():
    relay = start_echo("--save-within", "1h", *DEAD)
    send(b"alt=1")
    expect_echo(b"1 alt=1")
    stop(relay, signal.SIGKILL)

    start_echo(*LOGGER)
    send(b"alt=2")
    expect_echo(b"1001 alt=2")
    expect_out(b"gap 1 1000 crash", b"record 1001 alt=2")


def test_a_bad_record_is_shown_once():
    start_echo(*(word.replace("poison", "garbled") for word in LOGGER))
    send(b"alt=120", b"garbled", b"alt=135")
    expect_echo(b"1 alt=120", b"2 garbled", b"3 alt=135")
    expect_out(b"record 1 alt=120", b"gap 2 2 set-aside", b"record 3 alt=135")
    expect_echo(b"1 alt=120", b"2 garbled", b"3 alt=135")


def test_noise_is_hidden_from_the_screen_but_not_from_the_consumer():
    lines = [b"alt=5\r", b"a\tb\x1b[2J\xff", b"", b"x\r\r"]
    start_echo(*LOGGER)
    send(*lines)
    expect_echo(b"1 alt=5", b"2 a?b?[2J?", b"3 ", b"4 x?")
    expect_out(*as_records(lines))


def test_long_lines_are_cut_and_those_that_are_not_whole_are_skipped():
    start_echo("--memory", "1K", *LOGGER)
    transmit(b"\n".join([b"x" * 200 + b"\r", b"x" * 201, b"x" * 2000, b"alt=4", b"alt="]))
    time.sleep(1)
    send(b"alt=6")
    expect_echo(b"1 " + b"x" * 200, b"2 " + b"x" * 200 + b"...", b"4 alt=4", b"6 alt=6")
    expect_out(
        *as_records([b"x" * 200 + b"\r", b"x" * 201]),
        b"gap 3 3 too-long", b"record 4 alt=4", b"gap 5 5 torn", b"record 6 alt=6",
    )


def test_a_line_that_there_is_no_room_to_keep_is_shown():
    start_echo("--memory", "1K", *DEAD)
    os.rmdir("spool/segments")
    open("spool/segments", "w").close()
    send(*altitudes(500))
    expect_echo(*as_rows(altitudes(500)))
    wait_for(lambda: b"memory and disk are full" in read("log"))


def test_a_stop_shows_every_line_that_it_reads():
    for count in [10_000, 1_000_000]:
        with in_new_folder(f"{count} lines"):
            relay = start_echo(*DEAD)
            send(*altitudes(count))
            assert stop(relay) == 0
            expect_echo(*as_rows(altitudes(count)))


run_tests(globals())
