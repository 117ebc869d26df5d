#!/usr/bin/env python3
"""Checks what becomes of the next line, once a stop has broken a writer's pipe."""
import fcntl
import itertools
import os
import select
import signal
import time

from harness import *


def is_accepted(writer, data):
    try:
        return os.write(writer, data) == len(data)
    except BrokenPipeError:
        return False


def stop_under_a_quiet_writer(*options):
    """Returns the writer, which has sent one line."""
    relay = start(*options, *LOGGER)
    writer = os.open("feed", os.O_WRONLY)
    os.write(writer, b"alt=1\n")
    expect_out(b"record 1 alt=1")
    time.sleep(0.15)
    assert stop(relay) == 0
    return writer


def stop_under_a_busy_writer(relay, line=b"alt=1", pause=0.001):
    """Returns the writer, as soon as it has found the pipe broken."""
    writer = os.open("feed", os.O_WRONLY)
    fcntl.fcntl(writer, fcntl.F_SETPIPE_SZ, 1 << 20)
    write_through_a_stop(relay, writer, itertools.repeat(line + b"\n"), pause, stop_after=100)
    return writer


def test_the_rest_of_a_line_that_met_a_broken_pipe_is_a_gap():
    writer = stop_under_a_quiet_writer()
    assert not is_accepted(writer, b"alt=31")
    start(*LOGGER)
    os.write(writer, b"450\nalt=3\n")
    expect_out(b"record 1 alt=1", b"gap 2 2 torn", b"record 3 alt=3")
    assert b"450" in read("log")
    os.close(writer)


def test_a_line_that_is_too_long_takes_the_place_of_the_torn_one():
    os.close(stop_under_a_quiet_writer("--memory", "1K"))
    start("--memory", "1K", *LOGGER)
    send(b"x" * 2000, b"alt=3")
    expect_out(b"record 1 alt=1", b"gap 2 2 too-long", b"record 3 alt=3")


def test_the_echo_skips_the_torn_line():
    os.close(stop_under_a_quiet_writer("--memory", "1K"))
    with open("echo", "wb") as echo:
        relay = start("--echo", *LOGGER, stdout=echo)
    send(b"450", b"alt=3")
    expect_out(b"record 1 alt=1", b"gap 2 2 torn", b"record 3 alt=3")
    assert stop(relay) == 0 and read("echo") == b"3 alt=3\n"


def test_a_progress_file_that_is_made_again_does_not_forget_the_broken_pipe():
    os.close(stop_under_a_quiet_writer("--memory", "1K"))
    relay = start(*LOGGER)
    os.remove("spool/progress")
    wait_for(lambda: b"made it again" in read("log"), 3)
    assert stop(relay) == 0

    start(*LOGGER)
    send(b"450", b"alt=3")
    expect_out(b"record 1 alt=1", b"gap 2 2 torn", b"record 3 alt=3")


def has_reader(writer):
    poll = select.poll()
    poll.register(writer, select.POLLERR)
    return not poll.poll(0)


def last_texts(count):
    """Waits for the line "end", and returns the last words of the entries before it."""
    wait_for(lambda: out_ends_with(b" end\n"))
    return [entry.split()[-1] for entry in read("out").splitlines()[-count - 1:-1]]


def test_just_the_next_line_is_torn_whoever_sends_it_and_whatever_runs_come_between():
    senders = ["stays", "waits", "comes later", "comes after a silent one", "has a new pipe"]
    for sender, between in itertools.product(senders, [None, "SIGTERM", "SIGKILL"]):
        with in_new_folder(f"the sender {sender}, after {between}"):
            writer = stop_under_a_quiet_writer()
            if sender != "stays":
                os.close(writer)
            if between:
                stop(start(*LOGGER), signal.Signals[between])
            if sender == "waits":
                wait_at_the_pipe("450\nalt=3\nend\n")

            relay = start(*LOGGER)
            if sender == "comes after a silent one":
                transmit(b"")
                time.sleep(0.1)
            if sender == "has a new pipe":
                os.mkfifo("new")
                os.rename("new", "feed")
            if sender == "stays":
                os.write(writer, b"450\nalt=3\nend\n")
                os.close(writer)
            elif sender != "waits":
                send(b"450", b"alt=3", b"end")
            assert last_texts(2) == [b"torn", b"alt=3"] and b"450" in read("log"), read("out")

            assert stop(relay) == 0
            start(*LOGGER)
            send(b"alt=5")
            wait_for(lambda: out_ends_with(b" alt=5\n"), 10)


def test_a_kill_in_the_middle_of_a_stop_does_not_forget_the_broken_pipe():
    relay = start(*HUNG)
    writer = os.open("feed", os.O_WRONLY)
    relay.terminate()
    wait_for(lambda: not has_reader(writer))
    time.sleep(0.5)
    stop(relay, signal.SIGKILL)
    os.close(writer)

    start(*LOGGER)
    send(b"450", b"end")
    assert last_texts(1) == [b"torn"], read("out")


def test_the_rest_of_a_busy_writers_line_is_torn_whichever_run_reads_it():
    for run in ["this", "the next"]:
        with in_new_folder(f"{run} run"):
            relay = start(*MUTE)
            writer = stop_under_a_busy_writer(relay)
            rest = b"450\nalt=3\nend\n"
            if run == "this":  # A stop opens the pipe again, to take what was left in it.
                wait_for(lambda: has_reader(writer) or relay.poll() is not None)
                time.sleep(0.04)
            is_sent = run == "this" and is_accepted(writer, rest)
            os.close(writer)
            assert relay.wait(60) == 0

            start(*LOGGER)
            if not is_sent:
                transmit(rest)
            assert last_texts(3) == [b"alt=1", b"torn", b"alt=3"], read("out")[-100:]


def test_half_a_line_is_no_record_though_its_writer_gets_in_the_moment_that_it_can():
    for pace in ["steady", "flat out"]:
        with in_new_folder(pace):
            relay = start(*MUTE)
            line = b"alt=1" if pace == "steady" else b"x" * 999
            writer = stop_under_a_busy_writer(relay, line, 0.001 if pace == "steady" else 0)
            while not is_accepted(writer, b"450\n") and relay.poll() is None:
                pass
            relay.wait(60)
            os.close(writer)
            assert {entry.split()[-1] for entry in deliver()} <= {line, b"torn"}


def test_a_stop_after_the_writer_has_left_costs_no_line():
    relay = start(*LOGGER)
    send(b"alt=1")
    time.sleep(0.5)
    assert stop(relay) == 0
    wait_at_the_pipe("alt=2\n")
    start(*LOGGER)
    expect_out(b"record 1 alt=1", b"record 2 alt=2")


def test_a_stop_costs_no_line_while_another_reader_keeps_the_pipe():
    os.mkfifo("feed")
    reader = os.open("feed", os.O_RDONLY | os.O_NONBLOCK)
    writer = stop_under_a_quiet_writer()
    assert is_accepted(writer, b"alt=31")
    start(*LOGGER)
    os.write(writer, b"450\nalt=3\n")
    expect_out(b"record 1 alt=1", b"record 2 alt=31450", b"record 3 alt=3")
    os.close(writer)
    os.close(reader)


run_tests(globals())
