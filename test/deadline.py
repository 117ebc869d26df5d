#!/usr/bin/env python3
"""Checks that the built relay saves waiting lines in time, and spares the disk."""
import contextlib
import os
import pathlib
import resource
import signal
import subprocess
import time

from harness import *


def spool_files():
    return [os.path.join(folder, name) for folder, _, names in os.walk("spool") for name in names]


def is_in_spool(text):
    """Looks again if a listed file has gone, since its lines may be in one that wasn't listed."""
    while True:
        with contextlib.suppress(FileNotFoundError):
            return any(text in pathlib.Path(path).read_bytes() for path in spool_files())


def crash_and_restart(relay):
    stop(relay, signal.SIGKILL)
    start(*LOGGER)
    wait_for(lambda: out_ends_with(b" crash\n"))


def test_a_kill_loses_no_line_that_has_waited_for_the_set_time():
    cases = {
        "dead": (["--save-within", "1s", *DEAD], 2),
        "hung": (["--save-within", "1s", "--timeout", "1h", *HUNG], 2),
        "by default": (DEAD, 3),
    }
    for name, (arguments, seconds) in cases.items():
        with in_new_folder(name):
            relay = start(*arguments)
            send(*altitudes(100))
            time.sleep(seconds)
            crash_and_restart(relay)
            assert b"recovered after the crash: 1 to 100\n" in read("log")
            expect_out(*as_records(altitudes(100)), b"gap 101 1000 crash")


def test_a_kill_well_within_the_set_time_recovers_nothing():
    relay = start("--save-within", "1h", *DEAD)
    send(*altitudes(100))
    time.sleep(2)
    crash_and_restart(relay)
    assert b"recovered after the crash: none\n" in read("log")
    expect_out(b"gap 1 1000 crash")


def test_a_kill_under_a_steady_feed_loses_only_the_newest_lines():
    relay = start("--save-within", "1s", *MUTE)
    sent_at = []
    with open("feed", "wb", buffering=0) as feed:
        for line in altitudes(50):
            time.sleep(0.1)
            feed.write(line + b"\n")
            sent_at.append(time.monotonic())
        stop(relay, signal.SIGKILL)

    crash_and_restart(relay)
    saved = read("out").count(b"record")
    assert saved >= sum(sent_at[-1] - at > 1.5 for at in sent_at), saved
    expect_out(*as_records(altitudes(saved)), b"gap %d 1000 crash" % (saved + 1))


def test_gaps_are_saved_and_an_unfinished_line_is_not():
    two_acks = "read line; echo ack 1; read line; echo ack 2; exec sleep 300"
    relay = start("--save-within", "1s", "--memory", "1K", "--timeout", "1h", "sh", "-c", two_acks)
    with open("feed", "wb", buffering=0) as feed:
        feed.write(b"alt=1\nalt=2\nalt=3\n" + b"x" * 2000 + b"\nalt=5\nalt=")
        time.sleep(2)
        stop(relay, signal.SIGKILL)

    crash_and_restart(relay)
    time.sleep(0.2)
    expect_out(b"record 3 alt=3", b"gap 4 4 too-long", b"record 5 alt=5", b"gap 6 1000 crash")


def test_no_line_is_written_while_the_consumer_keeps_up():
    start("--save-within", "1s", *LOGGER)
    wait_for(lambda: os.path.exists("out"))
    untouched = os.stat("spool/segments").st_mtime_ns
    for line in altitudes(100):
        send(line)
        time.sleep(0.05)

    expect_out(*as_records(altitudes(100)))
    assert os.stat("spool/segments").st_mtime_ns == untouched and not is_in_spool(b"alt=")


def test_many_saves_leave_few_files_and_delivery_removes_them():
    lines = [line.ljust(50, b".") for line in altitudes(1000)]
    relay = start("--save-within", "20ms", *DEAD)
    for line in lines:
        send(line)
        time.sleep(0.01)
        assert len(spool_files()) <= 10, spool_files()
    assert is_in_spool(b"alt=1.") and stop(relay) == 0

    relay = start(*LOGGER)
    expect_out(*as_records(lines))
    assert stop(relay) == 0 and not is_in_spool(b"alt=")


def test_a_save_that_fails_is_tried_until_it_works():
    def limit_file_size(relay, size):
        resource.prlimit(relay.pid, resource.RLIMIT_FSIZE, (size, resource.RLIM_INFINITY))

    for is_mended in [True, False]:
        with in_new_folder("mended" if is_mended else "still failing"):
            # The limit would apply to the log too, if that were a file of the relay's.
            with open("log", "wb") as log:
                relays.append(subprocess.Popen(["cat"], stdin=subprocess.PIPE, stdout=log))
            relay = subprocess.Popen(command("--save-within", "1s", *DEAD), stderr=relays[-1].stdin)
            relays.append(relay)
            wait_for(lambda: b"reading the feed" in read("log"))
            send(b"alt=1")
            time.sleep(2)

            limit_file_size(relay, 0)
            send(b"alt=2", b"alt=3")
            time.sleep(5)
            assert read("log").count(b"can't save") == 1, read("log")
            if is_mended:
                limit_file_size(relay, resource.RLIM_INFINITY)
                time.sleep(2)
            assert read("log").count(b"can be saved again") == is_mended, read("log")

            crash_and_restart(relay)
            saved = 3 if is_mended else 1
            expect_out(*as_records(altitudes(saved)), b"gap %d 1000 crash" % (saved + 1))


run_tests(globals())
