#!/usr/bin/env python3
"""Kills the built relay, and checks what the next run delivers."""
import fcntl
import itertools
import os
import resource
import signal
import subprocess
import termios
import time

from harness import *


def test_a_crash_is_a_gap_and_leaves_no_half_line_and_no_consumer():
    relay = start("--memory", "140", "sh", "-c", "sleep 300 & echo $! > pid; wait")
    holder = os.open("feed", os.O_RDWR)  # This keeps the pipe's contents while no relay runs.
    os.write(holder, b"a\nb\nc\nfirst half")
    wait_for(lambda: os.listdir("spool/segments") == ["000000000001-000000000002.seg"])
    wait_for(lambda: read("pid").endswith(b"\n"))
    stop(relay, signal.SIGKILL)
    wait_for(lambda: not is_running(int(read("pid"))))

    os.write(holder, b" second half\nd\n")
    start(*LOGGER)
    expect_out(
        b"record 1 a", b"record 2 b", b"gap 3 1000 crash", b"gap 1001 1001 torn", b"record 1002 d"
    )
    os.close(holder)


def crash_just_after_reading(relay, holder, data):
    """Kills the relay as if it had read `data`, but been too busy with the disk to record that."""
    progress = read("spool/progress")
    os.write(holder, data)
    wait_for(lambda: fcntl.ioctl(holder, termios.FIONREAD, bytes(4)) == bytes(4))
    stop(relay, signal.SIGKILL)
    with open("spool/progress", "wb") as file:
        file.write(progress)


def test_a_crash_during_the_first_split_of_a_line_leaves_no_half_line():
    relay = start(*HUNG)
    holder = os.open("feed", os.O_RDWR)
    crash_just_after_reading(relay, holder, b"alt=31")

    os.write(holder, b"450\nend\n")
    start(*LOGGER)
    wait_for(lambda: out_ends_with(b" end\n"))
    assert read("out") == b"gap 1 1000 crash\ngap 1001 1001 torn\nrecord 1002 end\n", read("out")
    os.close(holder)


def test_a_writer_that_only_writes_and_outlives_a_crash_leaves_no_half_line():
    for moment in ["before the read", "just after the read", "once that is recorded"]:
        with in_new_folder(moment):
            relay = start(*HUNG)
            writer = os.open("feed", os.O_WRONLY)
            if moment == "just after the read":
                crash_just_after_reading(relay, writer, b"alt=31")
            else:
                if moment == "before the read":
                    relay.send_signal(signal.SIGSTOP)
                os.write(writer, b"alt=31")
                time.sleep(0.2)
                stop(relay, signal.SIGKILL)

            start(*LOGGER)
            os.write(writer, b"450\nalt=5\n")
            expect_out(b"gap 1 1000 crash", b"gap 1001 1001 torn", b"record 1002 alt=5")
            assert b"450" in read("log")
            os.close(writer)


def test_wherever_a_crash_cuts_the_feed_each_record_is_a_line_that_was_sent():
    stream = b"ab\ncd\n"
    for cut, between in itertools.product(range(len(stream) + 1), [None, "SIGTERM", "SIGKILL"]):
        with in_new_folder(f"cut at {cut}, then {between}"):
            relay = start(*HUNG)
            holder = os.open("feed", os.O_RDWR)
            crash_just_after_reading(relay, holder, stream[:cut])
            if between:  # A run that reads nothing has to pass the warning on.
                stop(start(*MUTE), signal.Signals[between])

            rest = stream[cut:] + b"ef\nend\n"
            os.write(holder, rest)
            start(*LOGGER)
            wait_for(lambda: out_ends_with(b" end\n"))
            entries = [line.split() for line in read("out").splitlines()]
            texts = [b"".join(entry[2:]) for entry in entries if entry[0] == b"record"]

            assert set(texts) <= {b"ab", b"cd", b"ef", b"end"}, read("out")

            # Only the line that the crash may have cut can be missing.
            assert texts in (rest.splitlines(), rest.splitlines()[1:]), read("out")
            os.close(holder)


def test_after_a_crash_the_first_line_is_torn_just_if_a_writer_was_there():
    writers = ["stays", "stays, and then leaves it to another", "waits", "comes later"]
    for writer, first in itertools.product(writers, [b"alt=31", b"alt=31\n", b""]):
        with in_new_folder(f"the writer sends {first} and {writer}"):
            relay = start(*HUNG)
            feed = os.open("feed", os.O_WRONLY)
            crash_just_after_reading(relay, feed, first)
            if not writer.startswith("stays"):
                os.close(feed)
            if writer == "waits":
                wait_at_the_pipe("450\nend\n")

            start(*LOGGER)
            if writer == "stays":
                os.write(feed, b"450\nend\n")
            if writer.startswith("stays"):
                os.close(feed)
                time.sleep(0.1)
            if writer not in ["stays", "waits"]:
                send(b"450", b"end")

            second = b"record 1001 450" if writer == "comes later" else b"gap 1001 1001 torn"
            expect_out(b"gap 1 1000 crash", second, b"record 1002 end")


def fail_to_open_the_feed():
    """Lets the relay open one more file each time, until it's the feed that it can't open.

    The runtime's own use of files varies, so the relay may start instead. Then this begins again.
    """
    def limit_files():
        resource.setrlimit(resource.RLIMIT_NOFILE, (limit, limit))

    limit = 4
    while True:
        with open("log", "wb") as log:
            relay = subprocess.Popen(command(*MUTE), stderr=log, preexec_fn=limit_files)
        relays.append(relay)
        wait_for(lambda: relay.poll() is not None or b"reading the feed" in read("log"))
        if relay.poll() is None:
            stop(relay, signal.SIGKILL)
            limit = 4
        elif b'"feed"' in read("log"):
            assert relay.returncode == 1, read("log")
            return
        else:
            limit += 1


def test_a_run_that_reads_nothing_passes_on_its_doubt_about_a_writer():
    for between in ["a refusal", "SIGTERM", "SIGKILL"]:
        with in_new_folder(between):
            relay = start(*HUNG)
            writer = os.open("feed", os.O_WRONLY)
            crash_just_after_reading(relay, writer, b"alt=31")
            if between == "a refusal":
                fail_to_open_the_feed()
            else:
                stop(start(*MUTE), signal.Signals[between])

            start(*LOGGER)
            os.write(writer, b"450\nend\n")
            wait_for(lambda: out_ends_with(b" end\n"))
            *_, torn, _ = read("out").splitlines()
            assert torn.endswith(b" torn") and b" 450" not in read("out"), read("out")
            os.close(writer)


def test_a_writer_that_waits_and_leaves_a_line_unfinished_is_not_joined_to_the_next():
    os.mkfifo("feed")
    wait_at_the_pipe("tw")
    start(*LOGGER)
    expect_out(b"gap 1 1 torn")
    send(b"three")
    expect_out(b"gap 1 1 torn", b"record 2 three")


def test_a_restart_waits_for_a_lock_that_outlives_the_crash_for_a_moment():
    stop(start(*MUTE), signal.SIGKILL)

    # This stands for a consumer that was just being started, and still has the relay's descriptors.
    spool = os.open("spool", os.O_RDONLY)
    fcntl.flock(spool, fcntl.LOCK_EX)
    relays.append(subprocess.Popen(["sleep", "0.3"], pass_fds=[spool]))
    os.close(spool)

    start(*LOGGER)
    expect_out(b"gap 1 1000 crash")


def test_a_new_writer_loses_no_line_to_a_crash():
    relay = start(*LOGGER)
    send(b"alt=1")
    expect_out(b"record 1 alt=1")
    stop(relay, signal.SIGKILL)

    start(*LOGGER)
    send(b"alt=2")
    wait_for(lambda: out_ends_with(b" 1000 crash\nrecord 1001 alt=2\n"))


def test_a_crash_after_the_writer_has_gone_costs_no_later_line():
    relay = start(*LOGGER)
    transmit(b"x" * 1_000_000 + b"\nunfinished")
    wait_for(lambda: b"torn" in read("out"))
    send(b"a")
    wait_for(lambda: b"record 3 a" in read("out"))
    stop(relay, signal.SIGKILL)

    start(*LOGGER)
    send(b"b")
    wait_for(lambda: out_ends_with(b" 1000 crash\nrecord 1001 b\n"))


run_tests(globals())
