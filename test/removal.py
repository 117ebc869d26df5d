#!/usr/bin/env python3
"""Takes the pipe away from the built relay."""
import contextlib
import os
import pathlib
import subprocess
import time

from harness import *

MADE = b"made it again"
WARNING = b"aren't relayed"


def is_pipe():
    return pathlib.Path("feed").is_fifo()


def test_a_removed_pipe_is_made_again_and_a_file_in_its_place_is_left_alone():
    start(*LOGGER)
    send(b"alt=1")
    expect_out(b"record 1 alt=1")
    os.remove("feed")
    time.sleep(3)
    assert is_pipe() and read("log").count(MADE) == 1
    send(b"alt=2")

    pathlib.Path("plain").write_bytes(b"alt=9\n")
    os.rename("plain", "feed")
    time.sleep(3)
    assert not is_pipe() and read("feed") == b"alt=9\n" and read("log").count(WARNING) == 1

    os.remove("feed")
    time.sleep(3)
    send(b"alt=3")
    expect_out(b"record 1 alt=1", b"record 2 alt=2", b"record 3 alt=3")


def test_a_quiet_writer_of_a_removed_pipe_is_still_read():
    start(*LOGGER)
    writer = os.open("feed", os.O_WRONLY)
    os.write(writer, b"alt=1\n")
    os.remove("feed")
    time.sleep(4)
    os.write(writer, b"alt=2\n")
    expect_out(b"record 1 alt=1", b"record 2 alt=2")
    assert is_pipe()
    os.close(writer)


def count_open_pipes(relay):
    """Counts the relay's descriptors for pipes that are or were in this folder."""
    while True:
        paths = pathlib.Path(f"/proc/{relay.pid}/fd").iterdir()
        with contextlib.suppress(FileNotFoundError):  # If one is closed meanwhile, count again.
            return sum(path.is_fifo() and os.getcwd() in os.path.realpath(path) for path in paths)


# Each is a command that takes the pipe away, and whether it leaves something else in its place.
MISHAPS = [
    ("rm feed", False),
    ("mv feed moved", False),
    ("mkfifo new; mv new feed", False),
    ("touch new; mv new feed", True),
    ("ln -s nowhere new; mv new feed", True),
]


def test_however_the_pipe_goes_every_writer_is_read_and_no_lines_are_joined():
    relay = start(*LOGGER)
    pipes_at_first = count_open_pipes(relay)
    sent, old_writers, warnings = [], [], 0
    for mishap, is_obstacle in MISHAPS:
        for said in [None, b"", b"first "]:  # by the old pipe's writer, if it has one
            print(f"  {mishap}, after {said}", flush=True)
            if said is not None:
                old_writers.append((os.open("feed", os.O_WRONLY), said))
                os.write(*old_writers[-1])
            subprocess.run(mishap, shell=True, check=True)
            if is_obstacle:
                warnings += 1
                wait_for(lambda: read("log").count(WARNING) == warnings, 3)
                os.remove("feed")

            wait_for(is_pipe, 3)
            sent.append(b"new %d" % len(sent))
            send(sent[-1])
            expect_out(*as_records(sent))

    for writer, said in old_writers:
        os.write(writer, b"old\n")
        os.close(writer)
        sent.append(said + b"old")
        expect_out(*as_records(sent))

    assert read("log").count(WARNING) == warnings
    wait_for(lambda: count_open_pipes(relay) == pipes_at_first)


def test_a_pipe_that_is_moved_away_and_back_keeps_its_lines_whole():
    start(*LOGGER)
    writer = os.open("feed", os.O_WRONLY)
    os.write(writer, b"first ")
    os.rename("feed", "moved")
    wait_for(lambda: MADE in read("log"), 3)
    os.rename("moved", "feed")
    time.sleep(1.5)
    for _ in range(100):
        os.write(writer, b"half\nfirst ")
        time.sleep(0.001)
    os.write(writer, b"half\n")
    os.close(writer)
    send(b"end")
    expect_out(*as_records([b"first half"] * 101 + [b"end"]))


def test_the_pipe_is_made_again_while_its_old_writer_is_more_than_the_disk_can_take():
    start("--memory", "1K", *MUTE)
    with open("feed", "wb") as feed:
        relays.append(subprocess.Popen(["yes"], stdout=feed))
    time.sleep(0.5)
    os.remove("feed")
    wait_for(is_pipe, 3)
    assert relays[-1].poll() is None


run_tests(globals())
