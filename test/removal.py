#!/usr/bin/env python3
"""Takes the pipe away from the built relay."""
import os
import pathlib
import time

from harness import *

MADE = b"made it again"
WARNING = b"aren't relayed"


def is_pipe():
    return pathlib.Path("feed").is_fifo()


def test_a_removed_pipe_is_made_again_and_a_file_in_its_place_is_left_alone():
    start(*LOGGER)
    transmit(b"alt=1\n")
    expect_out(b"record 1 alt=1")
    os.remove("feed")
    time.sleep(3)
    assert is_pipe() and read("log").count(MADE) == 1
    transmit(b"alt=2\n")

    pathlib.Path("plain").write_bytes(b"alt=9\n")
    os.rename("plain", "feed")
    time.sleep(3)
    assert not is_pipe() and read("feed") == b"alt=9\n" and read("log").count(WARNING) == 1

    os.remove("feed")
    time.sleep(3)
    transmit(b"alt=3\n")
    expect_out(b"record 1 alt=1", b"record 2 alt=2", b"record 3 alt=3")


def test_a_quiet_writer_of_a_removed_pipe_is_still_read():
    start(*LOGGER)
    writer = os.open("feed", os.O_WRONLY)
    os.write(writer, b"alt=1\n")
    os.remove("feed")
    time.sleep(4)
    os.write(writer, b"alt=2\n")
    expect_out(b"record 1 alt=1", b"record 2 alt=2")
    assert is_pipe()
    os.close(writer)


run_tests(globals())
