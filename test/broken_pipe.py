#!/usr/bin/env python3
"""Checks what becomes of the next line, once a stop has broken a writer's pipe."""
import os
import time

from harness import *


def is_accepted(writer, data):
    try:
        return os.write(writer, data) == len(data)
    except BrokenPipeError:
        return False


def stop_under_a_quiet_writer():
    """Returns the writer, which has sent one line."""
    relay = start(*LOGGER)
    writer = os.open("feed", os.O_WRONLY)
    os.write(writer, b"alt=1\n")
    expect_out(b"record 1 alt=1")
    time.sleep(0.15)
    assert stop(relay) == 0
    return writer


def test_the_rest_of_a_line_that_met_a_broken_pipe_is_a_gap():
    writer = stop_under_a_quiet_writer()
    assert not is_accepted(writer, b"alt=31")
    start(*LOGGER)
    os.write(writer, b"450\nalt=3\n")
    expect_out(b"record 1 alt=1", b"gap 2 2 torn", b"record 3 alt=3")
    assert b"450" in read("log")
    os.close(writer)


run_tests(globals())
