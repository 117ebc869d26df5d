#!/usr/bin/env python3
"""Stops the built relay while a writer floods a pipe whose size it has changed."""
import fcntl
import itertools

from harness import *


def endless_blocks(line_bytes, lines_per_write):
    lines = [b"%0*d\n" % (line_bytes - 1, n) for n in range(lines_per_write)]
    return itertools.repeat(b"".join(lines))


def test_a_stop_saves_every_line_in_a_pipe_that_was_enlarged():
    relay = start(*DEAD)
    with open("feed", "wb") as feed:
        fcntl.fcntl(feed, fcntl.F_SETPIPE_SZ, 1 << 20)
        accepted = write_through_a_stop(relay, feed.fileno(), endless_blocks(19, 100))
    expect_all_saved(relay, accepted)


def test_whatever_the_sizes_of_pipe_and_write_a_stop_saves_every_accepted_line():
    # A write of over 4K may arrive in parts, so its writer has to leave to be trusted.
    writers = [(1, "leaves"), (4, "gives up and stays"), (100, "leaves")]
    for pipe_bytes, (lines, then) in itertools.product([4 << 10, 512 << 10, 1 << 20], writers):
        with in_new_folder(f"a pipe of {pipe_bytes}, and a writer of {lines} lines that {then}"):
            relay = start(*MUTE)
            with open("feed", "wb") as feed:
                fcntl.fcntl(feed, fcntl.F_SETPIPE_SZ, pipe_bytes)
                accepted = write_through_a_stop(relay, feed.fileno(), endless_blocks(999, lines))
                if then == "leaves":
                    feed.close()
                expect_all_saved(relay, accepted)


run_tests(globals())
