#!/usr/bin/env python3
"""Stops the built relay while a writer floods a pipe whose size it has changed."""
import contextlib
import fcntl
import itertools
import os
import threading

from harness import *


def flood_through_a_stop(relay, feed, pipe_bytes, line_bytes, lines_per_write):
    """Writes whole lines flat out until the pipe breaks.

    Returns those that it accepted, and whether it broke in the middle of a line of a long write.
    """
    fcntl.fcntl(feed, fcntl.F_SETPIPE_SZ, pipe_bytes)
    lines = [b"%0*d" % (line_bytes - 1, n) for n in range(lines_per_write)]
    block, accepted_bytes = b"\n".join(lines) + b"\n", 0
    threading.Timer(0.1, relay.terminate).start()
    with contextlib.suppress(BrokenPipeError):
        while True:
            accepted_bytes += os.write(feed, block)
    count, rest = divmod(accepted_bytes, line_bytes)
    return list(itertools.islice(itertools.cycle(lines), count)), rest > 0


def test_a_stop_saves_every_line_in_a_pipe_that_was_enlarged():
    relay = start(*DEAD)
    with open("feed", "wb") as feed:
        accepted, _ = flood_through_a_stop(relay, feed.fileno(), 1 << 20, 19, 100)
    expect_all_saved(relay, accepted)


def test_whatever_the_sizes_of_pipe_and_write_a_stop_saves_every_accepted_line():
    # A write of over 4K may arrive in parts, so its writer has to leave to be trusted.
    writers = [(1, "leaves"), (4, "gives up and stays"), (100, "leaves")]
    for pipe_bytes, (lines, then) in itertools.product([4 << 10, 512 << 10, 1 << 20], writers):
        with in_new_folder(f"a pipe of {pipe_bytes}, and a writer of {lines} lines that {then}"):
            relay = start(*MUTE)
            with open("feed", "wb") as feed:
                accepted = flood_through_a_stop(relay, feed.fileno(), pipe_bytes, 999, lines)
                if then == "leaves":
                    feed.close()
                expect_all_saved(relay, *accepted)


run_tests(globals())
