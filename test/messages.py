#!/usr/bin/env python3
"""Checks what becomes of the messages that a consumer prints on standard error."""
import fcntl
import os
import pty
import subprocess
import sys
import termios

from harness import *


def chatty(message=r'b"low battery\n"'):
    """A consumer that prints `message`, a Python expression, for each line that says "warn"."""
    return [sys.executable, "-c", f"""
import os, sys
with open("starts", "ab") as starts: starts.write(b"x")
with open("out", "ab", buffering=0) as out:
    for line in sys.stdin.buffer:
        kind, number, text = line.split(b" ", 2)
        if text == b"warn\\n":
            sys.stderr.buffer.write({message})
            sys.stderr.flush()
        if kind != b"probe": out.write(line)
        os.write(1, b"ack " + number + b"\\n")
"""]


def launch(*arguments, **options):
    """Like `start`, for a relay whose log can't be read."""
    os.mkfifo("feed")
    relays.append(subprocess.Popen(command(*arguments), **options))
    return relays[-1]


def expect_acknowledged_at_once(lines, earlier=()):
    send(*lines)
    expected = as_records([*earlier, *lines])
    wait_for(lambda: out_ends_with(expected[-1] + b"\n"), 2)
    expect_out(*expected)
    assert read("starts") == b"x" and not os.path.exists("spool/set-aside")


def test_a_message_costs_no_record_once_the_echo_has_filled_the_pipe():
    reader, writer = os.pipe()
    launch("--echo", "--timeout", "1s", *chatty(), stdout=writer, stderr=writer)
    send(*altitudes(10_000))
    expect_out(*as_records(altitudes(10_000)))
    expect_acknowledged_at_once([b"warn", b"alt=0"], altitudes(10_000))


def take_terminal():
    os.setsid()
    fcntl.ioctl(2, termios.TIOCSCTTY, 0)


def open_terminal_with_tostop():
    reader, writer = pty.openpty()
    modes = termios.tcgetattr(writer)
    modes[3] |= termios.TOSTOP
    termios.tcsetattr(writer, termios.TCSANOW, modes)
    return open(reader, "rb", buffering=0), writer


def test_a_message_costs_no_record_on_a_terminal_with_tostop():
    output, writer = open_terminal_with_tostop()
    launch(*chatty(), stderr=writer, preexec_fn=take_terminal)
    expect_acknowledged_at_once([b"alt=1", b"warn", b"alt=2"])
    read_until(output, b"low battery\r\n")


run_tests(globals())
