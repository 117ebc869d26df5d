#!/usr/bin/env python3
"""Checks what becomes of the messages that a consumer prints on standard error."""
import fcntl
import itertools
import os
import pty
import resource
import select
import signal
import subprocess
import sys
import termios
import threading
import time

from harness import *


def chatty(message=r'b"low battery\n"'):
    """A consumer that prints `message`, a Python expression, for each line that says "warn"."""
    return [sys.executable, "-c", f"""
import os, sys
with open("starts", "ab") as starts: starts.write(b"x")
with open("out", "ab", buffering=0) as out:
    for line in sys.stdin.buffer:
        kind, number, text = line.split(b" ", 2)
        if text == b"warn\\n":
            sys.stderr.buffer.write({message})
            sys.stderr.flush()
        if kind != b"probe": out.write(line)
        os.write(1, b"ack " + number + b"\\n")
"""]


def expect_acknowledged_at_once(lines, earlier=()):
    send(*lines)
    expected = as_records([*earlier, *lines])
    wait_for(lambda: out_ends_with(expected[-1] + b"\n"), 2)
    expect_out(*expected)
    assert read("starts") == b"x" and not os.path.exists("spool/set-aside")


def test_a_message_costs_no_record_once_the_echo_has_filled_the_output():
    for kind in ["pipe", "terminal"]:
        with in_new_folder(kind):
            reader, writer = open_output(kind)
            launch("--echo", "--timeout", "1s", *chatty(), stdout=writer, stderr=writer)
            send(*altitudes(10_000))
            expect_out(*as_records(altitudes(10_000)))
            expect_acknowledged_at_once([b"warn", b"alt=0"], altitudes(10_000))


def take_terminal():
    os.setsid()
    fcntl.ioctl(2, termios.TIOCSCTTY, 0)


def open_terminal_with_tostop():
    reader, writer = pty.openpty()
    modes = termios.tcgetattr(writer)
    modes[3] |= termios.TOSTOP
    termios.tcsetattr(writer, termios.TCSANOW, modes)
    return open(reader, "rb", buffering=0), writer


def test_a_message_costs_no_record_on_a_terminal_with_tostop():
    output, writer = open_terminal_with_tostop()
    launch(*chatty(), stderr=writer, preexec_fn=take_terminal)
    expect_acknowledged_at_once([b"alt=1", b"warn", b"alt=2"])
    read_until(output, b"low battery\r\n")


def test_a_message_does_not_stop_a_relay_that_was_put_in_the_background_under_tostop():
    # This is the shell. SIGUSR1 takes the terminal from the relay, and SIGUSR2 gives it back.
    shell = [sys.executable, "-c", """
import os, signal, sys
signal.signal(signal.SIGTTOU, signal.SIG_IGN)
relay = os.fork()
if relay == 0:
    os.setpgid(0, 0)
    os.tcsetpgrp(2, os.getpid())
    signal.signal(signal.SIGTTOU, signal.SIG_DFL)
    __import__("ctypes").CDLL(None).prctl(1, signal.SIGKILL)  # It dies with the shell.
    os.execv(sys.argv[1], sys.argv[1:])
signal.signal(signal.SIGUSR1, lambda *_: os.tcsetpgrp(2, os.getpid()))
signal.signal(signal.SIGUSR2, lambda *_: os.tcsetpgrp(2, relay))
os.wait()
"""]
    output, writer = open_terminal_with_tostop()
    os.mkfifo("feed")
    relays.append(subprocess.Popen(shell + command(*chatty()), stderr=writer, preexec_fn=take_terminal))
    read_until(output, b"is 1\r\n", 10)
    expect_acknowledged_at_once([b"alt=1"])
    relays[-1].send_signal(signal.SIGUSR1)
    wait_for(lambda: os.tcgetpgrp(output.fileno()) == relays[-1].pid)
    expect_acknowledged_at_once([b"warn", b"alt=2"], [b"alt=1"])
    expect_acknowledged_at_once([b"alt=3"], [b"alt=1", b"warn", b"alt=2"])
    relays[-1].send_signal(signal.SIGUSR2)
    read_until(output, b"low battery\r\n", 2)


# This one isn't even the relay's controlling terminal.
KINDS = [*OUTPUTS, "foreign terminal of another session"]


def fill(writer):
    os.set_blocking(writer.fileno(), False)
    for _ in range(3):  # A terminal or a socket passes some on, and then has room again.
        while writer.write(b"."):
            pass
        time.sleep(0.02)
    os.set_blocking(writer.fileno(), True)


MESSAGES = [r'b"low battery\n"', r'b"x" * 200_000', r'b"\xff\x1b\n" * 1_000_000']


def test_no_message_costs_a_record_whatever_standard_error_is_and_whatever_state_it_is_in():
    for kind, state in itertools.product(KINDS, ["unread", "full", "closed"]):
        with in_new_folder(f"a {kind} that's {state}"):
            consumer = chatty(f"[{', '.join(MESSAGES)}][int(number) % 3]")
            relay, output, writer = start_on(kind, "--timeout", "1s", *consumer, logs_there=True)
            if state == "full":
                fill(writer)
            if state == "closed":
                output.close()
            expect_acknowledged_at_once([b"warn"] * 6 + [b"alt=0"])
            assert stop(relay) == 0


def test_a_long_message_costs_no_record_on_a_pipe_that_was_full_from_the_start():
    reader, writer = os.pipe()
    fill(open(writer, "wb", buffering=0, closefd=False))
    relay = launch("--timeout", "1s", *chatty(MESSAGES[1]), stdout=writer, stderr=writer)
    send(*altitudes(10_000))
    expect_out(*as_records(altitudes(10_000)))
    expect_acknowledged_at_once([b"warn", b"alt=0"], altitudes(10_000))
    expect_idle(relay)


def test_a_message_costs_no_record_and_no_exit_code_if_standard_error_never_works():
    for name, redirection in {"full": "2> /dev/full", "missing": "2>&-"}.items():
        with in_new_folder(name):
            os.mkfifo("feed")
            shell = ["sh", "-c", f'exec "$@" {redirection}', "sh"]
            relays.append(subprocess.Popen(shell + command(*chatty())))
            expect_acknowledged_at_once([b"warn", b"alt=0"])
            expect_idle(relays[-1])


def test_messages_appear_in_order_while_they_are_read():
    numbered = r'b"".join(b"%s %d\n" % (number, n) for n in range(10_000))'
    expected = b"".join(b"%d %d\n" % (number, n) for number in [1, 2, 3] for n in range(10_000))
    for kind in KINDS:
        with in_new_folder(kind):
            relay, output, writer = start_on(kind, *chatty(numbered), logs_there=True)
            send(b"warn", b"warn", b"warn")
            assert read_until(output, b"\n3 9999\n", 10) == expected


def test_the_last_message_before_the_consumer_dies_appears_though_it_has_no_newline():
    start("sh", "-c", r"printf 'first\nno display' >&2; exit 1")
    wait_for(lambda: read("log").count(b"exited with 1") >= 2)
    lines = [line.partition(b",")[0] for line in read("log").splitlines()[1:7]]
    assert lines == [b"first", b"no display", b"the consumer exited with 1"] * 2, lines


def test_messages_appear_again_once_a_full_disk_has_room():
    relay = start(*chatty(r'b"x" * 20_000 + b" " + number + b"\n"'))
    wait_for(lambda: read("starts"))  # The consumer mustn't inherit the limit.
    resource.prlimit(relay.pid, resource.RLIMIT_FSIZE, (10_000, resource.RLIM_INFINITY))
    expect_acknowledged_at_once([b"warn"])
    resource.prlimit(relay.pid, resource.RLIMIT_FSIZE, (resource.RLIM_INFINITY,) * 2)
    send(b"warn")
    wait_for(lambda: read("log").endswith(b"x 2\n"), 5)
    assert stop(relay) == 0


def test_a_stop_lets_a_reader_take_the_last_messages():
    relay, output, writer = start_on("terminal", "sh", "-c", "cat; seq 30000 >&2", logs_there=True)
    relay.terminate()
    time.sleep(0.2)
    assert read_until(output, b"\n30000\n") == b"".join(b"%d\n" % (n + 1) for n in range(30_000))
    assert relay.wait(60) == 0


def test_a_flood_of_messages_does_not_hold_up_the_feed_on_a_terminal_that_is_read_slowly():
    relay, output, writer = start_on("terminal", "--timeout", "1h", "sh", "-c", "yes >&2", logs_there=True)

    def read_slowly():
        while relay.poll() is None:
            if select.select([output], [], [], 0)[0]:
                output.read(4096)
            time.sleep(0.1)

    threading.Thread(target=read_slowly, daemon=True).start()
    time.sleep(0.5)
    began = time.monotonic()
    send(*[b"x" * 999] * 10_000)
    assert time.monotonic() - began < 5  # A wait for the terminal at each read would take over 15.


run_tests(globals())
