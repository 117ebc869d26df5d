#!/usr/bin/env python3
"""Checks what the built relay prints with --echo."""
import fcntl
import os
import resource
import signal
import subprocess
import time

from harness import *


def start_echo(*arguments, **options):
    with open("echo", "wb") as echo:
        return start("--echo", *arguments, stdout=echo, **options)


def start_echo_on(kind, *arguments):
    """Returns the relay, and a reader of its echo, which ends when the relay does."""
    relay, output, writer = start_on(kind, "--echo", *arguments)
    writer.close()
    return relay, output


def as_rows(lines):
    return [b"%d %s" % (n + 1, line) for n, line in enumerate(lines)]


def expect_echo(*rows, seconds=1):
    expected = b"".join(row + b"\n" for row in rows)
    wait_for(lambda: os.path.getsize("echo") >= len(expected), seconds)
    assert read("echo") == expected, read("echo")[-2000:]


def test_each_line_is_shown_and_delivered():
    start_echo(*LOGGER)
    send(*altitudes(3))
    expect_echo(b"1 alt=1", b"2 alt=2", b"3 alt=3")
    expect_out(*as_records(altitudes(3)))


def test_nothing_is_shown_without_the_option():
    with open("echo", "wb") as echo:
        relay = start(*LOGGER, stdout=echo)
    send(*altitudes(3))
    expect_out(*as_records(altitudes(3)))
    assert stop(relay) == 0 and read("echo") == b""


def test_a_line_is_shown_once_whatever_the_consumer_does():
    for name, consumer in {"dead": DEAD, "hung": ["--timeout", "1h", *HUNG]}.items():
        with in_new_folder(name):
            relay = start_echo(*consumer)
            send(b"alt=1")
            expect_echo(b"1 alt=1")
            time.sleep(3)
            send(b"alt=2")
            expect_echo(b"1 alt=1", b"2 alt=2")
            assert stop(relay) == 0
            expect_echo(b"1 alt=1", b"2 alt=2")


def test_an_earlier_runs_backlog_is_not_shown():
    relay = start_echo(*DEAD)
    send(b"alt=1", b"alt=2")
    time.sleep(1)
    assert stop(relay) == 0

    relay = start_echo(*LOGGER)
    expect_out(*as_records(altitudes(2)))
    expect_echo()
    send(b"alt=3")
    expect_echo(b"3 alt=3")
    assert stop(relay) == 0
    expect_echo(b"3 alt=3")


def test_numbers_go_on_after_a_crashs_gap():
    relay = start_echo("--save-within", "1h", *DEAD)
    send(b"alt=1")
    expect_echo(b"1 alt=1")
    stop(relay, signal.SIGKILL)

    start_echo(*LOGGER)
    send(b"alt=2")
    expect_echo(b"1001 alt=2")
    expect_out(b"gap 1 1000 crash", b"record 1001 alt=2")


def test_a_bad_record_is_shown_once():
    start_echo(*(word.replace("poison", "garbled") for word in LOGGER))
    send(b"alt=120", b"garbled", b"alt=135")
    expect_echo(b"1 alt=120", b"2 garbled", b"3 alt=135")
    expect_out(b"record 1 alt=120", b"gap 2 2 set-aside", b"record 3 alt=135")
    expect_echo(b"1 alt=120", b"2 garbled", b"3 alt=135")


def test_noise_is_hidden_from_the_screen_but_not_from_the_consumer():
    lines = [b"alt=5\r", b"a\tb\x1b[2J\xff", b"", b"x\r\r"]
    start_echo(*LOGGER)
    send(*lines)
    expect_echo(b"1 alt=5", b"2 a?b?[2J?", b"3 ", b"4 x?")
    expect_out(*as_records(lines))


def test_long_lines_are_cut_and_those_that_are_not_whole_are_skipped():
    start_echo("--memory", "1K", *LOGGER)
    transmit(b"\n".join([b"x" * 200 + b"\r", b"x" * 201, b"x" * 2000, b"alt=4", b"alt="]))
    time.sleep(1)
    send(b"alt=6")
    expect_echo(b"1 " + b"x" * 200, b"2 " + b"x" * 200 + b"...", b"4 alt=4", b"6 alt=6")
    expect_out(
        *as_records([b"x" * 200 + b"\r", b"x" * 201]),
        b"gap 3 3 too-long", b"record 4 alt=4", b"gap 5 5 torn", b"record 6 alt=6",
    )


def test_a_line_that_there_is_no_room_to_keep_is_shown():
    start_echo("--memory", "1K", *DEAD)
    os.rmdir("spool/segments")
    open("spool/segments", "w").close()
    send(*altitudes(500))
    expect_echo(*as_rows(altitudes(500)))
    wait_for(lambda: b"memory and disk are full" in read("log"))


def test_a_stop_shows_every_line_that_it_reads():
    for count in [10_000, 1_000_000]:
        with in_new_folder(f"{count} lines"):
            relay = start_echo(*DEAD)
            send(*altitudes(count))
            assert stop(relay) == 0
            expect_echo(*as_rows(altitudes(count)))


def numbers_in(shown):
    """Checks that these are whole rows of `altitudes`, in order, and returns their numbers."""
    numbers = [int(row.split()[0]) for row in shown.splitlines()]
    assert shown == b"".join(b"%d alt=%d\n" % (n, n) for n in sorted(set(numbers)))
    return numbers


def test_an_output_that_is_unread_or_closed_costs_no_record_and_no_exit_code():
    for kind in OUTPUTS:
        for is_closed in [False, True]:
            with in_new_folder(f"a {kind} that's {'closed' if is_closed else 'unread'}"):
                relay, output = start_echo_on(kind, *LOGGER)
                if is_closed:
                    output.close()
                send(*altitudes(50_000))
                expect_out(*as_records(altitudes(50_000)))
                expect_idle(relay)
                assert read("log").count(b"can't print the echo") == is_closed, read("log")
                if "pipe" in kind and not is_closed:
                    assert numbers_in(output.readall())[0] == 1


def test_an_output_that_is_read_again_goes_on_with_the_newest_lines():
    for kind in OUTPUTS:
        with in_new_folder(kind):
            relay, output = start_echo_on(kind, *DEAD)
            send(*altitudes(200_000))
            time.sleep(2)
            send(b"alt=200001")
            numbers = numbers_in(read_until(output, b"200001 alt=200001\n"))
            assert numbers[-3000:] == list(range(197_002, 200_002)) and len(numbers) < 50_000
            assert stop(relay) == 0


def test_stale_lines_are_left_out_even_if_the_output_then_has_room_for_them_all():
    relay, output = start_echo_on("pipe", *DEAD)
    send(*altitudes(50_000))
    time.sleep(3)
    fcntl.fcntl(output, fcntl.F_SETPIPE_SZ, 1 << 20)  # This is like a reader that's very quick.
    time.sleep(0.5)
    numbers = numbers_in(read_until(output, b"50000 alt=50000\n"))
    assert numbers[-4000:] == list(range(46_001, 50_001)) and len(numbers) < 10_000, len(numbers)
    assert stop(relay) == 0


def test_a_stop_lets_a_reader_take_what_is_left():
    for kind in OUTPUTS:
        with in_new_folder(kind):
            relay, output = start_echo_on(kind, *DEAD)
            send(*altitudes(10_000))
            relay.terminate()
            time.sleep(0.2)
            assert numbers_in(read_until(output, b"10000 alt=10000\n")) == list(range(1, 10_001))
            assert relay.wait(60) == 0


def test_a_named_pipe_can_get_a_new_reader():
    os.mkfifo("echo")
    first = os.open("echo", os.O_RDONLY | os.O_NONBLOCK)
    start_echo(*DEAD)
    send(b"alt=1")
    with open(first, "rb", buffering=0) as output:
        assert read_until(output, b"\n") == b"1 alt=1\n"
    send(b"alt=2")
    wait_for(lambda: b"can't print the echo" in read("log"))
    with open("echo", "rb", buffering=0) as output:
        assert read_until(output, b"\n") == b"2 alt=2\n"


def test_an_output_that_never_works_costs_no_record_and_no_exit_code():
    for name, redirection in {"full": "> /dev/full", "missing": ">&-"}.items():
        with in_new_folder(name):
            os.mkfifo("feed")
            shell = ["sh", "-c", f'exec "$@" {redirection} 2> log', "sh"]
            relays.append(subprocess.Popen(shell + command("--echo", *LOGGER)))
            send(*altitudes(3))
            expect_out(*as_records(altitudes(3)))
            assert stop(relays[-1]) == 0
            assert not any(b"alt=" in read(path) for path in ["log", "spool/progress"])


def test_a_row_that_a_full_disk_cut_short_is_finished_when_there_is_room():
    start_echo("--save-within", "1h", *DEAD)
    whole = b"".join(row + b"\n" for row in as_rows(altitudes(1000)))
    resource.prlimit(relays[-1].pid, resource.RLIMIT_FSIZE, (10_000, resource.RLIM_INFINITY))
    send(*altitudes(1000))
    time.sleep(1.5)
    assert read("echo") == whole[:10_000] and whole[9_999] != ord("\n")
    assert read("log").count(b"can't print the echo") == 1

    resource.prlimit(relays[-1].pid, resource.RLIMIT_FSIZE, (resource.RLIM_INFINITY,) * 2)
    expect_echo(*as_rows(altitudes(1000)))
    assert stop(relays[-1]) == 0


run_tests(globals())
