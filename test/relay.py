#!/usr/bin/env python3
"""Runs the built relay with real pipes, processes and signals."""
import os
import resource
import signal
import subprocess
import time

from harness import *


def test_a_hung_consumer_blocks_nothing_and_a_stop_saves_everything():
    lines = [b"$$BALLOON,%d,52.2134,0.0964,alt=31450,temp=-51.5" % n for n in range(1_000_000)]
    relay = start("--timeout", "1h", *HUNG)
    send(*lines)
    assert stop(relay, signal.SIGINT) == 0

    relay = start(*LOGGER)
    expect_out(*as_records(lines))
    assert stop(relay) == 0
    assert os.listdir("spool/segments") == []


def test_any_bytes_pass_up_to_the_longest_line():
    longest = bytes(range(11, 256)).ljust(4 << 20, b"x")
    start(*LOGGER)
    send(b"", b"\0\xff\r", longest, longest + b"x", b"end")
    expect_out(
        b"record 1 ", b"record 2 \0\xff\r", b"record 3 " + longest, b"gap 4 4 too-long", b"record 5 end"
    )


def test_a_line_that_one_writer_left_unfinished_is_not_joined_to_the_next():
    start(*LOGGER)
    transmit(b"one\ntw")
    wait_for(lambda: b"torn" in read("out"))
    send(b"three")
    expect_out(b"record 1 one", b"gap 2 2 torn", b"record 3 three")


def test_a_bad_record_is_set_aside():
    start(*LOGGER)
    send(b"a", b"poison", b"b")
    expect_out(b"record 1 a", b"gap 2 2 set-aside", b"record 3 b")
    assert read("spool/set-aside") == b"record 2 poison\n"


def test_a_fade_holds_up_the_last_position_for_under_a_second_a_line():
    start("sh", os.path.join(os.path.dirname(__file__), "../examples/logger.sh"), "out")
    send(b"alt=1")
    expect_out(b"1 alt=1")
    send(*[b"garbled"] * 60, b"alt=0", b"garbled")
    wait_for(lambda: out_ends_with(b" alt=0\n"), 20 + 61)
    expect_out(b"1 alt=1", *(b"lost %d %d set-aside" % (n, n) for n in range(2, 62)), b"62 alt=0")


def test_a_disk_that_takes_no_segment_loses_only_what_it_reports():
    def limit_file_size():
        resource.setrlimit(resource.RLIMIT_FSIZE, (16 << 10, 16 << 10))

    relay = start("--memory", "64K", *HUNG, preexec_fn=limit_file_size)
    send(*[b"x" * 960] * 1000)
    assert stop(relay) == 1

    start(*LOGGER)
    send(b"a")
    expect_out(b"gap 1 1000 disk-full", b"record 1001 a")


def test_a_segments_folder_that_is_removed_while_empty_costs_nothing():
    relay = start("--memory", "1K", *DEAD)
    os.rmdir("spool/segments")
    lines = altitudes(500)
    send(*lines)
    assert stop(relay) == 0
    assert read("log").count(b"made it again") == 1

    start(*LOGGER)
    expect_out(*as_records(lines))


def test_a_log_that_nobody_reads_blocks_nothing():
    relay = launch("--timeout", "50ms", "sh", "-c", "yes >&2", stderr=subprocess.PIPE)
    for _ in range(10):
        send(b"x" * 100_000)
        time.sleep(0.1)
    assert stop(relay) == 0

    start(*LOGGER)
    expect_out(*(b"record %d " % n + b"x" * 100_000 for n in range(1, 11)))


def test_a_consumer_that_floods_its_output_and_ignores_sigterm_blocks_nothing():
    relay = start("--timeout", "100ms", "sh", "-c", "trap '' TERM; echo $$ >> pids; exec yes")
    lines = [b"%d" % n + b"x" * 100 for n in range(100_000)]
    send(*lines)
    wait_for(lambda: len(read("pids").split()) >= 2)
    assert stop(relay) == 0
    assert not any(is_running(int(pid)) for pid in read("pids").split())

    start(*LOGGER)
    expect_out(*as_records(lines))


def test_a_consumer_that_is_missing_at_first_is_caught_up():
    start("./plot", *LOGGER)
    send(b"a")
    wait_for(lambda: b"couldn't be started" in read("log"))
    os.symlink("/usr/bin/env", "plot")
    expect_out(b"record 1 a")


def test_the_consumers_arguments_are_not_taken_for_the_relays():
    with open("echo", "wb") as echo:
        script = r'printf "[%s]" "$@" > arguments; while read -r _ n _; do echo ack $n; echo $n > out; done'
        start("sh", "-c", script, "sh", "--echo", "", "--feed", "x", stdout=echo)
    send(b"alt=1")
    expect_out(b"1")
    assert read("arguments") == b"[--echo][][--feed][x]"
    assert read("echo") == b"" and not os.path.lexists("x")


def test_a_consumer_that_exits_with_0_after_each_line_gets_each_record_once():
    relay = start("sh", "-c", 'read -r kind n text && echo "$kind $n $text" >> out && echo ack $n')
    send(*altitudes(3))
    expect_out(*as_records(altitudes(3)))
    assert stop(relay) == 0 and not os.path.exists("spool/set-aside")
    expect_out(*as_records(altitudes(3)))


def test_output_that_is_not_the_next_acknowledgment_is_warned_of_once_and_counts_for_nothing():
    relay = start("--timeout", "1h", "sh", "-c", "read -r line; echo ack 2; echo ok; cat > /dev/null")
    send(*altitudes(2))
    wait_for(lambda: b"ignoring output" in read("log"))
    assert stop(relay) == 0
    [warning] = [line for line in read("log").splitlines() if b"ignoring output" in line]
    assert b"ack 2" in warning, warning

    start(*LOGGER)
    expect_out(*as_records(altitudes(2)))


def test_sighup_does_not_stop_a_relay_that_was_started_to_ignore_it():
    relay = start(*LOGGER, preexec_fn=lambda: signal.signal(signal.SIGHUP, signal.SIG_IGN))
    relay.send_signal(signal.SIGHUP)
    time.sleep(1)
    assert relay.poll() is None
    send(b"alt=1")
    expect_out(b"record 1 alt=1")
    assert stop(relay) == 0


def test_a_pipe_that_is_made_again_is_followed():
    start(*LOGGER)
    os.mkfifo("new")
    os.rename("new", "feed")
    send(b"a")
    expect_out(b"record 1 a")


def test_it_idles_whenever_there_is_nothing_to_do():
    consumers = {"hung": HUNG, "dying": DEAD, "deaf": ["sh", "-c", "exec sleep 300 <&- >&-"]}
    cases = [(writer, "hung") for writer in ["quiet", "gone", "gone with its pipe", "on stdin"]]
    for writer, consumer in cases + [("gone", "dying"), ("gone", "deaf")]:
        with in_new_folder(f"the writer is {writer}, and the consumer is {consumer}"):
            path = "/dev/stdin" if writer == "on stdin" else "feed"
            relay = start("--feed", path, *consumers[consumer], stdin=subprocess.PIPE)
            with relay.stdin if writer == "on stdin" else open("feed", "wb") as feed:
                os.write(feed.fileno(), b"a\n")
                if writer == "gone with its pipe":
                    os.remove("feed")
                    os.mkdir("feed")
                if writer != "quiet":
                    feed.close()
                expect_idle(relay)


def test_it_refuses_to_start_on_a_mistake():
    def expect_refusal(code, message, *arguments):
        result = subprocess.run(command(*arguments), capture_output=True, timeout=60)
        assert result.returncode == code and message in result.stderr, result

    expect_refusal(2, b"COMMAND")
    expect_refusal(2, b"--memory has to be a size", "--memory", "0", "cat")
    expect_refusal(2, b"--timeout", "--timeout", "0s", "cat")
    for wrong in ["0s", "5", "soon", "-1s"]:
        expect_refusal(2, b"--save-within", "--save-within", wrong, "cat")
    assert os.listdir() == []
    expect_refusal(1, b"isn't a named pipe", "--feed", ".", "cat")
    start(*HUNG)
    expect_refusal(1, b"another relay", "cat")


def test_a_relay_that_cannot_start_takes_no_line():
    assert stop(start(*HUNG)) == 0
    with open("spool/progress", "wb") as progress:
        progress.write(b"damaged")
    writer = wait_at_the_pipe("a\n")
    assert subprocess.run(command(*LOGGER), capture_output=True, timeout=60).returncode == 1

    os.remove("spool/progress")
    start(*LOGGER)
    assert writer.wait(60) == 0
    send(b"b")
    wait_for(lambda: out_ends_with(b" b\n"))
    assert read("out") == b"record 1 a\nrecord 2 b\n", read("out")


run_tests(globals())
