#!/usr/bin/env python3
"""Runs the built relay, $PROGRAM, with real pipes, processes and signals.

With arguments, it runs just the tests that have those words in their names.
"""
import contextlib
import itertools
import os
import resource
import select
import signal
import subprocess
import sys
import time

PROGRAM = os.environ["PROGRAM"]

# Appends what it's delivered to the file out, and dies on any line that says "poison".
LOGGER = [sys.executable, "-c", """
import os
with open("out", "ab", buffering=0) as out:
    rest = b""
    while chunk := os.read(0, 1 << 16):
        *lines, rest = (rest + chunk).split(b"\\n")
        for line in lines:
            if line.endswith(b"poison"): os._exit(1)
            if not line.startswith(b"probe"): out.write(line + b"\\n")
            os.write(1, b"ack " + line.split(b" ", 2)[1] + b"\\n")
"""]
HUNG = ["sleep", "300"]
MUTE = ["sh", "-c", "exec cat > /dev/null"]  # Unlike a hung one, it doesn't hold up a stop.

relays = []


@contextlib.contextmanager
def in_new_folder(name):
    """Runs one case in a folder of its own, and then kills what it started."""
    print(name, flush=True)
    os.mkdir(name)
    os.chdir(name)
    try:
        yield
    finally:
        os.chdir("..")
        for relay in relays:
            relay.kill()
            relay.wait()


def wait_for(condition, seconds=60):
    deadline = time.monotonic() + seconds
    while not condition():
        assert time.monotonic() < deadline, f"timed out, with this log: {read('log')[-2000:]}"
        time.sleep(0.01)


def read(path):
    if not os.path.exists(path):
        return b""
    with open(path, "rb") as file:
        return file.read()


def command(*arguments):
    return [PROGRAM, "--feed", "feed", "--spool", "spool", *arguments]


def start(*arguments, **options):
    with open("log", "wb") as log:
        relays.append(subprocess.Popen(command(*arguments), stderr=log, **options))
    wait_for(lambda: b"reading the feed" in read("log"))
    return relays[-1]


def stop(relay, how=signal.SIGTERM):
    relay.send_signal(how)
    return relay.wait(60)


def transmit(data):
    with open("feed", "wb") as feed:
        feed.write(data)


def expect_out(*lines):
    expected = b"".join(line + b"\n" for line in lines)
    wait_for(lambda: os.path.exists("out") and os.path.getsize("out") >= len(expected))
    assert read("out") == expected, read("out")[:2000]


def is_running(pid):
    stat = read(f"/proc/{pid}/stat")
    return stat != b"" and b") Z " not in stat


def test_a_hung_consumer_blocks_nothing_and_a_stop_saves_everything():
    lines = [b"$$BALLOON,%d,52.2134,0.0964,alt=31450,temp=-51.5" % n for n in range(1_000_000)]
    relay = start("--timeout", "1h", *HUNG)
    transmit(b"\n".join(lines) + b"\n")
    assert stop(relay, signal.SIGINT) == 0

    relay = start(*LOGGER)
    expect_out(*(b"record %d %s" % (n + 1, line) for n, line in enumerate(lines)))
    assert stop(relay) == 0
    assert os.listdir("spool/segments") == []


def test_any_bytes_pass_up_to_the_longest_line():
    longest = bytes(range(11, 256)).ljust(4 << 20, b"x")
    start(*LOGGER)
    transmit(b"\n\0\xff\r\n" + longest + b"\n" + longest + b"x\nend\n")
    expect_out(
        b"record 1 ", b"record 2 \0\xff\r", b"record 3 " + longest, b"gap 4 4 too-long", b"record 5 end"
    )


def test_a_line_that_one_writer_left_unfinished_is_not_joined_to_the_next():
    start(*LOGGER)
    transmit(b"one\ntw")
    wait_for(lambda: b"torn" in read("out"))
    transmit(b"three\n")
    expect_out(b"record 1 one", b"gap 2 2 torn", b"record 3 three")


def test_a_bad_record_is_set_aside():
    start(*LOGGER)
    transmit(b"a\npoison\nb\n")
    expect_out(b"record 1 a", b"gap 2 2 set-aside", b"record 3 b")
    assert read("spool/set-aside") == b"record 2 poison\n"


def test_a_crash_is_a_gap_and_leaves_no_half_line_and_no_consumer():
    relay = start("--memory", "140", "sh", "-c", "sleep 300 & echo $! > pid; wait")
    holder = os.open("feed", os.O_RDWR)  # This keeps the pipe's contents while no relay runs.
    os.write(holder, b"a\nb\nc\nfirst half")
    wait_for(lambda: os.listdir("spool/segments") == ["000000000001-000000000002.seg"])
    wait_for(lambda: read("pid").endswith(b"\n"))
    stop(relay, signal.SIGKILL)
    wait_for(lambda: not is_running(int(read("pid"))))

    os.write(holder, b" second half\nd\n")
    start(*LOGGER)
    expect_out(
        b"record 1 a", b"record 2 b", b"gap 3 1000 crash", b"gap 1001 1001 torn", b"record 1002 d"
    )
    os.close(holder)


def crash_just_after_reading(relay, holder, data):
    """Kills the relay as if it had read `data`, but been too busy with the disk to record that."""
    progress = read("spool/progress")
    os.write(holder, data)
    wait_for(lambda: not select.select([holder], [], [], 0)[0])
    stop(relay, signal.SIGKILL)
    with open("spool/progress", "wb") as file:
        file.write(progress)


def test_a_crash_during_the_first_split_of_a_line_leaves_no_half_line():
    relay = start(*HUNG)
    holder = os.open("feed", os.O_RDWR)
    crash_just_after_reading(relay, holder, b"alt=31")

    os.write(holder, b"450\nend\n")
    start(*LOGGER)
    wait_for(lambda: read("out").endswith(b" end\n"))
    assert read("out") == b"gap 1 1000 crash\ngap 1001 1001 torn\nrecord 1002 end\n", read("out")
    os.close(holder)


def test_wherever_a_crash_cuts_the_feed_each_record_is_a_line_that_was_sent():
    stream = b"ab\ncd\n"
    for cut, between in itertools.product(range(len(stream) + 1), [None, "SIGTERM", "SIGKILL"]):
        with in_new_folder(f"cut at {cut}, then {between}"):
            relay = start(*HUNG)
            holder = os.open("feed", os.O_RDWR)
            crash_just_after_reading(relay, holder, stream[:cut])
            if between:  # A run that reads nothing has to pass the warning on.
                stop(start(*MUTE), signal.Signals[between])

            rest = stream[cut:] + b"ef\nend\n"
            os.write(holder, rest)
            start(*LOGGER)
            wait_for(lambda: read("out").endswith(b" end\n"))
            entries = [line.split() for line in read("out").splitlines()]
            texts = [b"".join(entry[2:]) for entry in entries if entry[0] == b"record"]

            assert set(texts) <= {b"ab", b"cd", b"ef", b"end"}, read("out")

            # Only the line that the crash may have cut can be missing.
            assert texts in (rest.splitlines(), rest.splitlines()[1:]), read("out")
            os.close(holder)


def test_a_crash_after_the_writer_has_gone_costs_no_later_line():
    relay = start(*LOGGER)
    transmit(b"x" * 1_000_000 + b"\nunfinished")
    wait_for(lambda: b"torn" in read("out"))
    transmit(b"a\n")
    wait_for(lambda: b"record 3 a" in read("out"))
    stop(relay, signal.SIGKILL)

    start(*LOGGER)
    transmit(b"b\n")
    wait_for(lambda: read("out").endswith(b" 1000 crash\nrecord 1001 b\n"))


def test_a_stop_in_the_middle_of_a_line_delivers_neither_half():
    relay = start(*HUNG)
    holder = os.open("feed", os.O_RDWR)
    os.write(holder, b"a\nfirst half")
    assert stop(relay, signal.SIGHUP) == 0

    os.write(holder, b" second half\nb\n")
    start(*LOGGER)
    expect_out(b"record 1 a", b"gap 2 2 torn", b"gap 3 3 torn", b"record 4 b")
    os.close(holder)


def write_through_a_stop(relay, feed):
    """Writes lines flat out until the relay has gone, and returns those that the pipe accepted."""
    lines = []
    os.set_blocking(feed, False)
    while relay.poll() is None:
        line = b"line %d" % len(lines)
        try:
            os.write(feed, line + b"\n")
        except BlockingIOError:
            continue
        except BrokenPipeError:
            break
        lines.append(line)
        if len(lines) == 1000:
            relay.send_signal(signal.SIGTERM)
    assert relay.wait(60) == 0
    return lines


def as_records(lines):
    return [b"record %d %s" % (n + 1, line) for n, line in enumerate(lines)]


def expect_delivered_or_reported(accepted):
    start(*LOGGER)
    transmit(b"end\n")
    wait_for(lambda: read("out").endswith(b" end\n"))
    *arrived, _ = read("out").splitlines()

    # The pipe may accept a few lines between the relay's last read and its close.
    if arrived != accepted:
        *records, gap = arrived
        assert gap == b"gap %d %d torn" % (len(arrived), len(arrived)), (gap, len(accepted))
        assert len(records) >= 1000 and records == accepted[:len(records)]


def test_a_stop_that_cuts_a_writer_off_loses_nothing_silently():
    relay = start(*HUNG)
    feed = os.open("feed", os.O_WRONLY)
    accepted = as_records(write_through_a_stop(relay, feed))
    os.close(feed)
    expect_delivered_or_reported(accepted)


def come_and_go_through_a_stop(relay, lines_per_visit, pause):
    """Like write_through_a_stop, but opens the pipe again and again, as `echo > feed` does."""
    lines, is_stopping = [], False
    while True:
        try:
            feed = os.open("feed", os.O_WRONLY | os.O_NONBLOCK)
        except OSError:  # It has no reader any more.
            break
        try:
            for _ in range(lines_per_visit):
                line = b"line %d" % len(lines)
                os.write(feed, line + b"\n")
                lines.append(line)
        except (BlockingIOError, BrokenPipeError):
            pass
        os.close(feed)
        if pause:
            time.sleep(pause)
        if len(lines) >= 1000 and not is_stopping:
            relay.send_signal(signal.SIGTERM)
            is_stopping = True
    assert relay.wait(60) == 0
    return lines


def test_a_stop_that_cuts_off_writers_who_come_and_go_loses_nothing_silently():
    for lines_per_visit, pause in itertools.product([1, 2, 10, 100], [0, 0.0001]):
        with in_new_folder(f"{lines_per_visit} lines, then {pause}s"):
            accepted = come_and_go_through_a_stop(start(*MUTE), lines_per_visit, pause)
            expect_delivered_or_reported(as_records(accepted))


def test_a_writer_that_keeps_the_pipe_open_loses_nothing_across_a_stop():
    relay = start(*HUNG)
    holder = os.open("feed", os.O_RDWR)
    accepted = as_records(write_through_a_stop(relay, holder))

    start(*LOGGER)
    expect_out(*accepted)
    os.close(holder)


def test_a_disk_that_takes_no_segment_loses_only_what_it_reports():
    def limit_file_size():
        resource.setrlimit(resource.RLIMIT_FSIZE, (16 << 10, 16 << 10))

    relay = start("--memory", "64K", *HUNG, preexec_fn=limit_file_size)
    transmit((b"x" * 960 + b"\n") * 1000)
    assert stop(relay) == 1

    start(*LOGGER)
    transmit(b"a\n")
    expect_out(b"gap 1 1000 disk-full", b"record 1001 a")


def test_a_segments_folder_that_is_removed_while_empty_costs_nothing():
    relay = start("--memory", "1K", "false")
    os.rmdir("spool/segments")
    lines = [b"alt=%d" % n for n in range(1, 501)]
    transmit(b"\n".join(lines) + b"\n")
    assert stop(relay) == 0
    assert read("log").count(b"made it again") == 1

    start(*LOGGER)
    expect_out(*as_records(lines))


def test_a_log_that_nobody_reads_blocks_nothing():
    os.mkfifo("feed")
    noisy = ["--timeout", "50ms", "sh", "-c", "yes >&2"]
    relays.append(subprocess.Popen(command(*noisy), stderr=subprocess.PIPE))
    for _ in range(10):
        transmit(b"x" * 100_000 + b"\n")
        time.sleep(0.1)
    assert stop(relays[-1]) == 0

    start(*LOGGER)
    expect_out(*(b"record %d " % n + b"x" * 100_000 for n in range(1, 11)))


def test_a_consumer_that_floods_its_output_and_ignores_sigterm_blocks_nothing():
    relay = start("--timeout", "100ms", "sh", "-c", "trap '' TERM; echo $$ >> pids; exec yes")
    lines = [b"%d" % n + b"x" * 100 for n in range(100_000)]
    transmit(b"\n".join(lines) + b"\n")
    wait_for(lambda: len(read("pids").split()) >= 2)
    assert stop(relay) == 0
    assert not any(is_running(int(pid)) for pid in read("pids").split())

    start(*LOGGER)
    expect_out(*as_records(lines))


def test_a_consumer_that_is_missing_at_first_is_caught_up():
    start("./plot", *LOGGER)
    transmit(b"a\n")
    wait_for(lambda: b"couldn't be started" in read("log"))
    os.symlink("/usr/bin/env", "plot")
    expect_out(b"record 1 a")


def test_a_pipe_that_is_made_again_is_followed():
    start(*LOGGER)
    os.mkfifo("new")
    os.rename("new", "feed")
    transmit(b"a\n")
    expect_out(b"record 1 a")


def expect_idle(relay):
    def cpu_seconds():
        user, system = read(f"/proc/{relay.pid}/stat").split()[13:15]
        return (int(user) + int(system)) / os.sysconf("SC_CLK_TCK")

    before = cpu_seconds()
    time.sleep(1)
    assert cpu_seconds() - before < 0.2, cpu_seconds() - before
    assert stop(relay) == 0


def test_it_idles_whenever_there_is_nothing_to_do():
    consumers = {"hung": HUNG, "dying": ["false"], "deaf": ["sh", "-c", "exec sleep 300 <&- >&-"]}
    cases = [(writer, "hung") for writer in ["quiet", "gone", "gone with its pipe", "on stdin"]]
    for writer, consumer in cases + [("gone", "dying"), ("gone", "deaf")]:
        with in_new_folder(f"the writer is {writer}, and the consumer is {consumer}"):
            path = "/dev/stdin" if writer == "on stdin" else "feed"
            relay = start("--feed", path, *consumers[consumer], stdin=subprocess.PIPE)
            with relay.stdin if writer == "on stdin" else open("feed", "wb") as feed:
                os.write(feed.fileno(), b"a\n")
                if writer == "gone with its pipe":
                    os.remove("feed")
                    os.mkdir("feed")
                if writer != "quiet":
                    feed.close()
                expect_idle(relay)


def test_it_refuses_to_start_on_a_mistake():
    def expect_refusal(code, message, *arguments):
        result = subprocess.run(command(*arguments), capture_output=True, timeout=60)
        assert result.returncode == code and message in result.stderr, result

    expect_refusal(2, b"COMMAND")
    expect_refusal(2, b"--memory has to be a size", "--memory", "0", "cat")
    expect_refusal(2, b"--timeout", "--timeout", "0s", "cat")
    expect_refusal(1, b"isn't a named pipe", "--feed", ".", "cat")
    start(*HUNG)
    expect_refusal(1, b"another relay", "cat")


def test_a_relay_that_cannot_start_takes_no_line():
    assert stop(start(*HUNG)) == 0
    with open("spool/progress", "wb") as progress:
        progress.write(b"damaged")
    writer = subprocess.Popen(["sh", "-c", "echo opening; echo a > feed"], stdout=subprocess.PIPE)
    relays.append(writer)
    writer.stdout.readline()
    time.sleep(0.2)
    assert subprocess.run(command(*LOGGER), capture_output=True, timeout=60).returncode == 1

    os.remove("spool/progress")
    start(*LOGGER)
    assert writer.wait(60) == 0
    transmit(b"b\n")
    wait_for(lambda: read("out").endswith(b" b\n"))
    assert read("out") == b"record 1 a\nrecord 2 b\n", read("out")


def main():
    signal.signal(signal.SIGALRM, lambda *_: sys.exit("a write to the feed is blocked"))
    for name, test in list(globals().items()):
        if not name.startswith("test_") or not all(word in name for word in sys.argv[1:]):
            continue
        signal.alarm(180)
        with in_new_folder(name):
            test()


main()
