#!/usr/bin/env python3
"""Takes the spool, or its progress file, away from the built relay."""
import itertools
import os
import pathlib
import signal
import subprocess
import time

from harness import *

MADE = b"made it again"


def while_suspended(relay, script):
    """Runs a command of several steps, without the relay making anything again between them."""
    relay.send_signal(signal.SIGSTOP)
    subprocess.run(script, shell=True, check=True)
    relay.send_signal(signal.SIGCONT)


def start_and_deliver_two():
    relay = start(*LOGGER)
    send(*altitudes(2))
    expect_out(*as_records(altitudes(2)))
    time.sleep(0.2)
    return relay


def expect_a_second_relay_to_be_refused():
    result = subprocess.run(command("--feed", "other", *MUTE), capture_output=True, timeout=10)
    assert result.returncode == 1 and b"another relay" in result.stderr, result


def test_a_kill_reuses_no_number_once_what_was_removed_has_been_made_again():
    for mishap in ["rm spool/progress", "rm -r spool", "mv spool old"]:
        with in_new_folder(mishap.replace("/", " ")):
            relay = start_and_deliver_two()
            while_suspended(relay, mishap)
            wait_for(lambda: MADE in read("log"), 2)
            expect_a_second_relay_to_be_refused()
            stop(relay, signal.SIGKILL)

            start(*LOGGER)
            send(b"alt=3")
            expect_out(*as_records(altitudes(2)), b"gap 3 1000 crash", b"record 1001 alt=3")


def test_a_stop_straight_after_a_removal_reuses_no_number_and_leaves_no_gap():
    for mishap in ["rm spool/progress", "rm -r spool", "mv spool old"]:
        with in_new_folder(mishap.replace("/", " ")):
            relay = start_and_deliver_two()
            while_suspended(relay, mishap)
            assert stop(relay) == 0 and MADE in read("log")

            start(*LOGGER)
            send(b"alt=3")
            expect_out(*as_records(altitudes(3)))


def expect_each_number_once(sent, may_be_damaged):
    """Checks that the consumer got line N as record N, or a gap if it may have gone with the spool."""
    entries = [entry.split() for entry in read("out").splitlines()]
    number = 1
    while number <= len(sent):
        kind, first, *rest = entry = entries.pop(0)
        assert int(first) == number, entry
        if kind == b"record":
            assert rest == [sent[number - 1]], entry
            number += 1
        else:
            assert rest[1] == b"damaged" and int(rest[0]) <= may_be_damaged, entry
            number = int(rest[0]) + 1
    assert all(int(entry[1]) > len(sent) for entry in entries), entries


# Each is a command, and whether it takes the segments too.
MISHAPS = [
    ("rm spool/progress", False),
    ("mv spool/progress spool/old", False),
    ("cp spool/progress copy; mv copy spool/progress", False),
    ("rm -r spool/*", True),
    ("mv spool old; rm -r old", True),
    ("mv spool old", True),
    ("mv spool old; mkdir -p spool", True),
]


def test_whatever_goes_and_however_the_run_ends_each_number_keeps_its_record_or_is_damaged():
    sent = altitudes(1500)
    for (mishap, takes_segments), ending in itertools.product(MISHAPS, ["SIGTERM", "SIGKILL"]):
        with in_new_folder(f"{mishap}, then {ending}".replace("/", " ")):
            relay = start("--save-within", "100ms", "--memory", "16K", *MUTE)
            send(*sent[:500])
            wait_for(lambda: is_saved_through(500))
            while_suspended(relay, mishap)
            wait_for(lambda: MADE in read("log"), 2)
            send(*sent[500:])
            wait_for(lambda: is_saved_through(1500))
            assert stop(relay, signal.Signals[ending]) == (0 if ending == "SIGTERM" else -9)

            start(*LOGGER)
            send(b"end")
            wait_for(lambda: out_ends_with(b" end\n"))
            expect_each_number_once(sent, may_be_damaged=500 if takes_segments else 0)


def is_saved_through(number):
    return any(pathlib.Path("spool/segments").glob(f"*-{number:012}.seg"))


def test_records_that_went_with_the_spool_are_damaged_even_if_a_crash_comes_next():
    relay = start("--save-within", "100ms", *MUTE)
    send(*altitudes(2))
    wait_for(lambda: is_saved_through(2))
    os.rename("spool", "old")
    wait_for(lambda: MADE in read("log"), 2)
    stop(relay, signal.SIGKILL)

    start(*LOGGER)
    expect_out(b"gap 1 2 damaged", b"gap 3 1000 crash")


def snapshot():
    paths = [pathlib.Path("spool"), *pathlib.Path("spool").rglob("*")]
    return {path: path.read_bytes() for path in paths if path.is_file()}


def start_another_relay():
    """Its one segment has the same name as the first relay's."""
    arguments = command("--feed", "other", "--save-within", "100ms", *MUTE)
    relays.append(subprocess.Popen(arguments, stderr=subprocess.DEVNULL))
    wait_for(lambda: os.path.exists("other"))
    pathlib.Path("other").write_bytes(b"other=1\nother=2\n")
    wait_for(lambda: is_saved_through(2))
    time.sleep(0.2)
    return relays[-1]


def test_whatever_has_taken_the_spool_is_left_alone_and_delivery_goes_on():
    for intruder in ["a file", "a relay", "a relay that has stopped"]:
        with in_new_folder(intruder):
            relay = start("--save-within", "100ms", "./plot", *LOGGER)
            send(*altitudes(2))
            wait_for(lambda: is_saved_through(2))
            relay.send_signal(signal.SIGSTOP)
            os.rename("spool", "old")
            if intruder == "a file":
                pathlib.Path("spool").write_text("notes")
            elif intruder == "a relay":
                start_another_relay()
            else:
                assert stop(start_another_relay()) == 0
            before = snapshot()
            relay.send_signal(signal.SIGCONT)

            send(b"poison", b"alt=4")
            wait_for(lambda: b"can't save" in read("log"))
            os.symlink("/usr/bin/env", "plot")
            expect_out(b"gap 1 2 damaged", b"gap 3 3 disk-full", b"record 4 alt=4")
            assert stop(relay) == 1 and snapshot() == before and MADE not in read("log")


def test_what_is_in_the_way_is_left_alone_and_once_it_has_gone_no_number_is_reused():
    obstacles = {
        "a file for the spool": ("mv spool old; echo notes > spool", "rm spool"),
        "a file for the progress": ("echo notes > new; mv new spool/progress", "rm spool/progress"),
        "a folder for the progress": ("rm spool/progress; mkdir spool/progress", "rmdir spool/progress"),
        "the spool comes back": ("mv spool old; echo notes > spool", "rm spool; mv old spool"),
    }
    for name, (block, unblock) in obstacles.items():
        with in_new_folder(name):
            relay = start_and_deliver_two()
            while_suspended(relay, block)
            before = snapshot()
            wait_for(lambda: b"can't record progress" in read("log"), 2)
            send(*altitudes(1500)[2:])
            expect_out(*as_records(altitudes(1500)))
            assert snapshot() == before and read("log").count(b"can't record progress") == 1

            while_suspended(relay, unblock)
            time.sleep(2)
            stop(relay, signal.SIGKILL)
            start(*LOGGER)
            expect_out(*as_records(altitudes(1500)), b"gap 1501 2500 crash")


run_tests(globals())
