#!/usr/bin/env python3
"""Takes the spool, or its progress file, away from the built relay."""
import signal
import subprocess
import time

from harness import *

MADE = b"made it again"


def shell(script):
    subprocess.run(script, shell=True, check=True)


def start_and_deliver_two(*options):
    relay = start(*options, *LOGGER)
    send(*altitudes(2))
    expect_out(*as_records(altitudes(2)))
    time.sleep(0.2)
    return relay


def expect_a_second_relay_to_be_refused():
    result = subprocess.run(command("--feed", "other", *MUTE), capture_output=True, timeout=10)
    assert result.returncode == 1 and b"another relay" in result.stderr, result


def test_a_kill_reuses_no_number_once_what_was_removed_has_been_made_again():
    for mishap in ["rm spool/progress", "rm -r spool", "mv spool old"]:
        with in_new_folder(mishap.replace("/", " ")):
            relay = start_and_deliver_two()
            shell(mishap)
            wait_for(lambda: MADE in read("log"), 2)
            expect_a_second_relay_to_be_refused()
            stop(relay, signal.SIGKILL)

            start(*LOGGER)
            send(b"alt=3")
            expect_out(*as_records(altitudes(2)), b"gap 3 1000 crash", b"record 1001 alt=3")


def test_a_stop_straight_after_a_removal_reuses_no_number_and_leaves_no_gap():
    for mishap in ["rm spool/progress", "rm -r spool", "mv spool old"]:
        with in_new_folder(mishap.replace("/", " ")):
            relay = start_and_deliver_two()
            shell(mishap)
            assert stop(relay) == 0 and MADE in read("log")

            start(*LOGGER)
            send(b"alt=3")
            expect_out(*as_records(altitudes(3)))


run_tests(globals())
