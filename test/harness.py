"""What the scripts share. They run the built relay, $PROGRAM, with real pipes and signals."""
import contextlib
import ctypes
import fcntl
import os
import pty
import select
import signal
import socket
import subprocess
import sys
import termios
import time
import tty

PROGRAM = os.environ["PROGRAM"]

# Appends what it's delivered to the file out, and dies on any line that says "poison".
LOGGER = [sys.executable, "-c", """
import os
with open("out", "ab", buffering=0) as out:
    rest = b""
    while chunk := os.read(0, 1 << 16):
        *lines, rest = (rest + chunk).split(b"\\n")
        for line in lines:
            if line.endswith(b"poison"): os._exit(1)
            if not line.startswith(b"probe"): out.write(line + b"\\n")
            os.write(1, b"ack " + line.split(b" ", 2)[1] + b"\\n")
"""]
HUNG = ["sleep", "300"]
DEAD = ["false"]
MUTE = ["sh", "-c", "exec cat > /dev/null"]  # Unlike a hung one, it doesn't hold up a stop.

relays = []


@contextlib.contextmanager
def in_new_folder(name):
    """Runs one case in a folder of its own, and then kills what it started."""
    print(name, flush=True)
    os.mkdir(name)
    os.chdir(name)
    try:
        yield
    finally:
        os.chdir("..")
        for relay in relays:
            relay.kill()
            relay.wait()


def wait_for(condition, seconds=60):
    deadline = time.monotonic() + seconds
    while not condition():
        assert time.monotonic() < deadline, f"timed out, with this log: {read('log')[-2000:]}"
        time.sleep(0.01)


def read(path):
    try:
        with open(path, "rb") as file:
            return file.read()
    except (FileNotFoundError, ProcessLookupError):  # A file in /proc goes when its process does.
        return b""


def command(*arguments):
    return [PROGRAM, "--feed", "feed", "--spool", "spool", *arguments]


def start(*arguments, **options):
    with open("log", "wb") as log:
        relays.append(subprocess.Popen(command(*arguments), stderr=log, **options))
    wait_for(lambda: b"reading the feed" in read("log"))
    return relays[-1]


def launch(*arguments, **options):
    """Like `start`, for a relay whose log isn't in the file log."""
    os.mkfifo("feed")
    relays.append(subprocess.Popen(command(*arguments), **options))
    return relays[-1]


def stop(relay, how=signal.SIGTERM):
    relay.send_signal(how)
    return relay.wait(60)


def transmit(data):
    with open("feed", "wb") as feed:
        feed.write(data)


def send(*lines):
    transmit(b"".join(line + b"\n" for line in lines))


def wait_at_the_pipe(data):
    """Starts a writer that blocks until the pipe has a reader, and then sends `data` and leaves."""
    script = 'echo opening; printf %s "$0" > feed'
    relays.append(subprocess.Popen(["sh", "-c", script, data], stdout=subprocess.PIPE))
    relays[-1].stdout.readline()
    time.sleep(0.2)
    return relays[-1]


def expect_out(*lines):
    expected = b"".join(line + b"\n" for line in lines)
    wait_for(lambda: os.path.exists("out") and os.path.getsize("out") >= len(expected))
    assert read("out") == expected, read("out")[:2000]


def out_ends_with(ending):
    """Reads only the end, since the file may be very large."""
    with contextlib.suppress(OSError), open("out", "rb") as out:
        out.seek(-len(ending), os.SEEK_END)
        return out.read() == ending


# The relay may not open a foreign one again, as if it were another user's.
OUTPUTS = ["pipe", "terminal", "socket", "foreign pipe", "foreign terminal"]


def open_output(kind):
    """Returns the descriptors of the reader's end and the relay's."""
    if "pipe" in kind:
        return os.pipe()
    if "terminal" in kind:
        reader, writer = pty.openpty()
        tty.setraw(writer)
        return reader, writer
    with socket.create_server(("127.0.0.1", 0)) as server:
        writer = socket.create_connection(server.getsockname())
        writer.setsockopt(socket.SOL_SOCKET, socket.SO_SNDBUF, 8 << 10)
        return server.accept()[0].detach(), writer.detach()


def prepare_output(kind):
    """Call this in the relay's process, before it starts."""
    if "foreign" in kind:
        os.fchmod(1, 0)
        ctypes.CDLL(None).prctl(24, 1, 0, 0, 0)  # Even root then heeds that, lacking CAP_DAC_OVERRIDE.
    if kind == "foreign terminal":  # It's the relay's controlling terminal.
        os.setsid()
        signal.signal(signal.SIGHUP, signal.SIG_IGN)
        fcntl.ioctl(1, termios.TIOCSCTTY, 0)


def start_on(kind, *arguments, logs_there=False):
    """Returns the relay, and both ends of its standard output, which may be its standard error too."""
    reader, writer = open_output(kind)
    output = open(reader, "rb", buffering=0)
    options = {"stdout": writer, "preexec_fn": lambda: prepare_output(kind)}
    if logs_there:
        relay = launch(*arguments, stderr=writer, **options)
        read_until(output, b"is 1\n", 10)
    else:
        relay = start(*arguments, **options)
    assert os.get_blocking(writer)  # A shell may share it.
    return relay, output, open(writer, "wb", buffering=0)


def read_until(output, ending, seconds=1):
    shown, deadline = bytearray(), time.monotonic() + seconds
    while not shown.endswith(ending):
        assert select.select([output], [], [], max(deadline - time.monotonic(), 0))[0], shown[-200:]
        shown += output.read(1 << 16)
    return bytes(shown)


def altitudes(last):
    return [b"alt=%d" % n for n in range(1, last + 1)]


def as_records(lines):
    return [b"record %d %s" % (n + 1, line) for n, line in enumerate(lines)]


def deliver():
    """Returns what the next run delivers."""
    start(*LOGGER)
    send(b"next", b"end")  # The first may be reported as torn.
    wait_for(lambda: out_ends_with(b" end\n"))
    return read("out").splitlines()[:-2]


def write_through_a_stop(relay, feed, writes, pause=0, retries=False, stop_after=None):
    """Makes the `writes`, and sends SIGTERM after 0.1 s, or after `stop_after` of them if given.

    It ends at the first broken pipe, unless it `retries`, and in any case once the relay has gone.
    It returns what the pipe accepted of each write, and does so at once, since a stop only gives a
    writer a moment to leave.
    """
    accepted, stop_at, is_stopping = [], time.monotonic() + 0.1, False
    for count, data in enumerate(writes):
        try:
            accepted.append(data[:os.write(feed, data)])
        except (BlockingIOError, BrokenPipeError) as error:
            if relay.poll() is not None or (isinstance(error, BrokenPipeError) and not retries):
                return accepted
        if not is_stopping and (count == stop_after if stop_after else time.monotonic() > stop_at):
            relay.terminate()
            is_stopping = True
        if pause:
            time.sleep(pause)


def lines_in(writes):
    """Returns the whole lines, and the start of one that's unfinished."""
    *lines, rest = b"".join(writes).split(b"\n")
    return lines, rest


def expect_all_saved(relay, writes):
    assert relay.wait(60) == 0, read("log")
    arrived = deliver()
    lines, rest = lines_in(writes)
    torn = [b"gap %d %d torn" % (len(arrived), len(arrived))] if rest else []
    assert arrived == as_records(lines) + torn, (arrived[-3:], len(lines))


def is_running(pid):
    stat = read(f"/proc/{pid}/stat")
    return stat != b"" and b") Z " not in stat


def expect_idle(relay):
    def cpu_seconds():
        user, system = read(f"/proc/{relay.pid}/stat").split()[13:15]
        return (int(user) + int(system)) / os.sysconf("SC_CLK_TCK")

    before = cpu_seconds()
    time.sleep(1)
    assert cpu_seconds() - before < 0.2, cpu_seconds() - before
    assert stop(relay) == 0


def run_tests(names):
    """Runs the tests among `names`, or just those that have the script's arguments in their names."""
    signal.signal(signal.SIGALRM, lambda *_: sys.exit("a write to the feed is blocked"))
    for name, test in list(names.items()):
        if not name.startswith("test_") or not all(word in name for word in sys.argv[1:]):
            continue
        signal.alarm(180)
        with in_new_folder(name):
            test()
