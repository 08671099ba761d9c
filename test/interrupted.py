#!/usr/bin/env python3
"""Makes a move in the built program, $PROGRAM, and then interrupts it. The move has to be somewhere
on the disk afterwards."""
import fcntl
import json
import os
import pathlib
import pty
import signal
import struct
import tempfile
import termios
import time

RUNBOOK = pathlib.Path("runbook.txt")


def amounts(size):
    return {"memory_mib": size, "cpu_millis": size}


def make_snapshot(count):
    """Each machine has 30 workloads. On m0, web-1 fits anywhere, and the one below it nowhere."""
    workloads = [{"name": "web-1", "service": "web", "machine": "m0", **amounts(1)}]
    workloads += [
        {"name": f"w{i}", "service": "db" if i < count else "web", "machine": f"m{i % count}",
         **amounts(10)}
        for i in range(count * 30)
    ]
    return {
        "machines": [{"name": f"m{i}", **amounts(301)} for i in range(count)],
        "services": [{"name": "web", "required": 1, "handover": "start_first"},
                     {"name": "db", "required": 1, "handover": "stop_first"}],
        "workloads": workloads,
    }


class Rehearsal:
    """Runs in a folder of its own, and has moved web-1."""

    def __init__(self, snapshot):
        os.chdir(tempfile.mkdtemp(dir=TOP))
        pathlib.Path("cluster.json").write_text(json.dumps(snapshot))
        RUNBOOK.write_text("last week's")
        self.pid, self.keyboard = pty.fork()
        if self.pid == 0:
            fcntl.ioctl(0, termios.TIOCSWINSZ, struct.pack("4H", 24, 80, 0, 0))
            os.execv(PROGRAM, ["drain", "cluster.json", RUNBOOK.name])

        self.type(b"", until=b"web-1")
        self.type(b" l ", until=b"Moved")

    def type(self, keys, until=b""):
        os.write(self.keyboard, keys)
        screen = b""
        while until not in screen:
            screen += os.read(self.keyboard, 65536)

    def hang_up(self):
        """Closes the terminal, as a dropped SSH connection does."""
        os.close(self.keyboard)
        os.waitpid(self.pid, 0)
        self.check_saved()

    def wait(self):
        """Returns the exit code, or minus the signal, of a program that has been told to stop."""
        try:
            while os.read(self.keyboard, 65536):
                pass
        except OSError:
            pass  # On Linux, this is how a read says that the program has closed the terminal.

        _, status = os.waitpid(self.pid, 0)
        os.close(self.keyboard)
        self.check_saved()
        return os.waitstatus_to_exitcode(status)

    def check_saved(self):
        assert RUNBOOK.read_text() == "last week's"
        texts = [path.read_text() for path in pathlib.Path().glob("*.txt")]
        assert any("Start web-1 on m1" in text for text in texts), "the move was lost"


TOP, PROGRAM = os.getcwd(), os.path.abspath(os.environ["PROGRAM"])
signal.alarm(240)
Rehearsal(make_snapshot(2)).hang_up()

# The terminal closes while Tab is looking for room in a large cluster.
rehearsal = Rehearsal(make_snapshot(5000))
rehearsal.type(b"h \t\t\t")
time.sleep(0.2)
rehearsal.hang_up()

# Whichever rule leaves no room, Tab is over long before a signal's grace is. It takes about 50 ms.
for rule in ({}, {"required": 5000}, {"apart": "machine"}):
    snapshot = make_snapshot(5000)
    snapshot["services"][1].update(rule)
    if rule:
        for machine in snapshot["machines"]:
            machine.update(amounts(1000))

    rehearsal = Rehearsal(snapshot)
    started = time.monotonic()
    rehearsal.type(b"h \t", until=b"No unmarked machine")
    seconds = time.monotonic() - started
    rehearsal.hang_up()
    assert seconds < 2, f"Tab took {seconds:.1f} s with {rule}"


def half_marked(count):
    snapshot = make_snapshot(count)
    for i, machine in enumerate(snapshot["machines"]):
        machine.update(amounts(1000), drain=i % 2 == 0)
    return snapshot


# This press of `a` would take minutes. The `u` that's typed after it mustn't undo the earlier move.
for stop in ("Ctrl-C with the a", "Ctrl-C later", "hang up", signal.SIGTERM, signal.SIGINT):
    rehearsal = Rehearsal(half_marked(5000))
    rehearsal.type(b"au\x03" if stop == "Ctrl-C with the a" else b"au")
    time.sleep(1.5)
    started = time.monotonic()
    if stop == "hang up":
        rehearsal.hang_up()
    elif isinstance(stop, signal.Signals):
        os.kill(rehearsal.pid, stop)
        assert rehearsal.wait() == -stop
    else:
        if stop == "Ctrl-C later":
            rehearsal.type(b"u\x03")
        assert rehearsal.wait() == 130

    seconds = time.monotonic() - started
    assert seconds < 10, f"stopping took {seconds:.1f} s after {stop}"
    assert pathlib.Path("drain-unwritten-1.txt").read_text().startswith("DRAIN RUNBOOK: 1 move in")

# This one takes a second or two, and no key that's typed meanwhile is lost.
rehearsal = Rehearsal(half_marked(600))
for key in b"auuU":
    rehearsal.type(bytes([key]))
    time.sleep(0.4)
rehearsal.type(b"w", until=b"Replace the runbook?")
rehearsal.hang_up()
assert pathlib.Path("drain-unwritten-1.txt").read_text().startswith("DRAIN RUNBOOK: 1 move in")

# Taking back web-1's move adds thousands of others again, which takes seconds. If the `u` were still
# obeyed, it would undo them all. Ctrl-C needs the longer press, since it lets a quick one finish.
signal.alarm(240)
for stop, count in (("Ctrl-C", 1000), (signal.SIGTERM, 700)):
    rehearsal = Rehearsal(half_marked(count))
    rehearsal.type(b"a", until=b"Planned")
    rehearsal.type(b"\x1b[Hl\x0c", until=b"web-1 starts first")
    rehearsal.type(b"xu")
    time.sleep(0.2)
    if stop == "Ctrl-C":
        rehearsal.type(b"\x03")
        assert rehearsal.wait() == 130
    else:
        os.kill(rehearsal.pid, stop)
        assert rehearsal.wait() == -stop

    saved = pathlib.Path("drain-unwritten-1.txt").read_text()
    assert saved.startswith(f"DRAIN RUNBOOK: {1 + count // 2 * 30:,} moves in")
