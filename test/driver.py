"""Helps the other scripts to run the built program, $PROGRAM, on a terminal of its own."""
import contextlib
import fcntl
import json
import os
import pathlib
import pty
import re
import resource
import select
import signal
import struct
import subprocess
import tempfile
import termios
import time

CTRL_C, CTRL_L, CTRL_Z = b"\x03", b"\x0c", b"\x1a"
ESC, HOME, RIGHT = b"\x1b", b"\x1b[H", b"\x1b[C"
SIGNALS = (signal.SIGHUP, signal.SIGINT, signal.SIGTERM, signal.SIGQUIT)
INTERRUPTIONS = ("Ctrl-C", "close", *SIGNALS)
UNWRITTEN = "drain-unwritten-1.txt"


def prepare_child():
    fcntl.ioctl(0, termios.TIOCSCTTY, 0)
    resource.setrlimit(resource.RLIMIT_CORE, (0, 0))  # SIGQUIT would leave a core file.
    for number in SIGNALS:
        signal.signal(number, signal.SIG_DFL)


class Rehearsal:
    """Runs in a folder of its own, until the end of a `with`."""

    def __init__(self, snapshot, rows=30, columns=120, older_runbook=None):
        self.folder = pathlib.Path(tempfile.mkdtemp(dir="."))
        self.runbook = self.folder / "runbook.txt"
        if older_runbook is not None:
            self.runbook.write_text(older_runbook)
        (self.folder / "cluster.json").write_text(json.dumps(snapshot))
        self.keyboard, self.terminal = pty.openpty()
        os.set_blocking(self.keyboard, False)
        self.resize(rows, columns)
        self.first_modes = termios.tcgetattr(self.terminal)
        self.program = subprocess.Popen(
            [os.path.abspath(os.environ["PROGRAM"]), "cluster.json", self.runbook.name],
            cwd=self.folder, stdin=self.terminal, stdout=self.terminal, stderr=self.terminal,
            start_new_session=True, preexec_fn=prepare_child)
        self.type(b"", until="quit")
        (self.folder / "cluster.json").unlink()

    def __enter__(self):
        return self

    def __exit__(self, *_):
        if self.program.poll() is None:
            self.kill()
        os.close(self.terminal)
        if self.keyboard is not None:
            os.close(self.keyboard)

    def wait_until(self, is_done, seconds=120):
        """Adds whatever the program sends meanwhile to `output`."""
        deadline = time.monotonic() + seconds
        while not is_done():
            assert time.monotonic() < deadline, f"gave up after {seconds} s: {self.output[-300:]}"
            if select.select([] if self.keyboard is None else [self.keyboard], [], [], 0.01)[0]:
                self.output += os.read(self.keyboard, 65536)

    def type(self, keys, until=""):
        """Only the cells that change are sent, so to wait for a whole line, end with Ctrl-L."""
        self.output, unsent = bytearray(), bytearray(keys)

        # The terminal may not take a long run of keys until some of its output has been read.
        def has_sent_all():
            with contextlib.suppress(BlockingIOError):
                del unsent[:os.write(self.keyboard, unsent)]
            return not unsent

        self.wait_until(has_sent_all)
        self.wait_until(lambda: until.encode() in self.output)

    def redrawn(self, showing):
        """Waits for the whole screen that follows a Ctrl-L to have this pattern, and returns it."""
        screen = re.compile(rf"\[2J.*({showing}).*quit".encode(), re.DOTALL)
        self.wait_until(lambda: screen.search(self.output))
        return screen.search(self.output)[0].decode()

    def resize(self, rows, columns):
        fcntl.ioctl(self.terminal, termios.TIOCSWINSZ, struct.pack("4H", rows, columns, 0, 0))

    def interrupt(self, how):
        if how == "Ctrl-C":
            self.type(CTRL_C)
        elif how == "close":
            os.close(self.keyboard)
            self.keyboard = None
        else:
            self.program.send_signal(how)

    def exit_code(self):
        """Waits for the end. The code is minus the signal, if one ended the program."""
        self.wait_until(lambda: self.program.poll() is not None)
        assert self.keyboard is None or termios.tcgetattr(self.terminal) == self.first_modes
        return self.program.returncode

    def kill(self):
        """Returns the seconds of processor time that the program used."""
        os.kill(self.program.pid, signal.SIGKILL)
        _, status, usage = os.wait4(self.program.pid, 0)
        self.program.returncode = os.waitstatus_to_exitcode(status)
        return usage.ru_utime + usage.ru_stime

    def files(self):
        return {path.name: path.read_text() for path in self.folder.iterdir() if path.is_file()}


@contextlib.contextmanager
def after_one_move(snapshot):
    """Begins a rehearsal of `clusters.web_and_db` by moving web-1, with an older runbook in place.
    The caller interrupts it, which has to set that move aside and leave the older runbook alone."""
    with Rehearsal(snapshot, rows=24, columns=80, older_runbook="last week's") as rehearsal:
        rehearsal.type(b" l ", until="Moved")
        yield rehearsal
        assert rehearsal.exit_code() != 0
        assert rehearsal.runbook.read_text() == "last week's"
        assert "Start web-1 on m1" in rehearsal.files()[UNWRITTEN], "the move was lost"
