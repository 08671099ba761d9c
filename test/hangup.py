#!/usr/bin/env python3
"""Makes a move in the built program, $PROGRAM, and then closes its terminal, as a dropped SSH
connection does. The move has to be somewhere on the disk afterwards."""
import fcntl
import json
import os
import pathlib
import pty
import signal
import struct
import termios

AMOUNTS = {"memory_mib": 1024, "cpu_millis": 1000}
pathlib.Path("two.json").write_text(json.dumps({
    "machines": [{"name": "ash", **AMOUNTS}, {"name": "elm", **AMOUNTS}],
    "services": [{"name": "web", "required": 1, "handover": "start_first"}],
    "workloads": [{"name": "web-1", "service": "web", "machine": "ash", **AMOUNTS}],
}))
runbook = pathlib.Path("older.txt")
runbook.write_text("last week's")

signal.alarm(60)
pid, keyboard = pty.fork()
if pid == 0:
    fcntl.ioctl(0, termios.TIOCSWINSZ, struct.pack("4H", 24, 80, 0, 0))
    os.execv(os.environ["PROGRAM"], ["drain", "two.json", runbook.name])


def wait_for(text):
    screen = b""
    while text not in screen:
        screen += os.read(keyboard, 65536)


wait_for(b"web-1")
os.write(keyboard, b" l ")
wait_for(b"Moved")
os.close(keyboard)
os.waitpid(pid, 0)

assert runbook.read_text() == "last week's"
texts = [path.read_text() for path in pathlib.Path().glob("*.txt")]
assert any("Start web-1 on elm" in text for text in texts), "the move was lost"
