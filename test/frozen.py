#!/usr/bin/env python3
"""Plans the example in the built program, stops the terminal's output, and interrupts it. The work
has to be saved within five seconds, while the terminal is still frozen."""
import signal
import termios
import time
from clusters import EXAMPLE
from driver import CTRL_L, CTRL_Z, INTERRUPTIONS, UNWRITTEN, Rehearsal


def idle(_):
    pass


def redraw(rehearsal):
    rehearsal.type(CTRL_L)


def type_ahead(rehearsal):
    for key in b"]l?":
        rehearsal.type(bytes([key]))
        time.sleep(0.05)


def resize(rehearsal):
    rehearsal.resize(rows=24, columns=80)


def suspend(rehearsal):
    rehearsal.type(CTRL_Z)


def resume(rehearsal):
    rehearsal.program.send_signal(signal.SIGCONT)


def fill_buffer(rehearsal):
    """The terminal takes output, but nobody reads it, so it freezes partway through a frame."""
    termios.tcflow(rehearsal.terminal, termios.TCOON)
    for _ in range(40):
        rehearsal.type(CTRL_L)
        time.sleep(0.005)


def is_saved(activity, how):
    with Rehearsal(EXAMPLE) as rehearsal:
        rehearsal.type(b"a", until="Planned")
        termios.tcflow(rehearsal.terminal, termios.TCOOFF)
        activity(rehearsal)
        time.sleep(0.1)
        rehearsal.interrupt(how)
        deadline = time.monotonic() + 5
        while not (rehearsal.folder / UNWRITTEN).exists():
            if time.monotonic() > deadline:
                return False
            time.sleep(0.01)

        # Once the terminal thaws, the program leaves its screen, and says where the work is.
        if how != "close":
            termios.tcflow(rehearsal.terminal, termios.TCOON)
            rehearsal.type(b"", until=f"it's in ./{UNWRITTEN}")

        assert rehearsal.exit_code() != 0
        [text] = rehearsal.files().values()
        return text.startswith("DRAIN RUNBOOK: 9 moves in 3 waves") and text.count("  Move ") == 9


# These are all the ways for the program to come to write to the terminal.
lost = [(activity.__name__, how)
        for activity in (idle, redraw, type_ahead, resize, suspend, resume, fill_buffer)
        for how in INTERRUPTIONS if not is_saved(activity, how)]
assert not lost, f"{len(lost)} cases lost the work: {lost}"
