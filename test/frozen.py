#!/usr/bin/env python3
"""Plans the example in the built program, stops the terminal's output, and interrupts it. The work
has to be saved within five seconds, while the terminal is still frozen."""
import signal
import termios
import time
from driver import CTRL_L, EXAMPLE, UNWRITTEN, Rehearsal


def idle(_):
    pass


def redraw(rehearsal):
    rehearsal.type(CTRL_L)


def is_saved(activity, how):
    with Rehearsal(EXAMPLE) as rehearsal:
        rehearsal.type(b"a", until="Planned")
        termios.tcflow(rehearsal.terminal, termios.TCOOFF)
        activity(rehearsal)
        time.sleep(0.1)
        rehearsal.interrupt(how)
        try:
            rehearsal.wait_until((rehearsal.folder / UNWRITTEN).exists, seconds=5)
        except AssertionError:
            return False

        # Once the terminal thaws, the program leaves its screen, and says where the work is.
        if how != "close":
            termios.tcflow(rehearsal.terminal, termios.TCOON)
            rehearsal.type(b"", until=f"it's in ./{UNWRITTEN}")

        assert rehearsal.exit_code() != 0
        [text] = rehearsal.files().values()
        return text.startswith("DRAIN RUNBOOK: 9 moves in 3 waves") and text.count("  Move ") == 9


for activity in (idle, redraw):
    for how in (signal.SIGTERM, signal.SIGHUP):
        assert is_saved(activity, how), (activity.__name__, how)
