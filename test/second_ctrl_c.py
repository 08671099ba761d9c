#!/usr/bin/env python3
"""Plans 1,500 moves, and interrupts the built program again while it's saving them."""
import signal
import time
from clusters import large_cluster
from driver import CTRL_L, UNWRITTEN, Rehearsal


def files_after(interruptions, gap=0.2):
    with Rehearsal(large_cluster()) as rehearsal:
        rehearsal.type(b"a" + CTRL_L, until="Planned 1,500 moves.")
        for how in interruptions:
            rehearsal.interrupt(how)
            time.sleep(gap)
        assert rehearsal.exit_code() != 0
        return rehearsal.files()


expected = files_after(["Ctrl-C"])
assert list(expected) == [UNWRITTEN] and expected[UNWRITTEN].count("  Move ") == 1500
assert files_after(["Ctrl-C"] * 2) == expected
assert files_after(["Ctrl-C"] * 10, gap=0.03) == expected
assert files_after(["Ctrl-C", "close"]) == expected
assert files_after([signal.SIGTERM, "Ctrl-C"]) == expected
