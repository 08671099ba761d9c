#!/usr/bin/env python3
"""Makes a move in the built program, and interrupts it while it's idle, or busy with Tab, `a` or
`x`. The work from before that key has to be on the disk afterwards."""
import signal
import time
from clusters import half_marked, web_and_db
from driver import CTRL_C, CTRL_L, HOME, UNWRITTEN, after_one_move


def check_exit(rehearsal, how):
    code = rehearsal.exit_code()
    if how != "close":
        assert code == (130 if how == "Ctrl-C" else -how), f"it ended with {code} after {how}"


with after_one_move(web_and_db(2)) as rehearsal:
    rehearsal.interrupt("close")

# The terminal closes while Tab is looking for room in a large cluster.
with after_one_move(web_and_db(5000)) as rehearsal:
    rehearsal.type(b"h \t\t\t")
    time.sleep(0.2)
    rehearsal.interrupt("close")

# This press of `a` would take minutes. A `u` that's typed after it mustn't undo the earlier move.
for keys, later_keys, how in (
    (b"au" + CTRL_C, b"", "Ctrl-C"),
    (b"au", b"u" + CTRL_C, "Ctrl-C"),
    (b"au", b"", "close"),
    (b"au", b"", signal.SIGTERM),
    (b"au", b"", signal.SIGINT),
):
    with after_one_move(half_marked(5000)) as rehearsal:
        rehearsal.type(keys)
        time.sleep(1.5)
        started = time.monotonic()
        if how == "Ctrl-C":
            rehearsal.type(later_keys)
        else:
            rehearsal.interrupt(how)
        check_exit(rehearsal, how)

    seconds = time.monotonic() - started
    assert seconds < 10, f"stopping took {seconds:.1f} s after {keys} and {how}"
    assert rehearsal.files()[UNWRITTEN].startswith("DRAIN RUNBOOK: 1 move in")

# Taking back web-1's move adds thousands of others again, which takes seconds. If the `u` were still
# obeyed, it would undo them all. Ctrl-C needs the longer press, since it lets a quick one finish.
for how, count in (("Ctrl-C", 1000), (signal.SIGTERM, 700)):
    with after_one_move(half_marked(count)) as rehearsal:
        rehearsal.type(b"a", until="Planned")
        rehearsal.type(HOME + b"l" + CTRL_L, until="web-1 starts first")
        rehearsal.type(b"xu")
        time.sleep(0.2)
        rehearsal.interrupt(how)
        check_exit(rehearsal, how)

    saved = rehearsal.files()[UNWRITTEN]
    assert saved.startswith(f"DRAIN RUNBOOK: {1 + count // 2 * 30:,} moves in")
