#!/usr/bin/env python3
"""Types keys into the built program while `a` is planning a large cluster. They have to do
just what they would afterwards."""
import time
from clusters import half_marked, large_cluster
from driver import CTRL_L, ESC, RIGHT, UNWRITTEN, Rehearsal, after_one_move


def screen_after(keys, waits_for_plan=False):
    with Rehearsal(large_cluster()) as rehearsal:
        rehearsal.type(b"a", until="Planned" if waits_for_plan else "")
        for key in keys + [b"w"]:
            time.sleep(0.5)
            rehearsal.type(key)

        rehearsal.wait_until(rehearsal.runbook.exists, seconds=60)
        assert rehearsal.runbook.read_text().count("  Move ") == 1500
        rehearsal.type(CTRL_L)
        return rehearsal.redrawn(showing="Wrote")


assert "next move" in screen_after([b"]", ESC, b"["])
assert screen_after([RIGHT]) == screen_after([b"l"], waits_for_plan=True)

# This press takes a second or two, and no key that's typed meanwhile is lost.
with after_one_move(half_marked(600)) as rehearsal:
    for key in b"auuU":
        rehearsal.type(bytes([key]))
        time.sleep(0.4)
    rehearsal.type(b"w", until="Replace the runbook?")
    rehearsal.interrupt("close")

assert rehearsal.files()[UNWRITTEN].startswith("DRAIN RUNBOOK: 1 move in")
