#!/usr/bin/env python3
"""Follows each kind of interruption with each other, over and over until the built program has
ended, so that one lands in every part of the save. It has to leave just the file that `w` writes."""
import itertools
import time
from clusters import large_cluster
from driver import INTERRUPTIONS, UNWRITTEN, Rehearsal

# Listing what's left on so many marked machines makes the save slow, with no wait for a plan.
SNAPSHOT = large_cluster(marked=5000, per_machine=20)

with Rehearsal(SNAPSHOT) as rehearsal:
    rehearsal.type(b" l wq")
    assert rehearsal.exit_code() == 0
    expected = {UNWRITTEN: rehearsal.runbook.read_text()}

lost = []
for first, then in itertools.product(INTERRUPTIONS, repeat=2):
    if first == "close" and then in ("Ctrl-C", "close"):
        continue

    with Rehearsal(SNAPSHOT) as rehearsal:
        def has_ended():
            rehearsal.interrupt(then)
            return rehearsal.program.poll() is not None

        rehearsal.type(b" l ", until="Moved")
        rehearsal.interrupt(first)
        time.sleep(0.1)
        if then == "close":
            rehearsal.interrupt(then)
        else:
            rehearsal.wait_until(has_ended)

        assert rehearsal.exit_code() != 0
        if rehearsal.files() != expected:
            lost.append((first, then))

assert not lost, f"{len(lost)} pairs lost the work: {lost}"
