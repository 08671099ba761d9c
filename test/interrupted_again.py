#!/usr/bin/env python3
"""Interrupts the built program again while it's saving. It has to leave one complete file anyway."""
import itertools
import multiprocessing
import signal
import time
from clusters import large_cluster
from driver import CTRL_L, INTERRUPTIONS, UNWRITTEN, Rehearsal

# Listing what's left on so many marked machines makes the save slow, with no wait for a plan.
ALL_MARKED = large_cluster(marked=5000, per_machine=20)


def files_after_move(first, then):
    """Repeats `then` until the program has ended, so that one lands in every part of the save."""
    with Rehearsal(ALL_MARKED) as rehearsal:
        def has_ended():
            rehearsal.interrupt(then)
            return rehearsal.program.poll() is not None

        rehearsal.type(b" l ", until="Moved")
        rehearsal.interrupt(first)
        time.sleep(0.1)
        if then == "close":
            rehearsal.interrupt(then)
        else:
            rehearsal.wait_until(has_ended)

        assert rehearsal.exit_code() != 0
        return rehearsal.files()


def files_after_plan(interruptions, gap):
    with Rehearsal(large_cluster()) as rehearsal:
        rehearsal.type(b"a" + CTRL_L, until="Planned 1,500 moves.")
        for how in interruptions:
            rehearsal.interrupt(how)
            time.sleep(gap)
        assert rehearsal.exit_code() != 0
        return rehearsal.files()


def check_all(files_after, cases, expected):
    """Runs a few cases at a time, since each takes seconds."""
    with multiprocessing.get_context("fork").Pool(4) as pool:
        left = pool.starmap(files_after, cases, chunksize=1)
    lost = [case for case, files in zip(cases, left) if files != expected]
    assert not lost, f"{len(lost)} cases lost the work: {lost}"


# Each kind of interruption, followed by each other, leaves just the file that `w` writes.
with Rehearsal(ALL_MARKED) as written:
    written.type(b" l wq")
    assert written.exit_code() == 0

pairs = [(first, then) for first, then in itertools.product(INTERRUPTIONS, repeat=2)
         if first != "close" or then not in ("Ctrl-C", "close")]
check_all(files_after_move, pairs, {UNWRITTEN: written.runbook.read_text()})

# A plan of 1,500 moves is saved just as it is after one Ctrl-C.
after_one = files_after_plan(["Ctrl-C"], 0.2)
assert list(after_one) == [UNWRITTEN] and after_one[UNWRITTEN].count("  Move ") == 1500
check_all(files_after_plan, [
    (["Ctrl-C"] * 2, 0.2),
    (["Ctrl-C"] * 10, 0.03),
    (["Ctrl-C", "close"], 0.2),
    ([signal.SIGTERM, "Ctrl-C"], 0.2),
], after_one)
