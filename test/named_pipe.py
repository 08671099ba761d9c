#!/usr/bin/env python3
"""Replaces a written runbook with a named pipe, which the built program mustn't wait for."""
import os
import time
from clusters import EXAMPLE
from driver import CTRL_L, UNWRITTEN, Rehearsal


def press(rehearsal, keys, shows):
    rehearsal.type(keys)
    time.sleep(0.2)
    rehearsal.type(CTRL_L)
    rehearsal.wait_until(lambda: shows.encode() in rehearsal.output, seconds=10)


def swap_for_pipe(rehearsal):
    press(rehearsal, b"aw", "Wrote 9 moves")
    rehearsal.runbook.unlink()
    os.mkfifo(rehearsal.runbook)
    press(rehearsal, b"x", "Took back queue-2")
    press(rehearsal, b"w", "Replace the runbook?")


with Rehearsal(EXAMPLE) as rehearsal:
    swap_for_pipe(rehearsal)
    press(rehearsal, b"\x1bq", "Quit without writing?")
    press(rehearsal, b"\x1b?", "Keys and signs")
    rehearsal.interrupt("Ctrl-C")
    assert rehearsal.exit_code() == 130 and rehearsal.runbook.is_fifo()
    assert rehearsal.files()[UNWRITTEN].count("  Move ") == 8

with Rehearsal(EXAMPLE) as rehearsal:
    swap_for_pipe(rehearsal)
    press(rehearsal, b"y", "Wrote 8 moves")
    assert rehearsal.files()["runbook.txt"].count("  Move ") == 8
