#!/usr/bin/env python3
"""Times Tab in the built program, as it looks in vain for room among 5,000 machines. It can't be
abandoned, so whichever rule is in the way, it has to be quick. It takes about 50 ms."""
import time
from clusters import web_and_db
from driver import after_one_move

for capacity, rule in ((301, {}), (1000, {"required": 5000}), (1000, {"apart": "machine"})):
    snapshot = web_and_db(5000, capacity)
    snapshot["services"][1].update(rule)
    with after_one_move(snapshot) as rehearsal:
        started = time.monotonic()
        rehearsal.type(b"h \t", until="No unmarked machine")
        seconds = time.monotonic() - started
        rehearsal.interrupt("close")

    assert seconds < 2, f"Tab took {seconds:.1f} s with {rule}"
