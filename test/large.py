#!/usr/bin/env python3
"""Drains part of a large, rather full cluster in the built program, $PROGRAM, and then follows the
runbook that it wrote, using nothing but the file's words and the snapshot."""
import collections
import re
import sys
import time
from driver import HOME, Rehearsal

MACHINES = int(sys.argv[1]) if len(sys.argv) > 1 else 1000
DRAINED = int(sys.argv[2]) if len(sys.argv) > 2 else 10
PER_MACHINE = 30
COPIES = 5


def make_snapshot():
    """Each machine has room for two more workloads. A service's copies are on neighbors, and every
    tenth service is one short."""
    machines = [
        {"name": f"m{i}", "zone": f"z{i % 8}", "memory_mib": 32768, "cpu_millis": 16000,
         "drain": i < DRAINED}
        for i in range(MACHINES)
    ]
    services = [
        {"name": f"s{i}", "required": COPIES + 1 if i % 10 == 0 else COPIES - i % 2,
         "handover": ["start_first", "stop_first"][i % 2], "apart": [None, "machine", "zone"][i % 3]}
        for i in range(MACHINES * PER_MACHINE // COPIES)
    ]
    workloads = [
        {"name": f"w{i}", "service": f"s{i // COPIES}", "machine": f"m{i % MACHINES}",
         "memory_mib": 1024, "cpu_millis": 400}
        for i in range(MACHINES * PER_MACHINE)
    ]
    return {"machines": machines, "services": services, "workloads": workloads}


def runbook_after(keys, snapshot, way):
    """Types these keys, and then writes and quits."""
    started = time.monotonic()
    with Rehearsal(snapshot, rows=40) as rehearsal:
        rehearsal.type(keys + b"wq")
        assert rehearsal.exit_code() == 0
        print(f"{len(snapshot['workloads'])} workloads, {way}: {time.monotonic() - started:.1f} s")
        return rehearsal.runbook.read_text()


def follow(runbook, snapshot):
    """Checks each wave with its starts as early as they can be, and again with its stops."""
    machines, services, workloads = (
        {entry["name"]: entry for entry in snapshot[kind]}
        for kind in ("machines", "services", "workloads")
    )
    places = {name: workload["machine"] for name, workload in workloads.items()}
    began = collections.Counter(workload["service"] for workload in workloads.values())
    listed = runbook.split("Already below strength:\n")[1].split("\n\nThis holds only while")[0]
    assert listed.splitlines() == [
        f"  {name} has {began[name]} running, with {service['required']} required"
        for name, service in services.items() if began[name] < service["required"]
    ]

    for wave in runbook.split("\nWAVE ")[1:]:
        steps = re.findall(r"\[ \] (Start|Stop) (\S+) on (\S+),", wave)
        copies, down = set(places.items()), set()
        for first, second in zip(steps[::2], steps[1::2]):
            (_, name, to), (_, stopped, origin) = sorted([first, second])
            assert name == stopped and places[name] == origin
            handover = services[workloads[name]["service"]]["handover"]
            assert first[0] == {"start_first": "Start", "stop_first": "Stop"}[handover]
            copies.add((name, to))
            places[name] = to
            if first[0] == "Stop":
                down.add(name)

        used, holders = collections.Counter(), {}
        for name, machine in copies:
            for resource in ("memory_mib", "cpu_millis"):
                used[machine, resource] += workloads[name][resource]
                assert used[machine, resource] <= machines[machine][resource]
            service = services[workloads[name]["service"]]
            if service["apart"]:
                spot = machines[machine]["zone"] if service["apart"] == "zone" else machine
                assert holders.setdefault((service["name"], spot), name) == name

        running = collections.Counter(workloads[name]["service"] for name in places.keys() - down)
        for name, service in services.items():
            assert running[name] >= min(service["required"], began[name])
        assert set(re.findall(r"over, (\S+) is empty", wave)).isdisjoint(places.values())

    return places


snapshot = make_snapshot()

# By hand, pick a workload up, find room, drop it, and find the next one.
moves = DRAINED * PER_MACHINE
for way, keys in (("by hand", b" \t \t" * moves), ("planned", b"a")):
    runbook = runbook_after(keys, snapshot, way)
    assert runbook.startswith(f"DRAIN RUNBOOK: {moves:,} moves in "), runbook[:80]
    assert runbook.count(" is empty.") == DRAINED
    assert not {f"m{i}" for i in range(DRAINED)} & set(follow(runbook, snapshot).values())

# Take back the first move that `a` made. That's w0's, to the first machine that isn't marked.
shorter = runbook_after(b"a" + HOME + b"l" * DRAINED + b"xuU", snapshot, "planned, less one move")
before, after = (set(re.findall(r"Move .*:", text)) for text in (runbook, shorter))
assert before - after == {f"Move w0 from m0 to m{DRAINED}:"} and after < before
assert "m0: NOT EMPTIED, and still has w0\n" in shorter
assert follow(shorter, snapshot)["w0"] == "m0"
