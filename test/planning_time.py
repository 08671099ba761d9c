#!/usr/bin/env python3
"""Times the key `a` in the built program, $PROGRAM, with 200 machines, 20 of them marked, and 3,000
workloads. Each cluster is hard in its own way, and each press has to take under two seconds."""
import fcntl
import json
import os
import pty
import random
import re
import signal
import struct
import termios

MACHINES, MARKED, WORKLOADS = 200, 20, 3000
UNMARKED = range(MARKED, MACHINES)


class Cluster:
    def __init__(self):
        self.services, self.workloads = {}, []
        self.machines = [
            {"name": f"m{i}", "zone": f"z{i}", "memory_mib": 0, "cpu_millis": 0, "drain": i < MARKED}
            for i in range(MACHINES)
        ]

    def grow(self, machine, memory, cpu):
        self.machines[machine]["memory_mib"] += memory
        self.machines[machine]["cpu_millis"] += cpu

    def add(self, service, machine, memory, cpu, **rules):
        """Adds a workload, and just enough room for it."""
        self.services[service] = {"name": service, "required": 1, "handover": "start_first", **rules}
        self.workloads.append({"name": f"w{len(self.workloads)}", "service": service,
                               "machine": f"m{machine}", "memory_mib": memory, "cpu_millis": cpu})
        self.grow(machine, memory, cpu)


def rather_full(cluster):
    rng = random.Random(1)
    for i in range(WORKLOADS):
        cluster.add(f"s{i // 5}", i % MACHINES, 256 << rng.randrange(6), 100 << rng.randrange(4),
                    required=4, handover=["start_first", "stop_first"][i // 5 % 2], apart="zone")
    for machine in UNMARKED:
        cluster.grow(machine, 7000, 1000)
    return r"Planned \d+ moves, \d+ of them to make room\."


def a_wave_for_each_move(cluster):
    for i in range(WORKLOADS):
        cluster.add("db", i % MARKED, 1, 1, required=WORKLOADS - 1, handover="stop_first")
    for machine in UNMARKED:
        cluster.grow(machine, 100, 100)
    return r"3,000 moves in 3,000 waves.*Planned 3,000 moves\."


def no_helper_can_move(cluster):
    """Any helper would free enough, and fits anywhere, but clashes there. Between each two stuck
    workloads comes one that moves, after which a helper might have somewhere to go."""
    for machine in UNMARKED:
        cluster.grow(machine, 100_000, 100)
        for service in range(8):
            cluster.add(f"agent{service}", machine, 1, 100, apart="zone")
    for i in range(WORKLOADS - len(cluster.workloads)):
        cluster.add("web", i % MARKED, i, 150 * (i % 2))
    return r"Planned 780 moves\. 780 stuck"


def room_for_each_move(cluster):
    """Only the last machine has memory to spare, and it has no processor for what has to move."""
    half = WORKLOADS // 2
    cluster.grow(UNMARKED[-1], 10 * half, 0)
    for i in range(half):
        cluster.add("db", i % MARKED, 10, 1, required=half - 1, handover="stop_first")
        cluster.grow(UNMARKED[i % 179], 0, 1)
        cluster.add("queue", UNMARKED[i % 179], 10, 0, required=half - 1, handover="stop_first")
    return r"Planned 3,000 moves, 1,500 of them to make room\."


def a_round_for_each_move(cluster):
    """Each helper only fits where the one before it was, and the smallest workload has to go first."""
    for machine in range(MACHINES):
        for service in range(13):
            cluster.add(f"agent{service}", machine, 1, 1, apart="machine")
    cluster.grow(MARKED, 10, 9990)
    for i in range(1, 180):
        cluster.add("web", i % MARKED, 10_000 + 2000 * i, 10)
        cluster.add("web", MARKED + i, 10 * i, 10_000 - 10 * i)
        cluster.grow(MARKED + i, 10_010 + 2000 * i, 0)
    while len(cluster.workloads) < WORKLOADS:
        cluster.add("web", MARKED, 0, 0)
    return r"Planned 358 moves, 179 of them to make room\. 260 stuck"


def seconds_for_press(cluster, expected):
    """Counts the program's own processor time, since other tests share the machine."""
    with open("cluster.json", "w") as file:
        json.dump({"machines": cluster.machines, "services": list(cluster.services.values()),
                   "workloads": cluster.workloads}, file)

    pid, keyboard = pty.fork()
    if pid == 0:
        fcntl.ioctl(0, termios.TIOCSWINSZ, struct.pack("4H", 24, 100, 0, 0))
        os.execv(os.environ["PROGRAM"], ["drain", "cluster.json", "runbook.txt"])

    # Ctrl-L has the whole screen sent, and not just the cells that have changed.
    screen = b""
    for keys, until in ((b"", "drained"), (b"a\x0c", "(Planned|stuck).*quit")):
        os.write(keyboard, keys)
        while not re.search(until.encode(), screen, re.DOTALL):
            screen += os.read(keyboard, 65536)

    os.kill(pid, signal.SIGKILL)
    _, _, usage = os.wait4(pid, 0)
    os.close(keyboard)
    assert re.search(expected.encode(), screen, re.DOTALL), screen[-500:].decode(errors="replace")
    return usage.ru_utime + usage.ru_stime


signal.alarm(240)
for fill in (rather_full, no_helper_can_move, room_for_each_move, a_wave_for_each_move,
             a_round_for_each_move):
    cluster = Cluster()
    expected = fill(cluster)
    assert len(cluster.workloads) == WORKLOADS
    seconds = seconds_for_press(cluster, expected)
    print(f"{fill.__name__}: {seconds:.2f} s", flush=True)
    assert seconds < 2
